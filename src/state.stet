// The stored data, and the rules that every change to it has to pass.
import json { Json }
import server/saved_state { Tx }
import server/store
import ./access
import ./exposure { Extremes, Gap, History, Reading }
import ./units {
  Capacity, Celsius, Doses, Latitude, Limits, Longitude, LotCode, Name, Seconds, any_temperature,
  to_second,
}

// `allowance` is the time that a dose may spend outside `limits` over its whole life. It may spend
// none outside `absolute_limits`.
pub data Product {
  name: Name,
  limits: Limits,
  allowance: Duration,
  absolute_limits: Limits? = none,
} where (absolute_limits else any_temperature).include(limits)

pub fn Product.absolute_range(self) -> Limits {
  claim if @absolute_limits is some(limits) {
    result == limits
  } else {
    every celsius: Celsius { result.allow(celsius) }
  }

  @absolute_limits else any_temperature
}

pub data Clinic { name: Name, latitude: Latitude, longitude: Longitude }

// What a fridge is told when it checks in. `limits` is the range that it should keep, and two
// readings more than `max_gap_seconds` apart have a gap between them.
pub data Settings { limits: Limits, reading_interval_seconds: Seconds, max_gap_seconds: Seconds }
  where 0 < reading_interval_seconds < max_gap_seconds,
    "reading_interval_seconds must be above 0 and below max_gap_seconds"

pub Settings is Json

pub const usual_settings = Settings {
  limits: Limits { min_celsius: 2, max_celsius: 8 },
  reading_interval_seconds: 300,
  max_gap_seconds: 900,
}

// `stocked` counts the doses that are in the fridge or on their way to it.
pub data Fridge {
  name: Name,
  clinic: Text,
  capacity: Capacity,
  stocked: Capacity = 0,
  settings: Settings = usual_settings,
  last: Reading? = none,
}

pub fn Fridge.room(self) -> Int { @capacity - @stocked }

pub type Health = healthy | warm | cold | silent
pub Health is Json

// Whether it has a current reading, which is within these limits.
pub spec fn Fridge.reads_within(self, limits: Limits, now: Moment) -> Bool {
  @last is some(last) and last.speaks_for(now) and exposure.is_within(last, limits)
}

pub spec fn Fridge.is_healthy(self, now: Moment) -> Bool { @reads_within(@settings.limits, now) }

pub spec fn Fridge.is_safe_for(self, limits: Limits, now: Moment) -> Bool {
  @is_healthy(now)
    and limits.min_celsius <= @settings.limits.min_celsius
    and @settings.limits.max_celsius <= limits.max_celsius
}

pub fn Fridge.health(self, now: Moment) -> Health {
  claim (result is :healthy) == @is_healthy(now)

  last = @last else return :silent
  if not last.is_current(now) { return :silent }
  if last.celsius > @settings.limits.max_celsius { return :warm }
  if last.celsius < @settings.limits.min_celsius { :cold } else { :healthy }
}

// Whether this is a safe place for a product with these limits.
pub fn Fridge.suits(self, limits: Limits, now: Moment) -> Bool {
  claim result == @is_safe_for(limits, now)
  claim if result {
    @last is some(last)
      and now <= last.next_due
      and limits.min_celsius <= last.celsius <= limits.max_celsius
  }

  @health(now) is :healthy and limits.include(@settings.limits)
}

// Whether a product with these limits should be taken out.
pub fn Fridge.is_failing(self, limits: Limits, now: Moment) -> Bool {
  // So a plan never sends stock to the fridge that it's in.
  claim if result { not @suits(limits, now) }

  @health(now) is not :healthy or (@last is some(last) and not limits.allow(last.celsius))
}

// A manufacturer's lot, with the doses that have ever come into the region and left its stock.
pub data Lot { product: Text, code: LotCode, delivered: Size = 0, removed: Size = 0 }

pub fn Lot.in_stock(self) -> Int { @delivered - @removed }

pub data LotIndexes {
  code: store.Index<(Text, Text)>,  // the code in upper case, and the product
  product: store.Index<Text>,
}

pub LotIndexes is store.Indexes<Text, Lot> {
  fn add_keys(edit self, _id: Text, lot: Lot) {
    @code.add_unique((lot.code.upper_ascii(), lot.product))
    @product.add(lot.product)
  }
}

// Doses of one lot that have always been together, and so share a history. Batches are split but
// never merged, and one that has no doses left is removed.
pub data Batch { lot: Text, doses: Doses, history: History, split_from: Text? = none }

pub fn Batch.fridge(self) -> Str { @history.fridge() }

pub data BatchIndexes {
  lot: store.Index<Text>,
  fridge: store.Index<Text>,
  awaited_fridge: store.Index<Text>,
  struck: store.Index<Text>,  // the batch's own id, if it's struck and not rejected
}

pub BatchIndexes is store.Indexes<Text, Batch> {
  fn add_keys(edit self, key: Text, batch: Batch) {
    claim every id: Text { @lot.has(id) == ((old @lot).has(id) or batch.lot == id) }
    claim every id: Text {
      @fridge.has(id) == ((old @fridge).has(id) or batch.fridge() == id)
    }

    claim every id: Text {
      @awaited_fridge.has(id) == ((old @awaited_fridge).has(id) or batch.history.awaits(id))
    }

    @lot.add(batch.lot)
    @fridge.add(batch.fridge())
    if batch.history.is_struck() and not batch.history.is_rejected { @struck.add(key) }
    for fridge in batch.history.awaited_fridges() { @awaited_fridge.add(fridge) }
  }
}

// Why doses left the stock. `administered_in_error` is for held doses that were given anyway.
pub type Reason = administered | administered_in_error | discarded | returned | miscounted
pub Reason is Json

// `readings` is a check-in that added exposure, or left or filled a gap.
pub type EventKind =
  | delivered
  | sent
  | arrived
  | readings
  | exposure_reported
  | released
  | rejected
  | removed
  | limits_narrowed
  | rechecked
  | extreme_temperature
  | cleared
  | transfer_cancelled

pub EventKind is Json

// `from_fridge` is the fridge that the doses were sent from, or that the readings came from.
pub data Event {
  kind: EventKind,
  from_fridge: Text? = none,
  split_from: Text? = none,
  gap: Gap? = none,
  reason: Reason? = none,
  note: Text? = none,
  extremes: Extremes? = none,
}

// `by` is the id of a member of staff, and `exposure` is the doses' total after the event.
pub data Entry {
  at: Moment,
  by: Text?,
  batch: Text,
  doses: Doses,
  fridge: Text,
  exposure: Duration,
  event: Event,
}

pub data EntryIndexes { batch: store.Index<Text> }

pub EntryIndexes is store.Indexes<(Text, Text), Entry> {
  fn add_keys(edit self, _key: (Text, Text), entry: Entry) {
    @batch.add(entry.batch)
    if entry.event.split_from is some(source) { @batch.add(source) }
  }
}

pub type State {
  pub products: store.Table<Text, Product> = store.Table(),
  pub clinics: store.Table<Text, Clinic> = store.Table(),
  pub fridges: store.Table<Text, Fridge> = store.Table(),
  pub lots: store.Table<Text, Lot, store.InMemory, LotIndexes> = store.Table(),
  pub batches: store.Table<Text, Batch, store.InMemory, BatchIndexes> = store.Table(),
  pub readings: store.Table<(Text, Moment), Celsius, store.OnDisk> = store.Table(),  // by fridge
  // by lot
  pub ledger: store.Table<(Text, Text), Entry, store.OnDisk, EntryIndexes> = store.Table(),
}

pub State is store.Tables

pub const database = saved_state.Database<State>.new()

pub fn State.lot_of(self, batch: Batch) -> Lot {
  @lots.get(batch.lot) else panic("lots are never removed")
}

pub fn State.fridge_of(self, batch: Batch) -> Fridge {
  @fridges.get(batch.fridge()) else panic("fridges are never removed")
}

pub fn State.product_of(self, batch: Batch) -> Product {
  @products.get(@lot_of(batch).product) else panic("products are never removed")
}

pub spec fn State.product_row(self, batch: Batch) -> Product? {
  @products.row((try @lots.row(batch.lot)).product)
}

// Whether these are what's printed on the batch's boxes, which is how a nurse finds them.
pub spec fn State.is_label_of(self, batch: Batch, product_name: Str, lot_code: Str) -> Bool {
  @product_row(batch) is some(product)
    and product.name == product_name
    and @lots.row(batch.lot) is some(lot)
    and lot.code == lot_code
}

pub spec fn State.is_usable(self, batch: Batch, now: Moment) -> Bool {
  @product_row(batch) is some(product)
    and batch.history.is_usable(product.limits, product.allowance, now)
}

// A batch is judged by its own copies of its fridges' latest readings, so none may be stale.
spec fn State.is_up_to_date(self) -> Bool {
  every id: Text, fridge: Text {
    if @batches.row(id) is some(batch) {
      batch.history.has_heard(fridge, @fridges.row(fridge)?.last)
        and batch.history.origin_has_heard(fridge, @fridges.row(fridge)?.last)
    }
  }
}

pub proof fn new_state_is_up_to_date() { claim State {}.is_up_to_date() }

// Whether the batch has met a reading beyond a limit that has been narrowed since `before`.
pub spec fn State.is_in_doubt(self, batch: Batch, before: State) -> Bool {
  lot = @lots.row(batch.lot) else return false
  earlier = before.products.row(lot.product) else return false
  revised = @products.row(lot.product) else return false
  batch.history.has_met_beyond(revised.limits.narrowed_from(earlier.limits))
    or batch.history.has_met_beyond(
      revised.absolute_range().narrowed_from(earlier.absolute_range())
    )
}

// Whether it will have, if its trip is cancelled.
pub spec fn State.may_be_in_doubt(self, batch: Batch, before: State) -> Bool {
  lot = @lots.row(batch.lot) else return false
  earlier = before.products.row(lot.product) else return false
  revised = @products.row(lot.product) else return false
  batch.history.may_have_met_beyond(revised.limits.narrowed_from(earlier.limits))
    or batch.history.may_have_met_beyond(
      revised.absolute_range().narrowed_from(earlier.absolute_range())
    )
}

// What a batch was before a change: its own old row, or else the batch that it was split from.
fn State.predecessor(self, old_row: Batch?, batch: Batch) -> Batch? {
  old_row else @batches.get(try batch.split_from)
}

fn State.absolute_limits_of(self, batch: Batch) -> Limits? {
  (try @products.get((try @lots.get(batch.lot)).product)).absolute_limits
}

// The doses that a change has for a new batch: those that left the batch that it was split from, or
// else those that its lot gained.
fn supply_for(batch: Batch, before: State, after: State) -> Int {
  id = batch.split_from
    else return (after.lots.get(batch.lot)?.in_stock() else 0)
      - (before.lots.get(batch.lot)?.in_stock() else 0)

  source = before.batches.get(id) else return 0
  if source.lot == batch.lot { source.doses - (after.batches.get(id)?.doses else 0) } else { 0 }
}

pub State is saved_state.Stored {
  keeps_members = true

  fn rules(before: State, after: State, edit tx: Tx) {
    // A new table won't compile until it's listed here.
    State { products, clinics: _, fridges, lots, batches, readings, ledger } = after

    products_stay = products.all_changes(before.products, (_, _, product) => product is not none)
    tx.guard_rule("a product is never removed", products_stay)

    is_pharmacist = access.is_pharmacist(tx.role)
    limits_are_theirs = products.all_changes(before.products, (_, _, _) => is_pharmacist)
    tx.guard_rule("only a pharmacist sets a product's limits", limits_are_theirs)

    lots_add_up = batches.totals_match(
      before.batches,
      key: batch => batch.lot,
      amount: batch => batch.doses,
      totals: lots,
      totals_before: before.lots,
      total: lot => lot.in_stock(),
    )
    kept_doses =
      tx.keeps_rule("a lot's batches add up to what was delivered and not removed", lots_add_up)
    proved require kept_doses

    fridges_add_up = batches.totals_match(
      before.batches,
      key: batch => batch.fridge(),
      amount: batch => batch.doses,
      totals: fridges,
      totals_before: before.fridges,
      total: fridge => fridge.stocked,
    )
    kept_stocked = tx.keeps_rule("a fridge's batches add up to its count", fridges_add_up)
    proved require kept_stocked

    // Every fridge starts empty, so none is ever overfull. A proof doesn't know that, hence the
    // `min`.
    all_fits = fridges.all_changes(before.fridges, (_, old_fridge, new_fridge) => {
      new_fridge is some(fridge) and fridge.room() >= min(old_fridge?.room() else 0, 0)
    })

    kept_room = tx.keeps_rule("no fridge is overfilled or removed", all_fits)
    proved require kept_room

    // The rules below compare a batch with its predecessor, so doses can't be allowed to slip into
    // a batch that has none, or a cleaner one.
    has_source = batches.all_changes(before.batches, (_, old_batch, new_batch) => {
      batch = new_batch else return true
      earlier = old_batch else return batch.doses <= supply_for(batch, before, after)
      batch.lot == earlier.lot and batch.doses <= earlier.doses
    })

    kept_source = tx.keeps_rule("doses enter a batch only by its delivery or its split", has_source)
    proved require kept_source

    var drawn = Map<(Text, Text?), Int>()
    is_drawn_once = batches.all_changes(before.batches, (_, old_batch, new_batch) => {
      (none, some(batch)) = (old_batch, new_batch) else return true
      edit doses = drawn.get_or_insert((batch.lot, batch.split_from), 0)
      doses += batch.doses
      doses <= supply_for(batch, before, after)
    })

    tx.guard_rule("two new batches don't share the same doses", is_drawn_once)

    exposure_follows = batches.all_changes(before.batches, (_, old_batch, new_batch) => {
      batch = new_batch else return true
      earlier = before.predecessor(old_batch, batch) else return true
      batch.history.exposure >= earlier.history.exposure
        and (batch.history.is_rejected or not earlier.history.is_rejected)
    })

    kept_exposure = tx.keeps_rule(
      "a batch keeps its exposure and any rejection, even when split",
      exposure_follows,
    )
    proved require kept_exposure

    gaps_stay = batches.all_changes(before.batches, (_, old_batch, new_batch) => {
      batch = new_batch else return true
      earlier = before.predecessor(old_batch, batch) else return true
      is_pharmacist or batch.history.keeps_gaps_of(earlier.history)
    })

    kept_gaps = tx.keeps_rule("only a pharmacist shortens or clears a gap", gaps_stay)
    proved require kept_gaps

    rechecks_wait = batches.all_changes(before.batches, (_, old_batch, new_batch) => {
      batch = new_batch else return true
      earlier = before.predecessor(old_batch, batch) else return true
      batch.history.keeps_met_of(earlier.history)
        and (is_pharmacist or batch.history.needs_recheck or not earlier.history.needs_recheck)
    })

    kept_rechecks = tx.keeps_rule(
      "a batch keeps the readings that it met, and only a pharmacist rechecks it",
      rechecks_wait,
    )
    proved require kept_rechecks

    strikes_stay = batches.all_changes(before.batches, (_, old_batch, new_batch) => {
      batch = new_batch else return true
      earlier = before.predecessor(old_batch, batch) else return true
      batch.history.keeps_extremes_of(earlier.history)
        or (is_pharmacist and batch.history.is_cleared_version_of(earlier.history))
    })

    kept_strikes =
      tx.keeps_rule("a batch keeps its strikes until a pharmacist clears it", strikes_stay)
    proved require kept_strikes

    strikes_have_cause = batches.all_changes(before.batches, (_, old_batch, new_batch) => {
      batch = new_batch else return true
      batch.history.is_struck_only_beyond(
        after.absolute_limits_of(batch),
        before.predecessor(old_batch, batch)?.history,
      )
    })

    kept_cause =
      tx.keeps_rule("only what's beyond its absolute limits strikes a batch", strikes_have_cause)
    proved require kept_cause

    now = to_second(tx.now)
    stays_wait = batches.all_changes(before.batches, (_, old_batch, new_batch) => {
      batch = new_batch else return true
      earlier = before.predecessor(old_batch, batch) else return true
      batch.history.keeps_stays_of(
        earlier.history,
        now,
        id => fridges.get(id)?.last != before.fridges.get(id)?.last,
      )
    })

    kept_stays = tx.keeps_rule("time in a fridge waits for that fridge's readings", stays_wait)
    proved require kept_stays

    trips_count = batches.all_changes(before.batches, (_, old_batch, new_batch) => {
      batch = new_batch else return true
      earlier = before.predecessor(old_batch, batch) else return true
      batch.history.counts_trip_of(earlier.history, now)
    })

    kept_trips =
      tx.keeps_rule("all of a trip is counted, unless it's cancelled in time", trips_count)
    proved require kept_trips

    origins_stay = batches.all_changes(before.batches, (_, old_batch, new_batch) => {
      batch = new_batch else return true
      earlier = before.predecessor(old_batch, batch) else return true
      batch.history.keeps_origin_of(
        earlier.history,
        now,
        id => fridges.get(id)?.last != before.fridges.get(id)?.last,
      )
    })

    kept_origins =
      tx.keeps_rule("a trip keeps account of the fridge that it began in", origins_stay)
    proved require kept_origins

    returns_wait = batches.all_changes(before.batches, (_, old_batch, new_batch) => {
      batch = new_batch else return true
      earlier = before.predecessor(old_batch, batch) else return true
      batch.history.holds_return_of(earlier.history, now)
    })

    kept_returns = tx.keeps_rule("a trip that arrives where it began is a gap", returns_wait)
    proved require kept_returns

    readings_are_theirs = access.role_of(tx.role) is none
      or fridges.all_changes(
        before.fridges,
        (_, old_fridge, fridge) => fridge?.last == old_fridge?.last,
      )
    tx.guard_rule("staff don't change a fridge's latest reading", readings_are_theirs)

    past_is_fixed = readings.all_old_rows(before.readings, _ => false)
      and ledger.all_old_rows(before.ledger, _ => false)
    tx.guard_rule("readings and the ledger are never rewritten", past_is_fixed)

    if not tx.skips_proof {
      proved require if before.is_up_to_date() { after.is_up_to_date() }

      // No change narrows a limit without holding all the stock that has met a reading beyond it.
      proved require every id: Text {
        if batches.row(id) is some(batch) and after.is_in_doubt(batch, before) {
          batch.history.needs_recheck
        }
      }

      proved require every id: Text {
        if batches.row(id) is some(batch) and after.may_be_in_doubt(batch, before) {
          batch.history.is_held_if_cancelled()
        }
      }
    }
  }
}
