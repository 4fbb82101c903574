// The rules that every change to the stored data has to pass.
part of state

// A batch is judged by its own copies of its fridges' latest readings, so none may be stale.
spec fn State.is_up_to_date(self) -> Bool {
  every id: Text, fridge: Text {
    if @batches.row(id) is some(batch) {
      batch.history.has_heard(fridge, @fridges.row(fridge)?.last)
        and batch.history.origin_has_heard(fridge, @fridges.row(fridge)?.last)
    }
  }
}

pub proof fn new_state_is_up_to_date() { claim State {}.is_up_to_date() }

// What a batch was before a change: its own old row, or else the batch that it was split from.
fn State.predecessor(self, old_row: Batch?, batch: Batch) -> Batch? {
  old_row else @batches.get(try batch.split_from)
}

fn State.absolute_limits_of(self, batch: Batch) -> Limits? {
  (try @products.get((try @lots.get(batch.lot)).product)).absolute_limits
}

// The doses that a change has for a new batch: those that left the batch that it was split from, or
// else those that its lot gained.
fn supply_for(batch: Batch, before: State, after: State) -> Int {
  id = batch.split_from
    else return (after.lots.get(batch.lot)?.in_stock() else 0)
      - (before.lots.get(batch.lot)?.in_stock() else 0)

  source = before.batches.get(id) else return 0
  if source.lot == batch.lot { source.doses - (after.batches.get(id)?.doses else 0) } else { 0 }
}

pub State is saved_state.Stored {
  keeps_members = true

  fn rules(before: State, after: State, edit tx: Tx) {
    // A new table won't compile until it's listed here.
    State { products, clinics: _, fridges, lots, batches, readings, ledger } = after

    products_stay = products.all_changes(before.products, (_, _, product) => product is not none)
    tx.guard_rule("a product is never removed", products_stay)

    is_pharmacist = access.is_pharmacist(tx.role)
    limits_are_theirs = products.all_changes(before.products, (_, _, _) => is_pharmacist)
    tx.guard_rule("only a pharmacist sets a product's limits", limits_are_theirs)

    lots_add_up = batches.totals_match(
      before.batches,
      key: batch => batch.lot,
      amount: batch => batch.doses,
      totals: lots,
      totals_before: before.lots,
      total: lot => lot.in_stock(),
    )
    kept_doses =
      tx.keeps_rule("a lot's batches add up to what was delivered and not removed", lots_add_up)
    proved require kept_doses

    fridges_add_up = batches.totals_match(
      before.batches,
      key: batch => batch.fridge(),
      amount: batch => batch.doses,
      totals: fridges,
      totals_before: before.fridges,
      total: fridge => fridge.stocked,
    )
    kept_stocked = tx.keeps_rule("a fridge's batches add up to its count", fridges_add_up)
    proved require kept_stocked

    // Every fridge starts empty, so none is ever overfull. A proof doesn't know that, hence the
    // `min`.
    all_fits = fridges.all_changes(before.fridges, (_, old_fridge, new_fridge) => {
      new_fridge is some(fridge) and fridge.room() >= min(old_fridge?.room() else 0, 0)
    })

    kept_room = tx.keeps_rule("no fridge is overfilled or removed", all_fits)
    proved require kept_room

    // The rules below compare a batch with its predecessor, so doses can't be allowed to slip into
    // a batch that has none, or a cleaner one.
    has_source = batches.all_changes(before.batches, (_, old_batch, new_batch) => {
      batch = new_batch else return true
      earlier = old_batch else return batch.doses <= supply_for(batch, before, after)
      batch.lot == earlier.lot and batch.doses <= earlier.doses
    })

    kept_source = tx.keeps_rule("doses enter a batch only by its delivery or its split", has_source)
    proved require kept_source

    var drawn = Map<(Text, Text?), Int>()
    is_drawn_once = batches.all_changes(before.batches, (_, old_batch, new_batch) => {
      (none, some(batch)) = (old_batch, new_batch) else return true
      edit doses = drawn.get_or_insert((batch.lot, batch.split_from), 0)
      doses += batch.doses
      doses <= supply_for(batch, before, after)
    })

    tx.guard_rule("two new batches don't share the same doses", is_drawn_once)

    exposure_follows = batches.all_changes(before.batches, (_, old_batch, new_batch) => {
      batch = new_batch else return true
      earlier = before.predecessor(old_batch, batch) else return true
      batch.history.exposure >= earlier.history.exposure
        and (batch.history.is_rejected or not earlier.history.is_rejected)
    })

    kept_exposure = tx.keeps_rule(
      "a batch keeps its exposure and any rejection, even when split",
      exposure_follows,
    )
    proved require kept_exposure

    gaps_stay = batches.all_changes(before.batches, (_, old_batch, new_batch) => {
      batch = new_batch else return true
      earlier = before.predecessor(old_batch, batch) else return true
      is_pharmacist or batch.history.keeps_gaps_of(earlier.history)
    })

    kept_gaps = tx.keeps_rule("only a pharmacist shortens or clears a gap", gaps_stay)
    proved require kept_gaps

    rechecks_wait = batches.all_changes(before.batches, (_, old_batch, new_batch) => {
      batch = new_batch else return true
      earlier = before.predecessor(old_batch, batch) else return true
      batch.history.keeps_met_of(earlier.history)
        and (is_pharmacist or batch.history.needs_recheck or not earlier.history.needs_recheck)
    })

    kept_rechecks = tx.keeps_rule(
      "a batch keeps the readings that it met, and only a pharmacist rechecks it",
      rechecks_wait,
    )
    proved require kept_rechecks

    strikes_stay = batches.all_changes(before.batches, (_, old_batch, new_batch) => {
      batch = new_batch else return true
      earlier = before.predecessor(old_batch, batch) else return true
      batch.history.keeps_extremes_of(earlier.history)
        or (is_pharmacist and batch.history.is_cleared_version_of(earlier.history))
    })

    kept_strikes =
      tx.keeps_rule("a batch keeps its strikes until a pharmacist clears it", strikes_stay)
    proved require kept_strikes

    strikes_have_cause = batches.all_changes(before.batches, (_, old_batch, new_batch) => {
      batch = new_batch else return true
      batch.history.is_struck_only_beyond(
        after.absolute_limits_of(batch),
        before.predecessor(old_batch, batch)?.history,
      )
    })

    kept_cause =
      tx.keeps_rule("only what's beyond its absolute limits strikes a batch", strikes_have_cause)
    proved require kept_cause

    now = to_second(tx.now)
    stays_wait = batches.all_changes(before.batches, (_, old_batch, new_batch) => {
      batch = new_batch else return true
      earlier = before.predecessor(old_batch, batch) else return true
      batch.history.keeps_stays_of(
        earlier.history,
        now,
        id => fridges.get(id)?.last != before.fridges.get(id)?.last,
      )
    })

    kept_stays = tx.keeps_rule("time in a fridge waits for that fridge's readings", stays_wait)
    proved require kept_stays

    trips_count = batches.all_changes(before.batches, (_, old_batch, new_batch) => {
      batch = new_batch else return true
      earlier = before.predecessor(old_batch, batch) else return true
      batch.history.counts_trip_of(earlier.history, now)
    })

    kept_trips =
      tx.keeps_rule("all of a trip is counted, unless it's cancelled in time", trips_count)
    proved require kept_trips

    origins_stay = batches.all_changes(before.batches, (_, old_batch, new_batch) => {
      batch = new_batch else return true
      earlier = before.predecessor(old_batch, batch) else return true
      batch.history.keeps_origin_of(
        earlier.history,
        now,
        id => fridges.get(id)?.last != before.fridges.get(id)?.last,
      )
    })

    kept_origins =
      tx.keeps_rule("a trip keeps account of the fridge that it began in", origins_stay)
    proved require kept_origins

    returns_wait = batches.all_changes(before.batches, (_, old_batch, new_batch) => {
      batch = new_batch else return true
      earlier = before.predecessor(old_batch, batch) else return true
      batch.history.holds_return_of(earlier.history, now)
    })

    kept_returns = tx.keeps_rule("a trip that arrives where it began is a gap", returns_wait)
    proved require kept_returns

    readings_are_theirs = access.role_of(tx.role) is none
      or fridges.all_changes(
        before.fridges,
        (_, old_fridge, fridge) => fridge?.last == old_fridge?.last,
      )
    tx.guard_rule("staff don't change a fridge's latest reading", readings_are_theirs)

    past_is_fixed = readings.all_old_rows(before.readings, _ => false)
      and ledger.all_old_rows(before.ledger, _ => false)
    tx.guard_rule("readings and the ledger are never rewritten", past_is_fixed)

    if not tx.skips_proof {
      proved require if before.is_up_to_date() { after.is_up_to_date() }

      // No change narrows a limit without holding all the stock that has met a reading beyond it.
      proved require every id: Text {
        if batches.row(id) is some(batch) and after.is_in_doubt(batch, before) {
          batch.history.needs_recheck
        }
      }

      proved require every id: Text {
        if batches.row(id) is some(batch) and after.may_be_in_doubt(batch, before) {
          batch.history.is_held_if_cancelled()
        }
      }
    }
  }
}
