// The rules that every change to the stored data has to pass. A `keeps_rule` is proved of every
// route as well as checked, and a `guard_rule` is only checked. Each `proved require` has to be in
// `rules` itself, since that's what hands it on to the routes.
//
// The numbers are those of the rules in NOTES.md. Its others are kept by claims: rule 3 on
// `History.holds`, 6 on `make_plan`, 8 on `apply_settings` and 14 on `stock.deliver`.
part of state

pub State is saved_state.Stored {
  keeps_members = true

  fn rules(before: State, after: State, edit tx: Tx) {
    // A new table won't compile until it's listed here.
    State { products, clinics: _, fridges: _, lots: _, batches, readings: _, ledger: _ } = after
    (now, is_pharmacist) = (to_second(tx.now), access.is_pharmacist(tx.role))

    // ## Products, whose limits all the other rules go by

    none_removed = products.all_changes(before.products, (_, _, product) => product is not none)
    tx.guard_rule("a product is never removed", none_removed)

    set_by_pharmacist = products.all_changes(before.products, (_, _, _) => is_pharmacist)
    tx.guard_rule("only a pharmacist sets a product's limits", set_by_pharmacist)

    // ## Rules 4 and 5: no dose appears or vanishes, and no fridge is overfilled

    kept_doses = tx.keeps_rule(
      "a lot's batches add up to what was delivered and not removed",
      lots_add_up(before, after),
    )
    proved require kept_doses

    kept_counts =
      tx.keeps_rule("a fridge's batches add up to its count", fridges_add_up(before, after))
    proved require kept_counts

    kept_room =
      tx.keeps_rule("no fridge is overfilled or removed", fridges_have_room(before, after))
    proved require kept_room

    // The rules below compare a batch with its predecessor, so doses can't be allowed to slip into
    // a batch that has none, or a cleaner one.
    kept_source = tx.keeps_rule(
      "doses enter a batch only by its delivery or its split",
      doses_have_source(before, after),
    )
    proved require kept_source

    tx.guard_rule("two new batches don't share the same doses", doses_are_drawn_once(before, after))

    // ## Rules 1 and 2: no warm time is lost, and a gap waits for a pharmacist

    kept_exposure = tx.keeps_rule(
      "a batch keeps its exposure and any rejection, even when split",
      keeps_exposure(before, after),
    )
    proved require kept_exposure

    kept_gaps = tx.keeps_rule(
      "only a pharmacist shortens or clears a gap",
      is_pharmacist or keeps_gaps(before, after),
    )
    proved require kept_gaps

    // ## Rule 7: stock that a narrowing catches waits for a recheck

    kept_rechecks = tx.keeps_rule(
      "a batch keeps the readings that it met, and only a pharmacist rechecks it",
      keeps_recheck_holds(before, after, is_pharmacist),
    )
    proved require kept_rechecks

    // These are also about batches that didn't change, so they're proved and never checked.
    if not tx.skips_proof {
      proved require every id: Text {
        if batches.row(id) is some(batch) and after.is_caught_by_narrowing(batch, before) {
          batch.history.needs_recheck
        }
      }

      proved require every id: Text {
        if batches.row(id) is some(batch) and after.is_caught_if_cancelled(batch, before) {
          batch.history.is_held_if_cancelled()
        }
      }
    }

    // ## Rules 9 and 10: a strike waits for a clearance, and has a cause

    kept_strikes = tx.keeps_rule(
      "a batch keeps its strikes until a pharmacist clears it",
      keeps_strikes(before, after, is_pharmacist),
    )
    proved require kept_strikes

    kept_cause = tx.keeps_rule(
      "only what's beyond its absolute limits strikes a batch",
      strikes_have_cause(before, after),
    )
    proved require kept_cause

    // ## Rules 1 and 2 again, for provisional exposure and the gap in a silent fridge

    kept_unjudged_time = tx.keeps_rule(
      "time in a fridge waits for that fridge's readings",
      keeps_unjudged_time(before, after, now),
    )
    proved require kept_unjudged_time

    // ## Rules 11 to 13: a trip ends in a cancellation within the hour, a full charge or a gap

    kept_trips = tx.keeps_rule(
      "all of a trip is counted, unless it's cancelled in time",
      trips_are_counted(before, after, now),
    )
    proved require kept_trips

    kept_accounts = tx.keeps_rule(
      "a trip keeps account of the fridge that it began in",
      keeps_trip_accounts(before, after, now),
    )
    proved require kept_accounts

    kept_returns = tx.keeps_rule(
      "a trip that arrives where it began is a gap",
      returns_are_gaps(before, after, now),
    )
    proved require kept_returns

    // ## Readings and the ledger, which are the evidence for all of that

    is_staff = access.role_of(tx.role) is not none
    tx.guard_rule(
      "staff don't change a fridge's latest reading",
      not is_staff or keeps_latest_readings(before, after),
    )
    tx.guard_rule("readings and the ledger are never rewritten", keeps_records(before, after))
    if not tx.skips_proof {
      proved require if before.is_up_to_date() { after.is_up_to_date() }
    }
  }
}

// ## Doses and room

fn lots_add_up(before: State, after: State) -> Bool {
  after.batches.totals_match(
    before.batches,
    key: batch => batch.lot,
    amount: batch => batch.doses,
    totals: after.lots,
    totals_before: before.lots,
    total: lot => lot.in_stock(),
  )
}

fn fridges_add_up(before: State, after: State) -> Bool {
  after.batches.totals_match(
    before.batches,
    key: batch => batch.fridge(),
    amount: batch => batch.doses,
    totals: after.fridges,
    totals_before: before.fridges,
    total: fridge => fridge.stocked,
  )
}

// Every fridge starts empty, so none is ever overfull. A proof doesn't know that, hence the `min`.
fn fridges_have_room(before: State, after: State) -> Bool {
  after.fridges.all_changes(before.fridges, (_, old_fridge, new_fridge) => {
    new_fridge is some(fridge) and fridge.room() >= min(old_fridge?.room() else 0, 0)
  })
}

fn doses_have_source(before: State, after: State) -> Bool {
  after.batches.all_changes(before.batches, (_, old_batch, new_batch) => {
    batch = new_batch else return true
    earlier = old_batch else return batch.doses <= supply_for(batch, before, after)
    batch.lot == earlier.lot and batch.doses <= earlier.doses
  })
}

fn doses_are_drawn_once(before: State, after: State) -> Bool {
  var drawn = Map<(Text, Text?), Int>()
  after.batches.all_changes(before.batches, (_, old_batch, new_batch) => {
    (none, some(batch)) = (old_batch, new_batch) else return true
    edit doses = drawn.get_or_insert((batch.lot, batch.split_from), 0)
    doses += batch.doses
    doses <= supply_for(batch, before, after)
  })
}

// The doses that a change has for a new batch: those that left the batch that it was split from, or
// else those that its lot gained.
fn supply_for(batch: Batch, before: State, after: State) -> Int {
  id = batch.split_from
    else return (after.lots.get(batch.lot)?.in_stock() else 0)
      - (before.lots.get(batch.lot)?.in_stock() else 0)

  source = before.batches.get(id) else return 0
  if source.lot == batch.lot { source.doses - (after.batches.get(id)?.doses else 0) } else { 0 }
}

// ## Histories

// Whether each batch that has changed, or been split off, passes a test of its history against its
// predecessor's.
fn all_histories(before: State, after: State, passes: fn(History, History) -> Bool) -> Bool {
  after.batches.all_changes(before.batches, (_, old_batch, new_batch) => {
    batch = new_batch else return true
    earlier = before.predecessor(old_batch, batch) else return true
    passes(batch.history, earlier.history)
  })
}

// What a batch was before a change: its own old row, or else the batch that it was split from.
fn State.predecessor(self, old_row: Batch?, batch: Batch) -> Batch? {
  old_row else @batches.get(try batch.split_from)
}

fn keeps_exposure(before: State, after: State) -> Bool {
  all_histories(before, after, (history, earlier) => {
    history.exposure >= earlier.exposure and (history.is_rejected or not earlier.is_rejected)
  })
}

fn keeps_gaps(before: State, after: State) -> Bool {
  all_histories(before, after, (history, earlier) => history.keeps_gaps_of(earlier))
}

fn keeps_recheck_holds(before: State, after: State, is_pharmacist: Bool) -> Bool {
  all_histories(before, after, (history, earlier) => {
    history.keeps_met_of(earlier)
      and (is_pharmacist or history.needs_recheck or not earlier.needs_recheck)
  })
}

fn keeps_strikes(before: State, after: State, is_pharmacist: Bool) -> Bool {
  all_histories(before, after, (history, earlier) => {
    history.keeps_extremes_of(earlier) or (is_pharmacist and history.is_cleared_version_of(earlier))
  })
}

// Unlike `all_histories`, this also covers a delivery, which has no predecessor.
fn strikes_have_cause(before: State, after: State) -> Bool {
  after.batches.all_changes(before.batches, (_, old_batch, new_batch) => {
    batch = new_batch else return true
    batch.history.is_struck_only_beyond(
      after.absolute_limits_of(batch),
      before.predecessor(old_batch, batch)?.history,
    )
  })
}

fn State.absolute_limits_of(self, batch: Batch) -> Limits? {
  (try @products.get((try @lots.get(batch.lot)).product)).absolute_limits
}

fn keeps_unjudged_time(before: State, after: State, now: Moment) -> Bool {
  all_histories(before, after, (history, earlier) => {
    history.keeps_stays_of(earlier, now, fridge => has_reported(fridge, before, after))
  })
}

fn trips_are_counted(before: State, after: State, now: Moment) -> Bool {
  all_histories(before, after, (history, earlier) => history.counts_trip_of(earlier, now))
}

fn keeps_trip_accounts(before: State, after: State, now: Moment) -> Bool {
  all_histories(before, after, (history, earlier) => {
    history.keeps_account_of(earlier, now, fridge => has_reported(fridge, before, after))
  })
}

fn returns_are_gaps(before: State, after: State, now: Moment) -> Bool {
  all_histories(before, after, (history, earlier) => history.holds_return_of(earlier, now))
}

// ## Readings and the ledger

// Whether this change brought the fridge a new reading.
fn has_reported(fridge: Str, before: State, after: State) -> Bool {
  after.fridges.get(fridge)?.last != before.fridges.get(fridge)?.last
}

fn keeps_latest_readings(before: State, after: State) -> Bool {
  after.fridges.all_changes(
    before.fridges,
    (_, old_fridge, fridge) => fridge?.last == old_fridge?.last,
  )
}

fn keeps_records(before: State, after: State) -> Bool {
  after.readings.all_old_rows(before.readings, _ => false)
    and after.ledger.all_old_rows(before.ledger, _ => false)
}

// A batch is judged by its own copies of its fridges' latest readings, so none may be stale.
spec fn State.is_up_to_date(self) -> Bool {
  every id: Text, fridge: Text {
    if @batches.row(id) is some(batch) {
      batch.history.has_heard(fridge, @fridges.row(fridge)?.last)
        and batch.history.account_has_heard(fridge, @fridges.row(fridge)?.last)
    }
  }
}

pub proof fn new_state_is_up_to_date() { claim State {}.is_up_to_date() }
