// A pharmacist's decisions about stock.
import error
import json { Json }
import server/http { Request, Response }
import server/saved_state { Tx }
import server/verbs { Verbs }
import ./access { Pharmacist }
import ./batches { GapView }
import ./exposure { Extremes }
import ./ledger
import ./state { Batch, Event, State, database }
import ./units { Note, Seconds }

pub fn add_routes(edit router: http.Router<Text>) {
  router.write("POST /batches/:id/release", release)
  router.write("POST /batches/:id/recheck", recheck)
  router.write("POST /batches/:id/clearance", clear)
  router.write("POST /batches/:id/rejection", reject)
}

// `gap` is the batch's gap as the pharmacist saw it, so that they can't clear one that they haven't
// seen. `outside_seconds` is how much of it counts as exposure, which is all unless they say.
data Release is Json { gap: GapView, outside_seconds: Seconds?, note: Note }

fn release(pharmacist: Pharmacist, request: Request, id: Str, decision: Release) -> Response {
  database.write(request, pharmacist.caller, (state, tx) => {
    access.check_pharmacist(tx.role)  // The rule on gaps goes by the change's own role.
    var batch = error.found(state.batches.get(id))
    limits = state.product_of(batch).limits
    gap = batch.history.unexplained(limits)
      else fail error.conflict("That batch has no gap.", code: "no_gap")
    if batches.gap_view(gap) != decision.gap {
      fail error.conflict("That batch's gap has changed. Look at it again.", code: "gap_changed")
    }

    outside =
      decision.outside_seconds.map(seconds => Duration.from_seconds(seconds)) else gap.length
    error.check(outside <= gap.length, "outside_seconds is longer than the gap.")
    batch.history.settle_gap(outside, limits)
    ledger.add(edit state, edit tx, id, batch, Event { kind: :released, gap, note: decision.note })
    state.batches.put(id, batch)
    http.json_of(200, batches.find(state, id, tx.now))
  })
}

// `outside_seconds` is the exposure that the old, wider limits missed.
data Recheck is Json { outside_seconds: Seconds, note: Note }

fn recheck(pharmacist: Pharmacist, request: Request, id: Str, decision: Recheck) -> Response {
  database.write(request, pharmacist.caller, (state, tx) => {
    access.check_pharmacist(tx.role)  // The rule on rechecks goes by the change's own role.
    var batch = error.found(state.batches.get(id))
    if not batch.history.needs_recheck {
      fail error.conflict("That batch isn't held for narrowed limits.", code: "not_narrowed")
    }

    batch.history.recheck(Duration.from_seconds(decision.outside_seconds))
    ledger.add(edit state, edit tx, id, batch, Event { kind: :rechecked, note: decision.note })
    state.batches.put(id, batch)
    http.json_of(200, batches.find(state, id, tx.now))
  })
}

// `extremes` is as the pharmacist saw it, so that they can't clear a reading that they haven't
// seen.
data Clearance is Json { extremes: Extremes, note: Note }

spec fn can_clear(state: State, id: Str, seen: Extremes) -> Bool {
  state.batches.row(id) is some(batch)
    and state.product_row(batch) is some(product)
    and batch.history.extremes == seen
    and if batch.history.place is :stored(stay) and stay.last is some(last) {
      exposure.is_within(last, product.absolute_range())
    }
}

fn apply_clearance(edit state: State, edit tx: Tx, id: Str, decision: Clearance) {
  claim succeeds == can_clear(old state, id, decision.extremes)
  claim if succeeds {
    (old state).batches.row(id) is some(held)
      and state.batches.row(id) is some(cleared)
      and identical(cleared, Batch { ..held, history: cleared.history })
      and cleared.history.is_cleared_version_of(held.history)
      and state.batches.differs_only_at(old state.batches, id)
  }

  var batch = error.found(state.batches.get(id))
  extremes = batch.history.extremes
    else fail error.conflict("That batch isn't held for extreme temperature.", code: "no_extremes")
  if extremes != decision.extremes {
    fail error.conflict(
      "That batch's extremes have changed. Look at it again.",
      code: "extremes_changed",
    )
  }

  if batch.history.is_kept_outside(state.product_of(batch).absolute_range()) {
    fail error.conflict(
      "That batch's fridge is still beyond its absolute limits.",
      code: "still_extreme",
    )
  }

  batch.history.clear()
  ledger.add(edit state, edit tx, id, batch, Event {
    kind: :cleared,
    note: decision.note,
    extremes,
  })

  state.batches.put(id, batch)
}

fn clear(pharmacist: Pharmacist, request: Request, id: Str, decision: Clearance) -> Response {
  database.write(request, pharmacist.caller, (state, tx) => {
    access.check_pharmacist(tx.role)  // The rule on strikes goes by the change's own role.
    apply_clearance(edit state, edit tx, id, decision)
    http.json_of(200, batches.find(state, id, tx.now))
  })
}

data Rejection is Json { note: Note }

// This is final. The doses keep their room until a nurse records that they've been removed.
fn reject(pharmacist: Pharmacist, request: Request, id: Str, decision: Rejection) -> Response {
  database.write(request, pharmacist.caller, (state, tx) => {
    var batch = error.found(state.batches.get(id))
    batch.history.reject()
    ledger.add(edit state, edit tx, id, batch, Event { kind: :rejected, note: decision.note })
    state.batches.put(id, batch)
    http.json_of(200, batches.find(state, id, tx.now))
  })
}
