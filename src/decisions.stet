// A pharmacist's decisions about stock.
import error
import json { Json }
import server/http { Request, Response }
import server/saved_state { Tx }
import server/verbs { Verbs }
import ./access { Pharmacist }
import ./batches { GapView }
import ./changes
import ./exposure { Extremes }
import ./state { Batch, Event, State }
import ./units { Note, Seconds }

pub fn add_routes(edit router: http.Router<Text>) {
  router.write("POST /batches/:id/release", release)
  router.write("POST /batches/:id/recheck", recheck)
  router.write("POST /batches/:id/clearance", clear)
  router.write("POST /batches/:id/rejection", reject)
}

// `gap` is the batch's gap as the pharmacist saw it, so that they can't clear one that they haven't
// seen. `outside_seconds` is how much of it counts as exposure, which is all unless they say.
data Release is Json { gap: GapView, outside_seconds: Seconds?, note: Note }

fn apply_release(edit state: State, edit tx: Tx, id: Str, decision: Release) {
  changes.edit_history(edit state, edit tx, id, (history, product) => {
    gap = history.unexplained(product.limits)
      else fail error.conflict("That batch has no gap.", code: "no_gap")
    if batches.gap_view(gap) != decision.gap {
      fail error.conflict("That batch's gap has changed. Look at it again.", code: "gap_changed")
    }

    outside =
      decision.outside_seconds.map(seconds => Duration.from_seconds(seconds)) else gap.length
    error.check(outside <= gap.length, "outside_seconds is longer than the gap.")
    history.settle_gap(outside, product.limits)
    Event { kind: :released, gap, note: decision.note }
  })
}

fn release(pharmacist: Pharmacist, request: Request, id: Str, decision: Release) -> Response {
  changes.respond(request, pharmacist.caller, id, (state, tx) => {
    access.check_pharmacist(tx.role)  // The rule on gaps goes by the change's own role.
    apply_release(edit state, edit tx, id, decision)
  })
}

// `outside_seconds` is the exposure that the old, wider limits missed.
data Recheck is Json { outside_seconds: Seconds, note: Note }

fn apply_recheck(edit state: State, edit tx: Tx, id: Str, decision: Recheck) {
  changes.edit_history(edit state, edit tx, id, (history, _) => {
    if not history.needs_recheck {
      fail error.conflict("That batch isn't held for narrowed limits.", code: "not_narrowed")
    }

    history.recheck(Duration.from_seconds(decision.outside_seconds))
    Event { kind: :rechecked, note: decision.note }
  })
}

fn recheck(pharmacist: Pharmacist, request: Request, id: Str, decision: Recheck) -> Response {
  changes.respond(request, pharmacist.caller, id, (state, tx) => {
    access.check_pharmacist(tx.role)  // The rule on rechecks goes by the change's own role.
    apply_recheck(edit state, edit tx, id, decision)
  })
}

// `extremes` is as the pharmacist saw it, so that they can't clear a reading that they haven't
// seen.
data Clearance is Json { extremes: Extremes, note: Note }

spec fn can_clear(state: State, id: Str, seen: Extremes) -> Bool {
  state.batches.row(id) is some(batch)
    and state.product_row(batch) is some(product)
    and batch.history.extremes == seen
    and if batch.history.place is :stored(stay) and stay.last is some(last) {
      exposure.is_within(last, product.absolute_range())
    }
}

fn apply_clearance(edit state: State, edit tx: Tx, id: Str, decision: Clearance) {
  claim succeeds == can_clear(old state, id, decision.extremes)
  claim if succeeds {
    (old state).batches.row(id) is some(held)
      and state.batches.row(id) is some(cleared)
      and identical(cleared, Batch { ..held, history: cleared.history })
      and cleared.history.is_cleared_version_of(held.history)
      and state.batches.differs_only_at(old state.batches, id)
  }

  changes.edit_history(edit state, edit tx, id, (history, product) => {
    extremes = history.extremes else fail error.conflict(
      "That batch isn't held for extreme temperature.",
      code: "no_extremes",
    )
    if extremes != decision.extremes {
      fail error.conflict(
        "That batch's extremes have changed. Look at it again.",
        code: "extremes_changed",
      )
    }

    if history.is_kept_outside(product.absolute_range()) {
      fail error.conflict(
        "That batch's fridge is still beyond its absolute limits.",
        code: "still_extreme",
      )
    }

    history.clear()
    Event { kind: :cleared, note: decision.note, extremes }
  })
}

fn clear(pharmacist: Pharmacist, request: Request, id: Str, decision: Clearance) -> Response {
  changes.respond(request, pharmacist.caller, id, (state, tx) => {
    access.check_pharmacist(tx.role)  // The rule on strikes goes by the change's own role.
    apply_clearance(edit state, edit tx, id, decision)
  })
}

data Rejection is Json { note: Note }

// This is final. The doses keep their room until a nurse records that they've been removed.
fn apply_rejection(edit state: State, edit tx: Tx, id: Str, decision: Rejection) {
  changes.edit_history(edit state, edit tx, id, (history, _) => {
    history.reject()
    Event { kind: :rejected, note: decision.note }
  })
}

fn reject(pharmacist: Pharmacist, request: Request, id: Str, decision: Rejection) -> Response {
  changes.respond(request, pharmacist.caller, id, (state, tx) => {
    apply_rejection(edit state, edit tx, id, decision)
  })
}
