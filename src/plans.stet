// Proposes transfers out of fridges that have failed. A plan is worked out afresh for the whole
// region each time, so it never offers the same room twice, and it changes nothing.
import error
import json { Json }
import server/http { Request, Response }
import server/verbs { Verbs }
import ./access { Employee }
import ./exposure { Hold }
import ./planner { Need, Position, Space }
import ./state { Batch, Fridge, State, database }
import ./stock { Transfer, max_batches_per_fridge }
import ./units { Limits, to_second }

part plans_spec

pub fn add_routes(edit router: http.Router<Text>) {
  // In a wide blackout a plan can take a second, and that's when the server is busiest.
  router.with(http.Options { slow: :finish }, group => group.read("GET /transfer-plan", show))
}

// A nurse accepts one by sending its `transfer` to POST /transfers.
data Proposal {
  transfer: Transfer,
  product_name: Text,
  lot_code: Text,
  tolerance_left_seconds: Int,
}

type Obstacle = no_room | over_exposed | rejected | extreme_temperature
data Unplaced { batch: Text, fridge: Text, doses: Int, reason: Obstacle }

data Plan is Json { proposals: List<Proposal> = [], unplaced: List<Unplaced> = [] }

fn position_of(state: State, fridge: Fridge) -> Position {
  clinic = state.clinics.get(fridge.clinic) else panic("clinics are never removed")
  Position(clinic.latitude, clinic.longitude)
}

fn find_spaces(state: State, now: Moment) -> List<Space> {
  claim are_spaces(result, state, now)
  claim every id: Text {
    if state.fridges.row(id) is some(fridge) and fridge.is_healthy(now) {
      any space in result { space.fridge == id }
    }
  }

  var spaces = List<Space>()
  for row in state.fridges.all() {
    invariant every space in spaces { not _rest.rows_left().has(space.fridge) }
    invariant every key: Text {
      if state.fridges.row(key) is some(other) and other.is_healthy(now) {
        _rest.rows_left().has(key) or any space in spaces { space.fridge == key }
      }
    }

    (id, fridge) = (row.key(), row.value())
    if fridge.health(now) is not :healthy { continue }
    spaces.push(Space {
      fridge: id,
      room: fridge.room(),
      slots: max_batches_per_fridge - state.batches.count_by(it => it.fridge, id),
      limits: fridge.settings.limits,
      position: position_of(state, fridge),
    })
  }

  spaces
}

fn obstacle_in(holds: [Hold]) -> Obstacle? {
  if holds.has(:rejected) { return :rejected }
  if holds.has(:over_exposed) { return :over_exposed }
  if holds.has(:extreme_temperature) { :extreme_temperature } else { none }
}

// Stock that's past saving, as struck stock is until it's cleared, goes in `lost`. So it takes no
// room from the rest.
fn find_needs(state: State, now: Moment, edit lost: List<Unplaced>) -> List<Need> {
  require lost.is_empty()
  claim every need in result { is_need(need, state, now) }
  claim every left in lost { left.is_past_saving(state, now) }
  claim every id: Text {
    doses_needed(result, id) + doses_left(lost, id) == doses_at_risk(state, id, now)
  }

  var needs = List<Need>()
  for row in state.batches.all() {
    invariant every left in lost { left.is_past_saving(state, now) }
    invariant every key: Text {
      doses_needed(needs, key) + doses_left(lost, key)
        == if _rest.rows_left().has(key) { 0 } else { doses_at_risk(state, key, now) }
    }

    (id, batch) = (row.key(), row.value())
    (fridge, product) = (state.fridge_of(batch), state.product_of(batch))
    if not fridge.is_failing(product.limits, now) { continue }

    holds = batch.history.holds(product.limits, product.allowance, now)
    if obstacle_in(holds) is some(reason) {
      lost.push(Unplaced { batch: id, fridge: batch.fridge(), doses: batch.doses, reason })
      continue
    }

    needs.push(Need {
      batch: id,
      doses: batch.doses,
      tolerance: batch.history.tolerance_left(product.limits, product.allowance, now),
      limits: product.limits,
      position: position_of(state, fridge),
    })
  }

  needs
}

fn make_plan(state: State, now: Moment) -> Plan {
  // Stock only goes to healthy fridges that suit it and have room.
  claim every proposal in result.proposals {
    proposal.is_sound(state, now) and result.fits(state, proposal.transfer.to)
  }

  // Each dose that's at risk is either moved or reported, and no other is.
  claim every id: Text {
    result.doses_from(id) + doses_left(result.unplaced, id) == doses_at_risk(state, id, now)
  }

  // Doses that could be saved are left only if every fridge that's safe for them is full.
  claim every left in result.unplaced, fridge: Text {
    if not left.is_past_saving(state, now) and is_safe(state, left.batch, fridge, now) {
      result.fills(state, fridge)
    }
  }

  // None of that room went to doses that could have waited longer.
  claim every left in result.unplaced, proposal in result.proposals {
    if not left.is_past_saving(state, now)
        and is_safe(state, left.batch, proposal.transfer.to, now) {
      tolerance_of(state, proposal.transfer.batch, now) <= tolerance_of(state, left.batch, now)
    }
  }

  var plan = Plan {}
  var needs = find_needs(state, now, edit plan.unplaced)
  spaces = find_spaces(state, now)
  moves = planner.allocate(edit needs, spaces)

  spec wanted = needs
  for done, move in moves {
    invariant needs.size == wanted.size and every n in 0..needs.size {
      needs[n].batch == wanted[n].batch
        and needs[n].doses + planner.doses_from(moves[..done], n) == wanted[n].doses
    }

    invariant plan.proposals.size == done and every k in 0..done {
      plan.proposals[k].transfer.batch == wanted[moves[k].need].batch
        and plan.proposals[k].transfer.to == spaces[moves[k].space].fridge
    }

    invariant every proposal in plan.proposals { proposal.is_sound(state, now) }
    invariant every id: Text {
      plan.doses_from(id) + doses_needed(needs, id) == doses_needed(wanted, id)
    }

    invariant every s, space in spaces {
      plan.doses_into(space.fridge) == planner.doses_into(moves[..done], s)
    }

    invariant every s, space in spaces {
      plan.batches_into(space.fridge) == planner.batches_into(moves[..done], s)
    }

    edit need = needs[move.need]
    need.doses -= move.doses
    batch = state.batches.get(need.batch) else panic("each need is a batch")
    plan.proposals.push(Proposal {
      transfer: Transfer {
        batch: need.batch,
        from: batch.fridge(),
        to: spaces[move.space].fridge,
        doses: move.doses,
      },
      product_name: state.product_of(batch).name,
      lot_code: state.lot_of(batch).code,
      tolerance_left_seconds: need.tolerance.seconds(),
    })
  }

  spec lost = plan.unplaced
  for done, need in needs {
    invariant every id: Text {
      doses_left(plan.unplaced, id) == doses_left(lost, id) + doses_needed(needs[..done], id)
    }

    invariant every left in plan.unplaced {
      left.is_past_saving(state, now)
        or any n in 0..needs.size { needs[n].batch == left.batch and needs[n].doses > 0 }
    }

    if need.doses == 0 { continue }
    batch = state.batches.get(need.batch) else panic("each need is a batch")
    plan.unplaced.push(Unplaced {
      batch: need.batch,
      fridge: batch.fridge(),
      doses: need.doses,
      reason: :no_room,
    })
  }

  plan
}

// `fridge` picks out one fridge's part of the region's plan.
data Scope is http.Query { fridge: Text? }

fn show(_: Employee, request: Request, scope: Scope) -> Response {
  now = to_second(Clock.now())
  database.read(request, state => {
    var plan = make_plan(state, now)
    if scope.fridge is some(id) {
      if not state.fridges.has(id) { fail error.not_found() }
      plan.proposals.retain(proposal => proposal.transfer.from == id)
      plan.unplaced.retain(unplaced => unplaced.fridge == id)
    }

    // The JSON is written here, since a request that reaches its CPU limit after the read gets 500.
    http.json_of(200, plan)
  })
}
