// The terms that claims about a plan use. They start from the stored rows, and not from what the
// planner is given.
part of plans

// All of a batch's doses if its fridge has failed, or is wrong for its product, and otherwise none.
spec fn doses_at_risk(state: State, id: Str, now: Moment) -> Int {
  batch = state.batches.row(id) else return 0
  fridge = state.fridges.row(batch.fridge()) else return 0
  product = state.product_row(batch) else return 0
  if fridge.is_healthy(now) and fridge.reads_within(product.limits, now) { 0 } else { batch.doses }
}

// Why a batch isn't worth moving.
spec fn ruin_of(state: State, id: Str, now: Moment) -> Obstacle? {
  batch = try state.batches.row(id)
  product = try state.product_row(batch)
  if batch.history.is_rejected { return :rejected }
  if batch.history.warm_time(product.limits, now) > product.allowance.micros() {
    :over_exposed
  } else if batch.history.extremes is not none {
    :extreme_temperature
  } else {
    none
  }
}

// `tolerance_left` has a claim of its own, which says what it is.
spec fn tolerance_of(state: State, id: Str, now: Moment) -> Duration {
  batch = state.batches.row(id) else return 0s
  product = state.product_row(batch) else return 0s
  batch.history.tolerance_left(product.limits, product.allowance, now)
}

spec fn limits_of(state: State, id: Str) -> Limits? {
  state.product_row(try state.batches.row(id))?.limits
}

spec fn doses_left(unplaced: [Unplaced], batch: Str) -> Int {
  unplaced.sum(left => if left.batch == batch { left.doses } else { 0 })
}

spec fn Unplaced.is_past_saving(self, state: State, now: Moment) -> Bool {
  ruin_of(state, @batch, now) == @reason
}

spec fn is_safe(state: State, batch: Str, fridge: Str, now: Moment) -> Bool {
  limits_of(state, batch) is some(limits)
    and state.fridges.row(fridge) is some(row)
    and row.is_safe_for(limits, now)
}

spec fn Proposal.is_sound(self, state: State, now: Moment) -> Bool {
  state.batches.row(@transfer.batch) is some(batch)
    and batch.fridge() == @transfer.from
    and state.is_label_of(batch, @product_name, @lot_code)
    and ruin_of(state, @transfer.batch, now) is none
    and is_safe(state, @transfer.batch, @transfer.to, now)
}

spec fn Plan.doses_from(self, batch: Str) -> Int {
  @proposals.sum(each => if each.transfer.batch == batch { each.transfer.doses } else { 0 })
}

spec fn Plan.doses_into(self, fridge: Str) -> Int {
  @proposals.sum(each => if each.transfer.to == fridge { each.transfer.doses } else { 0 })
}

spec fn Plan.batches_into(self, fridge: Str) -> Int {
  @proposals.count(each => each.transfer.to == fridge)
}

spec fn room_in(state: State, id: Str) -> Int {
  fridge = state.fridges.row(id) else return 0
  fridge.capacity - fridge.stocked
}

spec fn slots_in(state: State, id: Str) -> Int {
  max_batches_per_fridge - state.batches.rows_with(it => it.fridge, id).size()
}

spec fn Plan.fits(self, state: State, fridge: Str) -> Bool {
  @doses_into(fridge) <= room_in(state, fridge) and @batches_into(fridge) <= slots_in(state, fridge)
}

spec fn Plan.fills(self, state: State, fridge: Str) -> Bool {
  @doses_into(fridge) == room_in(state, fridge) or @batches_into(fridge) == slots_in(state, fridge)
}

// ## What the planner is given

spec fn is_need(need: Need, state: State, now: Moment) -> Bool {
  limits_of(state, need.batch) == need.limits
    and ruin_of(state, need.batch, now) is none
    and need.tolerance == tolerance_of(state, need.batch, now)
}

spec fn doses_needed(needs: [Need], batch: Str) -> Int {
  needs.sum(need => if need.batch == batch { need.doses } else { 0 })
}

// Whether each is a different healthy fridge, as it really is.
spec fn are_spaces(spaces: [Space], state: State, now: Moment) -> Bool {
  every s, space in spaces {
    state.fridges.row(space.fridge) is some(fridge)
      and fridge.is_healthy(now)
      and space.limits == fridge.settings.limits
      and space.room == room_in(state, space.fridge)
      and space.slots == slots_in(state, space.fridge)
      and every earlier in 0..s { spaces[earlier].fridge != space.fridge }
  }
}
