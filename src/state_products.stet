// Products as they're stored, and which batches a revision of one catches.
part of state

// `allowance` is the time that a dose may spend outside `limits` over its whole life. It may spend
// none outside `absolute_limits`.
pub data Product {
  name: Name,
  limits: Limits,
  allowance: Duration,
  absolute_limits: Limits? = none,
} where (absolute_limits else any_temperature).include(limits)

pub fn Product.absolute_range(self) -> Limits {
  claim if @absolute_limits is some(limits) {
    result == limits
  } else {
    every celsius: Celsius { result.allow(celsius) }
  }

  @absolute_limits else any_temperature
}

// Whether the batch has met a reading beyond a limit that has been narrowed since `before`.
pub spec fn State.is_caught_by_narrowing(self, batch: Batch, before: State) -> Bool {
  lot = @lots.row(batch.lot) else return false
  earlier = before.products.row(lot.product) else return false
  revised = @products.row(lot.product) else return false
  batch.history.has_met_beyond(revised.limits.narrowed_from(earlier.limits))
    or batch.history.has_met_beyond(
      revised.absolute_range().narrowed_from(earlier.absolute_range())
    )
}

// Whether it will have, if its trip is cancelled.
pub spec fn State.is_caught_if_cancelled(self, batch: Batch, before: State) -> Bool {
  lot = @lots.row(batch.lot) else return false
  earlier = before.products.row(lot.product) else return false
  revised = @products.row(lot.product) else return false
  batch.history.may_have_met_beyond(revised.limits.narrowed_from(earlier.limits))
    or batch.history.may_have_met_beyond(
      revised.absolute_range().narrowed_from(earlier.absolute_range())
    )
}
