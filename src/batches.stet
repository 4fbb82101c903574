// What staff see of the stock.
import error
import json { Json }
import server/http { Request }
import server/verbs { Verbs }
import ./access { Employee }
import ./exposure { Extremes, Gap, Hold }
import ./paging { Listing, Paging, listing }
import ./state { Batch, State, database }
import ./units { to_second }

pub fn add_routes(edit router: http.Router<Text>) {
  router.read("GET /batches/:id", show)
  router.read("GET /fridges/:id/batches", list_in_fridge)
  router.read("GET /lots/:id/batches", list_in_lot)
  router.read("GET /extremes", list_struck)
}

pub type Status = usable | held
pub Status is Json

pub fn status_of(holds: [Hold]) -> Status {
  if holds.is_empty() { :usable } else { :held }
}

pub data GapView { from: Moment, until: Moment, seconds: Int }
pub GapView is Json

pub fn gap_view(gap: Gap) -> GapView {
  GapView { from: gap.from, until: gap.until, seconds: gap.length.seconds() }
}

pub data BatchView {
  id: Text,
  product: Text,
  product_name: Text,
  lot: Text,
  lot_code: Text,
  doses: Int,
  fridge: Text,
  status: Status,
  holds: List<Hold>,
  exposure_seconds: Int,
  provisional_seconds: Int,
  tolerance_left_seconds: Int,
  gap: GapView?,
  extremes: Extremes?,
  split_from: Text?,
}

pub BatchView is Json { writes_null = true }

fn view(state: State, id: Str, batch: Batch, now: Moment) -> BatchView {
  claim (result.status is :usable) == state.is_usable(batch, now)
  claim state.is_label_of(batch, result.product_name, result.lot_code)

  (lot, product) = (state.lot_of(batch), state.product_of(batch))
  history = batch.history
  holds = history.holds(product.limits, product.allowance, now)
  BatchView {
    id,
    product: lot.product,
    product_name: product.name,
    lot: batch.lot,
    lot_code: lot.code,
    doses: batch.doses,
    fridge: batch.fridge(),
    status: status_of(holds),
    holds,
    exposure_seconds: history.exposure.seconds(),
    provisional_seconds: history.provisional_exposure(product.limits, now).seconds(),
    tolerance_left_seconds: history.tolerance_left(product.limits, product.allowance, now)
      .seconds(),
    gap: history.unexplained(product.limits).map(gap => gap_view(gap)),
    extremes: history.extremes,
    split_from: batch.split_from,
  }
}

pub fn find(state: State, id: Str, now: Moment) -> BatchView {
  view(state, id, error.found(state.batches.get(id)), to_second(now))
}

fn show(_: Employee, request: Request, id: Str) -> BatchView {
  now = Clock.now()
  database.read(request, state => find(state, id, now))
}

fn list_in_fridge(_: Employee, request: Request, id: Str, wanted: Paging) -> Listing<BatchView> {
  now = to_second(Clock.now())
  database.read(request, state => {
    if not state.fridges.has(id) { fail error.not_found() }
    rows = state.batches.all_with_key(it => it.fridge, id)
    listing(rows.page(wanted.from, wanted.limit, (key, batch) => view(state, key, batch, now)))
  })
}

fn list_in_lot(_: Employee, request: Request, id: Str, wanted: Paging) -> Listing<BatchView> {
  now = to_second(Clock.now())
  database.read(request, state => {
    if not state.lots.has(id) { fail error.not_found() }
    rows = state.batches.all_with_key(it => it.lot, id)
    listing(rows.page(wanted.from, wanted.limit, (key, batch) => view(state, key, batch, now)))
  })
}

// The batches that wait for a pharmacist to clear or reject them.
fn list_struck(_: Employee, request: Request, wanted: Paging) -> Listing<BatchView> {
  now = to_second(Clock.now())
  database.read(request, state => {
    rows = state.batches.all_by(it => it.struck)
    listing(rows.page(wanted.from, wanted.limit, (key, batch) => view(state, key, batch, now)))
  })
}
