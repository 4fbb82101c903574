// Products, with their temperature limits and their permitted time outside them.
import error
import json { Json }
import server/http { Created, Reply, Request, Response }
import server/saved_state { Tx }
import server/verbs { Verbs }
import ./access { Employee, Pharmacist }
import ./changes
import ./paging { Listing, Paging, listing }
import ./state { Batch, Event, Product, State, database }
import ./units { Limits, Name, Seconds, any_temperature }

pub fn add_routes(edit router: http.Router<Text>) {
  router.read("GET /products", list)
  router.read("GET /products/:id", show)
  router.write("POST /products", create)

  // Narrowing a limit may rewrite every batch of the product, and has to do it in one change.
  router.with(http.Options { cpu: 10s }, group => group.write("PUT /products/:id", revise))
}

data ProductView {
  id: Text,
  name: Text,
  limits: Limits,
  absolute_limits: Limits?,
  allowed_outside_seconds: Int,
}

ProductView is Json { writes_null = true }

fn view(id: Str, product: Product) -> ProductView {
  ProductView {
    id,
    name: product.name,
    limits: product.limits,
    absolute_limits: product.absolute_limits,
    allowed_outside_seconds: product.allowance.seconds(),
  }
}

fn list(_: Employee, request: Request, wanted: Paging) -> Listing<ProductView> {
  database.read(request, state => {
    listing(state.products.all().page(wanted.from, wanted.limit, (id, row) => view(id, row)))
  })
}

fn show(_: Employee, request: Request, id: Str) -> ProductView {
  database.read(request, state => view(id, error.found(state.products.get(id))))
}

data ProductForm is Json {
  name: Name,
  limits: Limits,
  absolute_limits: Limits?,
  allowed_outside_seconds: Seconds,
}

// `kept` is the absolute limits that it has if the form leaves them out.
fn ProductForm.product(self, kept: Limits?) -> Product {
  absolute_limits = @absolute_limits else kept
  if absolute_limits is some(absolute) and not absolute.include(@limits) {
    fail error.bad_request("A product's absolute_limits must include its limits.")
  }

  Product {
    name: @name,
    limits: @limits,
    allowance: Duration.from_seconds(@allowed_outside_seconds),
    absolute_limits,
  }
}

fn create(pharmacist: Pharmacist, request: Request, form: ProductForm) -> Response {
  database.write(request, pharmacist.caller, (state, tx) => {
    (id, product) = (tx.new_id(), form.product(kept: none))
    state.products.insert(id, product)
    Created(view(id, product)).respond()
  })
}

spec fn is_batch_of(state: State, id: Str, product: Str) -> Bool {
  state.batches.row(id) is some(batch) and state.lots.row(batch.lot)?.product == product
}

// Whether the revision has held the batch if a narrowing catches it, or will at a cancellation if
// one catches it then, and otherwise left it alone.
spec fn is_reviewed(id: Str, before: State, after: State) -> Bool {
  batch = before.batches.row(id) else return after.batches.row(id) is none
  (at_once, if_cancelled) =
    (after.is_caught_by_narrowing(batch, before), after.is_caught_if_cancelled(batch, before))
  if not (at_once or if_cancelled) { return identical(after.batches.row(id), some(batch)) }
  after.batches.row(id) is some(held)
    and identical(held, Batch { ..batch, history: held.history })
    and held.history.is_held_version_of(batch.history, at_once, if_cancelled)
}

fn batches_of(state: State, product: Str) -> List<Text> {
  claim every id: Text { result.has(id) == is_batch_of(state, id, product) }

  var ids = List<Text>()
  lots = state.lots.all_with_key(it => it.product, product).keys()
  for done, lot in lots {
    invariant every id: Text {
      ids.has(id) == (state.batches.row(id) is some(batch) and lots[..done].has(batch.lot))
    }

    ids.append(state.batches.all_with_key(it => it.lot, lot).keys())
  }

  ids
}

// The past isn't judged again, so stock that a narrowed limit might have counted against is held
// for a pharmacist. New limits do judge the time since each fridge's latest reading.
fn apply_revision(edit state: State, edit tx: Tx, id: Str, take revised: Product) {
  claim succeeds == (old state).products.has(id)
  claim if succeeds {
    state.products.row(id) == old revised and every key: Text { is_reviewed(key, old state, state) }
  }

  earlier = error.found(state.products.get(id))
  narrowed = revised.limits.narrowed_from(earlier.limits)
  narrowed_absolute = revised.absolute_range().narrowed_from(earlier.absolute_range())
  state.products.put(id, revised)
  if narrowed == any_temperature and narrowed_absolute == any_temperature { return }

  keys = batches_of(state, id)
  for done, key in keys {
    invariant every i in 0..done { is_reviewed(keys[i], old state, state) }
    invariant every other: Text {
      keys[..done].has(other) or identical(state.batches.row(other), (old state).batches.row(other))
    }

    var batch = state.batches.get(key) else panic("the index has just listed it")
    is_caught =
      batch.history.has_met_outside(narrowed) or batch.history.has_met_outside(narrowed_absolute)
    is_caught_if_cancelled = batch.history.may_have_met_outside(narrowed)
      or batch.history.may_have_met_outside(narrowed_absolute)
    if is_caught_if_cancelled { batch.history.hold_if_cancelled() }
    if is_caught { batch.history.hold_for_recheck() }
    if is_caught or is_caught_if_cancelled {
      event = if is_caught { Event { kind: :limits_narrowed } } else { none }
      changes.save(edit state, edit tx, key, batch, event)
    }
  }
}

fn revise(pharmacist: Pharmacist, request: Request, id: Str, form: ProductForm) -> Response {
  database.write(request, pharmacist.caller, (state, tx) => {
    product = form.product(kept: error.found(state.products.get(id)).absolute_limits)
    apply_revision(edit state, edit tx, id, product)
    http.json_of(200, view(id, product))
  })
}
