// Products, with their temperature limits and their permitted time outside them.
import error
import json { Json }
import server/http { Created, Reply, Request, Response }
import server/verbs { Verbs }
import ./access { Employee, Pharmacist }
import ./paging { Listing, Paging, listing }
import ./state { Product, database }
import ./units { Limits, Name, Seconds }

pub fn add_routes(edit router: http.Router<Text>) {
  router.read("GET /products", list)
  router.read("GET /products/:id", show)
  router.write("POST /products", create)
  router.write("PUT /products/:id", revise)
}

data ProductView is Json { id: Text, name: Text, limits: Limits, allowed_outside_seconds: Int }

fn view(id: Str, product: Product) -> ProductView {
  ProductView {
    id,
    name: product.name,
    limits: product.limits,
    allowed_outside_seconds: product.allowance.seconds(),
  }
}

fn list(_: Employee, request: Request, wanted: Paging) -> Listing<ProductView> {
  database.read(request, state => {
    listing(state.products.all().page(wanted.from, wanted.limit, (id, row) => view(id, row)))
  })
}

fn show(_: Employee, request: Request, id: Str) -> ProductView {
  database.read(request, state => view(id, error.found(state.products.get(id))))
}

data ProductForm is Json { name: Name, limits: Limits, allowed_outside_seconds: Seconds }

fn ProductForm.product(self) -> Product {
  Product {
    name: @name,
    limits: @limits,
    allowance: Duration.from_seconds(@allowed_outside_seconds),
  }
}

fn create(pharmacist: Pharmacist, request: Request, form: ProductForm) -> Response {
  database.write(request, pharmacist.caller, (state, tx) => {
    (id, product) = (tx.new_id(), form.product())
    state.products.insert(id, product)
    Created(view(id, product)).respond()
  })
}

// Confirmed exposure stays as it is. New limits judge the time since each fridge's latest reading.
fn revise(pharmacist: Pharmacist, request: Request, id: Str, form: ProductForm) -> Response {
  database.write(request, pharmacist.caller, (state, _) => {
    if not state.products.has(id) { fail error.not_found() }
    product = form.product()
    state.products.put(id, product)
    http.json_of(200, view(id, product))
  })
}
