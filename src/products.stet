// Products, with their temperature limits and their permitted time outside them.
import json { Json }
import server/http { Request, SignedIn }
import server/verbs { Verbs }
import ./paging { Listing, Paging, listing }
import ./state { Product, database }
import ./units { Limits }

pub fn add_routes(edit router: http.Router<Text>) { router.read("GET /products", list) }

data ProductView is Json { id: Text, name: Text, limits: Limits, allowed_outside_seconds: Int }

fn view(id: Str, product: Product) -> ProductView {
  ProductView {
    id,
    name: product.name,
    limits: product.limits,
    allowed_outside_seconds: product.allowance.seconds(),
  }
}

fn list(_: SignedIn<Text>, request: Request, wanted: Paging) -> Listing<ProductView> {
  database.read(request, state => {
    listing(state.products.all().page(wanted.from, wanted.limit, (id, row) => view(id, row)))
  })
}
