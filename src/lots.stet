// Lots, across the whole region.
import json { Json }
import server/http { Request }
import server/verbs { Verbs }
import ./access { Employee }
import ./paging { Listing, PageSize, listing }
import ./state { Lot, database }
import ./units { LotCode }

pub fn add_routes(edit router: http.Router<Text>) { router.read("GET /lots", list) }

data LotView is Json {
  id: Text,
  product: Text,
  code: Text,
  delivered: Int,
  removed: Int,
  in_stock: Int,
}

fn view(id: Str, lot: Lot) -> LotView {
  Lot { product, code, delivered, removed } = lot
  LotView { id, product, code, delivered, removed, in_stock: lot.in_stock() }
}

data Search is http.Query { code: LotCode?, from: Text = "", limit: PageSize = 100 }

fn list(_: Employee, request: Request, wanted: Search) -> Listing<LotView> {
  database.read(request, state => {
    var rows = state.lots.all_by(it => it.code)
    if wanted.code is some(code) { rows = rows.under(code.upper_ascii()) }
    listing(rows.page(wanted.from, wanted.limit, (id, lot) => view(id, lot)))
  })
}
