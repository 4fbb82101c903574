// Registering fridges, and choosing their settings.
import error
import json { Json }
import server/http { Created, Reply, Request, Response }
import server/verbs { Verbs }
import ./access { Admin, Employee, Pharmacist }
import ./paging { Listing, Paging, listing }
import ./state { Fridge, Settings, database }
import ./units { Capacity, Name }

pub fn add_routes(edit router: http.Router<Text>) {
  router.read("GET /fridges", list)
  router.read("GET /fridges/:id", show)
  router.write("POST /fridges", create)
  router.write("PUT /fridges/:id", revise)
  router.write("PUT /fridges/:id/settings", set_settings)
}

data FridgeView is Json {
  id: Text,
  name: Text,
  clinic: Text,
  capacity: Int,
  room: Int,
  settings: Settings,
}

fn view(id: Str, fridge: Fridge) -> FridgeView {
  FridgeView {
    id,
    name: fridge.name,
    clinic: fridge.clinic,
    capacity: fridge.capacity,
    room: fridge.room(),
    settings: fridge.settings,
  }
}

fn list(_: Employee, request: Request, wanted: Paging) -> Listing<FridgeView> {
  database.read(request, state => {
    listing(state.fridges.all().page(wanted.from, wanted.limit, (id, row) => view(id, row)))
  })
}

fn show(_: Employee, request: Request, id: Str) -> FridgeView {
  database.read(request, state => view(id, error.found(state.fridges.get(id))))
}

data NewFridge is Json { name: Name, clinic: Text, capacity: Capacity }

fn create(admin: Admin, request: Request, new: NewFridge) -> Response {
  database.write(request, admin, (state, tx) => {
    _ = error.check_field("clinic", state.clinics.get(new.clinic), "isn't a known clinic")
    id = tx.new_id()
    fridge = Fridge { name: new.name, clinic: new.clinic, capacity: new.capacity }
    state.fridges.insert(id, fridge)
    Created(view(id, fridge)).respond()
  })
}

data Revision is Json { name: Name, capacity: Capacity }

fn revise(admin: Admin, request: Request, id: Str, revision: Revision) -> Response {
  database.write(request, admin, (state, _) => {
    fridge = error.found(state.fridges.get(id))
    if revision.capacity < fridge.stocked {
      fail error.conflict("The fridge has more doses than that.", code: "no_room")
    }

    revised = Fridge { ..fridge, name: revision.name, capacity: revision.capacity }
    state.fridges.put(id, revised)
    http.json_of(200, view(id, revised))
  })
}

fn set_settings(pharmacist: Pharmacist, request: Request, id: Str, settings: Settings) -> Response {
  database.write(request, pharmacist.caller, (state, _) => {
    revised = Fridge { ..error.found(state.fridges.get(id)), settings }
    state.fridges.put(id, revised)
    http.json_of(200, view(id, revised))
  })
}
