// Clinics, and where they are.
import error
import json { Json }
import server/http { Created, Reply, Request, Response }
import server/verbs { Verbs }
import ./access { Admin, Employee }
import ./paging { Listing, Paging, listing }
import ./state { Clinic, database }
import ./units { Latitude, Longitude, Name }

pub fn add_routes(edit router: http.Router<Text>) {
  router.read("GET /clinics", list)
  router.write("POST /clinics", create)
  router.write("PUT /clinics/:id", revise)
}

data ClinicView is Json { id: Text, name: Text, latitude: F64, longitude: F64 }

fn view(id: Str, clinic: Clinic) -> ClinicView {
  ClinicView { id, name: clinic.name, latitude: clinic.latitude, longitude: clinic.longitude }
}

fn list(_: Employee, request: Request, wanted: Paging) -> Listing<ClinicView> {
  database.read(request, state => {
    listing(state.clinics.all().page(wanted.from, wanted.limit, (id, row) => view(id, row)))
  })
}

data ClinicForm is Json { name: Name, latitude: Latitude, longitude: Longitude }

fn ClinicForm.clinic(self) -> Clinic {
  Clinic { name: @name, latitude: @latitude, longitude: @longitude }
}

fn create(admin: Admin, request: Request, form: ClinicForm) -> Response {
  database.write(request, admin, (state, tx) => {
    (id, clinic) = (tx.new_id(), form.clinic())
    state.clinics.insert(id, clinic)
    Created(view(id, clinic)).respond()
  })
}

fn revise(admin: Admin, request: Request, id: Str, form: ClinicForm) -> Response {
  database.write(request, admin, (state, _) => {
    if not state.clinics.has(id) { fail error.not_found() }
    clinic = form.clinic()
    state.clinics.put(id, clinic)
    http.json_of(200, view(id, clinic))
  })
}
