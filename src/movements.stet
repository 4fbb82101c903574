// The routes by which nurses record what they do with stock.
import json { Json }
import server/http { Created, Reply, Request, Response }
import server/verbs { Verbs }
import ./access { Clinician }
import ./batches
import ./changes
import ./state { database }
import ./stock
import ./units { Note }

pub fn add_routes(edit router: http.Router<Text>) {
  router.write("POST /deliveries", deliver)
  router.write("POST /transfers", transfer)
  router.write("POST /batches/:id/arrival", arrive)
  router.write("POST /batches/:id/cancellation", cancel)
  router.write("POST /batches/:id/removals", remove)
  router.write("POST /batches/:id/exposure", report_exposure)
}

fn deliver(clinician: Clinician, request: Request, delivery: stock.Delivery) -> Response {
  database.write(request, clinician.caller, (state, tx) => {
    id = stock.deliver(edit state, edit tx, delivery)
    Created(batches.find(state, id, tx.now)).respond()
  })
}

fn transfer(clinician: Clinician, request: Request, order: stock.Transfer) -> Response {
  database.write(request, clinician.caller, (state, tx) => {
    id = stock.transfer(edit state, edit tx, order)
    Created(batches.find(state, id, tx.now)).respond()
  })
}

data Arrival is Json { fridge: Text, in_cool_box: Bool = false }

fn arrive(clinician: Clinician, request: Request, id: Str, arrival: Arrival) -> Response {
  changes.respond(request, clinician.caller, id, (state, tx) => {
    stock.arrive(edit state, edit tx, id, arrival.fridge, arrival.in_cool_box)
  })
}

data Cancellation is Json { note: Note }

fn cancel(clinician: Clinician, request: Request, id: Str, cancellation: Cancellation) -> Response {
  changes.respond(request, clinician.caller, id, (state, tx) => {
    stock.cancel(edit state, edit tx, id, cancellation.note)
  })
}

data Remainder is Json { doses_left: Int }

fn remove(clinician: Clinician, request: Request, id: Str, removal: stock.Removal) -> Response {
  database.write(request, clinician.caller, (state, tx) => {
    stock.remove(edit state, edit tx, id, removal)
    http.json_of(200, Remainder { doses_left: state.batches.get(id)?.doses else 0 })
  })
}

fn report_exposure(
  clinician: Clinician,
  request: Request,
  id: Str,
  mishap: stock.Mishap,
) -> Response {
  changes.respond(request, clinician.caller, id, (state, tx) => {
    stock.report_exposure(edit state, edit tx, id, mishap)
  })
}
