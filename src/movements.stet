// The routes by which nurses record what they do with stock.
import json { Json }
import server/http { Created, Reply, Request, Response }
import server/verbs { Verbs }
import ./access { Clinician }
import ./batches
import ./state { database }
import ./stock

pub fn add_routes(edit router: http.Router<Text>) {
  router.write("POST /deliveries", deliver)
  router.write("POST /transfers", transfer)
  router.write("POST /batches/:id/arrival", arrive)
}

fn deliver(clinician: Clinician, request: Request, delivery: stock.Delivery) -> Response {
  database.write(request, clinician.caller, (state, tx) => {
    id = stock.deliver(edit state, edit tx, delivery)
    Created(batches.find(state, id, tx.now)).respond()
  })
}

fn transfer(clinician: Clinician, request: Request, order: stock.Transfer) -> Response {
  database.write(request, clinician.caller, (state, tx) => {
    id = stock.transfer(edit state, edit tx, order)
    Created(batches.find(state, id, tx.now)).respond()
  })
}

data Arrival is Json { fridge: Text, in_cool_box: Bool = false }

fn arrive(clinician: Clinician, request: Request, id: Str, arrival: Arrival) -> Response {
  database.write(request, clinician.caller, (state, tx) => {
    stock.arrive(edit state, edit tx, id, arrival.fridge, arrival.in_cool_box)
    http.json_of(200, batches.find(state, id, tx.now))
  })
}
