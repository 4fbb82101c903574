// The routes by which nurses record what they do with stock.
import error
import json { Json }
import server/http { Created, Reply, Request, Response }
import server/verbs { Verbs }
import ./access { Clinician }
import ./batches
import ./ledger
import ./state { Event, database }
import ./stock
import ./units { Celsius, Note, Seconds }

pub fn add_routes(edit router: http.Router<Text>) {
  router.write("POST /deliveries", deliver)
  router.write("POST /transfers", transfer)
  router.write("POST /batches/:id/arrival", arrive)
  router.write("POST /batches/:id/cancellation", cancel)
  router.write("POST /batches/:id/removals", remove)
  router.write("POST /batches/:id/exposure", report_exposure)
}

fn deliver(clinician: Clinician, request: Request, delivery: stock.Delivery) -> Response {
  database.write(request, clinician.caller, (state, tx) => {
    id = stock.deliver(edit state, edit tx, delivery)
    Created(batches.find(state, id, tx.now)).respond()
  })
}

fn transfer(clinician: Clinician, request: Request, order: stock.Transfer) -> Response {
  database.write(request, clinician.caller, (state, tx) => {
    id = stock.transfer(edit state, edit tx, order)
    Created(batches.find(state, id, tx.now)).respond()
  })
}

data Arrival is Json { fridge: Text, in_cool_box: Bool = false }

fn arrive(clinician: Clinician, request: Request, id: Str, arrival: Arrival) -> Response {
  database.write(request, clinician.caller, (state, tx) => {
    stock.arrive(edit state, edit tx, id, arrival.fridge, arrival.in_cool_box)
    http.json_of(200, batches.find(state, id, tx.now))
  })
}

data Cancellation is Json { note: Note }

fn cancel(clinician: Clinician, request: Request, id: Str, cancellation: Cancellation) -> Response {
  database.write(request, clinician.caller, (state, tx) => {
    stock.cancel(edit state, edit tx, id, cancellation.note)
    http.json_of(200, batches.find(state, id, tx.now))
  })
}

data Remainder is Json { doses_left: Int }

fn remove(clinician: Clinician, request: Request, id: Str, removal: stock.Removal) -> Response {
  database.write(request, clinician.caller, (state, tx) => {
    stock.remove(edit state, edit tx, id, removal)
    http.json_of(200, Remainder { doses_left: state.batches.get(id)?.doses else 0 })
  })
}

// Exposure that no fridge saw, as when a box was left on a counter. `celsius` counts as a reading
// that the batch has met.
data Mishap is Json { seconds: Seconds, celsius: Celsius?, note: Note }

fn report_exposure(clinician: Clinician, request: Request, id: Str, mishap: Mishap) -> Response {
  database.write(request, clinician.caller, (state, tx) => {
    var batch = error.found(state.batches.get(id))
    batch.history.add_exposure(Duration.from_seconds(mishap.seconds))
    was_struck = batch.history.is_struck()
    if mishap.celsius is some(celsius) {
      batch.history.add_reading(celsius, state.product_of(batch).absolute_range())
    }

    event = Event { kind: :exposure_reported, note: mishap.note }
    ledger.add(edit state, edit tx, id, batch, event)
    ledger.add_any_strike(edit state, edit tx, id, batch, was_struck)
    state.batches.put(id, batch)
    http.json_of(200, batches.find(state, id, tx.now))
  })
}
