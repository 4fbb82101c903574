// The routes by which nurses record what they do with stock.
import server/http { Created, Reply, Request, Response }
import server/verbs { Verbs }
import ./access { Clinician }
import ./batches
import ./state { database }
import ./stock

pub fn add_routes(edit router: http.Router<Text>) { router.write("POST /deliveries", deliver) }

fn deliver(clinician: Clinician, request: Request, delivery: stock.Delivery) -> Response {
  database.write(request, clinician.caller, (state, tx) => {
    id = stock.deliver(edit state, edit tx, delivery)
    Created(batches.find(state, id, tx.now)).respond()
  })
}
