// The steps that every change to a batch's history shares: finding the batch, entering the change
// and any strike in the ledger, saving it and answering.
import error
import server/http { Request, Response, SignedIn }
import server/saved_state { Tx }
import ./batches
import ./exposure { History }
import ./ledger
import ./state { Batch, Event, Product, State, database }

// Makes a request's change to one batch, and answers with the batch as that leaves it.
pub fn respond(
  request: Request,
  caller: SignedIn<Text>,
  id: Str,
  change: fn(edit State, edit Tx) fails error.Error,
) -> Response {
  database.write(request, caller, (state, tx) => {
    change(edit state, edit tx)
    http.json_of(200, batches.find(state, id, tx.now))
  })
}

// `change` is given the batch's history and its product, and returns the event for the ledger.
pub fn edit_history(
  edit state: State,
  edit tx: Tx,
  id: Str,
  change: fn(edit History, Product) -> Event fails error.Error,
) {
  var batch = error.found(state.batches.get(id))
  product = state.product_of(batch)
  event = change(edit batch.history, product)
  save(edit state, edit tx, id, batch, event)
}

// Puts a batch in place of its stored row, which mustn't have been changed yet. `readings_from` is
// the fridge whose readings the change has taken in.
pub fn save(
  edit state: State,
  edit tx: Tx,
  id: Str,
  take batch: Batch,
  take event: Event?,
  readings_from: Str? = none,
) {
  claim identical(state.batches.row(id), some(old batch))
  claim state.batches.differs_only_at(old state.batches, id)

  enter(edit state, edit tx, id, batch, event, readings_from)
  state.batches.put(id, batch)
}

// Saves a batch that has just been delivered, and returns its id.
pub fn save_delivered(edit state: State, edit tx: Tx, take batch: Batch) -> Text {
  id = tx.new_id()
  enter(edit state, edit tx, id, batch, Event { kind: :delivered }, readings_from: none)
  state.batches.insert(id, batch)
  id
}

// Enters the event, and then the hold for extreme temperature if the stored row doesn't have it.
fn enter(
  edit state: State,
  edit tx: Tx,
  id: Str,
  batch: Batch,
  take event: Event?,
  readings_from: Str?,
) {
  if take event is some(happened) { ledger.add(edit state, edit tx, id, batch, happened) }
  extremes = batch.history.extremes else return
  if state.batches.read(id, stored => stored.history.is_struck()) == true { return }
  strike = Event { kind: :extreme_temperature, from_fridge: readings_from, extremes }
  ledger.add(edit state, edit tx, id, batch, strike)
}
