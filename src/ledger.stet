// The permanent record of what happened to each batch, and who did it.
import error
import json { Json }
import server/http { Request }
import server/saved_state { Tx }
import server/verbs { Verbs }
import ./access { Employee }
import ./batches { GapView }
import ./exposure { Extremes }
import ./paging { Listing, Paging, listing }
import ./state { Batch, Entry, Event, EventKind, Reason, State, database }
import ./units { to_second }

pub fn add_routes(edit router: http.Router<Text>) {
  router.read("GET /lots/:id/ledger", list_for_lot)
  router.read("GET /batches/:id/ledger", list_for_batch)
}

// `batch` is the doses that the event is about, as it left them.
pub fn add(edit state: State, edit tx: Tx, id: Str, batch: Batch, take event: Event) {
  entry = Entry {
    at: to_second(tx.now),
    by: if access.role_of(tx.role) is none { none } else { tx.user_id },
    batch: id,
    doses: batch.doses,
    fridge: batch.fridge(),
    exposure: batch.history.exposure,
    event,
  }

  state.ledger.put((batch.lot, tx.new_id()), entry)
}

data EntryView is Json {
  at: Moment,
  event: EventKind,
  by: Text?,
  batch: Text,
  doses: Int,
  fridge: Text,
  exposure_seconds: Int,
  from_fridge: Text?,
  split_from: Text?,
  gap: GapView?,
  reason: Reason?,
  note: Text?,
  extremes: Extremes?,
}

fn view(entry: Entry) -> EntryView {
  Event { kind, from_fridge, split_from, gap, reason, note, extremes } = entry.event
  EntryView {
    at: entry.at,
    event: kind,
    by: entry.by,
    batch: entry.batch,
    doses: entry.doses,
    fridge: entry.fridge,
    exposure_seconds: entry.exposure.seconds(),
    from_fridge,
    split_from,
    gap: gap.map(found => batches.gap_view(found)),
    reason,
    note,
    extremes,
  }
}

fn list_for_lot(_: Employee, request: Request, id: Str, wanted: Paging) -> Listing<EntryView> {
  database.read(request, state => {
    if not state.lots.has(id) { fail error.not_found() }
    listing(state.ledger.all().under(id).page(wanted.from, wanted.limit, (_, entry) => view(entry)))
  })
}

// This still works once the batch has no doses left.
fn list_for_batch(_: Employee, request: Request, id: Str, wanted: Paging) -> Listing<EntryView> {
  database.read(request, state => {
    if state.ledger.count_by(it => it.batch, id) == 0 { fail error.not_found() }
    rows = state.ledger.all_with_key(it => it.batch, id)
    listing(rows.page(wanted.from, wanted.limit, (_, entry) => view(entry)))
  })
}
