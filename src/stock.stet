// How doses come into stock, move between fridges, meet with mishaps and leave. These run inside a
// change to the store, so nothing is saved if one fails.
import error
import json { Json }
import server/saved_state { Tx }
import ./changes
import ./exposure { Extremes, History, Stay }
import ./ledger
import ./state { Batch, Event, Fridge, Lot, Reason, State }
import ./units { Celsius, Doses, Limits, LotCode, Note, Seconds, to_second }

// This limits the batches in a fridge or on their way to it, which each check-in lists. It doesn't
// limit the others that a check-in rewrites: those that have left since the fridge's last reading,
// and those whose trips from it can still be cancelled.
pub const max_batches_per_fridge = 1_000

fn check_suits(fridge: Fridge, limits: Limits, now: Moment) {
  if not fridge.suits(limits, now) {
    fail error.conflict(
      "That fridge isn't healthy, or isn't set within this product's limits.",
      code: "unsuitable_fridge",
    )
  }
}

// Takes up room for one more batch.
fn reserve_room(edit state: State, id: Str, doses: Doses) {
  fridge = state.fridges.get(id) else panic("the caller has found this fridge")
  if doses > fridge.room() {
    fail error.conflict("That fridge has room for {fridge.room()} doses.", code: "no_room")
  }

  if state.batches.count_by(it => it.fridge, id) >= max_batches_per_fridge {
    fail error.conflict("That fridge has too many batches.", code: "too_many_batches")
  }

  state.fridges.put(id, Fridge { ..fridge, stocked: fridge.stocked + doses })
}

// Gives back the room that some of a batch's doses have in its fridge.
fn free_room(edit state: State, batch: Batch, doses: Doses) {
  fridge = state.fridge_of(batch)
  state.fridges.put(batch.fridge(), Fridge { ..fridge, stocked: fridge.stocked - doses })
}

// Takes doses out of a batch, and frees their room. Returns the batch as it was.
fn withdraw(edit state: State, id: Str, doses: Doses) -> Batch {
  batch = error.found(state.batches.get(id))
  if doses > batch.doses {
    fail error.conflict("That batch has {batch.doses} doses.", code: "too_few_doses")
  }

  if doses == batch.doses {
    state.batches.remove(id)
  } else {
    state.batches.put(id, Batch { ..batch, doses: batch.doses - doses })
  }

  free_room(edit state, batch, doses)
  batch
}

fn find_or_add_lot(edit state: State, edit tx: Tx, delivery: Delivery) -> Text {
  claim succeeds
    == (delivery.even_if_code_is_taken
      or not is_taken_from(old state, delivery.product, delivery.lot_code))
  claim if succeeds {
    state.lots.row(result) is some(lot)
      and lot.product == delivery.product
      and has_code(lot, delivery.lot_code)
  }

  code = delivery.lot_code.upper_ascii()
  if state.lots.find(it => it.code, (code, delivery.product)) is some((id, _)) { return id }

  others = state.lots.all_by(it => it.code).under(code).keys()
  if not others.is_empty() and not delivery.even_if_code_is_taken {
    prove state.lots.row(others[0]) is some(other) and has_code(other, delivery.lot_code)
    fail error.conflict("Another product has a lot with that code.", code: "lot_of_other_product")
  }

  id = tx.new_id()
  state.lots.insert(id, Lot { product: delivery.product, code: delivery.lot_code })
  id
}

// `exposure_seconds` is what the doses had used up before they came.
pub data Delivery {
  product: Text,
  lot_code: LotCode,
  fridge: Text,
  doses: Doses,
  exposure_seconds: Seconds = 0,
  even_if_unsuitable: Bool = false,
  even_if_code_is_taken: Bool = false,
}

pub Delivery is Json

// Whether the batch has its `earlier` extremes, and just the strike that its fridge's latest
// reading calls for.
spec fn has_strikes_after_entry(state: State, id: Str, earlier: Extremes?, now: Moment) -> Bool {
  state.batches.row(id) is some(batch)
    and state.product_row(batch) is some(product)
    and state.fridges.row(batch.fridge()) is some(fridge)
    and batch.history.adds_strike_on_entry(fridge.last, now, earlier, product.absolute_range())
}

spec fn has_code(lot: Lot, code: Str) -> Bool { lot.code.upper_ascii() == code.upper_ascii() }

// Whether some product has a lot with this code, and this one has none.
spec fn is_taken_from(state: State, product: Str, code: Str) -> Bool {
  (any id: Text { state.lots.row(id) is some(lot) and has_code(lot, code) }) and not any id: Text {
    state.lots.row(id) is some(lot) and has_code(lot, code) and lot.product == product
  }
}

spec fn can_deliver(state: State, delivery: Delivery, now: Moment) -> Bool {
  state.products.row(delivery.product) is some(product)
    and state.fridges.row(delivery.fridge) is some(fridge)
    and fridge.stocked + delivery.doses <= fridge.capacity
    and state.batches.rows_with(it => it.fridge, delivery.fridge).size() < max_batches_per_fridge
    and (delivery.even_if_unsuitable or fridge.is_safe_for(product.limits, now))
    and (delivery.even_if_code_is_taken
      or not is_taken_from(state, delivery.product, delivery.lot_code))
}

// Returns the new batch's id.
pub fn deliver(edit state: State, edit tx: Tx, delivery: Delivery) -> Text {
  claim succeeds == can_deliver(old state, delivery, to_second(tx.now))

  // No product gains a code that it had no lot with, but the one that was given.
  claim every id: Text {
    if state.lots.row(id) is some(lot) {
      if (old state).lots.row(id) is some(was) {
        lot.product == was.product and lot.code == was.code
      } else {
        lot.product == delivery.product and lot.code == delivery.lot_code
      }
    }
  }

  // The doses start with the exposure that they came with, and are judged from now on.
  claim if succeeds {
    state.batches.row(result) is some(added)
      and added.doses == delivery.doses
      and state.lots.row(added.lot) is some(own)
      and own.product == delivery.product
      and has_code(own, delivery.lot_code)
      and added.history.exposure == Duration.from_seconds(delivery.exposure_seconds)
      and added.history.place is :stored(first)
      and first.fridge == delivery.fridge
      and first.from == to_second(tx.now)
  }

  claim if succeeds {
    has_strikes_after_entry(state, result, none, to_second(tx.now))
  }

  now = to_second(tx.now)
  product =
    error.check_field("product", state.products.get(delivery.product), "isn't a known product")
  fridge = error.check_field("fridge", state.fridges.get(delivery.fridge), "isn't a known fridge")
  if not delivery.even_if_unsuitable { check_suits(fridge, product.limits, now) }
  reserve_room(edit state, delivery.fridge, delivery.doses)

  lot_id = find_or_add_lot(edit state, edit tx, delivery)
  lot = state.lots.get(lot_id) else panic("it has just been found or added")
  state.lots.put(lot_id, Lot { ..lot, delivered: lot.delivered + delivery.doses })

  stay = Stay { fridge: delivery.fridge, from: now, last: fridge.last }
  history =
    History(stay, Duration.from_seconds(delivery.exposure_seconds), product.absolute_range())
  changes.save_delivered(edit state, edit tx, Batch { lot: lot_id, doses: delivery.doses, history })
}

// `from` is where the nurse takes the batch to be, so that one that has already gone isn't moved
// again. If only part of it went, the same order takes more.
pub data Transfer {
  batch: Text,
  from: Text,
  to: Text,
  doses: Doses,
  even_if_unsuitable: Bool = false,
}

pub Transfer is Json { omits_defaults = true }

spec fn can_transfer(state: State, order: Transfer, now: Moment) -> Bool {
  state.batches.row(order.batch) is some(source)
    and state.product_row(source) is some(product)
    and state.fridges.row(order.to) is some(destination)
    and source.fridge() == order.from
    and order.from != order.to
    and order.doses <= source.doses
    and destination.stocked + order.doses <= destination.capacity
    and state.batches.rows_with(it => it.fridge, order.to).size() < max_batches_per_fridge
    and (order.even_if_unsuitable or destination.is_safe_for(product.limits, now))
}

// Puts doses on the road, and keeps room for them at the other end. Returns the id of the batch
// that travels, which is a new one unless all the doses go.
pub fn transfer(edit state: State, edit tx: Tx, order: Transfer) -> Text {
  // Exactly the doses that were asked for go, with all that counted against them.
  claim if succeeds {
    (old state).batches.row(order.batch) is some(source)
      and state.batches.row(result) is some(moved)
      and moved.doses == order.doses
      and moved.lot == source.lot
      and moved.fridge() == order.to
      and moved.history.carries(source.history, to_second(tx.now))
      and moved.history.extremes == source.history.extremes
  }

  // The rest stay as they were.
  claim if succeeds
      and (old state).batches.row(order.batch) is some(source)
      and order.doses < source.doses {
    state.batches.row(order.batch) is some(rest)
      and rest.doses == source.doses - order.doses
      and rest.history == source.history
  }

  claim succeeds == can_transfer(old state, order, to_second(tx.now))
  claim identical(state.lots, old state.lots)

  now = to_second(tx.now)
  source = error.check_field("batch", state.batches.get(order.batch), "isn't a batch in stock")
  destination = error.check_field("to", state.fridges.get(order.to), "isn't a known fridge")
  error.check(order.from != order.to, "A transfer needs two fridges.", code: "same_fridge")
  if source.fridge() != order.from {
    fail error.conflict("That batch isn't in that fridge.", code: "not_there")
  }

  limits = state.product_of(source).limits
  if not order.even_if_unsuitable { check_suits(destination, limits, now) }
  reserve_room(edit state, order.to, order.doses)

  var moved = withdraw(edit state, order.batch, order.doses)
  moved.doses = order.doses
  moved.history.depart(order.to, now)
  var id = order.batch, event = Event { kind: :sent, from_fridge: order.from }
  if order.doses < source.doses {
    id = tx.new_id()
    moved.split_from = order.batch
    event.split_from = order.batch
  }

  // A move strikes nothing, and doses that are split off don't have their strikes entered again.
  ledger.add(edit state, edit tx, id, moved, event)
  state.batches.insert(id, moved)
  id
}

// This is never refused for want of room, since the transfer kept some.
pub fn arrive(edit state: State, edit tx: Tx, id: Str, at: Str, in_cool_box: Bool) {
  claim succeeds
    == ((old state).batches.row(id) is some(sent)
      and sent.history.place is :in_transit(trip)
      and trip.to == at)
  claim if succeeds {
    (old state).batches.row(id) is some(sent)
      and state.batches.row(id) is some(arrived)
      and arrived.doses == sent.doses
      and arrived.history.carries(sent.history, to_second(tx.now))
      and arrived.history.ends_trip_of(sent.history, in_cool_box, to_second(tx.now))
      and has_strikes_after_entry(state, id, sent.history.extremes, to_second(tx.now))
  }

  var batch = error.found(state.batches.get(id))
  if not batch.history.is_in_transit() or batch.fridge() != at {
    fail error.conflict("That batch isn't on its way to that fridge.", code: "not_in_transit")
  }

  (fridge, product) = (state.fridge_of(batch), state.product_of(batch))
  batch.history.arrive(fridge.last, in_cool_box, product.absolute_range(), to_second(tx.now))
  event = Event { kind: :arrived, gap: batch.history.unexplained(product.limits) }
  changes.save(edit state, edit tx, id, batch, event)
}

spec fn can_cancel(state: State, id: Str, now: Moment) -> Bool {
  state.batches.row(id) is some(sent)
    and sent.history.start_fridge_within_hour(now) is some(start_fridge)
    and if sent.fridge() != start_fridge {
      state.fridges.row(start_fridge) is some(fridge)
        and fridge.stocked + sent.doses <= fridge.capacity
        and state.batches.rows_with(it => it.fridge, start_fridge).size() < max_batches_per_fridge
    }
}

// Puts a batch back in the fridge that it never left. Its room there may have been taken since.
pub fn cancel(edit state: State, edit tx: Tx, id: Str, note: Note) {
  claim succeeds == can_cancel(old state, id, to_second(tx.now))
  claim if succeeds {
    (old state).batches.row(id) is some(sent)
      and state.batches.row(id) is some(back)
      and identical(back, Batch { ..sent, history: back.history })
      and back.history.cancels_trip_of(sent.history, to_second(tx.now))
      and back.history.is_restored_from(sent.history)
      and state.product_row(back) is some(product)
      and back.history.adds_strike_after_clearance(sent.history, product.absolute_range())
  }

  claim every other: Text {
    other == id or identical(state.batches.row(other), (old state).batches.row(other))
  }

  var batch = error.found(state.batches.get(id))
  if not batch.history.is_in_transit() {
    fail error.conflict("That batch isn't in transit.", code: "not_in_transit")
  }

  start_fridge = batch.history.start_fridge_if_cancellable(to_second(tx.now))
    else fail error.conflict("It's too late to cancel that transfer.", code: "too_late")

  // It has room already if it was redirected to where it began.
  if start_fridge != batch.fridge() {
    reserve_room(edit state, start_fridge, batch.doses)
    free_room(edit state, batch, batch.doses)
  }

  product = state.product_of(batch)
  is_narrowed = batch.history.needs_recheck_if_cancelled()
  batch.history.cancel_trip(product.absolute_range())
  event = Event { kind: :transfer_cancelled, gap: batch.history.unexplained(product.limits), note }
  changes.save(edit state, edit tx, id, batch, event, readings_from: start_fridge)
  if is_narrowed {
    ledger.add(edit state, edit tx, id, batch, Event { kind: :limits_narrowed })
  }
}

// Exposure that no fridge saw, as when a box was left on a counter. `celsius` counts as a reading
// that the batch has met.
pub data Mishap { seconds: Seconds, celsius: Celsius?, note: Note }
pub Mishap is Json

pub fn report_exposure(edit state: State, edit tx: Tx, id: Str, mishap: Mishap) {
  changes.edit_history(edit state, edit tx, id, (history, product) => {
    history.add_exposure(Duration.from_seconds(mishap.seconds))
    if mishap.celsius is some(celsius) {
      history.add_reported_temperature(celsius, product.absolute_range())
    }

    Event { kind: :exposure_reported, note: mishap.note }
  })
}

pub data Removal { doses: Doses, reason: Reason, note: Note? = none }
pub Removal is Json

pub fn remove(edit state: State, edit tx: Tx, id: Str, removal: Removal) {
  // Held doses are never administered, and any other removal of doses that are there is accepted.
  claim succeeds
    == ((old state).batches.row(id) is some(source)
      and removal.doses <= source.doses
      and (removal.reason is not :administered or (old state).is_usable(source, to_second(tx.now))))

  batch = withdraw(edit state, id, removal.doses)
  product = state.product_of(batch)
  holds = batch.history.holds(product.limits, product.allowance, to_second(tx.now))
  if removal.reason is :administered and not holds.is_empty() {
    fail error.conflict("That batch is held, and mustn't be given to anyone.", code: "held")
  }

  lot = state.lot_of(batch)
  state.lots.put(batch.lot, Lot { ..lot, removed: lot.removed + removal.doses })
  event = Event { kind: :removed, reason: removal.reason, note: removal.note }
  ledger.add(edit state, edit tx, id, Batch { ..batch, doses: removal.doses }, event)
}
