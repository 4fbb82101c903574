// How doses come into stock, move between fridges and leave. These run inside a change to the
// store, so nothing is saved if one fails.
import error
import json { Json }
import server/saved_state { Tx }
import ./exposure { History, Stay }
import ./state { Batch, Fridge, Lot, State }
import ./units { Doses, Limits, LotCode, Seconds, to_second }

// A check-in rewrites and lists every batch in its fridge, so this bounds its work.
pub const max_batches_per_fridge = 1_000

fn check_suits(fridge: Fridge, limits: Limits, now: Moment) {
  if not fridge.suits(limits, now) {
    fail error.conflict(
      "That fridge isn't healthy, or isn't set within this product's limits.",
      code: "unsuitable_fridge",
    )
  }
}

// Takes up room for one more batch.
fn reserve_room(edit state: State, id: Str, doses: Doses) {
  fridge = state.fridges.get(id) else panic("the caller has found this fridge")
  if doses > fridge.room() {
    fail error.conflict("That fridge has room for {fridge.room()} doses.", code: "no_room")
  }

  if state.batches.count_by(it => it.fridge, id) >= max_batches_per_fridge {
    fail error.conflict("That fridge has too many batches.", code: "too_many_batches")
  }

  state.fridges.put(id, Fridge { ..fridge, stocked: fridge.stocked + doses })
}

fn find_or_add_lot(edit state: State, edit tx: Tx, product: Str, code: LotCode) -> Text {
  if state.lots.find(it => it.code, (code.upper_ascii(), product)) is some((id, _)) { return id }

  id = tx.new_id()
  state.lots.insert(id, Lot { product, code })
  id
}

// `exposure_seconds` is what the doses had used up before they came.
pub data Delivery {
  product: Text,
  lot_code: LotCode,
  fridge: Text,
  doses: Doses,
  exposure_seconds: Seconds = 0,
  even_if_unsuitable: Bool = false,
}

pub Delivery is Json

// Returns the new batch's id.
pub fn deliver(edit state: State, edit tx: Tx, delivery: Delivery) -> Text {
  now = to_second(tx.now)
  product =
    error.check_field("product", state.products.get(delivery.product), "isn't a known product")
  fridge = error.check_field("fridge", state.fridges.get(delivery.fridge), "isn't a known fridge")
  if not delivery.even_if_unsuitable { check_suits(fridge, product.limits, now) }
  reserve_room(edit state, delivery.fridge, delivery.doses)

  lot_id = find_or_add_lot(edit state, edit tx, delivery.product, delivery.lot_code)
  lot = state.lots.get(lot_id) else panic("it has just been found or added")
  state.lots.put(lot_id, Lot { ..lot, delivered: lot.delivered + delivery.doses })

  stay = Stay { fridge: delivery.fridge, from: now, last: fridge.last }
  history = History(stay, Duration.from_seconds(delivery.exposure_seconds))
  id = tx.new_id()
  state.batches.insert(id, Batch { lot: lot_id, doses: delivery.doses, history })
  id
}
