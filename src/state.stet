// The stored data. Its parts have each kind of row, and the rules that every change has to pass.
import json { Json }
import server/saved_state { Tx }
import server/store
import ./access
import ./exposure { Extremes, Gap, History, Reading }
import ./units {
  Capacity, Celsius, Doses, Latitude, Limits, Longitude, LotCode, Name, Seconds, any_temperature,
  to_second,
}

part state_fridges, state_ledger, state_products, state_rules, state_stock

pub type State {
  pub products: store.Table<Text, Product> = store.Table(),
  pub clinics: store.Table<Text, Clinic> = store.Table(),
  pub fridges: store.Table<Text, Fridge> = store.Table(),
  pub lots: store.Table<Text, Lot, store.InMemory, LotIndexes> = store.Table(),
  pub batches: store.Table<Text, Batch, store.InMemory, BatchIndexes> = store.Table(),
  pub readings: store.Table<(Text, Moment), Celsius, store.OnDisk> = store.Table(),  // by fridge
  // by lot
  pub ledger: store.Table<(Text, Text), Entry, store.OnDisk, EntryIndexes> = store.Table(),
}

pub State is store.Tables

pub const database = saved_state.Database<State>.new()

pub fn State.lot_of(self, batch: Batch) -> Lot {
  @lots.get(batch.lot) else panic("lots are never removed")
}

pub fn State.fridge_of(self, batch: Batch) -> Fridge {
  @fridges.get(batch.fridge()) else panic("fridges are never removed")
}

pub fn State.product_of(self, batch: Batch) -> Product {
  @products.get(@lot_of(batch).product) else panic("products are never removed")
}

pub spec fn State.product_row(self, batch: Batch) -> Product? {
  @products.row((try @lots.row(batch.lot)).product)
}

// Whether these are what's printed on the batch's boxes, which is how a nurse finds them.
pub spec fn State.is_label_of(self, batch: Batch, product_name: Str, lot_code: Str) -> Bool {
  @product_row(batch) is some(product)
    and product.name == product_name
    and @lots.row(batch.lot) is some(lot)
    and lot.code == lot_code
}

pub spec fn State.is_usable(self, batch: Batch, now: Moment) -> Bool {
  @product_row(batch) is some(product)
    and batch.history.is_usable(product.limits, product.allowance, now)
}
