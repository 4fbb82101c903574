// Lots and batches as they're stored.
part of state

// A manufacturer's lot, with the doses that have ever come into the region and left its stock.
pub data Lot { product: Text, code: LotCode, delivered: Size = 0, removed: Size = 0 }

pub fn Lot.in_stock(self) -> Int { @delivered - @removed }

pub data LotIndexes {
  code: store.Index<(Text, Text)>,  // the code in upper case, and the product
  product: store.Index<Text>,
}

pub LotIndexes is store.Indexes<Text, Lot> {
  fn add_keys(edit self, _id: Text, lot: Lot) {
    @code.add_unique((lot.code.upper_ascii(), lot.product))
    @product.add(lot.product)
  }
}

// Doses of one lot that have always been together, and so share a history. Batches are split but
// never merged, and one that has no doses left is removed.
pub data Batch { lot: Text, doses: Doses, history: History, split_from: Text? = none }

pub fn Batch.fridge(self) -> Str { @history.fridge() }

pub data BatchIndexes {
  lot: store.Index<Text>,
  fridge: store.Index<Text>,
  awaited_fridge: store.Index<Text>,
  struck: store.Index<Text>,  // the batch's own id, if it's struck and not rejected
}

pub BatchIndexes is store.Indexes<Text, Batch> {
  fn add_keys(edit self, key: Text, batch: Batch) {
    claim every id: Text { @lot.has(id) == ((old @lot).has(id) or batch.lot == id) }
    claim every id: Text {
      @fridge.has(id) == ((old @fridge).has(id) or batch.fridge() == id)
    }

    claim every id: Text {
      @awaited_fridge.has(id) == ((old @awaited_fridge).has(id) or batch.history.awaits(id))
    }

    @lot.add(batch.lot)
    @fridge.add(batch.fridge())
    if batch.history.is_struck() and not batch.history.is_rejected { @struck.add(key) }
    for fridge in batch.history.awaited_fridges() { @awaited_fridge.add(fridge) }
  }
}
