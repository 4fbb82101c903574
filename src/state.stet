// The stored data, and the rules that every change to it has to pass.
import server/saved_state { Tx }
import server/store
import ./access
import ./units { Limits, Name }

// `allowance` is the time that a dose may spend outside `limits` over its whole life.
pub data Product { name: Name, limits: Limits, allowance: Duration }

pub type State { pub products: store.Table<Text, Product> = store.Table() }
pub State is store.Tables

pub const database = saved_state.Database<State>.new()

pub State is saved_state.Stored {
  keeps_members = true

  fn rules(before: State, after: State, edit tx: Tx) {
    // A new table won't compile until it's listed here.
    State { products } = after

    products_stay = products.all_changes(before.products, (_, _, product) => product is not none)
    tx.guard_rule("a product is never removed", products_stay)

    is_pharmacist = access.is_pharmacist(tx.role)
    limits_are_theirs = products.all_changes(before.products, (_, _, _) => is_pharmacist)
    tx.guard_rule("only a pharmacist sets a product's limits", limits_are_theirs)
  }
}
