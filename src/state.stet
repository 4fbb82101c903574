// The stored data, and the rules that every change to it has to pass.
import json { Json }
import server/saved_state { Tx }
import server/store
import ./access
import ./units { Capacity, Latitude, Limits, Longitude, Name, Seconds }

// `allowance` is the time that a dose may spend outside `limits` over its whole life.
pub data Product { name: Name, limits: Limits, allowance: Duration }

pub data Clinic { name: Name, latitude: Latitude, longitude: Longitude }

// What a fridge is told when it checks in. `limits` is the range that it should keep, and two
// readings more than `max_gap_seconds` apart have a gap between them.
pub data Settings { limits: Limits, reading_interval_seconds: Seconds, max_gap_seconds: Seconds }
  where 0 < reading_interval_seconds < max_gap_seconds,
    "reading_interval_seconds must be above 0 and below max_gap_seconds"

pub Settings is Json

pub const usual_settings = Settings {
  limits: Limits { min_celsius: 2, max_celsius: 8 },
  reading_interval_seconds: 300,
  max_gap_seconds: 900,
}

// `stocked` counts the doses that are in the fridge or on their way to it.
pub data Fridge {
  name: Name,
  clinic: Text,
  capacity: Capacity,
  stocked: Capacity = 0,
  settings: Settings = usual_settings,
}

pub fn Fridge.room(self) -> Int { @capacity - @stocked }

pub type State {
  pub products: store.Table<Text, Product> = store.Table(),
  pub clinics: store.Table<Text, Clinic> = store.Table(),
  pub fridges: store.Table<Text, Fridge> = store.Table(),
}

pub State is store.Tables

pub const database = saved_state.Database<State>.new()

pub State is saved_state.Stored {
  keeps_members = true

  fn rules(before: State, after: State, edit tx: Tx) {
    // A new table won't compile until it's listed here.
    State { products, clinics: _, fridges: _ } = after

    products_stay = products.all_changes(before.products, (_, _, product) => product is not none)
    tx.guard_rule("a product is never removed", products_stay)

    is_pharmacist = access.is_pharmacist(tx.role)
    limits_are_theirs = products.all_changes(before.products, (_, _, _) => is_pharmacist)
    tx.guard_rule("only a pharmacist sets a product's limits", limits_are_theirs)
  }
}
