// The readings that doses have met, and the hold that they get if a narrowed limit rules one out.
part of exposure

fn History.meet(edit self, reading: Reading?) {
  if reading is some(taken) { @meet_temperature(taken.celsius) }
}

fn History.meet_temperature(edit self, celsius: Celsius) { @met = widened(@met, celsius) }

fn widened(range: Limits?, celsius: Celsius) -> Limits {
  Limits {
    min_celsius: min(celsius, range?.min_celsius else celsius),
    max_celsius: max(celsius, range?.max_celsius else celsius),
  }
}

// Whether any reading so far from the doses' stays, or just before or after one, is outside these.
pub fn History.has_met_outside(self, limits: Limits) -> Bool {
  claim result == @has_met_beyond(limits)

  (@met is some(range) and not limits.include(range))
    or @is_kept_outside(limits)
    or @past.any(earlier => earlier.stay.is_outside(limits))
}

pub fn History.hold_for_recheck(edit self) { @needs_recheck = true }

// A pharmacist's decision that narrower limits would have found `outside` more exposure.
pub fn History.recheck(edit self, outside: Length) {
  claim identical(self, History {
    ..old self,
    exposure: old @exposure + outside,
    needs_recheck: false,
  })

  @exposure += outside
  @needs_recheck = false
}
