// Readings beyond a product's absolute limits. One *strikes* the doses when they meet it, however
// briefly, unless it was taken long before they came or long after they left.
part of exposure

// The readings that have struck some doses. One counts once for each stay that it strikes.
pub data Extremes { coldest_celsius: Celsius, warmest_celsius: Celsius, readings: Int }
pub Extremes is Json

pub fn History.is_struck(self) -> Bool { @extremes is not none }

fn with_strike(earlier: Extremes?, celsius: Celsius) -> Extremes {
  Extremes {
    coldest_celsius: min(celsius, earlier?.coldest_celsius else celsius),
    warmest_celsius: max(celsius, earlier?.warmest_celsius else celsius),
    readings: (earlier?.readings else 0) + 1,
  }
}

// Takes in a temperature that someone measured by hand.
pub fn History.add_reading(edit self, celsius: Celsius, absolute: Limits) {
  @meet_temperature(celsius)
  if not absolute.allow(celsius) { @extremes = with_strike(@extremes, celsius) }
}

// Whether it was taken within its fridge's `max_gap_seconds` of the time between these.
fn Reading.is_near(self, came: Moment, left: Moment?) -> Bool {
  came <= @next_due and not (left is some(until) and @at - until > @next_due - @at)
}

// Doses that have just come to a fridge meet its latest reading.
fn History.strike_on_entry(edit self, absolute: Limits) {
  if @place is :stored(stay)
      and stay.last is some(last)
      and last.is_near(stay.from, none)
      and not absolute.allow(last.celsius) {
    @extremes = with_strike(@extremes, last.celsius)
  }
}

// Adds a check-in's strikes on this stay, which ended at `left` if it has.
fn Stay.add_strikes(
  self,
  edit extremes: Extremes?,
  left: Moment?,
  readings: [Reading],
  absolute: Limits,
) {
  for i, reading in readings {
    is_just_after = left is some(until) and until <= reading.at

    // Of those from before the doses came, they only meet the last.
    is_replaced = readings.get(i + 1) is some(next) and next.at <= @from
    if (is_just_after or not is_replaced)
        and not absolute.allow(reading.celsius)
        and reading.is_near(@from, left) {
      extremes = with_strike(extremes, reading.celsius)
    }

    if is_just_after { return }
  }
}

// Whether a release cut this from another of the past stays. A `credit` alone doesn't show that,
// since the first releases to be saved decided a whole stay without cutting it.
fn PastStay.is_cut_from(self, past: [PastStay]) -> Bool {
  @credit is not none and past.any(first => {
    first.credit is none
      and first.stay.fridge == @stay.fridge
      and first.stay.from <= @stay.from
      and first.until == @until
  })
}

// Its `extremes` once a fridge has sent these readings, oldest first.
fn History.extremes_after(self, fridge: Str, readings: [Reading], absolute: Limits) -> Extremes? {
  var extremes = @extremes
  if readings.all(reading => absolute.allow(reading.celsius)) { return extremes }

  if @place is :stored(stay) and stay.fridge == fridge {
    stay.add_strikes(edit extremes, none, readings, absolute)
  }

  for earlier in @past {
    if earlier.stay.fridge != fridge or earlier.is_cut_from(@past) { continue }
    earlier.stay.add_strikes(edit extremes, earlier.until, readings, absolute)
  }

  extremes
}

// Whether the doses are in a fridge whose latest reading, however old, is outside these.
pub fn History.is_kept_outside(self, limits: Limits) -> Bool {
  @place is :stored(stay) and stay.is_outside(limits)
}

// A pharmacist's decision that the readings which have struck the doses did them no harm.
pub fn History.clear(edit self) { @extremes = none }
