// Readings beyond a product's absolute limits. One *strikes* the doses when they meet it, however
// briefly, unless it was taken long before they came or long after they left.
part of exposure

// The readings that have struck some doses. One counts once for each stay that it strikes.
pub data Extremes { coldest_celsius: Celsius, warmest_celsius: Celsius, readings: Int }
pub Extremes is Json

pub fn History.is_struck(self) -> Bool { @extremes is not none }

fn Extremes.plus(self, other: Extremes?) -> Extremes {
  Extremes {
    coldest_celsius: min(@coldest_celsius, other?.coldest_celsius else @coldest_celsius),
    warmest_celsius: max(@warmest_celsius, other?.warmest_celsius else @warmest_celsius),
    readings: @readings + (other?.readings else 0),
  }
}

fn with_strike(earlier: Extremes?, celsius: Celsius) -> Extremes {
  Extremes { coldest_celsius: celsius, warmest_celsius: celsius, readings: 1 }.plus(earlier)
}

// Takes in the temperature that came with a report of exposure, which no fridge measured.
pub fn History.add_reported_temperature(edit self, celsius: Celsius, absolute: Limits) {
  claim @adds_strike_for(celsius, old @extremes, absolute)
  claim every bounds: Limits {
    @has_met_beyond(bounds) == ((old self).has_met_beyond(bounds) or not bounds.allow(celsius))
  }

  @meet_temperature(celsius)
  if not absolute.allow(celsius) { @extremes = with_strike(@extremes, celsius) }
}

// Whether it was taken within its fridge's `max_gap_seconds` of the time between these.
fn Reading.is_near(self, came: Moment, left: Moment?) -> Bool {
  came <= @next_due and not (left is some(until) and @at - until > @next_due - @at)
}

// Doses that have just come to a fridge meet its latest reading.
fn History.strike_on_entry(edit self, absolute: Limits) {
  if @place is :stored(stay)
      and stay.last is some(last)
      and last.is_near(stay.from, none)
      and not absolute.allow(last.celsius) {
    @extremes = with_strike(@extremes, last.celsius)
  }
}

// Adds a check-in's strikes on this stay, which ended at `left` if it has.
fn Stay.add_strikes(
  self,
  edit extremes: Extremes?,
  left: Moment?,
  readings: [Reading],
  absolute: Limits,
) {
  claim adds_strikes_if(extremes, old extremes, @is_struck_by(left, readings, absolute), absolute)

  for i, reading in readings {
    invariant if left is some(until) {
      every k in 0..i { readings[k].at < until }
    }

    invariant adds_strikes_if(
      extremes,
      old extremes,
      any k in 0..i {
        @meets(left, readings, k)
          and readings[k].is_within_reach(@from, left)
          and not is_within(readings[k], absolute)
      },
      absolute,
    )

    is_just_after = left is some(until) and until <= reading.at

    // Of those from before the doses came, they only meet the last.
    is_replaced = readings.get(i + 1) is some(next) and next.at <= @from
    if (is_just_after or not is_replaced)
        and not absolute.allow(reading.celsius)
        and reading.is_near(@from, left) {
      extremes = with_strike(extremes, reading.celsius)
    }

    if is_just_after { return }
  }
}

// Whether a release cut this from another of the past stays. A `credit` alone doesn't show that,
// since the first releases to be saved decided a whole stay without cutting it.
fn PastStay.is_cut_from(self, past: [PastStay]) -> Bool {
  claim result == @is_later_part(past)

  @credit is not none and past.any(first => {
    first.credit is none
      and first.stay.fridge == @stay.fridge
      and first.stay.from <= @stay.from
      and first.until == @until
  })
}

// Its `extremes` once a fridge has sent these readings, oldest first.
fn History.extremes_after(self, fridge: Str, readings: [Reading], absolute: Limits) -> Extremes? {
  claim adds_strikes_if(result, @extremes, @is_struck_by(fridge, readings, absolute), absolute)

  // No doses get away with having been in a fridge as it took such a reading.
  claim if every i in 0..readings.size, k in 0..i { readings[k].at < readings[i].at } {
    every reading in readings {
      if @was_in(fridge, reading.at) and reading.at <= reading.next_due {
        is_within(reading, absolute) or result is not none
      }
    }
  }

  var extremes = @extremes
  if readings.all(reading => absolute.allow(reading.celsius)) { return extremes }

  if @place is :stored(stay) and stay.fridge == fridge {
    stay.add_strikes(edit extremes, none, readings, absolute)
  }

  for earlier in @past {
    if earlier.stay.fridge != fridge or earlier.is_cut_from(@past) { continue }
    earlier.stay.add_strikes(edit extremes, earlier.until, readings, absolute)
  }

  extremes
}

// Whether the doses are in a fridge whose latest reading, however old, is outside these.
pub fn History.is_kept_outside(self, limits: Limits) -> Bool {
  @place is :stored(stay) and stay.is_outside(limits)
}

// A pharmacist's decision that the readings which have struck the doses did them no harm.
pub fn History.clear(edit self) {
  @extremes = none
  if edit @place is :in_transit(trip) and edit trip.account is some(account) {
    account.was_cleared = true
  }
}
