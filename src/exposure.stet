// What some doses have been through, and whether they may be used.
//
// This file has the History that records it, and each part has one thing that's done with that. Two
// parts stand apart from the code that they check: exposure_rules has the tests that the store runs
// on each change, and exposure_spec has the terms that claims use.
import json { Json }
import server/store
import ./units { Celsius, Limits, any_temperature }

part exposure_stays, exposure_readings, exposure_trips, exposure_cancellations
part exposure_extremes, exposure_narrowings, exposure_releases, exposure_verdicts
part exposure_rules, exposure_spec

// How far a fridge's clock may run ahead of the server's.
pub const clock_slack = 60s

pub type Length = Duration where it >= 0s

// This is zero if `from` is later, as it can be by a fridge's fast clock.
fn elapsed(from: Moment, until: Moment) -> Length { max(until - from, 0s) }

// A reading speaks for its fridge until `next_due`.
pub data Reading { at: Moment, celsius: Celsius, next_due: Moment }

// A reading from the future isn't current, so that setting the clock back can't wake a dead fridge.
pub fn Reading.is_current(self, now: Moment) -> Bool { @at - clock_slack <= now <= @next_due }

// One or more holes in the readings, all between `from` and `until`, which add up to `length`.
pub data Gap { from: Moment, until: Moment, length: Length }

fn Gap.plus(self, other: Gap?) -> Gap {
  more = other else return self
  Gap { from: min(@from, more.from), until: max(@until, more.until), length: @length + more.length }
}

data Finding { outside: Length = 0s, gap: Gap? = none }

pub type Place = stored(Stay) | in_transit(Trip)

// `exposure` is the time that's known to have been spent outside the limits, and `gap` has the
// holes that no reading can fill any more. Only this module can change them.
//
// `met` spans the readings that the doses have met. It needn't have each stay's `last`, which a
// late log may yet replace as the reading just before that stay. Its default is for a batch that
// was saved without it, which may have met anything.
//
// `extremes` has the readings that have struck the doses since they were last cleared.
pub type History {
  pub readonly exposure: Length,
  pub readonly gap: Gap? = none,
  pub readonly place: Place,
  pub readonly is_rejected: Bool = false,
  past: List<PastStay> = [],
  met: Limits? = any_temperature,
  pub readonly needs_recheck: Bool = false,
  pub readonly extremes: Extremes? = none,
}

pub History is store.Row
pub History is Equal

pub fn History.new(take stay: Stay, exposure: Length, absolute: Limits) -> History {
  var history = History { exposure, place: :stored(stay), met: none }
  history.strike_on_entry(absolute)
  history
}

// The fridge that the doses are in, or on their way to.
pub fn History.fridge(self) -> Str {
  match @place {
    :stored(stay) => stay.fridge
    :in_transit(trip) => trip.to
  }
}

pub fn History.is_in_transit(self) -> Bool { @place is :in_transit(_) }

// The fridges whose next readings bear on the doses.
pub fn History.awaited_fridges(self) -> List<Text> {
  claim every fridge: Text { result.has(fridge) == @awaits(fridge) }

  var fridges = List<Text>()
  if @place is :stored(stay) { fridges.push(stay.fridge) }
  if @account() is some(account) { fridges.push(account.start_fridge()) }
  for earlier in @past { fridges.push_unique(earlier.stay.fridge) }
  fridges
}

fn History.count(edit self, finding: Finding) {
  @exposure += finding.outside
  if finding.gap is some(gap) { @gap = gap.plus(@gap) }
}

pub fn History.add_exposure(edit self, length: Length) { @exposure += length }

pub fn History.reject(edit self) { @is_rejected = true }
