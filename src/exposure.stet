// What some doses have been through, and whether they may be used.
//
// Time is judged a stretch at a time, from one reading of a fridge to its next. A stretch is a gap
// if the second reading is overdue. Otherwise all of it is exposure if either reading is outside
// the product's limits, since nobody knows when the temperature crossed them.
import json { Json }
import server/store
import ./units { Celsius, Limits }

// How far a fridge's clock may run ahead of the server's.
pub const clock_slack = 60s

pub type Length = Duration where it >= 0s

// A reading speaks for its fridge until `next_due`.
pub data Reading { at: Moment, celsius: Celsius, next_due: Moment }

// A reading from the future isn't current, so that setting the clock back can't wake a dead fridge.
pub fn Reading.is_current(self, now: Moment) -> Bool { @at - clock_slack <= now <= @next_due }

// One or more holes in the readings, all between `from` and `until`, which add up to `length`.
pub data Gap { from: Moment, until: Moment, length: Length }

fn Gap.plus(self, other: Gap?) -> Gap {
  more = other else return self
  Gap { from: min(@from, more.from), until: max(@until, more.until), length: @length + more.length }
}

type Finding = inside | outside(Length) | gap(Gap)

// Time in a fridge, which has been judged up to `from`. `last` is that fridge's latest reading.
pub data Stay { fridge: Text, from: Moment, last: Reading? }

// Judges the stay up to `end`, given the reading that follows its last.
fn Stay.judge(self, next: Reading, end: Moment, limits: Limits) -> Finding {
  if end <= @from { return :inside }

  length = end - @from
  if @last is some(last) and end <= last.next_due {
    if limits.allow(last.celsius) and limits.allow(next.celsius) {
      :inside
    } else {
      :outside(length)
    }
  } else {
    :gap(Gap { from: @from, until: end, length })
  }
}

fn Stay.advance(edit self, next: Reading, end: Moment, limits: Limits) -> Finding {
  finding = @judge(next, end, limits)
  @from = max(@from, end)
  @last = next
  finding
}

fn Stay.is_silent(self, now: Moment) -> Bool { not (@last is some(last) and last.is_current(now)) }

fn Stay.is_outside(self, limits: Limits) -> Bool {
  @last is some(last) and not limits.allow(last.celsius)
}

// This is zero if `from` is later, as it can be by a fridge's fast clock.
fn elapsed(from: Moment, until: Moment) -> Length { max(until - from, 0s) }

// `exposure` is the time that's known to have been spent outside the limits, and `gap` is what no
// pharmacist has decided on yet. Only this module can change them.
pub type History {
  pub readonly exposure: Length,
  pub readonly gap: Gap? = none,
  pub readonly stay: Stay,
}

pub History is store.Row
pub History is Equal

pub fn History.new(take stay: Stay, exposure: Length) -> History { History { exposure, stay } }

fn History.count(edit self, finding: Finding) {
  match finding {
    :inside => {}
    :outside(length) => @exposure += length
    :gap(gap) => @gap = gap.plus(@gap)
  }
}

// Takes in a fridge's next reading. Each fridge's have to come in the order that they were taken.
pub fn History.record(edit self, fridge: Str, reading: Reading, limits: Limits) {
  // No reading, however good, takes away exposure or a gap.
  claim @exposure >= old @exposure
  claim if old @gap is not none { @gap is not none }

  if @stay.fridge == fridge {
    finding = @stay.advance(reading, reading.at, limits)
    @count(finding)
  }
}

// The exposure since the fridge's last reading, which its next will confirm.
fn History.running_exposure(self, limits: Limits, now: Moment) -> Length {
  if @stay.is_outside(limits) and not @stay.is_silent(now) { elapsed(@stay.from, now) } else { 0s }
}

// Why doses may not be used.
pub type Hold = over_exposed | gap | fridge_silent
pub Hold is Json

pub fn History.holds(self, limits: Limits, allowance: Duration, now: Moment) -> List<Hold> {
  claim if @exposure > allowance { result.has(:over_exposed) }
  claim if @gap is not none { result.has(:gap) }

  var holds = List<Hold>()
  if @exposure + @running_exposure(limits, now) > allowance { holds.push(:over_exposed) }
  if @gap is not none { holds.push(:gap) }
  if @stay.is_silent(now) { holds.push(:fridge_silent) }
  holds
}

// The last moment at which doses that are usable now still will be, if no more is heard of them.
pub fn History.usable_until(self, limits: Limits, allowance: Duration, now: Moment) -> Moment? {
  if not @holds(limits, allowance, now).is_empty() { return none }

  last = try @stay.last
  if limits.allow(last.celsius) { return last.next_due }
  min(last.next_due, @stay.from + (allowance - @exposure))
}
