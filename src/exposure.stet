// What some doses have been through, and whether they may be used.
//
// Time is judged a stretch at a time, from one reading of a fridge to its next. All of a stretch is
// exposure if either reading is outside the product's limits, since nobody knows when the
// temperature crossed them. If the second reading is overdue, the stretch is a hole. That's a gap,
// except that a first reading outside the limits is exposure until the second fell due.
import json { Json }
import server/store
import ./units { Celsius, Limits, any_temperature }

part exposure_extremes, exposure_origin, exposure_rules, exposure_spec

// How far a fridge's clock may run ahead of the server's.
pub const clock_slack = 60s

pub type Length = Duration where it >= 0s

// A reading speaks for its fridge until `next_due`.
pub data Reading { at: Moment, celsius: Celsius, next_due: Moment }

// A reading from the future isn't current, so that setting the clock back can't wake a dead fridge.
pub fn Reading.is_current(self, now: Moment) -> Bool { @at - clock_slack <= now <= @next_due }

// One or more holes in the readings, all between `from` and `until`, which add up to `length`.
pub data Gap { from: Moment, until: Moment, length: Length }

fn Gap.plus(self, other: Gap?) -> Gap {
  more = other else return self
  Gap { from: min(@from, more.from), until: max(@until, more.until), length: @length + more.length }
}

data Finding { outside: Length = 0s, gap: Gap? = none }

// Time in a fridge, which has been judged up to `from`. `last` is that fridge's latest reading.
pub data Stay { fridge: Text, from: Moment, last: Reading? }

fn Stay.is_silent(self, now: Moment) -> Bool { not (@last is some(last) and last.is_current(now)) }

fn Stay.is_outside(self, limits: Limits) -> Bool {
  @last is some(last) and not limits.allow(last.celsius)
}

fn Stay.is_covered(self, end: Moment) -> Bool { @last is some(last) and end <= last.next_due }

// Where the time that the last reading counts against the doses stops, which is by `end`.
fn Stay.outside_until(self, end: Moment, limits: Limits) -> Moment {
  last = @last else return @from
  if limits.allow(last.celsius) { @from } else { max(@from, min(end, last.next_due)) }
}

fn Stay.provisional_exposure(self, end: Moment, limits: Limits) -> Length {
  elapsed(@from, @outside_until(end, limits))
}

// Judges the stay up to `end`, given that it's in a hole.
fn Stay.judge_hole(self, end: Moment, limits: Limits) -> Finding {
  from = @outside_until(end, limits)
  Finding {
    outside: elapsed(@from, from),
    gap: if from < end { Gap { from, until: end, length: end - from } } else { none },
  }
}

// Judges the stay up to `end`, given the reading that follows its last.
fn Stay.judge(self, next: Reading, end: Moment, limits: Limits) -> Finding {
  if not @is_covered(end) { return @judge_hole(end, limits) }
  is_outside = @is_outside(limits) or not limits.allow(next.celsius)
  Finding { outside: if is_outside { elapsed(@from, end) } else { 0s } }
}

// Its last reading, unless `next` takes that one's place as the reading just before the stay.
fn Stay.met_before(self, next: Reading) -> Reading? {
  if @from < next.at { @last } else { none }
}

fn Stay.advance(edit self, next: Reading, end: Moment) {
  @from = max(@from, end)
  @last = next
}

// This is zero if `from` is later, as it can be by a fridge's fast clock.
fn elapsed(from: Moment, until: Moment) -> Length { max(until - from, 0s) }

// Time in a fridge that the doses left at `until`. It's kept until that fridge sends the reading
// just after that, so that one which comes late still counts against them.
//
// A release cuts it where its gap begins. The time before the cut has `released_from`. The time
// after becomes a PastStay of its own, whose `credit` is the exposure that the pharmacist has
// already charged for it. So a charge is never set against time that it didn't decide.
data PastStay { stay: Stay, until: Moment, credit: Length? = none, released_from: Moment? = none }

fn PastStay.end(self) -> Moment { min(@until, @released_from else @until) }

fn PastStay.is_closed_by(self, fridge: Str, next: Reading) -> Bool {
  @until <= next.at and @stay.fridge == fridge
}

// The gap that it leaves, unless the fridge sends the missing readings.
fn PastStay.gap(self, limits: Limits) -> Gap? {
  if @stay.is_covered(@until) or @credit is not none { return none }
  @stay.judge_hole(@end(), limits).gap
}

// Leaves out of a finding what a pharmacist has already dealt with.
fn PastStay.discount(edit self, finding: Finding) -> Finding {
  credit = @credit else return finding
  paid = min(credit, finding.outside)
  @credit = credit - paid
  Finding { outside: finding.outside - paid }
}

fn PastStay.advance(edit self, next: Reading, limits: Limits) -> Finding {
  end = min(next.at, @end())

  // What makes a hole is when the doses left, and not where a release cut their stay.
  finding = if @stay.is_covered(min(next.at, @until)) {
    @stay.judge(next, end, limits)
  } else {
    @stay.judge_hole(end, limits)
  }

  @stay.advance(next, end)
  @discount(finding)
}

fn PastStay.provisional_exposure(self, limits: Limits) -> Length {
  max(@stay.provisional_exposure(@end(), limits) - (@credit else 0s), 0s)
}

// `from` is the fridge that it began in. It has no `origin` once it's too old to cancel, and may
// have been saved without either.
pub data Trip { from: Text? = none, to: Text, since: Moment, origin: Origin? = none }

pub type Place = stored(Stay) | in_transit(Trip)

// `exposure` is the time that's known to have been spent outside the limits, and `gap` has the
// holes that no reading can fill any more. Only this module can change them.
//
// `met` spans the readings that the doses have met. It needn't have each stay's `last`, which a
// late log may yet replace as the reading just before that stay. Its default is for a batch that
// was saved without it, which may have met anything.
//
// `extremes` has the readings that have struck the doses since they were last cleared.
pub type History {
  pub readonly exposure: Length,
  pub readonly gap: Gap? = none,
  pub readonly place: Place,
  pub readonly is_rejected: Bool = false,
  past: List<PastStay> = [],
  met: Limits? = any_temperature,
  pub readonly needs_recheck: Bool = false,
  pub readonly extremes: Extremes? = none,
}

pub History is store.Row
pub History is Equal

pub fn History.new(take stay: Stay, exposure: Length, absolute: Limits) -> History {
  var history = History { exposure, place: :stored(stay), met: none }
  history.strike_on_entry(absolute)
  history
}

// The fridge that the doses are in, or on their way to.
pub fn History.fridge(self) -> Str {
  match @place {
    :stored(stay) => stay.fridge
    :in_transit(trip) => trip.to
  }
}

// The fridges whose next readings bear on the doses.
pub fn History.awaited_fridges(self) -> List<Text> {
  claim every fridge: Text { result.has(fridge) == @awaits(fridge) }

  var fridges = List<Text>()
  if @place is :stored(stay) { fridges.push(stay.fridge) }
  if @origin() is some(origin) { fridges.push(origin.stay.fridge) }
  for earlier in @past { fridges.push_unique(earlier.stay.fridge) }
  fridges
}

fn History.count(edit self, finding: Finding) {
  @exposure += finding.outside
  if finding.gap is some(gap) { @gap = gap.plus(@gap) }
}

fn History.meet(edit self, reading: Reading?) {
  if reading is some(taken) { @meet_temperature(taken.celsius) }
}

fn History.meet_temperature(edit self, celsius: Celsius) { @met = widened(@met, celsius) }

fn widened(range: Limits?, celsius: Celsius) -> Limits {
  Limits {
    min_celsius: min(celsius, range?.min_celsius else celsius),
    max_celsius: max(celsius, range?.max_celsius else celsius),
  }
}

// Takes in a fridge's next reading. Each fridge's have to come in the order that they were taken.
pub fn History.record(edit self, fridge: Str, reading: Reading, limits: Limits) {
  // No reading, however good, takes away exposure or a gap.
  claim @keeps_record_of(old self) and @keeps_gaps_of(old self)
  claim @extremes == old @extremes

  // In the fridge that the doses are in, a hole becomes a gap, and a warm or cold stretch is
  // counted.
  claim if old @place is :stored(stay) and stay.fridge == fridge and stay.from < reading.at {
    if stay.last is some(last) and reading.at <= last.next_due {
      (is_within(last, limits) and is_within(reading, limits))
        or @exposure >= old @exposure + (reading.at - stay.from)
    } else {
      @gap is not none
    }
  }

  // A warm or cold reading counts until this one was taken or fell due, even if that leaves a hole.
  claim if old @place is :stored(stay)
      and stay.fridge == fridge
      and stay.last is some(last)
      and not is_within(last, limits) {
    @exposure >= old @exposure + (min(reading.at, last.next_due) - stay.from)
  }

  // It adds exactly the warm stretches and the holes that it shows, even if the doses have left.
  claim @exposure.micros() == (old self).exposure_after(fridge, reading, limits)
  claim @recorded_gap_time() == (old self).recorded_gap_after(fridge, reading, limits)

  // It becomes the latest reading of its own fridge, and of no other.
  claim @has_heard(fridge, reading)
  claim every other: Text, last: Reading? {
    if other != fridge and (old self).has_heard(other, last) { @has_heard(other, last) }
  }

  // The doses have met it, and still all that they had, but for a reading that it shows wasn't the
  // last before they came.
  claim every bounds: Limits {
    @has_met_beyond(bounds) == (old self).meets_beyond(fridge, reading, bounds)
  }

  // The time that it doesn't reach, in this fridge or another, is still to be judged.
  claim @differs_only_in(old self, fridge)
  claim match old @place {
    :stored(stay) => @place is :stored(rest) and rest.is_rest_of(stay, fridge, reading, reading.at)
    :in_transit(_) => @place == old @place
  }

  claim every earlier in old @past {
    if earlier.stay.fridge != fridge or reading.at < earlier.until {
      any rest in @past { rest.is_rest_of(earlier, fridge, reading, limits) }
    }
  }

  // Doses that were rescued from a silent fridge aren't cleared by the readings of their new one,
  // or by an overdue reading from the silent one.
  claim every earlier in old @past {
    if earlier.silent_time(limits) > 0
        and (earlier.stay.fridge != fridge or earlier.stay.hole(reading.at, limits) > 0) {
      @gap_time(limits) > 0
    }
  }

  if edit @place is :stored(stay) and stay.fridge == fridge {
    finding = stay.judge(reading, reading.at, limits)
    met = stay.met_before(reading)
    stay.advance(reading, reading.at)
    @count(finding)
    @meet(met)
  }

  spec here = self
  for i in 0..@past.size {
    invariant @past.size == here.past.size
      and every k in i..@past.size { identical(@past[k], here.past[k]) }
    invariant every k in 0..i { @past[k].is_rest_of(here.past[k], fridge, reading, limits) }
    invariant @exposure.micros() == capped(
      here.exposure.micros()
        + here.past[..i].sum(earlier => earlier.warm_stretch(fridge, reading, limits))
    )
    invariant @recorded_gap_time() == capped(
      here.recorded_gap_time()
        + here.past[..i].sum(earlier => earlier.hole(fridge, reading, limits))
    )
    invariant every bounds: Limits {
      @has_record_beyond(bounds)
        == (here.has_record_beyond(bounds)
          or any k in 0..i { here.past[k].records_beyond(fridge, reading, bounds) })
    }

    if @past[i].stay.fridge != fridge { continue }
    @meet(@past[i].stay.met_before(reading))
    if @past[i].is_closed_by(fridge, reading) { @meet(reading) }
    finding = @past[i].advance(reading, limits)
    @count(finding)
  }

  @past.retain(earlier => not earlier.is_closed_by(fridge, reading))
}

// Takes in a whole check-in.
pub fn History.after_readings(
  take self,
  fridge: Str,
  readings: [Reading],
  limits: Limits,
  absolute: Limits,
) -> History {
  claim result.keeps_record_of(old self) and result.keeps_gaps_of(old self)
  claim result.differs_only_in(old self, fridge) and result.fridge() == (old self).fridge()
  claim result.has_cause_at_origin(old self, absolute)
  claim result.extremes == (old self).extremes_after(fridge, readings, absolute)
  claim if readings.last() is some(last) {
    result.has_heard(fridge, last) and result.origin_has_heard(fridge, last)
  } else {
    identical(result, old self)
  }

  claim every other: Text, last: Reading? {
    if other != fridge and (old self).has_heard(other, last) { result.has_heard(other, last) }
  }

  @extremes = @extremes_after(fridge, readings, absolute)
  for reading in readings {
    @record_at_origin(fridge, reading, limits, absolute)
    @record(fridge, reading, limits)
  }

  self
}

// Sends the doses to another fridge. If they're on the road already, the same trip goes on.
pub fn History.depart(edit self, to: Str, now: Moment) {
  claim @carries(old self, now) and @extremes == old @extremes
  claim @place is :in_transit(trip)
    and trip.to == to
    and trip.since == if old @place is :in_transit(first) { first.since } else { now }
  claim if old @place is :stored(stay) {
    @origin() is some(origin) and origin.stay == stay and not origin.was_cleared
  } else {
    @origin() == (old self).origin()
  }

  // Nobody gets round a silent fridge by moving its stock.
  claim every limits: Limits {
    if (old self).left_silent_fridge(limits) { @left_silent_fridge(limits) }
  }

  claim every limits: Limits {
    if old @place is :stored(stay) and stay.from < now and stay.is_overdue(now) {
      @left_silent_fridge(limits)
        and @gap_time(limits) == capped((old self).gap_time(limits) + stay.hole(now, limits))
    }
  }

  match copy @place {
    :in_transit(trip) => @place = :in_transit(Trip { ..trip, to })
    :stored(stay) => {
      @past.push(PastStay { stay, until: now })
      origin = Origin { stay, was_cleared: false }
      @place = :in_transit(Trip { from: stay.fridge, to, since: now, origin })
    }
  }
}

// Ends a trip at a fridge whose latest reading is `last`. Nothing took readings on the way, so the
// trip is exposure. It's a gap instead if the doses were in a cool box, or are back where they
// began, since then they may never have left.
pub fn History.arrive(edit self, last: Reading?, in_cool_box: Bool, absolute: Limits, now: Moment) {
  require @place is :in_transit(_)
  claim @carries(old self, now) and @ends_trip_of(old self, in_cool_box, now)
  claim @fridge() == (old self).fridge()
  claim @is_tried_on_entry(last, now, old @extremes, absolute)
  claim @place is :stored(stay) and stay.from == now and stay.last == last
  claim every limits: Limits {
    @left_silent_fridge(limits) == (old self).left_silent_fridge(limits)
  }

  :in_transit(trip) = copy @place else panic("that's required")
  length = elapsed(trip.since, now)
  if (in_cool_box or trip.from == trip.to) and length > 0s {
    @count(Finding { gap: Gap { from: trip.since, until: now, length } })
  } else {
    @count(Finding { outside: length })
  }

  @place = :stored(Stay { fridge: trip.to, from: now, last })
  @strike_on_entry(absolute)
}

// All the past time that nothing explains, including what a silent fridge may yet fill in.
pub fn History.unexplained(self, limits: Limits) -> Gap? {
  claim (result is none) == (@gap is none and not @left_silent_fridge(limits))
  claim (result?.length else 0s).micros() == @gap_time(limits)

  var total = @gap
  for earlier in @past {
    if earlier.gap(limits) is some(gap) { total = gap.plus(total) }
  }

  total
}

// A pharmacist's decision that `outside` of the unexplained time was spent outside the limits.
pub fn History.settle_gap(edit self, outside: Length, limits: Limits) {
  claim @exposure == old @exposure + outside
  claim @is_rejected == old @is_rejected and @extremes == old @extremes
  claim @gap is none and not @left_silent_fridge(limits)

  // It lets no warm time off, and a late log can be let off no more than was charged.
  claim every now: Moment {
    @provisional_time(limits, now) == (old self).provisional_time(limits, now)
  }

  claim if outside.micros() <= (old self).gap_time(limits) < 1 << 60 {
    @past.sum(earlier => earlier.credit_time())
      <= (old @past).sum(earlier => earlier.credit_time()) + outside.micros()
  }

  // Each stay still waits for its fridge's readings.
  claim every was in old @past { @remembers(was) }
  claim every fridge: Text, last: Reading? {
    if (old self).has_heard(fridge, last) { @has_heard(fridge, last) }
  }

  total = @unexplained(limits)?.length else 0s
  var released = List<PastStay>()
  for i in 0..@past.size {
    invariant every k in 0..i {
      @past[k].silent_time(limits) == 0
        and @past[k].stay == (old @past)[k].stay
        and @past[k].until == (old @past)[k].until
    }

    invariant every k in 0..i {
      @past[k].end() == (old @past)[k].end() or any rest in released {
        rest.follows(@past[k]) and rest.end() == (old @past)[k].end()
      }
    }

    invariant every rest in released { rest.credit is not none and rest.warm_time(limits) == 0 }

    invariant @past.sum(each => each.warm_time(limits))
      == (old @past).sum(each => each.warm_time(limits))
    invariant @past.sum(each => each.credit_time()) == (old @past).sum(each => each.credit_time())
    invariant if outside.micros() <= (old self).gap_time(limits) < 1 << 60 {
      released.sum(each => each.credit_time()) <= max(
        outside.micros() - total.micros() + (old @past)[..i].sum(each => each.silent_time(limits)),
        0,
      )
    }

    edit earlier = @past[i]
    gap = earlier.gap(limits) else continue

    // Only what can't have been meant for the other holes is sure to have been for this one.
    credit = max(outside - (total - gap.length), 0s)
    released.push(PastStay { ..earlier, stay: Stay { ..earlier.stay, from: gap.from }, credit })
    earlier.released_from = gap.from
  }

  @past.append(released)
  @gap = none
  @exposure += outside
}

pub fn History.add_exposure(edit self, length: Length) { @exposure += length }

pub fn History.reject(edit self) { @is_rejected = true }

// Whether any reading so far from the doses' stays, or just before or after one, is outside these.
pub fn History.has_met_outside(self, limits: Limits) -> Bool {
  claim result == @has_met_beyond(limits)

  (@met is some(range) and not limits.include(range))
    or @is_kept_outside(limits)
    or @past.any(earlier => earlier.stay.is_outside(limits))
}

pub fn History.hold_for_recheck(edit self) { @needs_recheck = true }

// A pharmacist's decision that narrower limits would have found `outside` more exposure.
pub fn History.recheck(edit self, outside: Length) {
  claim identical(self, History {
    ..old self,
    exposure: old @exposure + outside,
    needs_recheck: false,
  })

  @exposure += outside
  @needs_recheck = false
}

fn History.provisional_in_past(self, limits: Limits) -> Length {
  claim result.micros() == capped(@past.sum(earlier => earlier.warm_time(limits)))

  var total: Length = 0s
  for earlier in @past { total += earlier.provisional_exposure(limits) }

  total
}

// The time in any fridge from its last reading until the next fell due, if that reading was outside
// the limits. It counts against the allowance, but isn't added to `exposure` yet, since the fridge
// may have unsent readings which show that it had cooled.
pub fn History.provisional_exposure(self, limits: Limits, now: Moment) -> Length {
  claim result.micros() == capped(@provisional_time(limits, now))

  // Silence takes none of it away.
  claim every earlier: Moment {
    if earlier <= now {
      capped(@provisional_time(limits, earlier)) <= result.micros()
    }
  }

  here = if @place is :stored(stay) { stay.provisional_exposure(now, limits) } else { 0s }
  @provisional_in_past(limits) + here
}

// What's left of the allowance if all the time that's in doubt was spent outside the limits. It's
// negative if that would be too long.
pub fn History.tolerance_left(self, limits: Limits, allowance: Duration, now: Moment) -> Duration {
  claim if allowance >= 0s and @worst_case_time(limits, now) < 1 << 60 and not @is_ahead_of(now) {
    result.micros() == allowance.micros() - @worst_case_time(limits, now)
  }

  in_doubt = match @place {
    :in_transit(trip) => elapsed(trip.since, now)
    :stored(stay) if stay.is_silent(now) or stay.is_outside(limits) => elapsed(stay.from, now)
    :stored(_) => 0s
  }

  allowance
    - @exposure
    - @provisional_in_past(limits)
    - (@unexplained(limits)?.length else 0s)
    - in_doubt
}

// Why doses may not be used.
pub type Hold =
  | rejected
  | over_exposed
  | gap
  | fridge_silent
  | in_transit
  | limits_narrowed
  | extreme_temperature

pub Hold is Json

pub fn History.holds(self, limits: Limits, allowance: Duration, now: Moment) -> List<Hold> {
  claim if @exposure > allowance { result.has(:over_exposed) }
  claim result.has(:over_exposed) == (@warm_time(limits, now) > allowance.micros())
  claim result.has(:gap) == (@gap is not none or @left_silent_fridge(limits))
  claim result.has(:rejected) == @is_rejected
  claim result.has(:limits_narrowed) == @needs_recheck
  claim result.has(:extreme_temperature) == (@extremes is not none)
  claim result.is_empty() == @is_usable(limits, allowance, now)

  var holds = List<Hold>()
  if @is_rejected { holds.push(:rejected) }
  if @exposure + @provisional_exposure(limits, now) > allowance { holds.push(:over_exposed) }
  if @unexplained(limits) is not none { holds.push(:gap) }
  match @place {
    :stored(stay) => if stay.is_silent(now) { holds.push(:fridge_silent) }
    :in_transit(_) => holds.push(:in_transit)
  }

  if @needs_recheck { holds.push(:limits_narrowed) }
  if @is_struck() { holds.push(:extreme_temperature) }
  holds
}

// The last moment at which doses that are usable now still will be, if no more is heard of them.
pub fn History.usable_until(self, limits: Limits, allowance: Duration, now: Moment) -> Moment? {
  claim (result is not none) == @is_usable(limits, allowance, now)
  claim if result is some(end) {
    every later: Moment {
      if now <= later <= end { @is_usable(limits, allowance, later) }
    }
  }

  if not @holds(limits, allowance, now).is_empty() { return none }

  :stored(stay) = @place else return none
  last = try stay.last
  if limits.allow(last.celsius) { return last.next_due }
  min(last.next_due, stay.from + (allowance - @exposure - @provisional_in_past(limits)))
}
