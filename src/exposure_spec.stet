// The terms that claims about a History use. They read its fields and call none of its code, so
// that a slip there can't change them too.
//
// Lengths are in microseconds, which a proof adds exactly. "Warm" is short for outside the limits,
// on either side.
part of exposure

// A Duration stops growing here, at about 36,000 years.
pub spec fn capped(length: Int) -> Int { min(length, 1 << 60) }

spec fn between(from: Moment, until: Moment) -> Int { max((until - from).micros(), 0) }

pub spec fn is_within(reading: Reading, limits: Limits) -> Bool {
  limits.min_celsius <= reading.celsius <= limits.max_celsius
}

pub spec fn Reading.speaks_for(self, now: Moment) -> Bool { @at - 60s <= now <= @next_due }

spec fn Stay.is_overdue(self, end: Moment) -> Bool {
  not (@last is some(last) and end <= last.next_due)
}

// Whether the doses have time in this fridge that its readings have yet to reach, or will have if
// their trip is cancelled.
pub spec fn History.awaits(self, fridge: Str) -> Bool {
  (@place is :stored(stay) and stay.fridge == fridge)
    or (@account() is some(account) and account.stay.fridge == fridge)
    or any earlier in @past { earlier.stay.fridge == fridge }
}

// Whether each of its stays in this fridge has `last` as that fridge's latest reading.
pub spec fn History.has_heard(self, fridge: Str, last: Reading?) -> Bool {
  (if @place is :stored(stay) and stay.fridge == fridge { stay.last == last })
    and every left in @past { left.stay.fridge != fridge or left.stay.last == last }
}

// The same, for the stay that a cancellation would go on with.
pub spec fn History.account_has_heard(self, fridge: Str, last: Reading?) -> Bool {
  if @account() is some(account) and account.stay.fridge == fridge { account.stay.last == last }
}

// Whether it still has the latest reading that `earlier` had of each fridge but this one.
spec fn History.has_heard_others_as(self, earlier: History, fridge: Str) -> Bool {
  every other: Text, last: Reading? {
    if other != fridge and earlier.has_heard(other, last) { @has_heard(other, last) }
  }
}

// ## Warm time

spec fn Stay.warm_time(self, end: Moment, limits: Limits) -> Int {
  last = @last else return 0
  if is_within(last, limits) { 0 } else { between(@from, min(end, last.next_due)) }
}

// Any later time is in another PastStay.
spec fn PastStay.own_end(self) -> Moment {
  if @released_from is some(cut) and cut < @until { cut } else { @until }
}

spec fn PastStay.credit_time(self) -> Int { (@credit else 0s).micros() }

spec fn PastStay.warm_time(self, limits: Limits) -> Int {
  max(@stay.warm_time(@own_end(), limits) - @credit_time(), 0)
}

pub spec fn History.provisional_time(self, limits: Limits, now: Moment) -> Int {
  here = if @place is :stored(stay) { stay.warm_time(now, limits) } else { 0 }
  @past.sum(earlier => earlier.warm_time(limits)) + here
}

// All that counts against the allowance.
pub spec fn History.warm_time(self, limits: Limits, now: Moment) -> Int {
  capped(@exposure.micros() + @provisional_time(limits, now))
}

// ## Unexplained time

// The time up to `end` that the last reading doesn't count against the doses.
spec fn Stay.other_time(self, end: Moment, limits: Limits) -> Int {
  between(@from, end) - @warm_time(end, limits)
}

spec fn Stay.hole(self, end: Moment, limits: Limits) -> Int {
  if @is_overdue(end) { @other_time(end, limits) } else { 0 }
}

spec fn PastStay.silent_time(self, limits: Limits) -> Int {
  if @credit is none and @stay.is_overdue(@until) {
    @stay.other_time(@own_end(), limits)
  } else {
    0
  }
}

spec fn History.recorded_gap_time(self) -> Int { (@gap?.length else 0s).micros() }

// The holes on record, and the time in silent fridges that the doses have left.
pub spec fn History.gap_time(self, limits: Limits) -> Int {
  capped(@recorded_gap_time() + @past.sum(earlier => earlier.silent_time(limits)))
}

// Whether the doses have left a fridge that had gone silent, and no pharmacist has decided on that.
spec fn History.left_silent_fridge(self, limits: Limits) -> Bool {
  any earlier in @past { earlier.silent_time(limits) > 0 }
}

// The time so far on a trip that hasn't ended, or in a fridge that's still silent.
spec fn History.pending_time(self, limits: Limits, now: Moment) -> Int {
  match @place {
    :in_transit(trip) => between(trip.since, now)
    :stored(stay) => stay.hole(now, limits)
  }
}

// ## Readings

// What the stretch from a stay's last reading to `next` adds up to `end`, for doses that were there
// until `left`.
spec fn Stay.warm_stretch(self, next: Reading, end: Moment, left: Moment, limits: Limits) -> Int {
  if @is_overdue(min(next.at, left)) or is_within(next, limits) {
    @warm_time(min(next.at, end), limits)
  } else {
    between(@from, min(next.at, end))
  }
}

// What it adds before any credit.
spec fn PastStay.whole_stretch(self, fridge: Str, next: Reading, limits: Limits) -> Int {
  if @stay.fridge == fridge { @stay.warm_stretch(next, @own_end(), @until, limits) } else { 0 }
}

spec fn PastStay.warm_stretch(self, fridge: Str, next: Reading, limits: Limits) -> Int {
  max(@whole_stretch(fridge, next, limits) - @credit_time(), 0)
}

spec fn PastStay.hole(self, fridge: Str, next: Reading, limits: Limits) -> Int {
  if @stay.fridge == fridge and @credit is none and @stay.is_overdue(min(next.at, @until)) {
    @stay.other_time(min(next.at, @own_end()), limits)
  } else {
    0
  }
}

spec fn History.warm_stretch_here(self, fridge: Str, next: Reading, limits: Limits) -> Int {
  if @place is :stored(stay) and stay.fridge == fridge {
    stay.warm_stretch(next, next.at, next.at, limits)
  } else {
    0
  }
}

spec fn History.hole_here(self, fridge: Str, next: Reading, limits: Limits) -> Int {
  if @place is :stored(stay) and stay.fridge == fridge { stay.hole(next.at, limits) } else { 0 }
}

spec fn History.exposure_after(self, fridge: Str, next: Reading, limits: Limits) -> Int {
  in_past = @past.sum(earlier => earlier.warm_stretch(fridge, next, limits))
  capped(@exposure.micros() + @warm_stretch_here(fridge, next, limits) + in_past)
}

spec fn History.recorded_gap_after(self, fridge: Str, next: Reading, limits: Limits) -> Int {
  in_past = @past.sum(earlier => earlier.hole(fridge, next, limits))
  capped(@recorded_gap_time() + @hole_here(fridge, next, limits) + in_past)
}

// Whether this is what's left to judge of `earlier` once `fridge` has sent `next`.
spec fn Stay.is_rest_of(self, earlier: Stay, fridge: Str, next: Reading, end: Moment) -> Bool {
  if earlier.fridge != fridge { return self == earlier }
  @fridge == fridge and @from == max(earlier.from, end) and @last == next
}

spec fn PastStay.is_rest_of(
  self,
  earlier: PastStay,
  fridge: Str,
  next: Reading,
  limits: Limits,
) -> Bool {
  @stay.is_rest_of(earlier.stay, fridge, next, min(next.at, earlier.own_end()))
    and @until == earlier.until
    and @released_from == earlier.released_from
    and (@credit is none) == (earlier.credit is none)
    and @credit_time()
      == max(earlier.credit_time() - earlier.whole_stretch(fridge, next, limits), 0)
}

// Whether it has what's left to judge of each stay of `earlier` that `next` doesn't close.
spec fn History.has_rest_of(
  self,
  earlier: History,
  fridge: Str,
  next: Reading,
  limits: Limits,
) -> Bool {
  has_present = match earlier.place {
    :stored(stay) => @place is :stored(rest) and rest.is_rest_of(stay, fridge, next, next.at)
    :in_transit(_) => @place == earlier.place
  }

  has_present and every left in earlier.past {
    if left.stay.fridge != fridge or next.at < left.until {
      any rest in @past { rest.is_rest_of(left, fridge, next, limits) }
    }
  }
}

// Whether the doses were rescued from a silent fridge, and `next` is from another or is overdue.
spec fn History.has_silence_despite(self, fridge: Str, next: Reading, limits: Limits) -> Bool {
  any left in @past {
    left.silent_time(limits) > 0
      and (left.stay.fridge != fridge or left.stay.hole(next.at, limits) > 0)
  }
}

// Whether it's the same trip, but for what its start fridge has shown.
spec fn Place.is_same_trip_as(self, earlier: Place, fridge: Str) -> Bool {
  earlier is :in_transit(first)
    and first.account is some(was)
    and was.stay.fridge == fridge
    and self is :in_transit(trip)
    and trip.start_fridge == first.start_fridge
    and trip.to == first.to
    and trip.since == first.since
    and if trip.account is some(account) { account.keeps_record_of(was) }
}

// Whether any trip, and the time in every other fridge, is as it was.
spec fn History.differs_only_in(self, earlier: History, fridge: Str) -> Bool {
  (@place == earlier.place
      or (earlier.place is :stored(stay) and stay.fridge == fridge and @place is :stored(_))
      or @place.is_same_trip_as(earlier.place, fridge))
    and every was in earlier.past {
      was.stay.fridge == fridge or any left in @past {
        left.stay == was.stay
          and left.until == was.until
          and left.released_from == was.released_from
      }
    }
}

// ## Readings that the doses have met

spec fn is_beyond(reading: Reading?, limits: Limits) -> Bool {
  reading is some(taken) and not is_within(taken, limits)
}

spec fn History.has_record_beyond(self, limits: Limits) -> Bool {
  @met is some(range)
    and (range.min_celsius < limits.min_celsius or limits.max_celsius < range.max_celsius)
}

pub spec fn History.has_met_beyond(self, limits: Limits) -> Bool {
  @has_record_beyond(limits)
    or (@place is :stored(stay) and is_beyond(stay.last, limits))
    or any earlier in @past { is_beyond(earlier.stay.last, limits) }
}

spec fn Stay.meets_beyond(self, fridge: Str, next: Reading, limits: Limits) -> Bool {
  if @fridge != fridge { return is_beyond(@last, limits) }
  is_beyond(next, limits) or (@from < next.at and is_beyond(@last, limits))
}

// Whether `next` puts such a reading on record, which is for good.
spec fn PastStay.records_beyond(self, fridge: Str, next: Reading, limits: Limits) -> Bool {
  @stay.fridge == fridge
    and ((@stay.from < next.at and is_beyond(@stay.last, limits))
      or (@until <= next.at and is_beyond(next, limits)))
}

// Whether the doses will have met a reading beyond the limits once `fridge` has sent `next`.
spec fn History.meets_beyond(self, fridge: Str, next: Reading, limits: Limits) -> Bool {
  @has_record_beyond(limits)
    or (@place is :stored(stay) and stay.meets_beyond(fridge, next, limits))
    or any earlier in @past { earlier.stay.meets_beyond(fridge, next, limits) }
}

// Whether a cancellation would have them meet one.
pub spec fn History.may_have_met_beyond(self, limits: Limits) -> Bool {
  @account()?.met is some(range)
    and (range.min_celsius < limits.min_celsius or limits.max_celsius < range.max_celsius)
}

pub spec fn History.is_held_if_cancelled(self) -> Bool { @account()?.needs_recheck == true }

pub spec fn History.is_held_version_of(
  self,
  earlier: History,
  at_once: Bool,
  if_cancelled: Bool,
) -> Bool {
  identical(self, History {
    ..earlier,
    needs_recheck: at_once or earlier.needs_recheck,
    place: @place,
  })
    and if if_cancelled and earlier.place is :in_transit(trip) and trip.account is some(account) {
      @place
        == :in_transit(Trip { ..trip, account: TripAccount { ..account, needs_recheck: true } })
    } else {
      @place == earlier.place
    }
}

// ## Strikes

spec fn Reading.is_within_reach(self, came: Moment, left: Moment?) -> Bool {
  came <= @next_due and if left is some(until) { @at - until <= @next_due - @at }
}

// Whether the stay, which ended at `left` if it has, meets reading `i` of a check-in.
spec fn Stay.meets(self, left: Moment?, readings: [Reading], i: Int) -> Bool {
  0 <= i < readings.size
    and (if left is some(until) {
      every k in 0..i { readings[k].at < until }
    })
    and (i + 1 == readings.size
      or @from < readings[i + 1].at
      or (left is some(until) and until <= readings[i].at))
}

spec fn Stay.is_struck_by(self, left: Moment?, readings: [Reading], absolute: Limits) -> Bool {
  any i in 0..readings.size {
    @meets(left, readings, i)
      and readings[i].is_within_reach(@from, left)
      and not is_within(readings[i], absolute)
  }
}

spec fn PastStay.is_later_part(self, past: [PastStay]) -> Bool {
  @credit is not none and any first in past {
    first.credit is none
      and first.stay.fridge == @stay.fridge
      and first.stay.from <= @stay.from
      and first.until == @until
  }
}

spec fn History.is_struck_by(self, fridge: Str, readings: [Reading], absolute: Limits) -> Bool {
  (@place is :stored(stay)
      and stay.fridge == fridge
      and stay.is_struck_by(none, readings, absolute))
    or any earlier in @past {
      earlier.stay.fridge == fridge
        and not earlier.is_later_part(@past)
        and earlier.stay.is_struck_by(earlier.until, readings, absolute)
    }
}

// Whether the doses were in the fridge at a moment that its readings have yet to reach.
spec fn History.was_in(self, fridge: Str, at: Moment) -> Bool {
  (@place is :stored(stay) and stay.fridge == fridge and stay.from < at) or any earlier in @past {
    earlier.stay.fridge == fridge and earlier.stay.from < at <= earlier.until
  }
}

spec fn spans(extremes: Extremes?, earlier: Extremes?) -> Bool {
  was = earlier else return true
  extremes is some(kept)
    and kept.coldest_celsius <= was.coldest_celsius
    and was.warmest_celsius <= kept.warmest_celsius
    and was.readings <= kept.readings
}

// Whether these are the `earlier` extremes, with strikes from beyond the limits if `is_struck`.
spec fn adds_strikes_if(
  extremes: Extremes?,
  earlier: Extremes?,
  is_struck: Bool,
  absolute: Limits,
) -> Bool {
  if not is_struck { return extremes == earlier }
  spans(extremes, earlier)
    and extremes is some(now)
    and now.readings > (earlier?.readings else 0)
    and (now.coldest_celsius < absolute.min_celsius or absolute.max_celsius < now.warmest_celsius)
}

// Whether its extremes are the `earlier` ones, with one strike if `celsius` is beyond the limits.
spec fn History.adds_strike_for(
  self,
  celsius: Celsius,
  earlier: Extremes?,
  absolute: Limits,
) -> Bool {
  if absolute.min_celsius <= celsius <= absolute.max_celsius { return @extremes == earlier }
  @extremes is some(now)
    and now.coldest_celsius == min(celsius, earlier?.coldest_celsius else celsius)
    and now.warmest_celsius == max(celsius, earlier?.warmest_celsius else celsius)
    and now.readings == (earlier?.readings else 0) + 1
}

// The same, for doses that come at `now` to a fridge whose latest reading is `last`.
pub spec fn History.adds_strike_on_entry(
  self,
  last: Reading?,
  now: Moment,
  earlier: Extremes?,
  absolute: Limits,
) -> Bool {
  if last is some(latest) and now <= latest.next_due {
    @adds_strike_for(latest.celsius, earlier, absolute)
  } else {
    @extremes == earlier
  }
}

// ## Moves

spec fn History.keeps_record_of(self, earlier: History) -> Bool {
  @exposure >= earlier.exposure
    and (earlier.gap is none or @gap is not none)
    and @recorded_gap_time() >= earlier.recorded_gap_time()
    and (not earlier.is_rejected or @is_rejected)
    and @needs_recheck == earlier.needs_recheck
    and spans(@extremes, earlier.extremes)
    and if earlier.met is some(was) {
      @met is some(range)
        and range.min_celsius <= was.min_celsius
        and was.max_celsius <= range.max_celsius
    }
}

// Whether a move at `now` has lost nothing that counted against `earlier`, or that may yet.
pub spec fn History.carries(self, earlier: History, now: Moment) -> Bool {
  @keeps_record_of(earlier) and earlier.past.is_prefix_of(@past) and every limits: Limits {
    (@has_met_beyond(limits) or not earlier.has_met_beyond(limits))
      and @gap_time(limits) >= earlier.gap_time(limits)
      and @warm_time(limits, now) >= earlier.warm_time(limits, now)
      and capped(@worst_case_time(limits, now)) == capped(earlier.worst_case_time(limits, now))
  }
}

// Whether this is `earlier` with its trip counted, as a gap or else as exposure.
pub spec fn History.ends_trip_of(self, earlier: History, in_cool_box: Bool, now: Moment) -> Bool {
  :in_transit(trip) = earlier.place else return false
  length = between(trip.since, now)
  is_gap = in_cool_box or trip.start_fridge == @fridge()
  (warm, unexplained) = if is_gap { (0, length) } else { (length, 0) }
  @exposure.micros() == capped(earlier.exposure.micros() + warm) and every limits: Limits {
    @gap_time(limits) == capped(earlier.gap_time(limits) + unexplained)
  }
}

// ## Cancellations

// A trip's start fridge, during the hour in which it can be cancelled.
pub spec fn History.start_fridge_within_hour(self, now: Moment) -> Text? {
  :in_transit(trip) = @place else return none
  account = try trip.account
  if now <= trip.since + 3_600s { account.stay.fridge } else { none }
}

// Whether any new strike that waits for a cancellation is beyond the limits.
spec fn History.has_cause_in_account(self, earlier: History, absolute: Limits) -> Bool {
  waiting = @account()?.extremes else return true
  waiting == earlier.account()?.extremes
    or waiting.coldest_celsius < absolute.min_celsius
    or absolute.max_celsius < waiting.warmest_celsius
}

spec fn Finding.warm_time(self) -> Int { @outside.micros() }

spec fn Finding.gap_time(self) -> Int { (@gap?.length else 0s).micros() }

// Whether this is `earlier` with just what its start fridge has shown, and nothing for the trip.
pub spec fn History.is_restored_from(self, earlier: History) -> Bool {
  account = earlier.account() else return false
  @exposure.micros() == capped(earlier.exposure.micros() + account.found.warm_time())
    and @recorded_gap_time() == capped(earlier.recorded_gap_time() + account.found.gap_time())
    and (@gap is none) == (earlier.gap is none and account.found.gap is none)
    and @is_rejected == earlier.is_rejected
    and @needs_recheck == (earlier.needs_recheck or account.needs_recheck)
    and spans(@extremes, earlier.extremes)
    and (if account.extremes is not none {
      @extremes is not none
    } else {
      account.was_cleared or @extremes == earlier.extremes
    })
    and every limits: Limits {
      if earlier.has_met_beyond(limits) or earlier.may_have_met_beyond(limits) {
        @has_met_beyond(limits)
      }
    }
}

// Whether a cancellation that has no other strike for the doses has struck them with their fridge's
// latest reading, just if that's beyond the limits and they were cleared on the road.
pub spec fn History.adds_strike_after_clearance(self, earlier: History, absolute: Limits) -> Bool {
  account = earlier.account() else return false
  if earlier.extremes is not none or account.extremes is not none { return @extremes is not none }
  if account.was_cleared and account.stay.last is some(last) {
    @adds_strike_for(last.celsius, none, absolute)
  } else {
    @extremes is none
  }
}

// ## Verdicts

pub spec fn History.is_usable(self, limits: Limits, allowance: Duration, now: Moment) -> Bool {
  :stored(stay) = @place else return false
  last = stay.last else return false
  not @is_rejected
    and not @needs_recheck
    and @extremes is none
    and @gap is none
    and not @left_silent_fridge(limits)
    and last.speaks_for(now)
    and @warm_time(limits, now) <= allowance.micros()
}

pub spec fn History.worst_case_time(self, limits: Limits, now: Moment) -> Int {
  @warm_time(limits, now) + @gap_time(limits) + @pending_time(limits, now)
}

// The fridge's latest reading is from the future, as happens if the server's clock is set back.
spec fn History.is_ahead_of(self, now: Moment) -> Bool {
  @place is :stored(stay) and stay.last is some(last) and now < last.at - 60s
}
