// Whether doses may be used, and how much of their allowance is left.
part of exposure

fn History.provisional_in_past(self, limits: Limits) -> Length {
  claim result.micros() == capped(@past.sum(earlier => earlier.warm_time(limits)))

  var total: Length = 0s
  for earlier in @past { total += earlier.provisional_exposure(limits) }

  total
}

// The time in any fridge from its last reading until the next fell due, if that reading was outside
// the limits. It counts against the allowance, but isn't added to `exposure` yet, since the fridge
// may have unsent readings which show that it had cooled.
pub fn History.provisional_exposure(self, limits: Limits, now: Moment) -> Length {
  claim result.micros() == capped(@provisional_time(limits, now))

  // Silence takes none of it away.
  claim every earlier: Moment {
    if earlier <= now {
      capped(@provisional_time(limits, earlier)) <= result.micros()
    }
  }

  here = if @place is :stored(stay) { stay.provisional_exposure(now, limits) } else { 0s }
  @provisional_in_past(limits) + here
}

// What's left of the allowance if all its gaps and unjudged time were spent outside the limits.
// It's negative if that would be too long.
pub fn History.tolerance_left(self, limits: Limits, allowance: Duration, now: Moment) -> Duration {
  claim if allowance >= 0s and @worst_case_time(limits, now) < 1 << 60 and not @is_ahead_of(now) {
    result.micros() == allowance.micros() - @worst_case_time(limits, now)
  }

  unjudged = match @place {
    :in_transit(trip) => elapsed(trip.since, now)
    :stored(stay) if stay.is_silent(now) or stay.is_outside(limits) => elapsed(stay.from, now)
    :stored(_) => 0s
  }

  allowance
    - @exposure
    - @provisional_in_past(limits)
    - (@unexplained(limits)?.length else 0s)
    - unjudged
}

// Why doses may not be used.
pub type Hold =
  | rejected
  | over_exposed
  | gap
  | fridge_silent
  | in_transit
  | limits_narrowed
  | extreme_temperature

pub Hold is Json

pub fn History.holds(self, limits: Limits, allowance: Duration, now: Moment) -> List<Hold> {
  claim result.has(:over_exposed) == (@warm_time(limits, now) > allowance.micros())
  claim result.has(:gap) == (@gap is not none or @left_silent_fridge(limits))
  claim result.has(:rejected) == @is_rejected
  claim result.has(:limits_narrowed) == @needs_recheck
  claim result.has(:extreme_temperature) == (@extremes is not none)
  claim result.is_empty() == @is_usable(limits, allowance, now)

  var holds = List<Hold>()
  if @is_rejected { holds.push(:rejected) }
  if @exposure + @provisional_exposure(limits, now) > allowance { holds.push(:over_exposed) }
  if @unexplained(limits) is not none { holds.push(:gap) }
  match @place {
    :stored(stay) => if stay.is_silent(now) { holds.push(:fridge_silent) }
    :in_transit(_) => holds.push(:in_transit)
  }

  if @needs_recheck { holds.push(:limits_narrowed) }
  if @is_struck() { holds.push(:extreme_temperature) }
  holds
}

// The last moment at which doses that are usable now still will be, if no more is heard of them.
pub fn History.usable_until(self, limits: Limits, allowance: Duration, now: Moment) -> Moment? {
  claim (result is not none) == @is_usable(limits, allowance, now)
  claim if result is some(end) {
    every later: Moment {
      if now <= later <= end { @is_usable(limits, allowance, later) }
    }
  }

  if not @holds(limits, allowance, now).is_empty() { return none }

  :stored(stay) = @place else return none
  last = try stay.last
  if limits.allow(last.celsius) { return last.next_due }
  min(last.next_due, stay.from + (allowance - @exposure - @provisional_in_past(limits)))
}
