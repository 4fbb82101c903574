// A transfer is recorded before the fridge is opened, so the doses may never have left. For as long
// as it can be cancelled, a trip keeps account of what they'd have been through if they had stayed.
// That counts only once it's cancelled, and an arrival drops it.
part of exposure

const time_to_cancel = 1h

// `stay` is the one in the start fridge, as it would have gone on. `was_cleared` is whether a
// pharmacist has cleared the doses on the road. The rest is what that fridge's readings would have
// added to their history, beyond what they did add.
data TripAccount {
  stay: Stay,
  was_cleared: Bool,
  found: Finding = Finding {},
  extremes: Extremes? = none,
  met: Limits? = none,
  needs_recheck: Bool = false,
} where (extremes?.readings else 0) >= 0

// An older release set `was_struck` for any doses that might be cleared, which errs toward a hold.
TripAccount is store.Row { was_cleared as "was_struck" }

fn History.account(self) -> TripAccount? {
  if @place is :in_transit(trip) { trip.account } else { none }
}

fn TripAccount.start_fridge(self) -> Str { @stay.fridge }

// This is none unless the doses are on a trip that isn't yet too late to cancel.
pub fn History.start_fridge_if_cancellable(self, now: Moment) -> Text? {
  :in_transit(trip) = @place else return none
  account = try trip.account
  if now - trip.since <= time_to_cancel { account.start_fridge() } else { none }
}

fn Finding.plus(self, other: Finding) -> Finding {
  Finding {
    outside: @outside + other.outside,
    gap: if @gap is some(gap) { gap.plus(other.gap) } else { other.gap },
  }
}

// Where the stay still is among the past ones, unless a reading has closed it or a release cut it.
fn TripAccount.find_in(self, past: [PastStay], since: Moment) -> Size? {
  past.find(PastStay { stay: @stay, until: since })
}

// Takes in the start fridge's next reading, before the `past` stays do. They judge the time up to
// `since`.
fn TripAccount.record(
  edit self,
  past: [PastStay],
  since: Moment,
  reading: Reading,
  limits: Limits,
) {
  // Once the doses' own stay is closed, it adds exactly what doses that stayed would get.
  claim if since <= old @stay.from <= reading.at {
    @found.warm_time() == capped(
      old @found.warm_time() + (old @stay).warm_stretch(reading, reading.at, reading.at, limits)
    ) and @found.gap_time() == capped(old @found.gap_time() + (old @stay).hole(reading.at, limits))
  }

  // Until then the two share that out, so that no time is lost or counted twice, and no hole is
  // missed.
  claim if past.has(PastStay { stay: old @stay, until: since }) and old @found == Finding {} {
    own = PastStay { stay: old @stay, until: since }
    warm = @found.warm_time() + own.warm_stretch(own.stay.fridge, reading, limits)
    holes = @found.gap_time() + own.hole(own.stay.fridge, reading, limits)
    if reading.at < since or own.stay.from <= since {
      warm + holes
          == own.stay.warm_stretch(reading, reading.at, reading.at, limits)
            + own.stay.hole(reading.at, limits)
        and warm >= own.stay.warm_stretch(reading, reading.at, reading.at, limits)
        and (holes > 0) == (own.stay.hole(reading.at, limits) > 0)
    }
  }

  if since <= reading.at {
    // If they let that time pass, it can still be part of a hole for doses that stayed.
    is_let_pass = @find_in(past, since) is not none
      and @stay.judge(reading, since, limits) == Finding {}
    if not is_let_pass { @stay.from = max(@stay.from, since) }
    @found = @found.plus(@stay.judge(reading, reading.at, limits))
  }

  @stay.advance(reading, reading.at)
}

// Notes the reading and any strike, unless the doses get those by the stay that they left at
// `since`.
fn TripAccount.meet(
  edit self,
  past: [PastStay],
  since: Moment,
  reading: Reading,
  absolute: Limits,
) {
  is_met = past.any(left => left.stay.fridge == @start_fridge() and left.until == since)
  if not is_met { @met = widened(@met, reading.celsius) }
  if absolute.allow(reading.celsius) { return }
  if reading.is_near(@stay.from, none) and not (is_met and reading.is_near(@stay.from, since)) {
    @extremes = with_strike(@extremes, reading.celsius)
  }
}

fn History.record_in_account(
  edit self,
  fridge: Str,
  reading: Reading,
  limits: Limits,
  absolute: Limits,
) {
  claim identical(self, History { ..old self, place: @place })
  claim @place == old @place or @place.is_same_trip_as(old @place, fridge)
  claim @account_has_heard(fridge, reading) and @has_cause_in_account(old self, absolute)

  if edit @place is :in_transit(trip)
      and edit trip.account is some(account)
      and account.start_fridge() == fridge {
    account.meet(@past, trip.since, reading, absolute)
    account.record(@past, trip.since, reading, limits)

    // Once the hour is surely over, that fridge's check-ins needn't rewrite the batch.
    if reading.at - clock_slack - trip.since > time_to_cancel { trip.account = none }
  }
}

// Whether a cancellation would have the doses meet a reading outside these.
pub fn History.may_have_met_outside(self, limits: Limits) -> Bool {
  @account()?.met is some(range) and not limits.include(range)
}

pub fn History.hold_if_cancelled(edit self) {
  if edit @place is :in_transit(trip) and edit trip.account is some(account) {
    account.needs_recheck = true
  }
}

pub fn History.needs_recheck_if_cancelled(self) -> Bool { @account()?.needs_recheck == true }

// Ends a trip that never began. The doses' stay goes on, with all that its readings have shown.
pub fn History.cancel_trip(edit self, absolute: Limits) {
  require @place is :in_transit(trip) and trip.account is not none
  claim @is_restored_from(old self) and @adds_strike_after_clearance(old self, absolute)

  // Nobody gets round a silent or a warm fridge by sending its stock and cancelling that.
  claim every limits: Limits, allowance: Duration, now: Moment {
    if old @place is :in_transit(trip)
        and trip.since <= now
        and @is_usable(limits, allowance, now) {
      not (old self).left_silent_fridge(limits)
        and (old self).warm_time(limits, now) <= allowance.micros()
    }
  }

  :in_transit(trip) = copy @place else panic("that's required")
  account = trip.account else panic("that's required")
  var stay = account.stay
  if account.find_in(@past, trip.since) is some(at) {
    _ = @past.remove(at)
  } else {
    stay.from = max(stay.from, trip.since)
  }

  @place = :stored(stay)
  @count(account.found)
  if account.met is some(range) {
    @meet_temperature(range.min_celsius)
    @meet_temperature(range.max_celsius)
  }

  if account.needs_recheck { @hold_for_recheck() }
  if account.extremes is some(more) { @extremes = more.plus(@extremes) }

  // They couldn't have been cleared in a fridge whose latest reading, however old, is beyond the
  // limits.
  if account.was_cleared
      and not @is_struck()
      and account.stay.last is some(last)
      and not absolute.allow(last.celsius) {
    @extremes = with_strike(none, last.celsius)
  }
}
