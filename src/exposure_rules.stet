// How `State.rules` compares a History with what it was before a change. These run on every change,
// and call none of the code that edits a History.
part of exposure

// Whether no gap has been shortened, and no time in a silent fridge has been marked as decided.
pub fn History.keeps_gaps_of(self, earlier: History) -> Bool {
  (earlier.gap is none or @gap is not none)
    and (@gap?.length else 0s) >= (earlier.gap?.length else 0s)
    and @past.all(left => left.credit is none or earlier.past.any(was => was.grants(left)))
}

fn PastStay.grants(self, later: PastStay) -> Bool {
  @stay.fridge == later.stay.fridge
    and @stay.from <= later.stay.from
    and @until == later.until
    and @released_from == later.released_from
    and @credit is some(credit)
    and (later.credit else 0s) <= credit
}

// Whether all the time that no reading had judged is still waiting for one, in each fridge but
// those that have just sent some. That time is where provisional exposure and a silent fridge's gap
// are.
pub fn History.keeps_stays_of(
  self,
  earlier: History,
  now: Moment,
  has_reported: fn(Str) -> Bool,
) -> Bool {
  keeps_present = match earlier.place {
    :in_transit(_) => true
    :stored(stay) => has_reported(stay.fridge)
      or @place == earlier.place
      or (@is_placed_by(now) and @remembers(PastStay { stay, until: now }))
  }

  keeps_present and earlier.past.all(was => {
    has_reported(was.stay.fridge) or @remembers(was) or @resumes(was, earlier)
  })
}

// Whether the doses are back in the stay that their trip ended.
fn History.resumes(self, was: PastStay, earlier: History) -> Bool {
  earlier.place is :in_transit(trip)
    and @place is :stored(stay)
    and was == PastStay { stay, until: trip.since }
}

// A release may have cut it in two.
fn History.remembers(self, was: PastStay) -> Bool {
  @past.any(left => {
    left.stay == was.stay
      and left.until == was.until
      and (left.end() == was.end()
        or @past.any(rest => rest.starts_at_cut_in(left) and rest.end() == was.end()))
  })
}

// Whether this is the part of `first`'s stay that comes after a release's cut.
fn PastStay.starts_at_cut_in(self, first: PastStay) -> Bool {
  @stay == Stay { ..first.stay, from: first.end() } and @until == first.until
}

fn History.is_placed_by(self, moment: Moment) -> Bool {
  match @place {
    :in_transit(trip) => trip.since <= moment
    :stored(stay) => stay.from <= moment
  }
}

// Whether any trip is still going on, was cancelled, or else has all become exposure or a gap.
pub fn History.counts_trip_of(self, earlier: History, now: Moment) -> Bool {
  :in_transit(trip) = earlier.place else return true
  if @place is :in_transit(_) { return @is_placed_by(trip.since) }
  (@is_placed_by(now) and @on_record() >= earlier.on_record() + (now - trip.since))
    or @cancels_trip_of(earlier, now)
}

// Whether any trip keeps its start fridge, and has all become a gap if it arrived there.
pub fn History.holds_return_of(self, earlier: History, now: Moment) -> Bool {
  match (earlier.place, @place) {
    (:stored(_), :stored(_)) => true
    (:stored(stay), :in_transit(trip)) => trip.start_fridge == stay.fridge
    (:in_transit(was), :in_transit(trip)) => trip.start_fridge == was.start_fridge
    (:in_transit(trip), :stored(stay)) => trip.start_fridge != stay.fridge
      or (@gap?.length else 0s) >= (earlier.gap?.length else 0s) + (now - trip.since)
      or @cancels_trip_of(earlier, now)
  }
}

// Whether the doses are back where their trip began, within the hour, and with all that counted
// against them there.
pub fn History.cancels_trip_of(self, earlier: History, now: Moment) -> Bool {
  :in_transit(trip) = earlier.place else return false
  account = trip.account else return false
  now - trip.since <= 3_600s
    and @place is :stored(stay)
    and stay.fridge == account.stay.fridge
    and stay.last == account.stay.last
    and stay.from <= max(account.stay.from, trip.since)
    and (account.extremes is none or @has_added(account.extremes, earlier))
    and has_range(@met, account.met)
    and (@needs_recheck or not account.needs_recheck)
    and @exposure >= earlier.exposure + account.found.outside
    and (@gap?.length else 0s)
      >= (earlier.gap?.length else 0s) + (account.found.gap?.length else 0s)
}

// Whether a trip that can be cancelled still goes by its start fridge, and has all that
// the readings there have shown. Only that fridge's readings move its stay on.
pub fn History.keeps_account_of(
  self,
  earlier: History,
  now: Moment,
  has_reported: fn(Str) -> Bool,
) -> Bool {
  account = @account() else return true
  if earlier.place is :stored(stay) { return account.stay == stay and @is_placed_by(now) }
  was = earlier.account() else return false
  account.keeps_record_of(was) and (account.stay == was.stay or has_reported(was.stay.fridge))
}

fn TripAccount.keeps_record_of(self, was: TripAccount) -> Bool {
  @stay.fridge == was.stay.fridge
    and @found.outside >= was.found.outside
    and (@found.gap?.length else 0s) >= (was.found.gap?.length else 0s)
    and has_strikes(@extremes, was.extremes)
    and has_range(@met, was.met)
    and (@needs_recheck or not was.needs_recheck)
    and (@was_cleared or not was.was_cleared)
}

fn History.on_record(self) -> Duration { @exposure + (@gap?.length else 0s) }

// Whether it still spans every reading that was on record.
pub fn History.keeps_met_of(self, earlier: History) -> Bool { has_range(@met, earlier.met) }

fn has_range(met: Limits?, earlier: Limits?) -> Bool {
  was = earlier else return true
  met is some(range) and range.include(was)
}

// Whether it still has every strike.
pub fn History.keeps_extremes_of(self, earlier: History) -> Bool {
  has_strikes(@extremes, earlier.extremes)
}

fn has_strikes(extremes: Extremes?, earlier: Extremes?) -> Bool {
  was = earlier else return true
  extremes is some(kept)
    and kept.coldest_celsius <= was.coldest_celsius
    and was.warmest_celsius <= kept.warmest_celsius
    and was.readings <= kept.readings
}

// Whether its strikes are gone, any trip's account says so, and nothing else has changed.
pub fn History.is_cleared_version_of(self, earlier: History) -> Bool {
  var place = copy earlier.place
  if earlier.place is :in_transit(trip) and trip.account is some(account) {
    place = :in_transit(Trip { ..trip, account: TripAccount { ..account, was_cleared: true } })
  }

  self == History { ..earlier, extremes: none, place }
}

// Whether it has no new strike, nor one that waits for a cancellation, unless that's beyond these
// limits. One that has waited was judged by the limits of its time.
pub fn History.is_struck_only_beyond(self, absolute: Limits?, earlier: History?) -> Bool {
  waiting = earlier?.account()?.extremes
  is_waiting_sound = are_old_or_beyond(@account()?.extremes, waiting, absolute)
  is_waiting_sound
    and (are_old_or_beyond(@extremes, earlier?.extremes, absolute)
      or (@place is :stored(_) and earlier is some(was) and @has_added(waiting, was)))
}

// Whether its extremes are just those of `earlier` and these.
fn History.has_added(self, strikes: Extremes?, earlier: History) -> Bool {
  (some(more), some(all)) = (strikes, @extremes) else return false
  was = earlier.extremes else return all == more
  all.coldest_celsius == min(was.coldest_celsius, more.coldest_celsius)
    and all.warmest_celsius == max(was.warmest_celsius, more.warmest_celsius)
    and all.readings == was.readings + more.readings
}

fn are_old_or_beyond(strikes: Extremes?, earlier: Extremes?, absolute: Limits?) -> Bool {
  extremes = strikes else return true
  extremes == earlier
    or (absolute is some(limits)
      and (extremes.coldest_celsius < limits.min_celsius
        or limits.max_celsius < extremes.warmest_celsius))
}
