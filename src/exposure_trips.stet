// Trips between fridges, from the transfer to the arrival.
part of exposure

// The fridge where a trip began is its *start fridge*. A trip has an `account` only for as long as
// it can be cancelled.
//
// Saved data forces a trip to hold its start fridge twice. An arrival goes by `start_fridge`, since
// the account may be gone by then. A cancellation goes by the fridge of the account's stay, since
// trips were saved with accounts before they had `start_fridge`. The oldest have neither.
pub type Trip {
  start_fridge: Text? = none,
  pub readonly to: Text,
  since: Moment,
  account: TripAccount? = none,
}

pub Trip is store.Row {
  start_fridge as "from"
  account as "origin"
}

pub Trip is Equal

// Sends the doses to another fridge. If they're on the road already, the same trip goes on.
pub fn History.depart(edit self, to: Str, now: Moment) {
  claim @carries(old self, now) and @extremes == old @extremes
  claim @place is :in_transit(trip)
    and trip.to == to
    and trip.since == if old @place is :in_transit(first) { first.since } else { now }
  claim if old @place is :stored(stay) {
    @account() is some(account) and account.stay == stay and not account.was_cleared
  } else {
    @account() == (old self).account()
  }

  // Nobody gets round a silent fridge by moving its stock.
  claim every limits: Limits {
    if (old self).left_silent_fridge(limits) { @left_silent_fridge(limits) }
  }

  claim every limits: Limits {
    if old @place is :stored(stay) and stay.from < now and stay.is_overdue(now) {
      @left_silent_fridge(limits)
        and @gap_time(limits) == capped((old self).gap_time(limits) + stay.hole(now, limits))
    }
  }

  match copy @place {
    :in_transit(trip) => @place = :in_transit(Trip { ..trip, to })
    :stored(stay) => {
      @past.push(PastStay { stay, until: now })
      account = TripAccount { stay, was_cleared: false }
      @place = :in_transit(Trip { start_fridge: stay.fridge, to, since: now, account })
    }
  }
}

// Ends a trip at a fridge whose latest reading is `last`. Nothing took readings on the way, so the
// trip is exposure. It's a gap instead if the doses were in a cool box, or are back where they
// began, since then they may never have left.
pub fn History.arrive(edit self, last: Reading?, in_cool_box: Bool, absolute: Limits, now: Moment) {
  require @place is :in_transit(_)
  claim @carries(old self, now) and @ends_trip_of(old self, in_cool_box, now)
  claim @fridge() == (old self).fridge()
  claim @adds_strike_on_entry(last, now, old @extremes, absolute)
  claim @place is :stored(stay) and stay.from == now and stay.last == last
  claim every limits: Limits {
    @left_silent_fridge(limits) == (old self).left_silent_fridge(limits)
  }

  :in_transit(trip) = copy @place else panic("that's required")
  length = elapsed(trip.since, now)
  if (in_cool_box or trip.start_fridge == trip.to) and length > 0s {
    @count(Finding { gap: Gap { from: trip.since, until: now, length } })
  } else {
    @count(Finding { outside: length })
  }

  @place = :stored(Stay { fridge: trip.to, from: now, last })
  @strike_on_entry(absolute)
}
