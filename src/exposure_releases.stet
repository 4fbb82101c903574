// The time that no reading explains, and a pharmacist's release of it.
part of exposure

// All the past time that nothing explains, including what a silent fridge may yet fill in.
pub fn History.unexplained(self, limits: Limits) -> Gap? {
  claim (result is none) == (@gap is none and not @left_silent_fridge(limits))
  claim (result?.length else 0s).micros() == @gap_time(limits)

  var total = @gap
  for earlier in @past {
    if earlier.gap(limits) is some(gap) { total = gap.plus(total) }
  }

  total
}

// A pharmacist's decision that `outside` of the unexplained time was spent outside the limits.
pub fn History.settle_gap(edit self, outside: Length, limits: Limits) {
  claim @exposure == old @exposure + outside
  claim @is_rejected == old @is_rejected and @extremes == old @extremes
  claim @gap is none and not @left_silent_fridge(limits)

  // It lets no warm time off, and a late log can be let off no more than was charged.
  claim every now: Moment {
    @provisional_time(limits, now) == (old self).provisional_time(limits, now)
  }

  claim if outside.micros() <= (old self).gap_time(limits) < 1 << 60 {
    @past.sum(earlier => earlier.credit_time())
      <= (old @past).sum(earlier => earlier.credit_time()) + outside.micros()
  }

  // Each stay still waits for its fridge's readings.
  claim every was in old @past { @remembers(was) }
  claim every fridge: Text, last: Reading? {
    if (old self).has_heard(fridge, last) { @has_heard(fridge, last) }
  }

  total = @unexplained(limits)?.length else 0s
  var released = List<PastStay>()
  for i in 0..@past.size {
    invariant every k in 0..i {
      @past[k].silent_time(limits) == 0
        and @past[k].stay == (old @past)[k].stay
        and @past[k].until == (old @past)[k].until
    }

    invariant every k in 0..i {
      @past[k].end() == (old @past)[k].end() or any rest in released {
        rest.starts_at_cut_in(@past[k]) and rest.end() == (old @past)[k].end()
      }
    }

    invariant every rest in released { rest.credit is not none and rest.warm_time(limits) == 0 }

    invariant @past.sum(each => each.warm_time(limits))
      == (old @past).sum(each => each.warm_time(limits))
    invariant @past.sum(each => each.credit_time()) == (old @past).sum(each => each.credit_time())
    invariant if outside.micros() <= (old self).gap_time(limits) < 1 << 60 {
      released.sum(each => each.credit_time()) <= max(
        outside.micros() - total.micros() + (old @past)[..i].sum(each => each.silent_time(limits)),
        0,
      )
    }

    edit earlier = @past[i]
    gap = earlier.gap(limits) else continue

    // Only what can't have been meant for the other holes is sure to have been for this one.
    credit = max(outside - (total - gap.length), 0s)
    released.push(PastStay { ..earlier, stay: Stay { ..earlier.stay, from: gap.from }, credit })
    earlier.released_from = gap.from
  }

  @past.append(released)
  @gap = none
  @exposure += outside
}
