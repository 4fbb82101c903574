// How a check-in's readings reach each stay that waits for them.
part of exposure

// Takes in a fridge's next reading. Each fridge's have to come in the order that they were taken.
pub fn History.record(edit self, fridge: Str, reading: Reading, limits: Limits) {
  // No reading, however good, takes away exposure or a gap.
  claim @keeps_record_of(old self) and @keeps_gaps_of(old self)
  claim @extremes == old @extremes

  // In the fridge that the doses are in, a hole becomes a gap, and a warm or cold stretch is
  // counted.
  claim if old @place is :stored(stay) and stay.fridge == fridge and stay.from < reading.at {
    if stay.last is some(last) and reading.at <= last.next_due {
      (is_within(last, limits) and is_within(reading, limits))
        or @exposure >= old @exposure + (reading.at - stay.from)
    } else {
      @gap is not none
    }
  }

  // A warm or cold reading counts until this one was taken or fell due, even if that leaves a hole.
  claim if old @place is :stored(stay)
      and stay.fridge == fridge
      and stay.last is some(last)
      and not is_within(last, limits) {
    @exposure >= old @exposure + (min(reading.at, last.next_due) - stay.from)
  }

  // It adds exactly the warm stretches and the holes that it shows, even if the doses have left.
  claim @exposure.micros() == (old self).exposure_after(fridge, reading, limits)
  claim @recorded_gap_time() == (old self).recorded_gap_after(fridge, reading, limits)

  // It becomes the latest reading of its own fridge, and of no other.
  claim @has_heard(fridge, reading)
  claim every other: Text, last: Reading? {
    if other != fridge and (old self).has_heard(other, last) { @has_heard(other, last) }
  }

  // The doses have met it, and still all that they had, but for a reading that it shows wasn't the
  // last before they came.
  claim every bounds: Limits {
    @has_met_beyond(bounds) == (old self).meets_beyond(fridge, reading, bounds)
  }

  // The time that it doesn't reach, in this fridge or another, is still to be judged.
  claim @differs_only_in(old self, fridge)
  claim match old @place {
    :stored(stay) => @place is :stored(rest) and rest.is_rest_of(stay, fridge, reading, reading.at)
    :in_transit(_) => @place == old @place
  }

  claim every earlier in old @past {
    if earlier.stay.fridge != fridge or reading.at < earlier.until {
      any rest in @past { rest.is_rest_of(earlier, fridge, reading, limits) }
    }
  }

  // Doses that were rescued from a silent fridge aren't cleared by the readings of their new one,
  // or by an overdue reading from the silent one.
  claim every earlier in old @past {
    if earlier.silent_time(limits) > 0
        and (earlier.stay.fridge != fridge or earlier.stay.hole(reading.at, limits) > 0) {
      @gap_time(limits) > 0
    }
  }

  if edit @place is :stored(stay) and stay.fridge == fridge {
    finding = stay.judge(reading, reading.at, limits)
    met = stay.met_before(reading)
    stay.advance(reading, reading.at)
    @count(finding)
    @meet(met)
  }

  spec here = self
  for i in 0..@past.size {
    invariant @past.size == here.past.size
      and every k in i..@past.size { identical(@past[k], here.past[k]) }
    invariant every k in 0..i { @past[k].is_rest_of(here.past[k], fridge, reading, limits) }
    invariant @exposure.micros() == capped(
      here.exposure.micros()
        + here.past[..i].sum(earlier => earlier.warm_stretch(fridge, reading, limits))
    )
    invariant @recorded_gap_time() == capped(
      here.recorded_gap_time()
        + here.past[..i].sum(earlier => earlier.hole(fridge, reading, limits))
    )
    invariant every bounds: Limits {
      @has_record_beyond(bounds)
        == (here.has_record_beyond(bounds)
          or any k in 0..i { here.past[k].records_beyond(fridge, reading, bounds) })
    }

    if @past[i].stay.fridge != fridge { continue }
    @meet(@past[i].stay.met_before(reading))
    if @past[i].is_closed_by(fridge, reading) { @meet(reading) }
    finding = @past[i].advance(reading, limits)
    @count(finding)
  }

  @past.retain(earlier => not earlier.is_closed_by(fridge, reading))
}

// Takes in a whole check-in.
pub fn History.after_readings(
  take self,
  fridge: Str,
  readings: [Reading],
  limits: Limits,
  absolute: Limits,
) -> History {
  claim result.keeps_record_of(old self) and result.keeps_gaps_of(old self)
  claim result.differs_only_in(old self, fridge) and result.fridge() == (old self).fridge()
  claim result.has_cause_at_origin(old self, absolute)
  claim result.extremes == (old self).extremes_after(fridge, readings, absolute)
  claim if readings.last() is some(last) {
    result.has_heard(fridge, last) and result.origin_has_heard(fridge, last)
  } else {
    identical(result, old self)
  }

  claim every other: Text, last: Reading? {
    if other != fridge and (old self).has_heard(other, last) { result.has_heard(other, last) }
  }

  @extremes = @extremes_after(fridge, readings, absolute)
  for reading in readings {
    @record_at_origin(fridge, reading, limits, absolute)
    @record(fridge, reading, limits)
  }

  self
}
