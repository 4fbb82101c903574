// How a check-in's readings reach each stay that waits for them.
part of exposure

// Takes in a fridge's next reading. Each fridge's have to come in the order that they were taken.
pub fn History.record(edit self, fridge: Str, reading: Reading, limits: Limits) {
  // It adds exactly the warm stretches and the holes that it shows, even if the doses have left.
  claim @exposure.micros() == (old self).exposure_after(fridge, reading, limits)
  claim @recorded_gap_time() == (old self).recorded_gap_after(fridge, reading, limits)

  // The time that it doesn't reach, in this fridge or another, is still to be judged.
  claim @differs_only_in(old self, fridge) and @has_rest_of(old self, fridge, reading, limits)

  // It becomes the latest reading of its own fridge, and of no other.
  claim @has_heard(fridge, reading) and @has_heard_others_as(old self, fridge)

  // The doses have met it, and still all that they had, but for a reading that it shows wasn't the
  // last before they came.
  claim every bounds: Limits {
    @has_met_beyond(bounds) == (old self).meets_beyond(fridge, reading, bounds)
  }

  // No reading, however good, takes away anything that's on record, or clears rescued doses of a
  // silence that it doesn't explain.
  claim @keeps_record_of(old self) and @keeps_gaps_of(old self) and @extremes == old @extremes
  claim if (old self).has_silence_despite(fridge, reading, limits) { @gap_time(limits) > 0 }

  if edit @place is :stored(stay) and stay.fridge == fridge {
    finding = stay.judge(reading, reading.at, limits)
    met = stay.met_before(reading)
    stay.advance(reading, reading.at)
    @count(finding)
    @meet(met)
  }

  spec here = self
  for i in 0..@past.size {
    invariant @past.size == here.past.size
      and every k in i..@past.size { identical(@past[k], here.past[k]) }
    invariant every k in 0..i { @past[k].is_rest_of(here.past[k], fridge, reading, limits) }
    invariant @exposure.micros() == capped(
      here.exposure.micros()
        + here.past[..i].sum(earlier => earlier.warm_stretch(fridge, reading, limits))
    )
    invariant @recorded_gap_time() == capped(
      here.recorded_gap_time()
        + here.past[..i].sum(earlier => earlier.hole(fridge, reading, limits))
    )
    invariant every bounds: Limits {
      @has_record_beyond(bounds)
        == (here.has_record_beyond(bounds)
          or any k in 0..i { here.past[k].records_beyond(fridge, reading, bounds) })
    }

    if @past[i].stay.fridge != fridge { continue }
    @meet(@past[i].stay.met_before(reading))
    if @past[i].is_closed_by(fridge, reading) { @meet(reading) }
    finding = @past[i].advance(reading, limits)
    @count(finding)
  }

  @past.retain(earlier => not earlier.is_closed_by(fridge, reading))
}

// Takes in a whole check-in.
pub fn History.after_readings(
  take self,
  fridge: Str,
  readings: [Reading],
  limits: Limits,
  absolute: Limits,
) -> History {
  claim result.keeps_record_of(old self) and result.keeps_gaps_of(old self)
  claim result.differs_only_in(old self, fridge) and result.fridge() == (old self).fridge()
  claim result.has_cause_in_account(old self, absolute)
  claim result.extremes == (old self).extremes_after(fridge, readings, absolute)
  claim if readings.last() is some(last) {
    result.has_heard(fridge, last) and result.account_has_heard(fridge, last)
  } else {
    identical(result, old self)
  }

  claim result.has_heard_others_as(old self, fridge)

  @extremes = @extremes_after(fridge, readings, absolute)
  for reading in readings {
    @record_in_account(fridge, reading, limits, absolute)
    @record(fridge, reading, limits)
  }

  self
}
