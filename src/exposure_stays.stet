// A batch's time in one fridge, and how it's judged.
//
// Time is judged a stretch at a time, from one reading of a fridge to its next. All of a stretch is
// exposure if either reading is outside the product's limits, since nobody knows when the
// temperature crossed them. If the second reading is overdue, the stretch is a hole. That's a gap,
// except that a first reading outside the limits is exposure until the second fell due.
part of exposure

// Time in a fridge, which has been judged up to `from`. `last` is that fridge's latest reading.
pub data Stay { fridge: Text, from: Moment, last: Reading? }

fn Stay.is_silent(self, now: Moment) -> Bool { not (@last is some(last) and last.is_current(now)) }

fn Stay.is_outside(self, limits: Limits) -> Bool {
  @last is some(last) and not limits.allow(last.celsius)
}

fn Stay.is_covered(self, end: Moment) -> Bool { @last is some(last) and end <= last.next_due }

// Where the time that the last reading counts against the doses stops, which is by `end`.
fn Stay.outside_until(self, end: Moment, limits: Limits) -> Moment {
  last = @last else return @from
  if limits.allow(last.celsius) { @from } else { max(@from, min(end, last.next_due)) }
}

fn Stay.provisional_exposure(self, end: Moment, limits: Limits) -> Length {
  elapsed(@from, @outside_until(end, limits))
}

// Judges the stay up to `end`, given that it's in a hole.
fn Stay.judge_hole(self, end: Moment, limits: Limits) -> Finding {
  from = @outside_until(end, limits)
  Finding {
    outside: elapsed(@from, from),
    gap: if from < end { Gap { from, until: end, length: end - from } } else { none },
  }
}

// Judges the stay up to `end`, given the reading that follows its last.
fn Stay.judge(self, next: Reading, end: Moment, limits: Limits) -> Finding {
  if not @is_covered(end) { return @judge_hole(end, limits) }
  is_outside = @is_outside(limits) or not limits.allow(next.celsius)
  Finding { outside: if is_outside { elapsed(@from, end) } else { 0s } }
}

// Its last reading, unless `next` takes that one's place as the reading just before the stay.
fn Stay.met_before(self, next: Reading) -> Reading? {
  if @from < next.at { @last } else { none }
}

fn Stay.advance(edit self, next: Reading, end: Moment) {
  @from = max(@from, end)
  @last = next
}

// Time in a fridge that the doses left at `until`. It's kept until that fridge sends the reading
// just after that, so that one which comes late still counts against them.
//
// A release cuts it where its gap begins. The time before the cut has `released_from`. The time
// after becomes a PastStay of its own, whose `credit` is the exposure that the pharmacist has
// already charged for it. So a charge is never set against time that it didn't decide.
data PastStay { stay: Stay, until: Moment, credit: Length? = none, released_from: Moment? = none }

fn PastStay.end(self) -> Moment { min(@until, @released_from else @until) }

fn PastStay.is_closed_by(self, fridge: Str, next: Reading) -> Bool {
  @until <= next.at and @stay.fridge == fridge
}

// The gap that it leaves, unless the fridge sends the missing readings.
fn PastStay.gap(self, limits: Limits) -> Gap? {
  if @stay.is_covered(@until) or @credit is not none { return none }
  @stay.judge_hole(@end(), limits).gap
}

// Leaves out of a finding what a pharmacist has already dealt with.
fn PastStay.discount(edit self, finding: Finding) -> Finding {
  credit = @credit else return finding
  paid = min(credit, finding.outside)
  @credit = credit - paid
  Finding { outside: finding.outside - paid }
}

fn PastStay.advance(edit self, next: Reading, limits: Limits) -> Finding {
  end = min(next.at, @end())

  // What makes a hole is when the doses left, and not where a release cut their stay.
  finding = if @stay.is_covered(min(next.at, @until)) {
    @stay.judge(next, end, limits)
  } else {
    @stay.judge_hole(end, limits)
  }

  @stay.advance(next, end)
  @discount(finding)
}

fn PastStay.provisional_exposure(self, limits: Limits) -> Length {
  max(@stay.provisional_exposure(@end(), limits) - (@credit else 0s), 0s)
}
