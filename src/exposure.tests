const chilled = Limits { min_celsius: 2, max_celsius: 8 }

fn minute(n: Int) -> Moment { Moment.epoch() + 1m * n }

fn reading_at(n: Int, celsius: Celsius) -> Reading {
  Reading { at: minute(n), celsius, next_due: minute(n + 15) }
}

// Doses that were put in fridge "a" at minute 0, when it read 5 degrees.
fn fresh() -> History {
  History(Stay { fridge: "a", from: minute(0), last: reading_at(0, 5) }, 0s, any_temperature)
}

fn History.hear(edit self, fridge: Str, readings: [(Int, Celsius)]) {
  for (n, celsius) in readings { @record(fridge, reading_at(n, celsius), chilled) }
}

fn History.holds_at(self, n: Int) -> List<Hold> { @holds(chilled, 30m, minute(n)) }

test "exposure adds up over excursions, warm or cold, and cooling leaves it" {
  var history = fresh()
  history.hear("a", [(5, 8), (10, 2)])
  expect history.exposure == 0s
  history.hear("a", [(15, 8.01), (20, 5), (25, 5)])
  expect history.exposure == 10m
  history.hear("a", [(30, 1.99), (35, 5), (40, 5)])
  expect history.exposure == 20m
}

test "doses in a warm fridge are held as soon as their time is up, without another reading" {
  var history = fresh()
  history.hear("a", [(15, 12), (25, 12)])
  expect history.usable_until(chilled, 30m, minute(25)) == minute(30)
  expect history.holds_at(30) == []
  expect history.holds_at(31) == [:over_exposed]
}

test "a hole in the readings holds doses, whatever follows" {
  var history = fresh()
  history.hear("a", [(15, 5)])
  expect history.holds_at(15) == []
  history.hear("a", [(31, 5), (35, 5), (55, 5), (60, 5)])
  expect history.gap == Gap { from: minute(15), until: minute(55), length: 36m }
  expect history.holds_at(60) == [:gap]
}

test "a silent fridge's doses are held until its log turns out to be whole" {
  var history = fresh()
  expect history.holds_at(15) == []
  expect history.holds_at(16) == [:fridge_silent]
  history.hear("a", [(15, 5), (30, 5)])
  expect history.holds_at(40) == []
}

test "a fridge that has never reported vouches for nothing" {
  var history = History(Stay { fridge: "a", from: minute(0), last: none }, 0s, any_temperature)
  expect history.holds_at(0) == [:fridge_silent]
  history.hear("a", [(2, 5)])
  expect history.holds_at(2) == [:gap]
}

test "doses aren't charged for what happened before they came" {
  var history =
    History(Stay { fridge: "a", from: minute(62), last: reading_at(0, 20) }, 0s, any_temperature)
  history.hear("a", [(60, 20), (65, 5)])
  expect history.exposure == 3m and history.gap is none
}

test "a clock that's set back doesn't make old readings current" {
  expect fresh().holds_at(-2) == [:fridge_silent]
}

// Moves the doses to fridge "b", which reads 5 degrees as they arrive.
fn History.move(edit self, leaving: Int, arriving: Int, in_cool_box: Bool = false) {
  @depart("b", minute(leaving))
  @arrive(reading_at(arriving, 5), in_cool_box, any_temperature, minute(arriving))
}

test "a move carries exposure, and adds the last warm minutes and the trip" {
  var history = fresh()
  history.hear("a", [(5, 12)])
  history.move(8, 10)
  expect history.exposure == 7m and history.provisional_exposure(chilled, minute(10)) == 3m
  expect history.holds_at(10) == [] and history.holds(chilled, 9m, minute(10)) == [:over_exposed]
  history.hear("a", [(10, 12), (15, 12)])
  history.hear("b", [(15, 5)])
  expect history.exposure == 10m and history.awaited_fridges() == ["b"]
}

test "a warm reading that comes after the doses left counts for the time that they were there" {
  var history = fresh()
  history.move(4, 4)
  expect history.holds_at(4) == []
  history.hear("a", [(5, 12), (10, 12)])
  expect history.exposure == 4m
}

test "doses that left aren't charged for time that a late log shows was cool" {
  var history = fresh()
  history.move(10, 10)
  history.hear("a", [(1, 12), (2, 5), (11, 5)])
  expect history.tolerance_left(chilled, 30m, minute(11)) == 28m
}

test "switching off an emptied fridge doesn't hold what it had" {
  var history = fresh()
  history.move(4, 4)
  history.hear("b", [(15, 5), (30, 5)])
  expect history.holds_at(30) == []
}

test "doses from a silent fridge are held in the next one, until its log explains the time" {
  var history = fresh()
  history.move(20, 20)
  expect history.holds_at(20) == [:gap]
  expect history.tolerance_left(chilled, 30m, minute(20)) == 10m

  var with_hole = copy history
  with_hole.hear("a", [(25, 5)])
  expect with_hole.holds_at(25) == [:gap]

  history.hear("a", [(10, 5), (18, 12), (25, 12)])
  expect history.holds_at(25) == [] and history.exposure == 10m
}

test "a trip that's redirected keeps its start, and one in a cool box is a gap" {
  var history = fresh()
  history.depart("c", minute(1))
  expect history.holds_at(5) == [:in_transit]
  history.move(5, 41, in_cool_box: true)
  expect history.exposure == 0s and history.gap?.length == 40m
}

test "a log that comes after a decision adds only what the pharmacist didn't charge" {
  (charged, expected) = each((0m, 10m), (4m, 10m), (20m, 20m))
  var history = fresh()
  history.move(20, 20)
  history.settle_gap(charged, chilled)
  expect history.holds_at(20) == []
  history.hear("a", [(10, 5), (18, 12), (25, 12)])
  expect history.exposure == expected
}

test "what a pharmacist may have charged for another hole doesn't pay for a late log" {
  (charged, expected) = each((8m, 18m), (14m, 20m))
  var history = fresh()
  history.move(20, 30, in_cool_box: true)
  history.settle_gap(charged, chilled)
  history.hear("a", [(10, 5), (18, 12), (25, 12)])
  expect history.exposure == expected
}

test "a gap that has been decided doesn't come back when its fridge does" {
  var history = fresh()
  history.move(20, 20)
  history.settle_gap(0s, chilled)
  history.hear("a", [(25, 5)])
  expect history.holds_at(25) == []
}

// Doses that were rescued at minute 65 from a fridge that had read `celsius` at minute 5.
fn rescued_after(celsius: Celsius) -> History {
  var history = fresh()
  history.hear("a", [(5, celsius)])
  history.move(65, 65)
  history
}

test "a cold reading counts as a warm one does, and only for doses that were there" {
  expect rescued_after(0).provisional_exposure(chilled, minute(65)) == 15m

  (came, expected) = each((10, 10m), (20, 0m), (30, 0m))
  var history =
    History(Stay { fridge: "a", from: minute(came), last: reading_at(5, 0) }, 0s, any_temperature)
  history.hear("a", [(65, 5)])
  expect history.exposure == expected and history.gap?.from == minute(max(came, 20))
}

test "time that a release didn't decide can still become a gap, and each charge keeps to its own" {
  var history = rescued_after(20)
  history.settle_gap(45m, chilled)
  history.hear("a", [(10, 5)])
  expect history.unexplained(chilled) == Gap { from: minute(10), until: minute(20), length: 10m }

  history.settle_gap(4m, chilled)
  expect history.exposure == 59m
  history.hear("a", [(20, 20), (65, 5)])
  expect history.exposure == 65m and history.unexplained(chilled) is none
}

test "doses meet the readings just before and just after their stay, and none further off" {
  (warm_at, expected) = each((5, false), (10, true), (15, true), (20, true), (25, false))
  var history =
    History(Stay { fridge: "a", from: minute(12), last: reading_at(0, 30) }, 0s, any_temperature)
  expect history.has_met_outside(chilled)

  // They leave before the log comes, which shows that the reading at minute 0 wasn't the last.
  history.move(17, 17)
  for n in 5..30 by 5 {
    history.hear("a", [(n, if n == warm_at { 30 } else { 5 })])
  }

  expect history.has_met_outside(chilled) == expected
}

test "a reading that had come before the doses left isn't the one just after their stay" {
  var history = fresh()
  history.hear("a", [(5, 5)])
  history.move(5, 5)
  history.hear("b", [(10, 5)])
  history.hear("a", [(10, 30)])
  expect history.has_met_outside(chilled) and history.exposure == 0s
  expect history.awaited_fridges() == ["b"]
}

test "doses that were saved without the readings that they met may have met any" {
  saved = History { exposure: 0s, place: fresh().place }
  expect saved.has_met_outside(
    each(
      Limits { ..any_temperature, max_celsius: 999 },
      Limits { ..any_temperature, min_celsius: -273 },
    )
  )
  expect not saved.has_met_outside(any_temperature)
}

test "a reading strikes each stay once, however its release was saved" {
  (frost, hardy) = ([reading_at(30, -6)], Limits { min_celsius: 0, max_celsius: 25 })
  var cut = rescued_after(20)
  cut.settle_gap(0s, chilled)
  cut.hear("a", [(10, 5)])
  cut.settle_gap(0s, chilled)
  expect cut.past.size == 3

  var whole = rescued_after(5)
  whole.past[0].credit = 0s
  expect each(cut, whole).after_readings("a", frost, chilled, hardy).extremes?.readings == 1

  var returned = fresh()
  returned.move(20, 20)
  returned.depart("a", minute(20))
  returned.arrive(reading_at(0, 5), false, hardy, minute(20))
  expect returned.after_readings("a", frost, chilled, hardy).extremes?.readings == 2
}

// Takes in a check-in from "a", as doses on the road do.
fn History.check_in(edit self, readings: [(Int, Celsius)]) {
  taken = readings.map(((n, celsius)) => reading_at(n, celsius))
  self = @after_readings("a", taken, chilled, any_temperature)
}

test "a hole that a cancelled transfer fell in is a gap, but for exposure that was confirmed" {
  (celsius, exposure, gap): (Celsius, Duration, Duration) = each((5, 0m, 30m), (12, 10m, 20m))
  var history = fresh()
  history.depart("b", minute(10))
  history.check_in([(30, celsius)])
  expect history.gap is none
  history.cancel_trip(any_temperature)
  expect history.exposure == exposure and history.gap?.length == gap
}

test "a release on the road decides no time after the transfer, and all of it before" {
  var history = fresh()
  history.depart("b", minute(20))
  history.settle_gap(0s, chilled)
  history.check_in([(10, 5), (40, 5)])
  history.cancel_trip(any_temperature)
  expect history.unexplained(chilled) == Gap { from: minute(20), until: minute(40), length: 20m }
}

test "a trip follows its start fridge for as long as a fast clock leaves it time to be cancelled" {
  var history = fresh()
  history.depart("b", minute(0))
  history.check_in([(61, 5)])
  expect history.awaited_fridges() == ["a"]
  history.check_in([(62, 5)])
  expect history.awaited_fridges() == []
}

test "a trip that was saved without its account can't be cancelled, and is exposure" {
  var saved = History { exposure: 0s, place: :in_transit(Trip { to: "b", since: minute(0) }) }
  expect saved.start_fridge_if_cancellable(minute(0)) is none
  saved.move(5, 10)
  expect saved.exposure == 10m and saved.gap is none
}

test "a trip that was saved with just its account can be cancelled, but a return is exposure" {
  var saved = fresh()
  saved.depart("b", minute(0))
  if edit saved.place is :in_transit(trip) { trip.start_fridge = none }
  expect saved.start_fridge_if_cancellable(minute(5)) == "a"

  saved.depart("a", minute(5))
  saved.arrive(reading_at(10, 5), false, any_temperature, minute(10))
  expect saved.exposure == 10m and saved.gap is none
}

// ## A plain model, which keeps everything and goes through it a minute at a time

type FridgeNumber = Int where 0 <= it < 3
type Minutes = Int where 0 <= it <= 17

// A fridge may measure many times before it uploads, and uploads up to `count` readings at once.
type Step =
  | measure(after: Minutes, fridge: FridgeNumber, is_warm: Bool)
  | upload(fridge: FridgeNumber, count: u8)
  | move(after: Minutes, to: FridgeNumber, trip: Minutes)

data Sample { minute: Int, is_warm: Bool }
data Logger { samples: List<Sample>, uploaded: Size }
data Visit { fridge: Size, from: Int, until: Int? }
data Model { now: Int = 0, loggers: List<Logger>, visits: List<Visit> }

fn Sample.reading(self) -> Reading {
  reading_at(@minute, if @is_warm { 12 } else { 5 })
}

// The minutes of exposure, and the minutes that are unexplained.
fn Model.totals(self) -> (Int, Int) {
  var warm = 0, unknown = 0
  for n in 0..@now {
    visit = @visits.first_where(visit => visit.from <= n < (visit.until else @now)) else {
      left = @visits.last_where(visit => visit.from <= n)?.fridge
      reached = @visits.first_where(visit => visit.from > n)?.fridge
      if left == reached { unknown += 1 } else { warm += 1 }
      continue
    }

    logger = @loggers[visit.fridge]
    known = logger.samples[..logger.uploaded]
    previous = known.last_where(sample => sample.minute <= n) else panic("there's one at minute 0")
    next = known.first_where(sample => sample.minute > n)
    if previous.is_warm and n < previous.minute + 15 {
      warm += 1
    } else if min(next?.minute else @now, visit.until else @now) - previous.minute > 15 {
      unknown += 1
    } else if next?.is_warm == true {
      warm += 1
    }
  }

  (warm, unknown)
}

fn take_step(edit model: Model, edit history: History, step: Step) {
  match step {
    :measure(after, fridge, is_warm) => {
      model.now += after + 1
      model.loggers[fridge].samples.push(Sample { minute: model.now, is_warm })
    }
    :upload(fridge, count) => {
      edit logger = model.loggers[fridge]
      for _ in 0..min(Int(count), logger.samples.size - logger.uploaded) {
        history.record("{fridge}", logger.samples[logger.uploaded].reading(), chilled)
        logger.uploaded += 1
      }
    }
    :move(after, to, trip) => {
      model.now += after
      model.visits[model.visits.size - 1].until = model.now
      history.depart("{to}", minute(model.now))
      model.now += trip
      model.visits.push(Visit { fridge: to, from: model.now, until: none })
      logger = model.loggers[to]
      history.arrive(
        logger.samples[logger.uploaded - 1].reading(),
        false,
        any_temperature,
        minute(model.now),
      )
    }
  }
}

test "a history agrees with the model, however late readings come" (steps: List<Step>) {
  first = Sample { minute: 0, is_warm: false }
  var history =
    History(Stay { fridge: "0", from: minute(0), last: first.reading() }, 0s, any_temperature)
  var model = Model {
    loggers: List.filled(3, Logger { samples: [first], uploaded: 1 }),
    visits: [Visit { fridge: 0, from: 0, until: none }],
  }

  for step in steps {
    take_step(edit model, edit history, step)
    (warm, unknown) = model.totals()
    expect history.tolerance_left(chilled, 30m, minute(model.now)) == 1m * (30 - warm - unknown)

    holds = history.holds_at(model.now)
    logger = model.loggers[model.visits[model.visits.size - 1].fridge]
    is_silent = model.now - logger.samples[logger.uploaded - 1].minute > 15
    expect holds.has(:over_exposed) == (warm > 30)
    expect holds.is_empty() == (warm <= 30 and unknown == 0 and not is_silent)
  }
}
