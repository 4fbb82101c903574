// A fridge sends its readings, and is told its settings and which of its stock may be used.
import error
import json { Json }
import server/api_keys
import server/http { Request, Response, SignedIn }
import server/rules
import server/saved_state { Tx }
import server/verbs { Verbs }
import ./batches { Status }
import ./changes
import ./exposure { Hold, Reading, clock_slack }
import ./state { Batch, Event, Fridge, Settings, State, database }
import ./units { Celsius, to_second }

pub fn add_routes(edit router: http.Router<Text>) {
  // Only a fridge's key is let in here, and it's let in nowhere else.
  options = http.Options { caller_kinds: ["team_key"], max_body: 262_144, cpu: 1s }
  router.with(options, group => group.write("POST /check-in", check_in))
}

data SentReading { at: Moment, celsius: Celsius }

type SentReadings = List<SentReading>
  where it.size <= 1_000, "can't have more than 1000, so send the oldest first"

data CheckIn is Json { readings: SentReadings }

// Whether `readings` is just the ones in `sent` that are news of `fridge`, oldest first.
spec fn are_news(readings: [Reading], sent: [SentReading], fridge: Fridge) -> Bool {
  (every i in 1..readings.size { readings[i - 1].at < readings[i].at })
    and (every reading in readings {
      is_news(reading, fridge) and any each in sent { reading == each.taken_in(fridge) }
    })
    and every each in sent {
      if is_news(each.taken_in(fridge), fridge) { readings.has(each.taken_in(fridge)) }
    }
}

spec fn is_news(reading: Reading, fridge: Fridge) -> Bool {
  not (fridge.last is some(last) and reading.at <= last.at)
}

spec fn SentReading.taken_in(self, fridge: Fridge) -> Reading {
  at = to_second(@at)
  Reading {
    at,
    celsius: @celsius,
    next_due: at + Duration.from_seconds(fridge.settings.max_gap_seconds),
  }
}

// Saves the readings that are new, and returns them oldest first. A fridge may repeat one, as when
// it missed a reply. Any other reading from time that has been judged is refused, since it couldn't
// be counted.
fn save_readings(edit state: State, id: Str, sent: [SentReading], now: Moment) -> List<Reading> {
  claim if succeeds {
    (old state).fridges.row(id) is some(earlier)
      and are_news(result, sent, earlier)
      and state.fridges.row(id)?.last == (result.last() else earlier.last)
  }

  var fridge = error.found(state.fridges.get(id)), saved = List<Reading>()
  max_gap = Duration.from_seconds(fridge.settings.max_gap_seconds)
  spec earlier = fridge
  in_order = sent.sorted_by(each => each.at)
  for i, each in in_order {
    invariant are_news(saved, in_order[..i], earlier)
    invariant fridge.last == (saved.last() else earlier.last)
    invariant if saved.last() is some(last) {
      i > 0
        and last.at <= to_second(in_order[i - 1].at)
        and state.readings.row((id, last.at)) == last.celsius
    }

    at = to_second(each.at)
    if at > now + clock_slack {
      fail error.bad_request("A reading is dated in the future.", code: "future_reading")
    }

    if fridge.last is some(last) and at <= last.at {
      if state.readings.get((id, at)) == each.celsius { continue }
      fail error.conflict(
        "A reading is no later than this fridge's last, and doesn't repeat an earlier one.",
        code: "out_of_order",
      )
    }

    reading = Reading { at, celsius: each.celsius, next_due: at + max_gap }
    state.readings.put((id, at), each.celsius)
    fridge.last = reading
    saved.push(reading)
  }

  state.fridges.put(id, fridge)
  saved
}

spec fn is_charged(id: Str, before: State, after: State, fridge: Str, readings: [Reading]) -> Bool {
  batch = before.batches.row(id) else return after.batches.row(id) is none
  if not batch.history.awaits(fridge) { return identical(after.batches.row(id), some(batch)) }
  product = before.product_row(batch) else return false
  if batch.history.after_readings(
    fridge,
    readings,
    product.limits,
    product.absolute_range(),
  ) returns history {
    return identical(after.batches.row(id), some(Batch { ..batch, history }))
  }

  false
}

fn charge_batches(edit state: State, edit tx: Tx, fridge: Str, readings: [Reading]) {
  // The readings reach each batch once, even one that has left the fridge since its last reading,
  // and are judged by its own product's limits.
  claim every id: Text { is_charged(id, old state, state, fridge, readings) }

  ids = state.batches.all_with_key(it => it.awaited_fridge, fridge).keys()
  for done, id in ids {
    invariant every i in 0..done { is_charged(ids[i], old state, state, fridge, readings) }
    invariant every other: Text {
      ids[..done].has(other) or identical(state.batches.row(other), (old state).batches.row(other))
    }

    var batch = state.batches.get(id) else panic("the index has just listed it")
    product = state.product_of(batch)
    (limits, absolute) = (product.limits, product.absolute_range())
    (old_exposure, old_gap) = (batch.history.exposure, batch.history.unexplained(limits))
    batch.history = batch.history.after_readings(fridge, readings, limits, absolute)

    gap = batch.history.unexplained(limits)
    needs_entry = batch.history.exposure != old_exposure or gap != old_gap
    event = if needs_entry { Event { kind: :readings, from_fridge: fridge, gap } } else { none }
    changes.save(edit state, edit tx, id, batch, event, readings_from: fridge)
  }
}

// The fridge has to show a batch as held once `usable_until` has passed, so that its display is
// right even if it never hears from the service again.
data Flag {
  batch: Text,
  product_name: Text,
  lot_code: Text,
  doses: Int,
  status: Status,
  holds: List<Hold>,
  usable_until: Moment?,
}

Flag is Json { writes_null = true }

data Instructions { now: Moment, last_reading_at: Moment?, settings: Settings, stock: List<Flag> }
Instructions is Json { writes_null = true }

spec fn Flag.is_true_of(self, state: State, batch: Batch, now: Moment) -> Bool {
  @doses == batch.doses
    and state.is_label_of(batch, @product_name, @lot_code)
    and (@status is :usable) == state.is_usable(batch, now)
    and (@status is :usable) == (@usable_until is not none)
    and every later: Moment {
      if @usable_until is some(end) and now <= later <= end { state.is_usable(batch, later) }
    }
}

spec fn are_true(stock: [Flag], state: State, fridge: Str, now: Moment) -> Bool {
  every shown in stock {
    state.batches.row(shown.batch) is some(batch)
      and batch.fridge() == fridge
      and shown.is_true_of(state, batch, now)
  }
}

// Whether it has a true flag for each of the fridge's batches, and no other.
spec fn Instructions.are_true_of(self, state: State, fridge: Str) -> Bool {
  are_true(@stock, state, fridge, @now) and every id: Text {
    if state.batches.row(id) is some(batch) and batch.fridge() == fridge {
      any shown in @stock { shown.batch == id }
    }
  }
}

fn flag(state: State, id: Str, batch: Batch, now: Moment) -> Flag {
  claim result.batch == id and result.is_true_of(state, batch, now)

  product = state.product_of(batch)
  holds = batch.history.holds(product.limits, product.allowance, now)
  Flag {
    batch: id,
    product_name: product.name,
    lot_code: state.lot_of(batch).code,
    doses: batch.doses,
    status: batches.status_of(holds),
    holds,
    usable_until: batch.history.usable_until(product.limits, product.allowance, now),
  }
}

fn instructions(state: State, id: Str, now: Moment) -> Instructions {
  claim succeeds == state.fridges.has(id)
  claim if succeeds { result.now == now and result.are_true_of(state, id) }
  claim if succeeds {
    state.fridges.row(id) is some(own)
      and result.settings == own.settings
      and result.last_reading_at == own.last?.at
  }

  fridge = error.found(state.fridges.get(id))
  var stock = List<Flag>()
  for row in state.batches.all_with_key(it => it.fridge, id) {
    invariant are_true(stock, state, id, now)
    invariant every key: Text {
      if state.batches.row(key) is some(batch) and batch.fridge() == id {
        _rest.rows_left().has(key) or any shown in stock { shown.batch == key }
      }
    }

    stock.push(flag(state, row.key(), row.value(), now))
  }

  Instructions { now, last_reading_at: fridge.last?.at, settings: fridge.settings, stock }
}

fn take_check_in(edit state: State, edit tx: Tx, id: Str, sent: [SentReading]) -> Instructions {
  // Each new reading is counted against each batch that it bears on.
  claim if succeeds {
    (old state).fridges.row(id) is some(fridge) and any news: List<Reading> {
      are_news(news, sent, fridge)
        and every batch: Text { is_charged(batch, old state, state, id, news) }
    }
  }

  // The fridge is told how things stand after its readings.
  claim if succeeds {
    result.now == to_second(tx.now) and result.are_true_of(state, id)
  }

  now = to_second(tx.now)
  readings = save_readings(edit state, id, sent, now)
  charge_batches(edit state, edit tx, id, readings)
  instructions(state, id, now)
}

fn check_in(caller: SignedIn<Text>, request: Request, sent: CheckIn) -> Response {
  id = api_keys.team_of(database.members(), caller) else fail error.new(401, code: "key_revoked")

  // With nothing to save, a fridge is answered even when the store can't take a change.
  if sent.readings.is_empty() {
    now = to_second(Clock.now())
    return database.read(request, state => http.json_of(200, instructions(state, id, now)))
  }

  // A retry has to hear how things stand now. Its readings are repeats, so they're counted once.
  database.write(request, rules.caller(caller).ignore_idempotency_key(), (state, tx) => {
    http.json_of(200, take_check_in(edit state, edit tx, id, sent.readings))
  })
}
