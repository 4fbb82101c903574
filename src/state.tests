// These tests break each rule in `State.rules` on purpose. The routes never do, so nothing else
// would notice if a rule were weakened or removed.
import ./access { Role }
import ./exposure { Stay }

// When each change is made. By then the fridge has been silent since its reading at 1h.
const now = Moment.epoch() + 2h

const unmonitored = Stay { fridge: "f", from: Moment.epoch(), last: none }

// One batch of 10 doses, which has exposure and a gap, in a fridge that takes 20.
fn stocked_state() -> State {
  var state = State {}, history = History(unmonitored, 5m, any_temperature)
  (at, limits) = (Moment.epoch() + 1h, usual_settings.limits)
  history.record("f", Reading { at, celsius: 5, next_due: at + 15m }, limits)
  state.products.put("p", Product { name: "MMR", limits, allowance: 1h })
  state.fridges.put("f", Fridge { name: "Nevera", clinic: "c", capacity: 20, stocked: 10 })
  state.lots.put("l", Lot { product: "p", code: "AB123", delivered: 10 })
  state.batches.put("b", Batch { lot: "l", doses: 10, history })
  state.readings.put(("f", at), 5)
  event = Event { kind: :delivered }
  state.ledger.put(("l", "1"), Entry {
    at,
    by: none,
    batch: "b",
    doses: 10,
    fridge: "f",
    exposure: 5m,
    event,
  })

  state
}

// The name of the rule that the edit breaks, or "".
fn broken_by(role: Role, make_edit: fn(edit State)) -> Text {
  broken_from(stocked_state(), role, make_edit)
}

fn broken_from(before: State, role: Role, make_edit: fn(edit State)) -> Text {
  var after = copy before, tx = saved_state.fake_tx("someone", now, role.rank)
  make_edit(edit after)
  saved_state.run_rules(before, after, edit tx)
  if tx.broken_rule is some(rule) { "{rule.text()}" } else { "" }
}

fn State.edit_batch(edit self, change: fn(edit Batch)) { expect @batches.update("b", change) }

fn State.split(edit self, change: fn(edit History)) {
  @edit_batch(batch => batch.doses = 5)
  var half = @batches.get("b") else panic("it was just edited")
  half.split_from = "b"
  change(edit half.history)
  @batches.put("half", half)
}

test "only a pharmacist changes a product, and nobody removes one" {
  lax = Product { name: "MMR", limits: usual_settings.limits, allowance: 99h }
  expect broken_by(:pharmacist, state => state.products.put("p", lax)) == ""
  expect broken_by(each(:nurse, :admin), state => state.products.put("p", lax)).contains("limits")
  expect broken_by(:pharmacist, state => state.products.remove("p")).contains("never removed")
}

test "doses add up, and fit" {
  expect broken_by(:nurse, state => state.split(_ => {})) == ""
  expect broken_by(:nurse, state => state.edit_batch(batch => batch.doses = 9)).contains("a lot's")
  expect broken_by(:nurse, state => state.split(history => history.depart("g", Moment.epoch())))
    .contains("a fridge's")
  expect broken_by(:admin, state => {
    _ = state.fridges.update("f", fridge => fridge.capacity = 9)
  }).contains("overfilled")
}

test "exposure isn't lost, even by a pharmacist" {
  fresh = History(unmonitored, 0s, any_temperature)
  expect broken_by(:pharmacist, state => state.split(history => history = fresh))
    .contains("exposure")
  expect broken_by(:pharmacist, state => state.edit_batch(batch => batch.history = fresh))
    .contains("exposure")
}

// Moves doses out of batch "b" into one with a clean history.
fn State.launder(edit self, id: Str, doses: Doses, split_from: Text? = none) {
  @edit_batch(batch => batch.doses -= doses)
  total = doses + (@batches.get(id)?.doses else 0)
  @batches.put(id, Batch {
    lot: "l",
    doses: total,
    history: History(unmonitored, 0s, any_temperature),
    split_from,
  })
}

fn State.deliver(edit self, id: Str, doses: Doses) {
  @batches.put(id, Batch { lot: "l", doses, history: History(unmonitored, 0s, any_temperature) })
  expect @lots.update("l", lot => lot.delivered += doses)
  expect @fridges.update("f", fridge => fridge.stocked += doses)
}

test "doses don't get a clean history by passing for a delivery" {
  expect broken_by(:nurse, state => state.deliver("new", 5)) == ""
  split_from: Text? = each(none, "unknown")
  expect broken_by(:pharmacist, state => state.launder("new", 5, split_from))
    .contains("doses enter")
  expect broken_by(:pharmacist, state => {
    state.launder("new", 5)
    state.lots.put("l", Lot { product: "p", code: "AB123", delivered: 15, removed: 5 })
  }).contains("doses enter")

  expect broken_by(:pharmacist, state => {
    state.deliver("new", 5)
    state.launder("other", 5)
  }).contains("share the same doses")
}

test "doses don't get a cleaner batch's history" {
  var before = stocked_state()
  before.deliver("clean", 5)
  expect broken_from(before, :pharmacist, state => state.launder("clean", 5))
    .contains("doses enter")
  expect broken_from(before, :pharmacist, state => state.launder("new", 5, "clean"))
    .contains("doses enter")
}

test "nobody undoes a rejection" {
  role = each(Role.all)
  var before = stocked_state()
  unrejected = before.batches.get("b")?.history else panic("it's stocked")
  before.edit_batch(batch => batch.history.reject())
  expect broken_from(before, role, state => state.split(_ => {})) == ""
  expect broken_from(before, role, state => state.split(history => history = unrejected))
    .contains("rejection")
  expect broken_from(before, role, state => state.edit_batch(batch => batch.history = unrejected))
    .contains("rejection")
}

test "only a pharmacist clears a gap" {
  role = each(Role.all)
  expected = if role is :pharmacist { "" } else { "only a pharmacist shortens or clears a gap" }
  expect broken_by(
    role,
    state => state.split(history => history.settle_gap(0s, usual_settings.limits)),
  ) == expected
  expect broken_by(
    role,
    state => state.edit_batch(batch => batch.history.settle_gap(0s, usual_settings.limits)),
  ) == expected
}

// The history in `stocked_state`, but for when the doses came and when the reading was taken.
fn history_between(
  came: Duration,
  read: Duration,
  celsius: Celsius = 5,
  fridge: Str = "f",
) -> History {
  var history =
    History(Stay { fridge, from: Moment.epoch() + came, last: none }, 5m, any_temperature)
  at = Moment.epoch() + read
  history.record(fridge, Reading { at, celsius, next_due: at + 15m }, usual_settings.limits)
  history
}

// The rule that's broken if a batch, or a part that's split from it, goes from one history to
// another.
fn broken_between(earlier: History, role: Role, later: History) -> Text {
  var before = stocked_state()
  before.edit_batch(batch => batch.history = earlier)
  broken = broken_from(before, role, state => state.edit_batch(batch => batch.history = later))
  expect broken_from(before, role, state => state.split(history => history = later)) == broken
  broken
}

fn departed(take history: History, at: Moment) -> History {
  history.depart("f", at)
  history
}

fn arrived(take history: History, at: Moment, in_cool_box: Bool = false) -> History {
  history.arrive(none, in_cool_box, any_temperature, at)
  history
}

test "a nurse doesn't shorten a gap" {
  expect broken_between(history_between(0s, 1h), :nurse, history_between(1s, 1h))
    .contains("shortens")
}

test "doses that are rescued from a silent fridge keep that gap until a pharmacist decides" {
  stranded = history_between(1h, 1h)
  rescued = departed(stranded, now)
  expect rescued.gap is none and rescued.unexplained(usual_settings.limits)?.length == 1h
  expect broken_between(stranded, :nurse, rescued) == ""

  var released = copy rescued
  released.settle_gap(0s, usual_settings.limits)
  expect broken_between(each(stranded, rescued), :nurse, released).contains("clears a gap")
  expect broken_between(rescued, :pharmacist, released) == ""

  forgetful = departed(history_between(each(61m, 2h), 1h), now)
  expect broken_between(each(stranded, rescued), :pharmacist, forgetful).contains("waits")
}

test "provisional time isn't dropped" {
  warm = history_between(110m, 110m, celsius: 12)
  expect warm.provisional_exposure(usual_settings.limits, now) == 10m
  expect broken_between(warm, :nurse, departed(warm, now)) == ""

  forgetful = each(history_between(2h, 110m, celsius: 12), history_between(110m, 110m))
  expect broken_between(warm, :pharmacist, each(forgetful, departed(forgetful, now)))
    .contains("waits")
}

test "a release may cut a stay in two, but nobody drops either part" {
  limits = usual_settings.limits
  rescued = departed(history_between(1h, 1h, celsius: 12), now)
  var released = copy rescued
  released.settle_gap(0s, limits)
  expect broken_between(rescued, :pharmacist, released) == ""
  expect broken_between(released, :nurse, released) == ""

  // These have just the gap, or just the warm time before it.
  var only_gap = departed(history_between(75m, 1h, celsius: 12), now)
  only_gap.settle_gap(0s, limits)
  only_warm = departed(history_between(1h, 1h, celsius: 12), now - 45m)
  expect broken_between(each(rescued, released), :pharmacist, each(only_gap, only_warm))
    .contains("waits")
}

test "only a pharmacist rechecks a batch, and nobody forgets a reading that it met" {
  (role, rechecked) = (each(Role.all), history_between(2h, 2h))
  var held = copy rechecked
  held.hold_for_recheck()
  expect broken_between(held, role, held) == ""
  expect broken_between(held, role, rechecked).contains("rechecks") == (role != :pharmacist)

  var warmed = history_between(2h, 1h, celsius: 30), forgetful = history_between(2h, 1h)
  cool = Reading { at: now + 1s, celsius: 5, next_due: now + 15m }
  lax = Limits { min_celsius: 2, max_celsius: 80 }
  warmed.record("f", cool, lax)
  forgetful.record("f", cool, lax)
  expect broken_between(warmed, role, forgetful).contains("readings that it met")
}

fn struck(take history: History, temperatures: [Celsius]) -> History {
  for celsius in temperatures {
    history.add_reported_temperature(celsius, usual_settings.limits)
  }

  history
}

test "only a pharmacist takes a strike away, and only by clearing the batch" {
  role = each(Role.all)
  held = struck(history_between(2h, 2h), [-4, 30])
  var cleared = copy held
  cleared.clear()
  expect broken_between(held, role, held) == ""
  expect broken_between(held, role, cleared).contains("keeps its strikes") == (role != :pharmacist)

  var rejected = copy cleared
  rejected.reject()
  milder = each(struck(cleared, [-3, 30]), struck(cleared, [-4, 29]), rejected)
  expect broken_between(held, role, milder).contains("keeps its strikes")
  expect broken_between(struck(held, [30]), role, held).contains("keeps its strikes")
}

test "nothing within a product's absolute limits strikes it" {
  hardy = Limits { min_celsius: 0, max_celsius: 25 }
  (absolute, celsius, is_allowed): (Limits?, Celsius, Bool) = each(
    (none, -4, false),
    (some(hardy), 0, false),
    (some(hardy), 25, false),
    (some(hardy), -1, true),
    (some(hardy), 26, true),
  )
  var before = stocked_state()
  expect before.products.update("p", product => product.absolute_limits = absolute)
  expected = if is_allowed { "" } else { "only what's beyond its absolute limits strikes a batch" }
  expect broken_from(before, :nurse, state => state.split(history => history =
      struck(history, [celsius])))
    == expected
  expect broken_from(before, :nurse, state => {
    state.deliver("new", 5)
    expect state.batches.update("new", batch => batch.history = struck(batch.history, [celsius]))
  }) == expected
}

test "a trip can't start late or end early" {
  stored = history_between(2h, 2h)
  expect broken_between(stored, :nurse, departed(stored, now + 1s)).contains("waits")

  (earlier, in_cool_box) = (history_between(90m, 90m, fridge: each("f", "g")), each(false, true))
  on_road = departed(earlier, now - 40m)
  expect broken_between(on_road, :nurse, arrived(on_road, now, in_cool_box)) == ""
  expect broken_between(on_road, :pharmacist, arrived(on_road, now - 1s, in_cool_box))
    .contains("trip")
  restarted = departed(arrived(on_road, now - 40m), now - 39m)
  expect broken_between(on_road, :pharmacist, restarted).contains("trip")
  expect broken_between(on_road, :pharmacist, departed(earlier, now - 39m)).contains("waits")
}

fn cancelled(take history: History) -> History {
  history.cancel_trip(any_temperature)
  history
}

test "a trip is cancelled only within the hour" {
  stored = history_between(50m, 50m)
  (in_time, late) = (departed(stored, now - 1h), departed(stored, now - 1h - 1s))
  expect broken_between(in_time, :nurse, cancelled(in_time)) == ""
  expect broken_between(late, :pharmacist, cancelled(late)).contains("cancelled in time")
}

// Doses that left "f" ten minutes ago, where it has since read `celsius` five minutes later.
fn left_before(celsius: Celsius) -> History {
  readings = [(0m, Celsius(5)), (5m, celsius)].map(((after, taken)) => Reading {
    at: now - 10m + after,
    celsius: taken,
    next_due: now + 5m + after,
  })

  departed(history_between(100m, 100m), now - 10m)
    .after_readings("f", readings, usual_settings.limits, any_temperature)
}

test "nobody drops what a trip's start fridge has shown, before or by a cancellation" {
  (warm, cool) = (left_before(12), left_before(5))
  expect broken_between(warm, :nurse, cancelled(warm)) == ""
  expect broken_between(warm, :pharmacist, cancelled(cool)).contains("cancelled in time")
  expect broken_between(warm, :pharmacist, cool).contains("began in")
}

test "a trip can't be traced back to another fridge" {
  elsewhere = History(Stay { fridge: "g", from: now - 10m, last: none }, 5m, any_temperature)
  var from_elsewhere = departed(elsewhere, now - 10m)
  var from_here =
    departed(History(Stay { ..unmonitored, from: now - 10m }, 5m, any_temperature), now - 10m)

  // These close the stays that the trips ended.
  reading = Reading { at: now - 10m, celsius: 5, next_due: now }
  from_elsewhere.record("g", reading, usual_settings.limits)
  from_here.record("f", reading, usual_settings.limits)
  expect broken_between(from_elsewhere, :pharmacist, from_here).contains("began in")
  expect broken_between(from_elsewhere, :pharmacist, cancelled(from_here))
    .contains("cancelled in time")
}

// Doses that left this fridge for "f" too long ago to cancel, and have no time left to judge there.
fn long_gone_from(fridge: Str) -> History {
  reading = Reading { at: now, celsius: 5, next_due: now + 15m }
  departed(history_between(10m, 10m, fridge: fridge), now - 110m)
    .after_readings(fridge, [reading], usual_settings.limits, any_temperature)
}

test "a trip that arrives where it began is a gap, and doesn't forget where that was" {
  (from_here, from_elsewhere) = (long_gone_from("f"), long_gone_from("g"))
  for sent in [from_here, from_elsewhere] {
    expect broken_between(sent, :nurse, arrived(sent, now)) == ""
  }

  expect broken_between(from_here, :pharmacist, each(from_elsewhere, arrived(from_elsewhere, now)))
    .contains("arrives where it began")
}

test "a trip notes a clearance, and doesn't forget it" {
  var stored = struck(history_between(100m, 100m), [-4])
  sent = departed(stored, now - 10m)
  var cleared = copy sent
  cleared.clear()
  stored.clear()
  unnoted = departed(stored, now - 10m)
  expect broken_between(sent, :pharmacist, cleared) == ""
  expect broken_between(sent, :pharmacist, unnoted).contains("keeps its strikes")
  expect broken_between(cleared, :pharmacist, unnoted).contains("began in")
}

test "staff can't speak for a silent fridge" {
  made_up = Reading { at: now, celsius: 5, next_due: now + 15m }
  expect broken_by(each(Role.all), state => {
    _ = state.fridges.update("f", fridge => fridge.last = made_up)
  }).contains("latest reading")
}

test "the past isn't rewritten" {
  expect broken_by(:admin, state => state.ledger.remove(("l", "1"))).contains("rewritten")
  expect broken_by(:admin, state => state.readings.put(("f", Moment.epoch() + 1h), 6))
    .contains("rewritten")
}
