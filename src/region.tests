// Takes generated steps through the real routes and in src/model.tests, and compares what staff and
// fridges are told after each.
import json { Json }
import server/scenarios { Reply, move_clock, power_loss, start }
import ./helpers {
  Device, Sample, Team, clearance_form, delivery, hire_team, release_form, with_server,
}
import ./model { Batch, Fridge, Model, Plan, Product, Range }
import ./units { Celsius }

with scenarios

type FridgeNumber = Int where 0 <= it < 3
type Hops = Int where 1 <= it <= 2  // which of the other fridges
type ProductNumber = Int where 0 <= it < 2
type Pick = Int where 0 <= it < 6  // which of the batches that a step could be about
type Minutes = Int where 0 <= it <= 17
type FewDoses = Int where 1 <= it <= 6

// Each band has some of these on its edge, and some outside it.
table Temperature | celsius: Int {
  usual           | 5
  low             | 2
  high            | 8
  warm            | 12
  cold            | 0
}

table Band | range: Range {
  chilled  | Range { low: 2, high: 8 }
  narrow   | Range { low: 3, high: 5 }
  wide     | Range { low: 0, high: 12 }
}

table Code    | printed: Str {
  first       | "AB123"
  first_again | "ab123"
  longer      | "AB1234"
  other       | "cD456"
}

// A fridge keeps what it measures until an `upload`, which sends its oldest `count` readings, or a
// `report`, which measures and sends them all. A fast clock is a minute ahead. A `retry` sends the
// fridge's last request again, as if the reply had been lost.
type Step =
  | wait(Minutes)
  | measure(after: Minutes, fridge: FridgeNumber, temperature: Temperature)
  | upload(fridge: FridgeNumber, count: Pick)
  | report(fridge: FridgeNumber, temperature: Temperature, is_fast: Bool)
  | retry(fridge: FridgeNumber)
  | deliver(
    product: ProductNumber,
    code: Code,
    fridge: FridgeNumber,
    doses: FewDoses,
    exposure: Minutes,
  )
  | send(batch: Pick, hops: Hops, doses: FewDoses)
  | arrive(batch: Pick, in_cool_box: Bool)
  | cancel(batch: Pick)
  | remove(batch: Pick, doses: FewDoses, is_administered: Bool)
  | add_exposure(batch: Pick, minutes: Minutes, temperature: Temperature?)
  | release(batch: Pick, outside: Minutes?)
  | recheck(batch: Pick, outside: Minutes)
  | clear(batch: Pick, is_stale: Bool)
  | reject(batch: Pick)
  | set_fridge(fridge: FridgeNumber, band: Band, max_gap: Minutes)
  | revise(product: ProductNumber, band: Band, allowance: Minutes, absolute: Band?)
  | restart

data Measurement { at: Int, celsius: Int }

// `uploads` counts its requests, to give each an idempotency key, and `sent` is the last of them.
data Logger {
  device: Device,
  unsent: List<Measurement> = [],
  latest: Int = -1,
  uploads: Int = 0,
  sent: List<Measurement> = [],
}

// `start` is the model's minute 0.
data Region { team: Team, start: Moment, loggers: List<Logger>, model: Model }

// Three healthy fridges, two of which have a batch.
fn open_region() -> Region {
  (team, range) = (hire_team(), Band.chilled.range)
  var model = Model {}, loggers = List<Logger>()
  for allowance in [20, 90] {
    model.products.push(Product { id: team.add_product(1m * allowance), range, allowance })
  }

  for latitude in [40, 41, 43] {
    id = team.add_fridge(team.add_clinic(latitude), capacity: 14)
    model.fridges.push(Fridge { id, latitude, capacity: 14, range, max_gap: 15 })
    loggers.push(Logger { device: team.connect(id) })
  }

  var region = Region { team, start: Clock.now().round_up(1m), loggers, model }
  region.wait(0)
  for fridge in 0..3 {
    region.act(:report(fridge: fridge, temperature: :usual, is_fast: false))
  }

  for n in 0..2 {
    region.act(
      :deliver(
        product: n,
        code: if n == 0 { :first } else { :other },
        fridge: n,
        doses: 6,
        exposure: 0,
      )
    )
  }

  region
}

fn Region.moment(self, minute: Int) -> Moment { @start + 1m * minute }

// This also takes back the milliseconds that calls have taken.
fn Region.wait(edit self, minutes: Int) {
  @model.now += minutes
  move_clock(@moment(@model.now) + 1ms - Clock.now())
}

// ## Steps

// Expects the first of the refusals that applies, and returns true if none does.
fn is_accepted(reply: Reply, refusals: [(Str, Bool)]) -> Bool {
  if refusals.first_where(((_, applies)) => applies) is some((code, _)) {
    expect reply.text_at("error") == code
    return false
  }

  expect reply.status() is 200 | 201
  true
}

fn Band.form(self) -> json.Writer {
  json.object().put("min_celsius", @range.low).put("max_celsius", @range.high)
}

fn limits_form(band: Band) -> json.Writer { json.object().object("limits", band.form()) }

fn Region.pick(self, pick: Pick, is_wanted: fn(Batch) -> Bool) -> Size? {
  var wanted = List<Size>()
  for number, batch in @model.batches {
    if is_wanted(batch) { wanted.push(number) }
  }

  if wanted.is_empty() { none } else { wanted[pick % wanted.size] }
}

fn Region.measure(edit self, fridge: Size, at: Int, temperature: Temperature) {
  edit logger = @loggers[fridge]
  if at <= logger.latest { return }
  logger.unsent.push(Measurement { at, celsius: temperature.celsius })
  logger.latest = at
}

fn Region.upload(edit self, fridge: Size, count: Size) {
  edit logger = @loggers[fridge]
  logger.sent = logger.unsent.first_items(count)
  logger.unsent.remove_range(0, logger.sent.size)
  logger.uploads += 1
  @model.hear(fridge, logger.sent.map(reading => (reading.at, reading.celsius)))
  @check_in(fridge)
}

fn Region.check_in(self, fridge: Size) {
  logger = @loggers[fridge]
  readings = logger.sent.map(reading => Sample {
    at: @moment(reading.at),
    celsius: Celsius(reading.celsius),
  })

  device = logger.device.with_idempotency_key("upload-{logger.uploads}")
  @compare_flags(fridge, device.check_in(readings))
}

// A fridge that doesn't suit the stock has to be refused first.
fn insist(take form: json.Writer, is_suitable: Bool, send: fn(Str) -> Reply) -> Reply {
  reply = send(form.finish())
  if is_suitable { return reply }

  expect reply.status() == 409 and reply.text_at("error") == "unsuitable_fridge"
  send(form.put("even_if_unsuitable", true).finish())
}

// The nurse insists on the code only at a second try.
fn Region.deliver(edit self, product: Size, code: Str, fridge: Size, doses: Int, exposure: Int) {
  for insists in [false, true] {
    form = delivery(@model.products[product].id, @model.fridges[fridge].id, doses, code)
      .put("exposure_seconds", 60 * exposure)
      .put("even_if_code_is_taken", insists)
    reply =
      insist(form, @model.suits(fridge, product), body => @team.nurse.post("/deliveries", body))
    if is_accepted(reply, [
      ("no_room", doses > @model.room(fridge)),
      ("lot_of_other_product", not insists and @model.is_code_taken(product, code)),
    ]) {
      return @model.deliver(reply.text_at("id"), product, code, fridge, doses, exposure)
    }
  }
}

fn Region.send(edit self, number: Size, hops: Size, at_most: Int) {
  batch = @model.batches[number]
  (to, doses) = ((batch.fridge + hops) % 3, min(at_most, batch.doses))
  form = json.object()
    .put("batch", batch.id)
    .put("from", @model.fridges[batch.fridge].id)
    .put("to", @model.fridges[to].id)
    .put("doses", doses)
  reply =
    insist(form, @model.suits(to, batch.product), body => @team.nurse.post("/transfers", body))
  if is_accepted(reply, [("no_room", doses > @model.room(to))]) {
    @model.send(number, to, doses, reply.text_at("id"))
  }
}

fn Region.arrive(edit self, number: Size, in_cool_box: Bool) {
  batch = @model.batches[number]
  expect @team.receive(batch.id, @loggers[batch.fridge].device, in_cool_box).status() == 200
  @model.arrive(number, in_cool_box)
}

fn Region.cancel(edit self, number: Size) {
  batch = @model.batches[number]
  start_fridge = batch.start_fridge()
  if is_accepted(@team.cancel(batch.id), [
    ("too_late", @model.time_on_road(batch) > 60),
    ("no_room", start_fridge != batch.fridge and batch.doses > @model.room(start_fridge)),
  ]) {
    @model.cancel(number)
  }
}

fn Region.remove(edit self, number: Size, doses: Int, is_administered: Bool) {
  batch = @model.batches[number]
  reason = if is_administered { "administered" } else { "discarded" }
  form = json.object().put("doses", doses).put("reason", reason)
  reply = @team.nurse.post("/batches/{batch.id}/removals", form.finish())
  is_held = not @model.holds(batch).is_empty()
  if is_accepted(reply, [
    ("too_few_doses", doses > batch.doses),
    ("held", is_administered and is_held),
  ]) {
    @model.remove(number, doses)
  }
}

fn Region.add_exposure(edit self, number: Size, minutes: Int, celsius: Int?) {
  edit batch = @model.batches[number]
  form = json.object().put("seconds", 60 * minutes).put("celsius", celsius).put("note", "Left out")
  expect @team.nurse.post("/batches/{batch.id}/exposure", form.finish()).status() == 200
  batch.charged += minutes
  if celsius is some(measured) { @model.report(number, measured) }
}

fn Region.release(edit self, number: Size, at_most: Int?) {
  batch = @model.batches[number]
  (path, gap) = ("/batches/{batch.id}", @model.totals(batch).gap)
  outside = at_most.map(minutes => min(minutes, gap))
  form = release_form(@team.pharmacist.get(path), outside.map(minutes => 1m * minutes))
  expect @team.pharmacist.post("{path}/release", form).status() == 200
  @model.release(number, outside else gap)
}

fn Region.recheck(edit self, number: Size, outside: Int) {
  edit batch = @model.batches[number]
  form = json.object().put("outside_seconds", 60 * outside).put("note", "Read the log")
  reply = @team.pharmacist.post("/batches/{batch.id}/recheck", form.finish())
  if is_accepted(reply, [("not_narrowed", not batch.needs_recheck)]) {
    batch.needs_recheck = false
    batch.charged += outside
  }
}

fn Region.clear(edit self, number: Size, is_stale: Bool) {
  batch = @model.batches[number]
  var seen = extremes_of(batch)
    else ShownExtremes { coldest_celsius: 0, warmest_celsius: 0, readings: 1 }
  if is_stale { seen.readings -= 1 }
  reply = @team.pharmacist.post("/batches/{batch.id}/clearance", clearance_form(json.encode(seen)))
  if is_accepted(reply, [
    ("no_extremes", batch.strikes.is_empty()),
    ("extremes_changed", is_stale),
    ("still_extreme", @model.is_still_extreme(batch)),
  ]) {
    @model.clear(number)
  }
}

fn Region.reject(edit self, number: Size) {
  edit batch = @model.batches[number]
  expect @team.pharmacist.post("/batches/{batch.id}/rejection", `{"note":"Recalled"}`).status()
    == 200
  batch.is_rejected = true
}

fn Region.set_fridge(edit self, number: Size, band: Band, max_gap: Int) {
  path = "/fridges/{@model.fridges[number].id}/settings"
  form = limits_form(band).put("reading_interval_seconds", 30).put("max_gap_seconds", 60 * max_gap)
  reply = insist(form, @model.may_set(number, band.range), body => @team.pharmacist.put(path, body))
  expect reply.status() == 200

  edit fridge = @model.fridges[number]
  fridge.range = band.range
  fridge.max_gap = max_gap
}

fn Region.revise(edit self, number: Size, band: Band, allowance: Int, absolute: Band?) {
  product = @model.products[number]
  var form = limits_form(band).put("name", "MMR").put("allowed_outside_seconds", 60 * allowance)
  if absolute is some(outer) { form = form.object("absolute_limits", outer.form()) }
  is_valid = @model.may_revise(number, band.range, absolute?.range)
  expect @team.pharmacist.put("/products/{product.id}", form.finish()).status()
    == if is_valid { 200 } else { 400 }
  if is_valid {
    @model.revise(number, band.range, allowance, absolute?.range)
  }
}

fn Region.act(edit self, step: Step) {
  match step {
    :wait(minutes) => @wait(minutes)
    :measure(after, fridge, temperature) => {
      @wait(after)
      @measure(fridge, @model.now, temperature)
    }
    :upload(fridge, count) => @upload(fridge, count)
    :report(fridge, temperature, is_fast) => {
      @measure(fridge, @model.now + if is_fast { 1 } else { 0 }, temperature)
      @upload(fridge, @loggers[fridge].unsent.size)
    }
    :retry(fridge) => @check_in(fridge)
    :deliver(product, code, fridge, doses, exposure) =>
      @deliver(product, code.printed, fridge, doses, exposure)
    :send(pick, hops, doses) => @send(@pick(pick, _ => true) else return, hops, doses)
    :arrive(pick, in_cool_box) =>
      @arrive(@pick(pick, batch => batch.is_in_transit()) else return, in_cool_box)
    :cancel(pick) => @cancel(@pick(pick, batch => batch.is_in_transit()) else return)
    :remove(pick, doses, is_administered) =>
      @remove(@pick(pick, _ => true) else return, doses, is_administered)
    :add_exposure(pick, minutes, temperature) =>
      @add_exposure(@pick(pick, _ => true) else return, minutes, temperature?.celsius)
    :release(pick, outside) =>
      @release(@pick(pick, batch => @model.totals(batch).gap > 0) else return, outside)
    :recheck(pick, outside) => @recheck(@pick(pick, _ => true) else return, outside)
    :clear(pick, is_stale) => @clear(@pick(pick, _ => true) else return, is_stale)
    :reject(pick) => @reject(@pick(pick, _ => true) else return)
    :set_fridge(fridge, band, max_gap) => @set_fridge(fridge, band, 2 + 2 * max_gap)
    :revise(product, band, allowance, absolute) => @revise(product, band, 10 * allowance, absolute)
    :restart => {
      power_loss()
      start([])
      @wait(0)
    }
  }
}

// ## Comparing

data Flag { batch: Text, doses: Int, status: Text, holds: List<Text>, usable_until: Moment? }
data Instructions is Json { now: Moment, stock: List<Flag> }

data ShownGap { seconds: Int }
data ShownExtremes is Json { coldest_celsius: Celsius, warmest_celsius: Celsius, readings: Int }

fn extremes_of(batch: Batch) -> ShownExtremes? {
  ShownExtremes {
    coldest_celsius: Celsius(try batch.strikes.min()),
    warmest_celsius: Celsius(try batch.strikes.max()),
    readings: batch.strikes.size,
  }
}

data ShownBatch {
  id: Text,
  product: Text,
  doses: Int,
  status: Text,
  holds: List<Text>,
  exposure_seconds: Int,
  provisional_seconds: Int,
  tolerance_left_seconds: Int,
  gap: ShownGap?,
  extremes: ShownExtremes?,
}

data ShownBatches is Json { items: List<ShownBatch> }

fn Region.stock_in(self, fridge: Size) -> List<Batch> {
  @model.batches.filter(batch => batch.fridge == fridge)
}

fn Region.status(self, batch: Batch) -> Text {
  if @model.holds(batch).is_empty() { "usable" } else { "held" }
}

fn Region.compare_flags(self, fridge: Size, reply: Reply) {
  expected = @stock_in(fridge).map(batch => Flag {
    batch: batch.id,
    doses: batch.doses,
    status: @status(batch),
    holds: @model.holds(batch),
    usable_until: @model.usable_until(batch).map(minute => @moment(minute)),
  })

  expect json.decode<Instructions>(reply.body)
    == Instructions { now: @moment(@model.now), stock: expected }
}

fn Region.expected_view(self, batch: Batch) -> ShownBatch {
  totals = @model.totals(batch)
  ShownBatch {
    id: batch.id,
    product: @model.products[batch.product].id,
    doses: batch.doses,
    status: @status(batch),
    holds: @model.holds(batch),
    exposure_seconds: 60 * totals.exposure,
    provisional_seconds: 60 * totals.provisional,
    tolerance_left_seconds: 60 * @model.tolerance(batch),
    gap: if totals.gap > 0 { ShownGap { seconds: 60 * totals.gap } } else { none },
    extremes: extremes_of(batch),
  }
}

fn Region.compare_stock(self) {
  for number, fridge in @model.fridges {
    shown = json.decode<ShownBatches>(@team.nurse.get("/fridges/{fridge.id}/batches").body)
    expect shown.items == @stock_in(number).map(batch => @expected_view(batch))
  }

  struck = @model.batches.filter(batch => not batch.strikes.is_empty() and not batch.is_rejected)
  expect json.decode<ShownBatches>(@team.nurse.get("/extremes").body).items
    == struck.map(batch => @expected_view(batch))
}

data ShownEntry { event: Text }
data ShownEntries is Json { items: List<ShownEntry> }

fn Region.compare_narrowings(self) {
  for batch in @model.batches {
    shown = json.decode<ShownEntries>(@team.nurse.get("/batches/{batch.id}/ledger?limit=1000").body)
    expect shown.items.count(entry => entry.event == "limits_narrowed") == batch.narrowings
  }
}

fn Region.take_step(edit self, step: Step) {
  @wait(0)
  @act(step)
  @compare_stock()
  if step is :revise(..) | :cancel(_) { @compare_narrowings() }
  expect json.decode<Plan>(@team.nurse.get("/transfer-plan").body) == @model.plan()
}

fn play(steps: [Step]) {
  with_server(() => {
    var region = open_region()
    for step in steps { region.take_step(step) }

    // In the end, every late reading comes in.
    for fridge in 0..3 {
      while not region.loggers[fridge].unsent.is_empty() {
        region.take_step(:upload(fridge: fridge, count: 1))
      }
    }
  })
}

// It's an array, since a generated list is usually too short for the steps to meet.
test "the routes agree with the model" (steps: [Step; 80]) {
  set_time_limit(5m)
  play(steps)
}

// Steps from all over the region seldom bring a release and a late log together, so these keep to
// the first batch and the fridge that it's rescued from.
type Aftermath = hear_next | release(outside: Minutes?) | revise(Band) | set_max_gap(Minutes)

test "a rescue, its releases and its late log agree with the model" (
  first: Temperature,
  log: [(Minutes, Temperature); 5],
  aftermath: [Aftermath; 10],
) {
  set_time_limit(5m)
  var steps: List<Step> = [:wait(1), :report(fridge: 0, temperature: first, is_fast: false)]
  for (after, temperature) in log {
    steps.push(:measure(after: after, fridge: 0, temperature: temperature))
  }

  steps.push(:send(batch: 0, hops: 1, doses: 6))
  for step in aftermath {
    steps.push(match step {
      :hear_next => :upload(fridge: 0, count: 1)
      :release(outside) => :release(batch: 0, outside: outside)
      :revise(band) => :revise(product: 0, band: band, allowance: 4, absolute: none)
      :set_max_gap(minutes) => :set_fridge(fridge: 0, band: :chilled, max_gap: minutes)
    })
  }

  play(steps)
}

// In the region's steps, a batch has usually met an extreme long before its limits are narrowed.
// Here a single reading is outside them, and it may come at any point around a short stay.
type Pause = Int where 0 <= it <= 2
type Visit = wait | measure(after: Pause) | upload | deliver | send(FewDoses) | arrive

test "narrowed limits hold the batches that met the one reading beyond them" (
  visits: [Visit; 16],
  odd_one: Pick,
  is_cold: Bool,
) {
  set_time_limit(5m)
  var steps: List<Step> = [:revise(product: 0, band: :wide, allowance: 9, absolute: none)]
  var measured = 0
  for n, visit in visits {
    temperature: Temperature = if measured != odd_one % 3 {
      :usual
    } else if is_cold {
      :cold
    } else {
      :warm
    }

    if visit is :measure(_) { measured += 1 }
    steps.push(match visit {
      :wait => :wait(1)
      :measure(after) => :measure(after: after, fridge: 0, temperature: temperature)
      :upload => :upload(fridge: 0, count: 1)
      :deliver => :deliver(product: 0, code: :first, fridge: 0, doses: 1, exposure: 0)
      :send(doses) => :send(batch: n % 6, hops: 2, doses: doses)
      :arrive => :arrive(batch: 0, in_cool_box: false)
    })
  }

  steps.push(:upload(fridge: 0, count: 5))
  steps.push(:revise(product: 0, band: :chilled, allowance: 9, absolute: none))
  play(steps)
}

// Here the product has absolute limits from the start, and its fridge has to report every two
// minutes, so that readings fall on both sides of that limit around stays, releases and late logs.
type Errand =
  | measure(after: Pause, temperature: Temperature)
  | upload(count: Hops)
  | deliver
  | move(after: Pause, batch: Pick, doses: FewDoses)
  | release(Pick)
  | clear(Pick)
  | wait(Pause)

test "readings around short stays strike as in the model" (errands: [Errand; 24]) {
  set_time_limit(5m)
  var steps: List<Step> = [
    :revise(product: 0, band: :narrow, allowance: 9, absolute: :chilled),
    :set_fridge(fridge: 0, band: :chilled, max_gap: 0),
    :wait(1),
    :report(fridge: 0, temperature: :usual, is_fast: false),
  ]

  for errand in errands {
    steps.append(match errand {
      :measure(after, temperature) => [:measure(after: after, fridge: 0, temperature: temperature)]
      :upload(count) => [:upload(fridge: 0, count: count)]
      :deliver => [:deliver(product: 0, code: :first, fridge: 0, doses: 1, exposure: 0)]
      :move(after, batch, doses) => [
        :wait(after),
        :send(batch: batch, hops: 1 + doses % 2, doses: doses),
        :arrive(batch: 0, in_cool_box: false),
      ]
      :release(batch) => [:release(batch: batch, outside: 0)]
      :clear(batch) => [:clear(batch: batch, is_stale: false)]
      :wait(minutes) => [:wait(minutes)]
    })
  }

  play(steps + [:upload(fridge: 0, count: 5)])
}

// These keep to the first batch. It's sent off and cancelled again and again, and in between its
// fridge reports or doesn't, and a pharmacist decides on it or changes the limits.
type Meanwhile =
  | measure(after: Pause, temperature: Temperature)
  | report(after: Pause, temperature: Temperature, is_fast: Bool)
  | upload(count: Hops)
  | wait(Pause)
  | redirect(Hops)
  | release(outside: Pause)
  | recheck
  | clear
  | revise(is_wide: Bool)
  | set_max_gap(Pause)

test "cancelled trips agree with the model" (events: [Meanwhile; 40]) {
  set_time_limit(5m)
  narrow: Step = :revise(product: 0, band: :narrow, allowance: 9, absolute: :chilled)
  wide: Step = :revise(product: 0, band: :chilled, allowance: 9, absolute: :wide)
  var steps: List<Step> = [
    narrow,
    :set_fridge(fridge: 0, band: :chilled, max_gap: 0),
    :wait(1),
    :report(fridge: 0, temperature: :usual, is_fast: false),
  ]

  for round in events.chunks(10) {
    for n, event in round {
      if n == 3 { steps.push(:send(batch: 0, hops: 1, doses: 6)) }
      steps.append(match event {
        :measure(after, temperature) => [
          :measure(after: after, fridge: 0, temperature: temperature),
        ]
        :report(after, temperature, is_fast) => [
          :wait(after),
          :report(fridge: 0, temperature: temperature, is_fast: is_fast),
        ]
        :upload(count) => [:upload(fridge: 0, count: count)]
        :wait(minutes) => [:wait(1 + minutes)]
        :redirect(hops) => [:send(batch: 0, hops: hops, doses: 6)]
        :release(outside) => [:release(batch: 0, outside: outside)]
        :recheck => [:recheck(batch: 0, outside: 0)]
        :clear => [:clear(batch: 0, is_stale: false)]
        :revise(is_wide) => [if is_wide { wide } else { narrow }]
        :set_max_gap(pause) => [:set_fridge(fridge: 0, band: :chilled, max_gap: pause)]
      })
    }

    steps.push(:cancel(batch: 0))
  }

  play(steps)
}

// A clearance on the road seldom meets a silent fridge by chance, so this tries each way that it
// can. Batch 0 is delivered before that fridge's last reading, and batch 2 after it.
test "a cancellation undoes a clearance just as in the model" {
  set_time_limit(5m)
  batch: Pick = each(0, 2)
  heat: Step = :add_exposure(batch: batch, minutes: 0, temperature: :warm)
  send: Step = :send(batch: batch, hops: 1, doses: 6)
  var steps: List<Step> = [
    :revise(product: 0, band: :chilled, allowance: 9, absolute: :chilled),
    :wait(1),
    :report(fridge: 0, temperature: each(:usual, :cold), is_fast: false),
    :wait(each(1, 17)),
    :deliver(product: 0, code: :first, fridge: 0, doses: 6, exposure: 0),
    :wait(1),
  ]

  steps.append(each([send], [heat, send], [send, heat]))
  if each(false, true) { steps.push(:release(batch: batch, outside: 0)) }
  if each(false, true) { steps.push(:clear(batch: batch, is_stale: false)) }
  play(steps + [:cancel(batch: batch)])
}

// Each narrowing may catch a reading from before the transfer, one from after it, both or neither.
test "the ledger has the narrowings that the model has, around a cancellation" {
  set_time_limit(5m)
  var steps: List<Step> = [:revise(product: 0, band: :wide, allowance: 9, absolute: none)]
  for band in [Band.chilled, :narrow] {
    for temperature in [Temperature.usual, each(Temperature.usual, :low, :warm), :usual] {
      steps.append([:wait(1), :report(fridge: 0, temperature: temperature, is_fast: false)])
    }

    if each(false, true) {
      steps.push(:revise(product: 0, band: band, allowance: 9, absolute: none))
    }

    if band is :chilled { steps.push(:send(batch: 0, hops: 1, doses: 6)) }
  }

  if each(false, true) { steps.push(:recheck(batch: 0, outside: 0)) }
  play(steps + [:cancel(batch: 0)])
}

// These keep to the road, where trips are split and redirected for more than an hour or for less,
// while the fridge that the first began in reports or doesn't, and fridges are given new limits.
type Detour =
  | wait(Minutes)
  | report(after: Minutes, temperature: Temperature)
  | send(batch: Pick, hops: Hops, doses: FewDoses)
  | arrive(batch: Pick, in_cool_box: Bool)
  | set_fridge(fridge: FridgeNumber, band: Band)
  | restart

test "trips that end anywhere, however late, agree with the model" (detours: [Detour; 20]) {
  set_time_limit(5m)
  var steps: List<Step> = [:send(batch: 0, hops: 1, doses: 6)]
  for detour in detours {
    steps.append(match detour {
      :wait(minutes) => List.filled(3, :wait(minutes))
      :report(after, temperature) => [
        :wait(after),
        :report(fridge: 0, temperature: temperature, is_fast: false),
      ]
      :send(batch, hops, doses) => [:send(batch: batch, hops: hops, doses: doses)]
      :arrive(batch, in_cool_box) => [:arrive(batch: batch, in_cool_box: in_cool_box)]
      :set_fridge(fridge, band) => [:set_fridge(fridge: fridge, band: band, max_gap: 6)]
      :restart => [:restart]
    })
  }

  play(steps)
}
