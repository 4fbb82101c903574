// Steps for the tests that run the real server on a simulated network, disk and clock.
import json
import server/scenarios { Reply, TestClient, anonymous, as_user, move_clock }
import ./main
import ./units { Celsius }

pub fn with_server(scene: fn()) {
  scenarios.run(main.main, settings: ["ADMIN_NAME=admin", "ADMIN_PASSWORD=admin password"], scene)
}

pub fn is_refused(reply: Reply, code: Str) -> Bool {
  reply.status() == 409 and reply.text_at("error") == code
}

// ## Staff

pub fn logged_in(name: Str) -> TestClient {
  as_user(name)
    .with_login(anonymous().post("/login", "name={name}&password={name}+password", :form))
}

pub fn hire(admin: TestClient, name: Str, role: Str) -> TestClient {
  invited = admin.post("/staff", json.object().put("name", name).put("role", role).finish())
  joining = json.object().put("code", invited.text_at("code")).put("password", "{name} password")
  expect anonymous().post("/join", joining.finish()).status() == 204
  logged_in(name)
}

pub data Team { admin: TestClient, pharmacist: TestClient, nurse: TestClient }

pub fn hire_team(prefix: Str = "") -> Team {
  admin = logged_in("admin")
  Team {
    admin,
    pharmacist: hire(admin, "{prefix}pilar", "pharmacist"),
    nurse: hire(admin, "{prefix}nuria", "nurse"),
  }
}

// ## Products, fridges and deliveries

// The lowest and the highest temperature, in degrees.
pub type Degrees = (Int, Int)

// The absolute limits of a product that one frost ruins.
pub const no_frost: Degrees = (0, 25)

fn limits_form(limits: Degrees) -> json.Writer {
  json.object().put("min_celsius", limits.0).put("max_celsius", limits.1)
}

pub fn product_form(
  allowance: Duration,
  limits: Degrees = (2, 8),
  absolute: Degrees? = none,
  name: Str = "MMR",
) -> Text {
  var form = json.object().put("name", name).object("limits", limits_form(limits))
  if absolute is some(outer) { form = form.object("absolute_limits", limits_form(outer)) }
  form.put("allowed_outside_seconds", allowance.seconds()).finish()
}

pub fn Team.add_product(
  self,
  allowance: Duration,
  limits: Degrees = (2, 8),
  absolute: Degrees? = none,
) -> Text {
  @pharmacist.post("/products", product_form(allowance, limits, absolute)).text_at("id")
}

pub fn Team.add_clinic(self, latitude: Int = 41) -> Text {
  form = json.object().put("name", "Centro de salud").put("latitude", latitude).put("longitude", -3)
  @admin.post("/clinics", form.finish()).text_at("id")
}

pub fn Team.add_fridge(self, clinic: Str, capacity: Int = 100) -> Text {
  form = json.object().put("name", "Nevera").put("clinic", clinic).put("capacity", capacity)
  @admin.post("/fridges", form.finish()).text_at("id")
}

pub fn settings_form(
  low: Celsius,
  high: Celsius,
  max_gap: Int = 900,
  interval: Int = 300,
) -> json.Writer {
  json
    .object()
    .object("limits", json.object().put("min_celsius", low).put("max_celsius", high))
    .put("reading_interval_seconds", interval)
    .put("max_gap_seconds", max_gap)
}

pub fn delivery(product: Str, fridge: Str, doses: Int, code: Str = "AB123") -> json.Writer {
  json.object()
    .put("product", product)
    .put("lot_code", code)
    .put("fridge", fridge)
    .put("doses", doses)
}

pub fn Team.deliver(self, product: Str, fridge: Str, doses: Int, code: Str = "AB123") -> Reply {
  @nurse.post("/deliveries", delivery(product, fridge, doses, code).finish())
}

// ## Readings

// A fridge, as it calls the server.
pub data Device { id: Text, client: TestClient }

pub fn Team.connect(self, id: Str) -> Device { device_with(id, ask_for_key(@admin, id)) }

pub fn ask_for_key(admin: TestClient, fridge: Str) -> Reply {
  admin.post("/fridges/{fridge}/key", `{"password":"admin password"}`)
}

// `issued` is a reply that has the fridge's key.
pub fn device_with(id: Str, issued: Reply) -> Device {
  key = issued.text_at("key")
  Device { id, client: as_user("fridge {id}").with_header("authorization", "Bearer {key}") }
}

// The same fridge, sending an `Idempotency-Key` with each check-in.
pub fn Device.with_idempotency_key(self, key: Str) -> Device {
  Device { ..self, client: @client.with_header("idempotency-key", key) }
}

pub data Sample { at: Moment, celsius: Celsius }
pub Sample is json.Json

// Every test checks in through this.
pub fn Device.check_in(self, samples: [Sample]) -> Reply {
  @client.post("/check-in", json.object().put("readings", samples).finish())
}

// Each reading is how long ago it was taken, and its temperature.
pub fn Device.report(self, readings: [(Duration, Celsius)]) -> Reply {
  now = Clock.now()
  @check_in(readings.map(((age, celsius)) => Sample { at: now - age, celsius }))
}

pub fn Device.report_after(self, pause: Duration, celsius: Celsius) -> Reply {
  move_clock(pause)
  @report([(0s, celsius)])
}

// A reading for every five minutes of the last `length`, up to now.
pub fn steady(length: Duration, celsius: Celsius) -> List<(Duration, Celsius)> {
  List.filled_by(length.seconds() / 300, n => (5m * n, celsius))
}

// ## Transfers

pub fn transfer_order(batch: Str, from: Device, to: Device, doses: Int) -> Text {
  transfer_form(batch, from, to, doses).finish()
}

fn transfer_form(batch: Str, from: Device, to: Device, doses: Int) -> json.Writer {
  json.object().put("batch", batch).put("from", from.id).put("to", to.id).put("doses", doses)
}

pub fn Team.send(self, batch: Str, from: Device, to: Device, doses: Int) -> Reply {
  @nurse.post("/transfers", transfer_order(batch, from, to, doses))
}

pub fn Team.send_anyway(self, batch: Str, from: Device, to: Device, doses: Int) {
  form = transfer_form(batch, from, to, doses).put("even_if_unsuitable", true)
  expect @nurse.post("/transfers", form.finish()).status() == 201
}

pub fn Team.receive(self, batch: Str, at: Device, in_cool_box: Bool = false) -> Reply {
  arrival = json.object().put("fridge", at.id).put("in_cool_box", in_cool_box)
  @nurse.post("/batches/{batch}/arrival", arrival.finish())
}

pub const cancellation_form = `{"note":"The van didn't come"}`

pub fn Team.cancel(self, batch: Str) -> Reply {
  @nurse.post("/batches/{batch}/cancellation", cancellation_form)
}

pub fn Team.room_in(self, fridge: Device) -> Int {
  @nurse.get("/fridges/{fridge.id}").int_at("room")
}

// ## A clinic to start from

// Healthy fridges that take 100 doses each, of which `a` and `b` are the first two. `batch` is 10
// doses that were delivered to `a` at `opened`, just after every fridge read 5 degrees.
pub data OpenClinic {
  team: Team,
  id: Text,
  product: Text,
  fridges: List<Device>,
  a: Device,
  b: Device,
  batch: Text,
  opened: Moment,
}

// Its product is kept at 2 to 8 degrees, and `exposure` is what its doses come with.
pub fn open_clinic(
  allowance: Duration = 1h,
  absolute: Degrees? = none,
  exposure: Duration = 0s,
  fridge_count: Size = 2,
  prefix: Str = "",
) -> OpenClinic {
  team = hire_team(prefix)
  (id, product) = (team.add_clinic(), team.add_product(allowance, absolute: absolute))
  fridges = List.filled_by(fridge_count, _ => team.connect(team.add_fridge(id)))
  (a, b) = (fridges[0], fridges[1])

  // Start just after a whole second, so that the milliseconds that calls take never reach the next.
  opened = Clock.now().round_up(1s)
  move_clock(opened + 1ms - Clock.now())
  for fridge in fridges { expect fridge.report([(0s, 5)]).status() == 200 }

  var form = delivery(product, a.id, 10, "{prefix}AB123")
  if exposure > 0s { form = form.put("exposure_seconds", exposure.seconds()) }
  batch = team.nurse.post("/deliveries", form.finish()).text_at("id")
  OpenClinic { team, id, product, fridges, a, b, batch, opened }
}

// ## Letting time pass there

// Lets time pass, in which `b` stays healthy and `a` sends nothing.
pub fn OpenClinic.wait(self, length: Duration) {
  move_clock(length)
  expect @b.report(steady(length, 5)).status() == 200
}

// Goes to `time` after the clinic opened, with no readings.
pub fn OpenClinic.skip_to(self, time: Duration) { move_clock(@opened + time + 1ms - Clock.now()) }

// The same, but every fridge reads 5 degrees every five minutes.
pub fn OpenClinic.wait_until(self, time: Duration) {
  for n in (Clock.now() - @opened).seconds() / 300 + 1..=time.seconds() / 300 {
    @skip_to(5m * n)
    for fridge in @fridges { expect fridge.report([(0s, 5)]).status() == 200 }
  }

  @skip_to(time)
}

// The same, but `a` reads `celsius` at `time`.
pub fn OpenClinic.read_at(self, time: Duration, celsius: Celsius) {
  @wait_until(time - 1s)
  @skip_to(time)
  expect @a.report([(0s, celsius)]).status() == 200
  for fridge in @fridges[1..] { expect fridge.report([(0s, 5)]).status() == 200 }
}

// Has `a` alone read each of these in turn, five minutes apart.
pub fn OpenClinic.read_in_turn(self, temperatures: [Celsius]) {
  for celsius in temperatures {
    @skip_to(5m * ((Clock.now() - @opened).seconds() / 300 + 1))
    expect @a.report([(0s, celsius)]).status() == 200
  }
}

// ## What its nurse does

// Delivers another 10 doses to `a`, whatever state it's in.
pub fn OpenClinic.deliver_anyway(self) -> Reply {
  form = delivery(@product, @a.id, 10).put("even_if_unsuitable", true)
  @team.nurse.post("/deliveries", form.finish())
}

// Sends doses of the first batch to `b` a minute after it was delivered, and returns their id.
pub fn OpenClinic.send_off(self, doses: Int) -> Text {
  @wait_until(1m)
  @team.send(@batch, @a, @b, doses).text_at("id")
}

// Takes doses of the first batch from `a` to `b` in no time, and shows them as they arrive.
pub fn OpenClinic.move(self, doses: Int) -> Reply {
  @team.receive(@team.send(@batch, @a, @b, doses).text_at("id"), @b)
}

// Reports exposure of the first batch that no fridge saw.
pub fn OpenClinic.report_mishap(self, seconds: Int, celsius: Int? = none) -> Reply {
  form = json.object().put("seconds", seconds).put("celsius", celsius).put("note", "Found so")
  @team.nurse.post("/batches/{@batch}/exposure", form.finish())
}

// ## What its pharmacist does

pub fn OpenClinic.revise(self, form: Str) {
  expect @team.pharmacist.put("/products/{@product}", form).status() == 200
}

pub fn OpenClinic.set_fridge(self, fridge: Device, take form: json.Writer) -> Reply {
  @team.pharmacist.put("/fridges/{fridge.id}/settings", form.finish())
}

// Releases the gap that's in `seen`, which is a reply that shows a batch.
pub fn release_form(seen: Reply, outside: Duration? = none) -> Text {
  seconds = json.encode(outside?.seconds())
  `{"note":"Checked the backup logger","gap":`
    + seen.json_at("gap")
    + `,"outside_seconds":`
    + seconds
    + `}`
}

pub fn OpenClinic.recheck(self, batch: Str, seconds: Int) -> Reply {
  form = json.object().put("outside_seconds", seconds).put("note", "Read the log")
  @team.pharmacist.post("/batches/{batch}/recheck", form.finish())
}

// `extremes` is JSON, as a batch shows them.
pub fn clearance_form(extremes: Str) -> Text {
  `{"note":"The maker vouches for it","extremes":` + extremes + `}`
}

// Clears the extremes that are given, or else those that the batch shows now.
pub fn OpenClinic.clear(self, batch: Str, extremes: Text? = none) -> Reply {
  form = clearance_form(extremes else @extremes_of(batch))
  @team.pharmacist.post("/batches/{batch}/clearance", form)
}

// ## What its staff see

// The `holds` of a batch that has no other.
pub const struck = `["extreme_temperature"]`

// The `extremes` of a batch that one reading of -3 degrees has struck.
pub const one_frost = `{"coldest_celsius":-3.00,"warmest_celsius":-3.00,"readings":1}`

pub fn OpenClinic.look_at(self, batch: Str) -> Reply { @team.nurse.get("/batches/{batch}") }

pub fn OpenClinic.extremes_of(self, batch: Str) -> Text { @look_at(batch).json_at("extremes") }

// The batch's `exposure_seconds` and `provisional_seconds`.
pub fn warm_seconds(batch: Reply) -> (Int, Int) {
  (batch.int_at("exposure_seconds"), batch.int_at("provisional_seconds"))
}

pub fn OpenClinic.ledger_of(self, batch: Str) -> Reply {
  @team.nurse.get("/batches/{batch}/ledger")
}

// The kinds of the entries in a page of the ledger.
pub fn events_in(reply: Reply) -> Text {
  List.filled_by(reply.int_at("items.size"), i => reply.text_at("items.{i}.event")).join(" ")
}

pub fn OpenClinic.rooms(self) -> List<Int> { @fridges.map(fridge => @team.room_in(fridge)) }
