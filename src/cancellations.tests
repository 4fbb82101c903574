// Transfers that never set off.
import json
import tasks
import server/scenarios { Reply, move_clock, power_loss, start }
import ./helpers {
  Device, Team, cancellation_form, clearance_form, delivery, events_in, no_frost, hire_team,
  product_form, release_form, settings_form, steady, transfer_order, with_server,
}
import ./units { Celsius }

with scenarios

// Three fridges that take 100 doses each. `batch` is 10 doses that were delivered to `a` at
// `opened`.
data Ward {
  team: Team,
  product: Text,
  a: Device,
  b: Device,
  c: Device,
  batch: Text,
  opened: Moment,
}

// Its doses come with a minute of exposure, and have no absolute limits.
fn open_ward() -> Ward { open_ward_with(product_form(6h), exposure: 1m) }

// Its doses come with none, and have absolute limits of 0 to 25 degrees.
fn open_frail_ward() -> Ward {
  open_ward_with(product_form(6h, absolute: no_frost), exposure: 0s)
}

fn open_ward_with(new_product: Str, exposure: Duration) -> Ward {
  team = hire_team()
  clinic = team.add_clinic()
  product = team.pharmacist.post("/products", new_product).text_at("id")
  [a, b, c] = List.filled_by(3, _ => team.connect(team.add_fridge(clinic))) else panic("it has 3")
  opened = Clock.now().round_up(1m)
  move_clock(opened + 1ms - Clock.now())
  for fridge in [a, b, c] { expect fridge.report([(0s, 5)]).status() == 200 }
  form = delivery(product, a.id, 10).put("exposure_seconds", exposure.seconds())
  batch = team.nurse.post("/deliveries", form.finish()).text_at("id")
  Ward { team, product, a, b, c, batch, opened }
}

fn Ward.skip_to(self, time: Duration) { move_clock(@opened + time + 1ms - Clock.now()) }

// Lets time pass, in which every fridge reads 5 degrees every five minutes.
fn Ward.wait_until(self, time: Duration) {
  for n in (Clock.now() - @opened).seconds() / 300 + 1..=time.seconds() / 300 {
    @skip_to(5m * n)
    for fridge in [@a, @b, @c] { expect fridge.report([(0s, 5)]).status() == 200 }
  }

  @skip_to(time)
}

// The same, but `a` reads `celsius` at `time`.
fn Ward.read_at(self, time: Duration, celsius: Celsius) {
  @wait_until(time - 1s)
  @skip_to(time)
  expect @a.report([(0s, celsius)]).status() == 200
  for fridge in [@b, @c] { expect fridge.report([(0s, 5)]).status() == 200 }
}

// Sends doses to `b` a minute after they were delivered.
fn Ward.send(self, doses: Int) -> Text {
  @wait_until(1m)
  @team.send(@batch, @a, @b, doses).text_at("id")
}

fn Ward.look_at(self, batch: Str) -> Reply { @team.nurse.get("/batches/{batch}") }

fn Ward.ledger_of(self, batch: Str) -> Reply { @team.nurse.get("/batches/{batch}/ledger") }

fn Ward.rooms(self) -> List<Int> { [@a, @b, @c].map(fridge => @team.room_in(fridge)) }

fn Ward.revise(self, form: Str) {
  expect @team.pharmacist.put("/products/{@product}", form).status() == 200
}

// Has `a` read each of these in turn, five minutes apart.
fn Ward.read(self, temperatures: [Celsius]) {
  for celsius in temperatures {
    @skip_to(5m * ((Clock.now() - @opened).seconds() / 300 + 1))
    expect @a.report([(0s, celsius)]).status() == 200
  }
}

fn is_refused(reply: Reply, code: Str) -> Bool {
  reply.status() == 409 and reply.text_at("error") == code
}

test "a cancelled batch is back in its fridge, and isn't charged for a trip" {
  with_server(() => {
    ward = open_ward()
    _ = ward.send(10)
    ward.wait_until(21m)
    back = ward.team.cancel(ward.batch)
    expect back.status() == 200 and back.text_at("id") == ward.batch and back.int_at("doses") == 10
    expect back.text_at("fridge") == ward.a.id
    expect back.json_at("holds") == "[]" and back.json_at("gap") == "null"
    expect back.int_at("exposure_seconds") == 60 and back.int_at("tolerance_left_seconds") == 21_540

    if each(false, true) {
      power_loss()
      start([])
    }

    expect ward.look_at(ward.batch).body == back.body and ward.rooms() == [90, 100, 100]
    ward.skip_to(25m)
    flags = ward.a.report([(0s, 5)])
    expect flags.text_at("stock.0.batch") == ward.batch
    expect flags.text_at("stock.0.status") == "usable"
    expect ward.b.report([(0s, 5)]).json_at("stock") == "[]"

    ledger = ward.ledger_of(ward.batch)
    expect events_in(ledger) == "delivered sent transfer_cancelled"
    expect ledger.text_at("items.2.by") == ledger.text_at("items.1.by")
    expect ledger.text_at("items.2.note") == "The van didn't come"
    expect ledger.text_at("items.2.fridge") == ward.a.id
  })
}

test "a batch that the transfer split off stays a batch of its own" {
  with_server(() => {
    ward = open_ward()
    (team, part) = (ward.team, ward.send(4))
    ward.wait_until(3m)
    expect team.pharmacist.post("/batches/{part}/cancellation", cancellation_form).status() == 200

    stock = team.nurse.get("/fridges/{ward.a.id}/batches")
    expect stock.int_at("items.size") == 2
    for n, (id, doses) in [(ward.batch, 6), (part, 4)] {
      expect stock.text_at("items.{n}.id") == id and stock.int_at("items.{n}.doses") == doses
      expect stock.text_at("items.{n}.status") == "usable"
      expect stock.int_at("items.{n}.exposure_seconds") == 60
    }

    expect is_refused(team.receive(part, ward.b), "not_in_transit")
    expect is_refused(team.cancel(part), "not_in_transit")
    expect is_refused(team.cancel(ward.batch), "not_in_transit")
  })
}

test "a redirection changes neither where a trip began nor when its hour ends" {
  with_server(() => {
    ward = open_ward()
    (team, batch) = (ward.team, ward.send(10))
    ward.wait_until(30m)
    part = team.send(batch, ward.b, ward.c, 3).text_at("id")
    ward.wait_until(61m)
    back = team.cancel(part)
    expect back.text_at("fridge") == ward.a.id and back.int_at("exposure_seconds") == 60

    ward.wait_until(61m + 1s)
    expect is_refused(team.cancel(batch), "too_late")
    expect team.receive(batch, ward.b).int_at("exposure_seconds") == 3_661
    expect ward.rooms() == [97, 93, 100]
  })
}

test "a later trip is charged, and can't be cancelled once it has arrived" {
  with_server(() => {
    ward = open_ward()
    (team, batch) = (ward.team, ward.send(10))
    ward.wait_until(11m)
    expect team.cancel(batch).status() == 200
    ward.wait_until(20m)
    expect team.send(batch, ward.a, ward.b, 10).status() == 201
    ward.wait_until(30m)
    expect team.receive(batch, ward.b).int_at("exposure_seconds") == 660
    ward.wait_until(31m)
    expect is_refused(team.cancel(batch), "not_in_transit")
  })
}

test "what was reported or decided on the road outlasts a cancellation" {
  with_server(() => {
    ward = open_ward()
    (team, batch) = (ward.team, ward.send(10))
    ward.wait_until(2m)
    _ = team.nurse.post("/batches/{batch}/exposure", `{"seconds":30,"note":"Left out"}`)
    _ = team.pharmacist.post("/batches/{batch}/rejection", `{"note":"Recalled"}`)
    ward.wait_until(3m)
    back = team.cancel(batch)
    expect back.text_at("fridge") == ward.a.id and back.int_at("exposure_seconds") == 90
    expect back.json_at("holds") == `["rejected"]`
  })
}

test "a cancellation needs a clinician, a note and a batch" {
  with_server(() => {
    ward = open_ward()
    (team, path) = (ward.team, "/batches/{ward.send(10)}/cancellation")
    expect team.admin.post(path, cancellation_form).status() == 403
    expect team.nurse.post(path, each(`{}`, `{"note":" "}`)).status() == 400
    expect team.cancel("unknown").status() == 404

    batch = ward.look_at(ward.batch)
    expect batch.json_at("holds") == `["in_transit"]` and batch.text_at("fridge") == ward.b.id
    expect ward.rooms() == [100, 90, 100]
  })
}

test "a cancellation doesn't overfill a fridge whose room has been taken" {
  with_server(() => {
    ward = open_ward()
    (team, batch) = (ward.team, ward.send(10))
    other = team.deliver(ward.product, ward.a.id, 91).text_at("id")
    expect is_refused(team.cancel(batch), "no_room")
    expect ward.rooms() == [9, 90, 100] and events_in(ward.ledger_of(batch)) == "delivered sent"

    _ = team.nurse.post("/batches/{other}/removals", `{"doses":1,"reason":"administered"}`)
    if each(false, true) { expect team.send(batch, ward.b, ward.a, 10).status() == 201 }
    expect team.cancel(batch).status() == 200 and ward.rooms() == [0, 100, 100]
  })
}

test "of an arrival and two cancellations that race, just one ends the trip" {
  with_server(() => {
    ward = open_ward()
    (team, batch) = (ward.team, ward.send(10))
    statuses = simulate(only: [], () => tasks.map_index(3, n => {
      if n == 0 { team.receive(batch, ward.b).status() } else { team.cancel(batch).status() }
    }))

    expect statuses.sorted() == [200, 409, 409]
    expect ward.rooms() == if statuses[0] == 200 { [100, 90, 100] } else { [90, 100, 100] }
  })
}

test "a fridge that was warm or silent since the transfer counts as for doses that stayed" {
  with_server(() => {
    ward = open_ward()
    part = ward.send(4)
    ward.skip_to(50m)
    (log, exposure, holds): (List<(Duration, Celsius)>, Int, Str) = each(
      (steady(50m, 12), 3_060, "[]"),
      ([(45m, 5), (40m, 12), (35m, 5), (0s, 5)], 660, `["gap"]`),
      ([(0s, 5)], 60, `["gap"]`),
      ([], 60, `["fridge_silent"]`),
    )
    expect ward.a.report(log).status() == 200

    (back, stayed) = (ward.team.cancel(part), ward.look_at(ward.batch))
    expect back.int_at("exposure_seconds") == exposure and back.json_at("holds") == holds
    for field in ["gap", "provisional_seconds", "tolerance_left_seconds"] {
      expect back.json_at(field) == stayed.json_at(field)
    }
  })
}

const struck = `["extreme_temperature"]`

fn Ward.clear(self, batch: Str) -> Reply {
  form = clearance_form(@look_at(batch).json_at("extremes"))
  @team.pharmacist.post("/batches/{batch}/clearance", form)
}

test "a frost since the transfer strikes doses that never left, and not those that arrive" {
  with_server(() => {
    ward = open_ward()
    ward.revise(product_form(72h, absolute: no_frost))
    (team, part) = (ward.team, ward.send(4))
    gone = team.send(ward.batch, ward.a, ward.b, 1).text_at("id")
    ward.read([5, -3, -4, 5])
    ward.wait_until(25m)
    expect ward.look_at(part).json_at("holds") == `["in_transit"]`
    expect team.receive(gone, ward.b).json_at("holds") == "[]"

    // Wider limits don't take back a strike.
    if each(false, true) { ward.revise(product_form(72h, absolute: (-10, 25))) }
    back = team.cancel(part)
    expect back.json_at("holds") == struck and back.int_at("extremes.readings") == 2
    expect back.json_at("extremes") == ward.look_at(ward.batch).json_at("extremes")
    expect events_in(ward.ledger_of(part)) == "sent transfer_cancelled extreme_temperature"
  })
}

test "the reading just after a cancelled transfer strikes once" {
  with_server(() => {
    ward = open_ward()
    ward.revise(product_form(72h, absolute: no_frost))
    (batch, is_cancelled_first) = (ward.send(10), each(false, true))
    if is_cancelled_first { expect ward.team.cancel(batch).status() == 200 }
    ward.read([-3])
    if not is_cancelled_first { expect ward.team.cancel(batch).status() == 200 }
    expect ward.look_at(batch).int_at("extremes.readings") == 1
  })
}

test "a clearance on the road stands, unless the fridge froze again or is still frozen" {
  with_server(() => {
    ward = open_ward()
    ward.revise(product_form(72h, absolute: no_frost))
    (log, holds): (List<Celsius>, Str) =
      each(([-3, 5], "[]"), ([-3], struck), ([-3, -3, 5], struck))
    (team, batch) = (ward.team, ward.send(10))
    ward.read(log)
    expect ward.clear(batch).status() == 200
    expect team.cancel(batch).json_at("holds") == holds
  })
}

const one_frost = `{"coldest_celsius":-3.00,"warmest_celsius":-3.00,"readings":1}`

test "a release on the road doesn't let a clearance stand in a frozen fridge" {
  with_server(() => {
    ward = open_frail_ward()
    (team, batch) = (ward.team, ward.batch)
    ward.read([-3])
    ward.skip_to(30m)
    expect ward.b.report(steady(30m, 5)).status() == 200
    expect is_refused(ward.clear(batch), "still_extreme")
    expect team.send(batch, ward.a, ward.b, 10).status() == 201

    ward.skip_to(31m)
    cleared = ward.clear(batch)
    expect cleared.int_at("gap.seconds") == 600
    expect team.pharmacist.post("/batches/{batch}/release", release_form(cleared)).status() == 200

    ward.skip_to(32m)
    back = team.cancel(batch)
    expect back.json_at("holds") == `["fridge_silent","extreme_temperature"]`
    expect back.json_at("extremes") == one_frost
    expect team.nurse.get("/extremes").text_at("items.0.id") == batch

    ward.skip_to(35m)
    expect ward.a.report(steady(30m, 5)).json_at("stock.0.holds") == struck
  })
}

test "a frost that's too old to strike undoes a clearance on the road, and does nothing else" {
  with_server(() => {
    ward = open_frail_ward()
    ward.read([-3])
    ward.skip_to(30m)
    expect ward.b.report(steady(30m, 5)).status() == 200
    form = delivery(ward.product, ward.a.id, 10).put("even_if_unsuitable", true)
    (team, batch) = (ward.team, ward.team.nurse.post("/deliveries", form.finish()).text_at("id"))
    (heated, heat) = ("/batches/{batch}/exposure", `{"seconds":0,"celsius":30,"note":"In the sun"}`)

    when_heated = each("never", "before", "on the road")
    if when_heated == "before" { expect team.nurse.post(heated, heat).status() == 200 }
    expect team.send(batch, ward.a, ward.b, 10).status() == 201
    if when_heated == "on the road" { expect team.nurse.post(heated, heat).status() == 200 }
    if when_heated != "never" { expect ward.clear(batch).status() == 200 }
    expect team.cancel(batch).json_at("extremes")
      == if when_heated == "never" { "null" } else { one_frost }
  })
}

test "a cancellation doesn't strike doses that were never struck or cleared" {
  with_server(() => {
    ward = open_frail_ward()
    ward.skip_to(2h)
    expect ward.b.report([(0s, 5)]).status() == 200
    form = delivery(ward.product, ward.a.id, 10).put("even_if_unsuitable", true)
    (team, batch) = (ward.team, ward.team.nurse.post("/deliveries", form.finish()).text_at("id"))
    part = team.send(batch, ward.a, ward.b, 4).text_at("id")
    expect ward.a.report([(5_000s, -3), (100s, 20)]).status() == 200
    ward.revise(product_form(72h, absolute: (0, 15)))
    for shown in [team.cancel(part), ward.look_at(batch)] {
      expect shown.json_at("holds") == `["limits_narrowed"]`
    }
  })
}

test "narrowed limits hold a cancelled batch for what its fridge read meanwhile" {
  with_server(() => {
    ward = open_ward()
    (team, part) = (ward.team, ward.send(4))
    gone = team.send(ward.batch, ward.a, ward.b, 1).text_at("id")
    ward.read([5, 7, 5])
    is_cancelled_first = each(false, true)
    if is_cancelled_first { expect team.cancel(part).json_at("holds") == "[]" }
    ward.revise(product_form(6h, limits: (2, 6)))
    if not is_cancelled_first {
      expect ward.look_at(part).json_at("holds") == `["in_transit"]`
      expect team.cancel(part).status() == 200
    }

    expect ward.look_at(part).json_at("holds") == `["limits_narrowed"]`
    expect events_in(ward.ledger_of(part)) == "sent transfer_cancelled limits_narrowed"
    expect team.receive(gone, ward.b).json_at("holds") == "[]"
  })
}

test "a cancellation enters later narrowings once, even if the batch is already held" {
  with_server(() => {
    ward = open_frail_ward()
    ward.read_at(5m, 7.5)
    ward.wait_until(11m)
    ward.revise(product_form(6h, limits: (2, 7)))
    ward.wait_until(12m)
    order =
      transfer_order(ward.batch, ward.a, ward.b, 10).replace("}", `,"even_if_unsuitable":true}`)
    expect ward.team.nurse.post("/transfers", order).status() == 201
    ward.read_at(20m, 2.5)
    ward.wait_until(26m)
    narrowings = each(0, 1, 2)
    for n in 0..narrowings { ward.revise(product_form(6h, limits: (3 + n, 7))) }
    ward.wait_until(27m)
    expect ward.team.cancel(ward.batch).json_at("holds") == `["limits_narrowed"]`
    expect events_in(ward.ledger_of(ward.batch))
      == "delivered limits_narrowed sent transfer_cancelled"
        + if narrowings > 0 { " limits_narrowed" } else { "" }
  })
}

test "a recheck on the road stands, unless the fridge had more readings beyond the limits" {
  with_server(() => {
    ward = open_ward()
    (log, holds): (List<Celsius>, Str) = each(([7, 5], "[]"), ([7, 7], `["limits_narrowed"]`))
    (team, batch) = (ward.team, ward.send(10))
    ward.read(log)
    ward.revise(product_form(6h, limits: (2, 6)))
    form = `{"outside_seconds":0,"note":"Read the log"}`
    expect team.pharmacist.post("/batches/{batch}/recheck", form).status() == 200
    expect team.cancel(batch).json_at("holds") == holds
  })
}

test "doses that are put back after the hour are held for a gap, and not struck" {
  with_server(() => {
    ward = open_frail_ward()
    (team, part) = (ward.team, ward.send(4))
    ward.read_at(30m, -5)
    ward.wait_until(80m)
    if each(false, true) {
      power_loss()
      start([])
    }

    ward.wait_until(91m)
    expect is_refused(team.cancel(part), "too_late")
    expect team.send(part, ward.b, ward.a, 4).status() == 201
    back = team.receive(part, ward.a)
    expect back.json_at("holds") == `["gap"]` and back.int_at("gap.seconds") == 5_400
    expect back.json_at("gap.from") == json.encode(ward.opened + 1m)
    expect back.json_at("gap.until") == json.encode(ward.opened + 91m)
    expect back.int_at("exposure_seconds") == 0 and back.int_at("tolerance_left_seconds") == 16_200
    expect back.json_at("extremes") == "null"

    stayed = ward.look_at(ward.batch)
    expect stayed.int_at("exposure_seconds") == 600 and stayed.json_at("holds") == struck
  })
}

test "only a trip that arrives where it began is a gap, however it was split" {
  with_server(() => {
    ward = open_frail_ward()
    (team, batch) = (ward.team, ward.send(10))
    ward.wait_until(5m)
    part = team.send(batch, ward.b, ward.a, 3).text_at("id")
    expect team.send(batch, ward.b, ward.c, 7).status() == 201
    ward.wait_until(11m)
    (back, away) = (team.receive(part, ward.a), team.receive(batch, ward.c))
    expect back.json_at("holds") == `["gap"]` and back.int_at("gap.seconds") == 600
    released = team.pharmacist.post("/batches/{part}/release", release_form(back))
    for shown in [released, away] {
      expect shown.text_at("status") == "usable" and shown.int_at("exposure_seconds") == 600
    }

    ward.wait_until(20m)
    expect team.send(batch, ward.c, ward.a, 7).status() == 201
    ward.wait_until(30m)
    returned = team.receive(batch, ward.a)
    expect returned.text_at("status") == "usable" and returned.int_at("exposure_seconds") == 1_200
  })
}

fn Ward.set_a(self, take form: json.Writer) -> Reply {
  @team.pharmacist.put("/fridges/{@a.id}/settings", form.finish())
}

test "a fridge's limits have to suit the doses that were sent from it, for the hour" {
  with_server(() => {
    ward = open_frail_ward()
    batch = ward.send(10)
    ward.wait_until(2m)
    expect is_refused(ward.set_a(settings_form(-25, -15)), "unsuitable_fridge")
    expect is_refused(ward.set_a(settings_form(0, 15)), "unsuitable_fridge")
    ward.wait_until(3m)
    expect ward.set_a(settings_form(3, 7)).status() == 200
    ward.wait_until(30m)
    expect ward.team.send(batch, ward.b, ward.c, 10).status() == 201
    ward.wait_until(61m)
    expect is_refused(ward.set_a(settings_form(-25, -15)), "unsuitable_fridge")
    ward.wait_until(61m + 1s)
    expect ward.set_a(settings_form(-25, -15)).status() == 200
  })
}

test "sent doses don't bar a fridge's limits if a pharmacist insists, or once they arrive" {
  with_server(() => {
    ward = open_frail_ward()
    batch = ward.send(10)
    ward.wait_until(2m)
    if each(false, true) {
      expect ward.set_a(settings_form(0, 15).put("even_if_unsuitable", true)).status() == 200
      ward.wait_until(3m)
      expect ward.team.cancel(batch).status() == 200
    } else {
      expect ward.team.receive(batch, ward.b).status() == 200
      ward.wait_until(3m)
      expect ward.set_a(settings_form(0, 15)).status() == 200
    }
  })
}
