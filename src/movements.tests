import tasks
import server/scenarios { move_clock }
import ./helpers { delivery, events_in, hire_team, is_refused, no_frost, open_clinic, with_server }

with scenarios

test "a delivery needs room, and goes in a silent fridge only if the nurse insists" {
  with_server(() => {
    team = hire_team()
    (product, fridge) = (team.add_product(1h), team.add_fridge(team.add_clinic(), capacity: 10))
    expect team.deliver(product, fridge, 6).text_at("error") == "unsuitable_fridge"

    insisting = delivery(product, fridge, 6)
      .put("even_if_unsuitable", true)
      .put("exposure_seconds", 90)
      .finish()
    expect team.admin.post("/deliveries", insisting).status() == 403
    batch = team.nurse.post("/deliveries", insisting)
    expect batch.json_at("holds") == `["fridge_silent"]` and batch.int_at("exposure_seconds") == 90

    expect team.nurse.post("/deliveries", insisting).text_at("error") == "no_room"
    expect team.nurse.get("/fridges/{fridge}/batches").int_at("items.size") == 1
    expect team.nurse.get("/fridges/{fridge}").int_at("room") == 4
    expect team.admin.put("/fridges/{fridge}", `{"name":"A","capacity":5}`).status() == 409
  })
}

test "a split takes its exposure along, and each part goes on by itself" {
  with_server(() => {
    clinic = open_clinic()
    (team, a, b) = (clinic.team, clinic.a, clinic.b)
    _ = a.report_after(5m, 12)
    sent = team.send(clinic.batch, a, b, 4)
    moved = sent.text_at("id")
    expect sent.json_at("holds") == `["in_transit"]` and sent.text_at("split_from") == clinic.batch
    expect team.room_in(a) == 94 and team.room_in(b) == 96

    move_clock(2m)
    expect team.receive(moved, a).status() == 409
    expect team.receive(moved, b).text_at("status") == "usable"
    expect team.receive(moved, b).status() == 409

    _ = a.report_after(3m, 12)
    expect b.report_after(0s, 5).int_at("stock.0.doses") == 4
    expect clinic.look_at(moved).int_at("exposure_seconds") == 420
    expect clinic.look_at(clinic.batch).int_at("exposure_seconds") == 600
    expect clinic.look_at(clinic.batch).int_at("doses") == 6
  })
}

test "a log that comes late reaches doses that were split off and moved" {
  with_server(() => {
    clinic = open_clinic(allowance: 15m)
    (team, a, b) = (clinic.team, clinic.a, clinic.b)
    _ = b.report_after(20m, 5)
    moved = team.send(clinic.batch, a, b, 4).text_at("id")
    expect team.receive(moved, b).json_at("holds") == `["gap"]`

    _ = a.report([(10m, 15), (0s, 15)])
    expect b.report([]).json_at("stock.0.holds") == `["over_exposed"]`
  })
}

test "a transfer that can't be made changes nothing" {
  with_server(() => {
    clinic = open_clinic()
    (team, a, b) = (clinic.team, clinic.a, clinic.b)
    expect team.send(clinic.batch, a, b, 11).text_at("error") == "too_few_doses"
    expect team.send(clinic.batch, a, b, 0).status() == 400
    expect team.send(clinic.batch, a, a, 1).text_at("error") == "same_fridge"
    expect team.send(clinic.batch, b, a, 1).text_at("error") == "not_there"
    _ = b.report_after(1m, 9)
    expect team.send(clinic.batch, a, b, 1).text_at("error") == "unsuitable_fridge"
    expect team.room_in(a) == 90 and team.room_in(b) == 100
  })
}

test "transfers that race for the last room don't overfill the fridge" {
  with_server(() => {
    clinic = open_clinic()
    (team, a, b) = (clinic.team, clinic.a, clinic.b)
    _ = team.deliver(clinic.product, b.id, 93)
    statuses =
      simulate(only: [], () => tasks.map_index(3, _ => team.send(clinic.batch, a, b, 3).status()))
    expect statuses.sorted() == [201, 201, 409]
    expect team.room_in(a) == 96 and team.room_in(b) == 1
  })
}

test "removing doses frees their room, and held ones can't be administered" {
  with_server(() => {
    clinic = open_clinic()
    (nurse, path) = (clinic.team.nurse, "/batches/{clinic.batch}")
    two_given = `{"doses":2,"reason":"administered"}`
    expect nurse.post("{path}/removals", two_given).int_at("doses_left") == 8

    left_out = nurse.post("{path}/exposure", `{"seconds":3601,"note":"Left on the counter"}`)
    expect left_out.json_at("holds") == `["over_exposed"]`
    expect nurse.post("{path}/removals", two_given).text_at("error") == "held"
    expect nurse.post("{path}/removals", `{"doses":9,"reason":"discarded"}`).status() == 409
    expect nurse.post("{path}/removals", `{"doses":8,"reason":"discarded"}`).int_at("doses_left")
      == 0
    expect clinic.look_at(clinic.batch).status() == 404 and clinic.team.room_in(clinic.a) == 100
  })
}

test "held doses can be removed for any other reason, and the ledger and the lot show it" {
  with_server(() => {
    clinic = open_clinic(allowance: 6h, absolute: no_frost)
    (nurse, path) = (clinic.team.nurse, "/batches/{clinic.batch}/removals")
    _ = clinic.report_mishap(21_601)
    expect is_refused(nurse.post(path, `{"doses":2,"reason":"administered"}`), "held")

    removals = [(2, "administered_in_error", 8), (1, "returned", 7), (1, "miscounted", 6)]
    for (doses, reason, left) in removals {
      form = json.object().put("doses", doses).put("reason", reason)
      expect nurse.post(path, form.finish()).int_at("doses_left") == left
    }

    ledger = clinic.ledger_of(clinic.batch)
    expect events_in(ledger) == "delivered exposure_reported removed removed removed"
    for n, (doses, reason, _) in removals {
      expect ledger.int_at("items.{n + 2}.doses") == doses
      expect ledger.text_at("items.{n + 2}.reason") == reason
    }

    lots = nurse.get("/lots")
    expect lots.int_at("items.0.delivered") == 10 and lots.int_at("items.0.removed") == 4
    expect lots.int_at("items.0.in_stock") == 6 and clinic.team.room_in(clinic.a) == 94
  })
}

test "a lot is found by its code, with all its batches" {
  with_server(() => {
    clinic = open_clinic()
    nurse = clinic.team.nurse
    _ = clinic.team.deliver(clinic.product, clinic.b.id, 5, code: "ab123")
    _ = clinic.team.send(clinic.batch, clinic.a, clinic.b, 4)
    _ = nurse.post("/batches/{clinic.batch}/removals", `{"doses":1,"reason":"administered"}`)

    expect nurse.get("/lots?code=AB12").int_at("items.size") == 0
    lots = nurse.get(each("/lots", "/lots?code=aB123"))
    expect lots.int_at("items.size") == 1
    expect lots.int_at("items.0.delivered") == 15 and lots.int_at("items.0.in_stock") == 14
    expect nurse.get("/lots/{lots.text_at("items.0.id")}/batches").int_at("items.size") == 3
  })
}
