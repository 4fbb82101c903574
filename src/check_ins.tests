import server/scenarios { move_clock, set_disk_fault }
import ./helpers {
  Sample, ask_for_key, device_with, is_refused, no_frost, open_clinic, release_form, settings_form,
  steady, warm_seconds, with_server,
}

with scenarios

test "a fridge is told its settings, and which stock is usable" {
  with_server(() => {
    clinic = open_clinic(allowance: 20m)
    reply = clinic.a.report_after(5m, 5)
    expect reply.int_at("settings.reading_interval_seconds") == 300
    expect reply.text_at("stock.0.batch") == clinic.batch and reply.int_at("stock.0.doses") == 10
    expect reply.text_at("stock.0.status") == "usable"
    expect reply.text_at("stock.0.usable_until") == "{to_second(Clock.now()) + 15m}"
    expect clinic.b.report_after(0s, 5).int_at("stock.size") == 0

    warm = clinic.a.report_after(15m, 12)
    expect warm.text_at("stock.0.usable_until") == "{to_second(Clock.now()) + 5m}"
    _ = clinic.a.report_after(10m, 5)
    cooled = clinic.a.report_after(10m, 5)
    expect cooled.text_at("stock.0.status") == "held"
    expect cooled.json_at("stock.0.holds") == `["over_exposed"]`
    expect cooled.json_at("stock.0.usable_until") == "null"
    expect clinic.look_at(clinic.batch).int_at("exposure_seconds") == 1500
  })
}

test "each product is judged by its own limits" {
  with_server(() => {
    clinic = open_clinic()
    hardy = clinic.team.add_product(1h, limits: (2, 25))
    batch = clinic.team.deliver(hardy, clinic.a.id, 5, "CD456").text_at("id")
    _ = clinic.a.report_after(10m, 20)
    expect clinic.look_at(batch).int_at("exposure_seconds") == 0
    expect clinic.look_at(clinic.batch).int_at("exposure_seconds") == 600
  })
}

test "a whole log lifts a silent fridge's hold, and one with a hole doesn't" {
  with_server(() => {
    clinic = open_clinic()
    move_clock(30m)
    expect clinic.look_at(clinic.batch).json_at("holds") == `["fridge_silent"]`
    expect clinic.team.nurse.get("/fridges/{clinic.a.id}").text_at("health") == "silent"
    expect clinic.a.report([]).text_at("stock.0.status") == "held"
    expect clinic.a.report([(15m, 5), (0s, 5)]).text_at("stock.0.status") == "usable"

    _ = clinic.a.report_after(16m, 5)
    expect clinic.a.report_after(5m, 5).json_at("stock.0.holds") == `["gap"]`
  })
}

test "a fridge that obeys a longer interval before it sends a new reading gets a gap" {
  with_server(() => {
    clinic = open_clinic(allowance: 6h, absolute: no_frost)
    clinic.skip_to(1m)
    slower = settings_form(2, 8, max_gap: 3_600, interval: 1_800)
    expect clinic.set_fridge(clinic.a, slower).status() == 200
    expect clinic.a.report([]).json_at("settings") == slower.finish()
    clinic.skip_to(20m)
    expect clinic.look_at(clinic.batch).json_at("holds") == `["fridge_silent"]`

    for time in [30m, 60m] {
      clinic.skip_to(time)
      expect clinic.a.report([(0s, 5)]).status() == 200
      batch = clinic.look_at(clinic.batch)
      expect batch.json_at("holds") == `["gap"]` and batch.int_at("gap.seconds") == 1_800
    }
  })
}

test "a warm reading counts until the next is due, though silence and a hole follow" {
  with_server(() => {
    clinic = open_clinic(allowance: 10m)
    start = to_second(Clock.now())
    _ = clinic.a.report_after(5m, 20)
    clinic.wait(16m)
    silent = clinic.look_at(clinic.batch)
    expect warm_seconds(silent) == (300, 900)
    expect silent.int_at("tolerance_left_seconds") == -660
    expect silent.json_at("holds") == `["over_exposed","fridge_silent"]`
    expect clinic.team.nurse.get("/transfer-plan").text_at("unplaced.0.reason") == "over_exposed"

    _ = clinic.a.report_after(44m, 5)
    back = clinic.look_at(clinic.batch)
    expect warm_seconds(back) == (1200, 0)
    expect back.json_at("gap")
      == json.encode(batches.GapView { from: start + 20m, until: start + 65m, seconds: 2700 })

    released =
      clinic.team.pharmacist.post("/batches/{clinic.batch}/release", release_form(back, 0s))
    expect released.json_at("holds") == `["over_exposed"]`
  })
}

test "a whole log can show that a warm fridge had cooled before it went silent" {
  with_server(() => {
    clinic = open_clinic(allowance: 10m)
    _ = clinic.a.report_after(5m, 20)
    clinic.wait(1h)
    expect clinic.a.report(steady(1h, 5)).text_at("stock.0.status") == "usable"
    back = clinic.look_at(clinic.batch)
    expect warm_seconds(back) == (600, 0) and back.json_at("gap") == "null"
  })
}

test "readings may be unsorted or repeated, and each is counted once" {
  with_server(() => {
    clinic = open_clinic()
    move_clock(15m)
    for _ in 0..2 {
      expect clinic.a.report([(0s, 5), (10m, 12), (5m, 5), (10m, 12)]).status() == 200
    }

    expect clinic.look_at(clinic.batch).int_at("exposure_seconds") == 600

    path = "/fridges/{clinic.a.id}/readings"
    expect clinic.team.nurse.get(path).int_at("items.size") == 4
    now = to_second(Clock.now())
    some_of_them = clinic.team.nurse.get("{path}?since={now - 10m}&until={now - 5m}")
    expect some_of_them.int_at("items.size") == 2
    expect some_of_them.json_at("items.0.celsius") == "12.00"
  })
}

test "a fridge that retries a check-in hears of a rejection that came in between" {
  with_server(() => {
    clinic = open_clinic()
    move_clock(5m)
    fridge = clinic.a.with_idempotency_key("first try")
    readings = [Sample { at: Clock.now(), celsius: 5 }]
    expect fridge.check_in(readings).text_at("stock.0.status") == "usable"

    _ = clinic.team.pharmacist.post("/batches/{clinic.batch}/rejection", `{"note":"Recalled"}`)
    expect fridge.check_in(readings).text_at("stock.0.status") == "held"
  })
}

test "a check-in that rewrites the past or foretells the future saves nothing" {
  with_server(() => {
    clinic = open_clinic()
    _ = clinic.a.report_after(10m, 12)
    move_clock(5m)
    expect clinic.a.report([(5m, 5), (0s, 5)]).text_at("error") == "out_of_order"
    expect clinic.a.report([(7m, 12), (0s, 5)]).text_at("error") == "out_of_order"
    expect clinic.a.report([(0s, 5), (-61s, 5)]).text_at("error") == "future_reading"
    expect clinic.a.report([]).text_at("last_reading_at") == "{to_second(Clock.now()) - 5m}"
    expect clinic.a.report([(-60s, 5)]).text_at("stock.0.status") == "usable"
  })
}

test "two readings in one second have to agree" {
  with_server(() => {
    clinic = open_clinic()
    move_clock(5m)
    expect clinic.a.report([(800ms, 7), (200ms, 9)]).text_at("error") == "out_of_order"
    expect clinic.a.report([(800ms, 7), (200ms, 7)]).status() == 200
  })
}

test "a fridge can still ask about its stock when its readings can't be saved" {
  with_server(() => {
    clinic = open_clinic()
    _ = clinic.team.pharmacist.post("/batches/{clinic.batch}/rejection", `{"note":"Recalled"}`)
    set_disk_fault(:full)
    expect clinic.a.report_after(5m, 5).status() == 507

    reply = clinic.a.report([])
    expect reply.status() == 200
    expect reply.json_at("stock.0.holds") == `["rejected"]`
    expect reply.text_at("last_reading_at") == "{to_second(Clock.now()) - 5m}"
  })
}

test "a fridge's key only checks in, and a new one ends the old" {
  with_server(() => {
    clinic = open_clinic()
    expect clinic.a.client.get("/fridges").status() == 401
    expect clinic.team.nurse.post("/check-in", `{"readings":[]}`).status() == 401
    expect clinic.team.pharmacist.post("/fridges/{clinic.a.id}/key", "").status() == 403

    renewed = clinic.team.connect(clinic.a.id)
    expect clinic.a.report([]).status() == 401
    expect renewed.report([]).status() == 200
  })
}

test "a repeated request for a key isn't shown it again, and the first reply's key works" {
  with_server(() => {
    clinic = open_clinic()
    admin = clinic.team.admin.with_header("idempotency-key", "new key")
    first = ask_for_key(admin, clinic.a.id)
    expect first.status() == 201 and is_refused(ask_for_key(admin, clinic.a.id), "already_done")
    expect device_with(clinic.a.id, first).report([]).status() == 200
    expect clinic.a.report([]).status() == 401
  })
}
