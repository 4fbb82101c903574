// Stock that has met a reading beyond its product's absolute limits.
import json
import tasks
import server/scenarios { Reply, move_clock, power_loss, start }
import ./helpers {
  OpenClinic, Sample, clearance_form, events_in, is_refused, no_frost, product_form, open_clinic,
  release_form, struck, transfer_order, with_server,
}
import ./units { Celsius }

with scenarios

fn frail_clinic() -> OpenClinic { open_clinic(allowance: 72h, absolute: no_frost) }

fn shown(coldest: Celsius, warmest: Celsius, readings: Int) -> Text {
  json.object()
    .put("coldest_celsius", coldest)
    .put("warmest_celsius", warmest)
    .put("readings", readings)
    .finish()
}

// Fridge `a` touches each absolute limit, freezes and recovers. Returns its readings.
fn OpenClinic.freeze(self) -> List<Sample> {
  var log = List<Sample>()
  temperatures: List<Celsius> = [0, 25, -0.01, -4, 5]
  for n, celsius in temperatures {
    expect (@extremes_of(@batch) == "null") == (n <= 2)
    @wait(5m)
    log.push(Sample { at: Clock.now(), celsius })
    expect @a.check_in(log[n..]).json_at("stock.0.holds") == if n < 2 { "[]" } else { struck }
  }

  log
}

test "a reading beyond the absolute limits holds stock at once, and counts once" {
  with_server(() => {
    clinic = frail_clinic()
    log = clinic.freeze()
    batch = clinic.look_at(clinic.batch)
    expect batch.json_at("holds") == struck and batch.json_at("extremes") == shown(-4, -0.01, 2)
    expect batch.int_at("exposure_seconds") == 1500
    expect batch.int_at("tolerance_left_seconds") == 257_700

    power_loss()
    start([])
    expect clinic.look_at(clinic.batch).body == batch.body
    expect clinic.a.check_in(log).status() == 200
    expect clinic.look_at(clinic.batch).body == batch.body

    given = clinic.team.nurse.post(
      "/batches/{clinic.batch}/removals",
      `{"doses":1,"reason":"administered"}`,
    )
    expect given.text_at("error") == "held"
  })
}

test "a late log strikes a released stay once, and wider limits don't lift the hold" {
  with_server(() => {
    clinic = frail_clinic()
    clinic.wait(3h)
    form = release_form(clinic.move(10), 0s)
    expect clinic.team.pharmacist.post("/batches/{clinic.batch}/release", form).text_at("status")
      == "usable"

    clinic.wait(30m)
    _ = clinic.a.report([(150m, -6), (145m, 5), (0s, 5)])
    batch = clinic.look_at(clinic.batch)
    expect batch.json_at("holds") == struck and batch.json_at("extremes") == shown(-6, -6, 1)
    expect batch.int_at("exposure_seconds") == 300 and batch.json_at("gap") == "null"

    clinic.revise(product_form(72h, absolute: (-10, 25)))
    expect clinic.look_at(clinic.batch).body == batch.body
  })
}

test "the reading just after a stay strikes, unless it's taken long after the doses left" {
  (pause, holds, extremes) = each((900s, struck, shown(30, 30, 1)), (901s, "[]", "null"))
  with_server(() => {
    clinic = frail_clinic()
    move_clock(2m)
    _ = clinic.move(10)
    clinic.wait(pause)
    _ = clinic.a.report([(0s, 30)])
    batch = clinic.look_at(clinic.batch)
    expect batch.json_at("holds") == holds and batch.json_at("extremes") == extremes
    expect batch.int_at("exposure_seconds") == 120
  })
}

test "the reading just before a stay strikes, unless it was taken long before the doses came" {
  (pause, holds) = each((900s, struck), (901s, `["fridge_silent"]`))
  with_server(() => {
    clinic = frail_clinic()
    _ = clinic.move(10)
    _ = clinic.a.report_after(1021s, 30)
    clinic.team.send_anyway(clinic.batch, clinic.b, clinic.a, 10)
    move_clock(pause)
    expect clinic.deliver_anyway().json_at("holds") == holds
    expect clinic.team.receive(clinic.batch, clinic.a).json_at("extremes")
      == if holds == struck { shown(30, 30, 1) } else { "null" }
  })
}

test "of a late log's readings from before a stay, only the last so far strikes" {
  is_sent_together = each(true, false)
  with_server(() => {
    clinic = frail_clinic()
    move_clock(1h)
    batch = clinic.deliver_anyway().text_at("id")
    if not is_sent_together { _ = clinic.a.report([(10m, -5)]) }
    _ = clinic.a.report([(10m, -5), (5m, 5)])
    expect clinic.look_at(batch).json_at("holds") == if is_sent_together { "[]" } else { struck }
  })
}

test "the ledger says when the hold begins, and whose request began it" {
  with_server(() => {
    clinic = frail_clinic()
    (team, a) = (clinic.team, clinic.a)
    brought = team.deliver(clinic.product, clinic.b.id, 10).text_at("id")
    for celsius in [Celsius(-1), -4] { _ = a.report_after(5m, celsius) }
    story = clinic.ledger_of(clinic.batch)
    expect events_in(story) == "delivered readings extreme_temperature readings"
    expect story.json_at("items.2.extremes") == shown(-1, -1, 1)
    expect story.text_at("items.2.from_fridge") == a.id
    expect not story.json_at("items.2").contains(`"by"`)

    delivered = clinic.deliver_anyway().text_at("id")
    clinic.team.send_anyway(brought, clinic.b, clinic.a, 10)
    _ = team.receive(brought, a)
    expect events_in(clinic.ledger_of(delivered)) == "delivered extreme_temperature"
    expect events_in(clinic.ledger_of(brought)) == "delivered sent arrived extreme_temperature"
    for (batch, n) in [(delivered, 1), (brought, 3)] {
      entries = clinic.ledger_of(batch)
      expect entries.json_at("items.{n}.extremes") == shown(-4, -4, 1)
      expect entries.text_at("items.{n}.by") == entries.text_at("items.0.by")
    }
  })
}

test "a batch that's already struck has no second entry, however its trip ends" {
  with_server(() => {
    clinic = frail_clinic()
    (team, batch) = (clinic.team, clinic.batch)
    _ = clinic.report_mishap(0, -2)
    for _ in 0..2 {
      expect clinic.report_mishap(0, 30).json_at("holds") == struck
    }

    expect team.cancel(clinic.send_off(10)).json_at("holds") == struck
    part = clinic.move(4).text_at("id")
    expect events_in(clinic.ledger_of(part)) == "sent arrived"
    expect events_in(clinic.ledger_of(batch)).replace(" exposure_reported", "")
      == "delivered extreme_temperature sent transfer_cancelled sent"
  })
}

test "a temperature that a nurse reports is a reading that the batch has met" {
  with_server(() => {
    clinic = frail_clinic()
    warmed = clinic.report_mishap(60, 20)
    expect warmed.text_at("status") == "usable" and warmed.int_at("exposure_seconds") == 60
    expect clinic.report_mishap(0, -300).status() == 400

    clinic.revise(product_form(72h, absolute: (0, 15)))
    narrowed = clinic.look_at(clinic.batch)
    expect narrowed.json_at("holds") == `["limits_narrowed"]`
    expect narrowed.json_at("extremes") == "null"

    frozen = clinic.report_mishap(0, -2)
    expect frozen.json_at("holds") == `["limits_narrowed","extreme_temperature"]`
    expect frozen.json_at("extremes") == shown(-2, -2, 1)
    expect events_in(clinic.ledger_of(clinic.batch))
      == "delivered exposure_reported limits_narrowed exposure_reported extreme_temperature"
  })
}

test "struck stock takes no room in a plan, though a nurse can move it" {
  with_server(() => {
    clinic = frail_clinic()
    (team, a, b) = (clinic.team, clinic.a, clinic.b)
    expect team.admin.put("/fridges/{b.id}", `{"name":"B","capacity":10}`).status() == 200
    hardy = team.deliver(team.add_product(72h), a.id, 10, "CD456").text_at("id")
    expect a.report_after(5m, -3).text_at("stock.1.status") == "usable"

    plan = team.nurse.get("/transfer-plan")
    expect plan.int_at("proposals.size") == 1 and plan.int_at("unplaced.size") == 1
    expect plan.json_at("proposals.0.transfer") == transfer_order(hardy, a, b, 10)
    expect plan.text_at("unplaced.0.batch") == clinic.batch
    expect plan.text_at("unplaced.0.reason") == "extreme_temperature"

    // In a healthy fridge, the plan has no need to move it.
    expect clinic.move(4).json_at("holds") == struck
    _ = clinic.report_mishap(259_200, 5)
    expect team.nurse.get("/transfer-plan?fridge={b.id}").int_at("unplaced.size") == 0
    expect team.nurse.get("/transfer-plan").text_at("unplaced.0.reason") == "over_exposed"

    _ = team.pharmacist.post("/batches/{clinic.batch}/rejection", `{"note":"Frozen"}`)
    expect team.nurse.get("/transfer-plan").text_at("unplaced.0.reason") == "rejected"
  })
}

test "all staff can list the struck batches that are in stock and not rejected" {
  with_server(() => {
    clinic = frail_clinic()
    team = clinic.team
    _ = team.deliver(clinic.product, clinic.b.id, 10)
    _ = clinic.freeze()
    on_road = team.send(clinic.batch, clinic.a, clinic.b, 4).text_at("id")
    for staff in [team.nurse, team.pharmacist, team.admin] {
      first = staff.get("/extremes?limit=1")
      second = staff.get("/extremes?limit=1&from={first.text_at("next")}")
      expect first.json_at("items.0") == clinic.look_at(clinic.batch).body
      expect second.json_at("items.0") == clinic.look_at(on_road).body
      expect second.json_at("next") == "null"
    }

    _ = team.pharmacist.post("/batches/{clinic.batch}/rejection", `{"note":"Frozen"}`)
    _ = team.nurse.post("/batches/{on_road}/removals", `{"doses":4,"reason":"discarded"}`)
    expect team.nurse.get("/extremes").json_at("items") == "[]"
  })
}

test "a pharmacist clears one batch of the extremes that they saw, until a new reading strikes" {
  with_server(() => {
    clinic = frail_clinic()
    (team, left, frost) = (clinic.team, clinic.batch, shown(-4, -0.01, 2))
    _ = clinic.freeze()
    move_clock(1m)
    moved = clinic.move(4).text_at("id")
    expect clinic.extremes_of(left) == frost and clinic.extremes_of(moved) == frost
    expect team.nurse.get("/extremes").int_at("items.size") == 2

    path = "/batches/{left}/clearance"
    for other in [team.nurse, team.admin] {
      expect other.post(path, clearance_form(frost)).status() == 403
    }

    for form in [`{"note":"Fine"}`, `{"extremes":` + frost + `}`] {
      expect team.pharmacist.post(path, form).status() == 400
    }

    expect clinic.clear("unknown", frost).status() == 404
    for other in [shown(-4, -0.01, 1), shown(-3, -0.01, 2), shown(-4, -1, 2)] {
      expect is_refused(clinic.clear(left, other), "extremes_changed")
    }

    cleared = clinic.clear(left, frost)
    expect cleared.text_at("status") == "usable" and cleared.json_at("extremes") == "null"
    expect cleared.int_at("exposure_seconds") == 1500
    expect is_refused(clinic.clear(left, frost), "no_extremes")
    expect clinic.look_at(moved).json_at("holds") == struck

    expect clinic.a.report_after(4m, 26).json_at("stock.0.holds") == struck
    expect clinic.extremes_of(left) == shown(26, 26, 1)
    expect is_refused(clinic.clear(left, frost), "extremes_changed")
    expect is_refused(clinic.clear(left, shown(26, 26, 1)), "still_extreme")
    expect clinic.clear(moved, shown(-4, 26, 3)).text_at("status") == "usable"

    story = clinic.ledger_of(left)
    expect events_in(story).replace(" readings", "")
      == "delivered extreme_temperature sent cleared extreme_temperature"
    entry = "items.{story.int_at("items.size") - 3}"
    expect story.json_at("{entry}.extremes") == frost
    expect story.text_at("{entry}.note") == "The maker vouches for it"
    expect story.text_at("{entry}.by") == team.nurse.get("/staff").text_at("items.1.id")
  })
}

test "a cleared reading doesn't strike the same stay again, but does strike a new one" {
  with_server(() => {
    clinic = frail_clinic()
    _ = clinic.a.report_after(5m, -3)
    _ = clinic.team.send(clinic.batch, clinic.a, clinic.b, 10)
    expect clinic.clear(clinic.batch, shown(-3, -3, 1)).json_at("holds") == `["in_transit"]`
    _ = clinic.a.report([(0s, -3)])
    expect clinic.team.receive(clinic.batch, clinic.b).text_at("status") == "usable"

    clinic.team.send_anyway(clinic.batch, clinic.b, clinic.a, 10)
    expect clinic.team.receive(clinic.batch, clinic.a).json_at("extremes") == shown(-3, -3, 1)
  })
}

test "a recheck and a clearance each lift only their own hold" {
  is_cleared_first = each(true, false)
  with_server(() => {
    clinic = frail_clinic()
    _ = clinic.report_mishap(60, 20)
    clinic.revise(product_form(72h, absolute: (0, 15)))
    _ = clinic.report_mishap(0, -2)
    if is_cleared_first {
      expect clinic.clear(clinic.batch, shown(-2, -2, 1)).json_at("holds") == `["limits_narrowed"]`
    }

    rechecked = clinic.recheck(clinic.batch, 0)
    expect rechecked.json_at("holds") == if is_cleared_first { "[]" } else { struck }
    if not is_cleared_first {
      expect clinic.clear(clinic.batch, shown(-2, -2, 1)).json_at("holds") == "[]"
    }
  })
}

test "a clearance that races with a new strike never clears that one" {
  with_server(() => {
    clinic = frail_clinic()
    _ = clinic.freeze()
    move_clock(10m)
    replies = simulate(only: [], () => {
      tasks.map_index(2, i => if i == 0 {
        clinic.clear(clinic.batch, shown(-4, -0.01, 2))
      } else {
        clinic.a.report([(5m, 30), (0s, 5)])
      })
    })

    expect replies[1].json_at("stock.0.holds") == struck
    expect [(200, shown(30, 30, 1)), (409, shown(-4, 30, 3))].has(
      (replies[0].status(), clinic.extremes_of(clinic.batch))
    )
  })
}
