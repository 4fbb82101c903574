// Transfers that never set off.
import tasks
import server/scenarios { power_loss, start }
import ./helpers {
  OpenClinic, cancellation_form, events_in, is_refused, no_frost, one_frost, open_clinic,
  product_form, release_form, steady, struck, with_server,
}
import ./units { Celsius }

with scenarios

// Its doses come with a minute of exposure, which a cancellation has to leave as it is.
fn hardy_clinic() -> OpenClinic { open_clinic(allowance: 6h, exposure: 1m, fridge_count: 3) }

fn frail_clinic() -> OpenClinic {
  open_clinic(allowance: 6h, absolute: no_frost, fridge_count: 3)
}

test "a cancelled batch is back in its fridge, and isn't charged for a trip" {
  with_server(() => {
    clinic = hardy_clinic()
    _ = clinic.send_off(10)
    clinic.wait_until(21m)
    back = clinic.team.cancel(clinic.batch)
    expect back.status() == 200
      and back.text_at("id") == clinic.batch
      and back.int_at("doses") == 10
    expect back.text_at("fridge") == clinic.a.id
    expect back.json_at("holds") == "[]" and back.json_at("gap") == "null"
    expect back.int_at("exposure_seconds") == 60 and back.int_at("tolerance_left_seconds") == 21_540

    if each(false, true) {
      power_loss()
      start([])
    }

    expect clinic.look_at(clinic.batch).body == back.body and clinic.rooms() == [90, 100, 100]
    clinic.skip_to(25m)
    flags = clinic.a.report([(0s, 5)])
    expect flags.text_at("stock.0.batch") == clinic.batch
    expect flags.text_at("stock.0.status") == "usable"
    expect clinic.b.report([(0s, 5)]).json_at("stock") == "[]"

    ledger = clinic.ledger_of(clinic.batch)
    expect events_in(ledger) == "delivered sent transfer_cancelled"
    expect ledger.text_at("items.2.by") == ledger.text_at("items.1.by")
    expect ledger.text_at("items.2.note") == "The van didn't come"
    expect ledger.text_at("items.2.fridge") == clinic.a.id
  })
}

test "a batch that the transfer split off stays a batch of its own" {
  with_server(() => {
    clinic = hardy_clinic()
    (team, part) = (clinic.team, clinic.send_off(4))
    clinic.wait_until(3m)
    expect team.pharmacist.post("/batches/{part}/cancellation", cancellation_form).status() == 200

    stock = team.nurse.get("/fridges/{clinic.a.id}/batches")
    expect stock.int_at("items.size") == 2
    for n, (id, doses) in [(clinic.batch, 6), (part, 4)] {
      expect stock.text_at("items.{n}.id") == id and stock.int_at("items.{n}.doses") == doses
      expect stock.text_at("items.{n}.status") == "usable"
      expect stock.int_at("items.{n}.exposure_seconds") == 60
    }

    expect is_refused(team.receive(part, clinic.b), "not_in_transit")
    expect is_refused(team.cancel(part), "not_in_transit")
    expect is_refused(team.cancel(clinic.batch), "not_in_transit")
  })
}

test "a redirection changes neither where a trip began nor when its hour ends" {
  with_server(() => {
    clinic = hardy_clinic()
    (team, batch) = (clinic.team, clinic.send_off(10))
    clinic.wait_until(30m)
    part = team.send(batch, clinic.b, clinic.fridges[2], 3).text_at("id")
    clinic.wait_until(61m)
    back = team.cancel(part)
    expect back.text_at("fridge") == clinic.a.id and back.int_at("exposure_seconds") == 60

    clinic.wait_until(61m + 1s)
    expect is_refused(team.cancel(batch), "too_late")
    expect team.receive(batch, clinic.b).int_at("exposure_seconds") == 3_661
    expect clinic.rooms() == [97, 93, 100]
  })
}

test "a later trip is charged, and can't be cancelled once it has arrived" {
  with_server(() => {
    clinic = hardy_clinic()
    (team, batch) = (clinic.team, clinic.send_off(10))
    clinic.wait_until(11m)
    expect team.cancel(batch).status() == 200
    clinic.wait_until(20m)
    expect team.send(batch, clinic.a, clinic.b, 10).status() == 201
    clinic.wait_until(30m)
    expect team.receive(batch, clinic.b).int_at("exposure_seconds") == 660
    clinic.wait_until(31m)
    expect is_refused(team.cancel(batch), "not_in_transit")
  })
}

test "what was reported or decided on the road outlasts a cancellation" {
  with_server(() => {
    clinic = hardy_clinic()
    (team, batch) = (clinic.team, clinic.send_off(10))
    clinic.wait_until(2m)
    _ = team.nurse.post("/batches/{batch}/exposure", `{"seconds":30,"note":"Left out"}`)
    _ = team.pharmacist.post("/batches/{batch}/rejection", `{"note":"Recalled"}`)
    clinic.wait_until(3m)
    back = team.cancel(batch)
    expect back.text_at("fridge") == clinic.a.id and back.int_at("exposure_seconds") == 90
    expect back.json_at("holds") == `["rejected"]`
  })
}

test "a cancellation needs a clinician, a note and a batch" {
  with_server(() => {
    clinic = hardy_clinic()
    (team, path) = (clinic.team, "/batches/{clinic.send_off(10)}/cancellation")
    expect team.admin.post(path, cancellation_form).status() == 403
    expect team.nurse.post(path, each(`{}`, `{"note":" "}`)).status() == 400
    expect team.cancel("unknown").status() == 404

    batch = clinic.look_at(clinic.batch)
    expect batch.json_at("holds") == `["in_transit"]` and batch.text_at("fridge") == clinic.b.id
    expect clinic.rooms() == [100, 90, 100]
  })
}

test "a cancellation doesn't overfill a fridge whose room has been taken" {
  with_server(() => {
    clinic = hardy_clinic()
    (team, batch) = (clinic.team, clinic.send_off(10))
    other = team.deliver(clinic.product, clinic.a.id, 91).text_at("id")
    expect is_refused(team.cancel(batch), "no_room")
    expect clinic.rooms() == [9, 90, 100] and events_in(clinic.ledger_of(batch)) == "delivered sent"

    _ = team.nurse.post("/batches/{other}/removals", `{"doses":1,"reason":"administered"}`)
    if each(false, true) {
      expect team.send(batch, clinic.b, clinic.a, 10).status() == 201
    }

    expect team.cancel(batch).status() == 200 and clinic.rooms() == [0, 100, 100]
  })
}

test "a fridge can be retired once its stock is sent, and a cancellation then needs room there" {
  with_server(() => {
    clinic = open_clinic(allowance: 6h, absolute: no_frost)
    (team, path) = (clinic.team, "/fridges/{clinic.a.id}")
    retired = `{"name":"A","capacity":0}`
    expect is_refused(team.admin.put(path, retired), "no_room")
    batch = clinic.send_off(10)
    expect team.admin.put(path, retired).status() == 200

    clinic.wait_until(2m)
    expect is_refused(team.cancel(batch), "no_room")
    expect team.admin.put(path, `{"name":"A","capacity":10}`).status() == 200
    clinic.wait_until(3m)
    expect team.cancel(batch).text_at("status") == "usable" and clinic.rooms() == [0, 100]
  })
}

test "of an arrival and two cancellations that race, just one ends the trip" {
  with_server(() => {
    clinic = hardy_clinic()
    (team, batch) = (clinic.team, clinic.send_off(10))
    statuses = simulate(only: [], () => tasks.map_index(3, n => {
      if n == 0 { team.receive(batch, clinic.b).status() } else { team.cancel(batch).status() }
    }))

    expect statuses.sorted() == [200, 409, 409]
    expect clinic.rooms() == if statuses[0] == 200 { [100, 90, 100] } else { [90, 100, 100] }
  })
}

test "a fridge that was warm or silent since the transfer counts as for doses that stayed" {
  with_server(() => {
    clinic = hardy_clinic()
    part = clinic.send_off(4)
    clinic.skip_to(50m)
    (log, exposure, holds): (List<(Duration, Celsius)>, Int, Str) = each(
      (steady(50m, 12), 3_060, "[]"),
      ([(45m, 5), (40m, 12), (35m, 5), (0s, 5)], 660, `["gap"]`),
      ([(0s, 5)], 60, `["gap"]`),
      ([], 60, `["fridge_silent"]`),
    )
    expect clinic.a.report(log).status() == 200

    (back, stayed) = (clinic.team.cancel(part), clinic.look_at(clinic.batch))
    expect back.int_at("exposure_seconds") == exposure and back.json_at("holds") == holds
    for field in ["gap", "provisional_seconds", "tolerance_left_seconds"] {
      expect back.json_at(field) == stayed.json_at(field)
    }
  })
}

test "a frost since the transfer strikes doses that never left, and not those that arrive" {
  with_server(() => {
    clinic = hardy_clinic()
    clinic.revise(product_form(72h, absolute: no_frost))
    (team, part) = (clinic.team, clinic.send_off(4))
    gone = team.send(clinic.batch, clinic.a, clinic.b, 1).text_at("id")
    clinic.read_in_turn([5, -3, -4, 5])
    clinic.wait_until(25m)
    expect clinic.look_at(part).json_at("holds") == `["in_transit"]`
    expect team.receive(gone, clinic.b).json_at("holds") == "[]"

    // Wider limits don't take back a strike.
    if each(false, true) { clinic.revise(product_form(72h, absolute: (-10, 25))) }
    back = team.cancel(part)
    expect back.json_at("holds") == struck and back.int_at("extremes.readings") == 2
    expect back.json_at("extremes") == clinic.look_at(clinic.batch).json_at("extremes")
    expect events_in(clinic.ledger_of(part)) == "sent transfer_cancelled extreme_temperature"
  })
}

test "the reading just after a cancelled transfer strikes once" {
  with_server(() => {
    clinic = hardy_clinic()
    clinic.revise(product_form(72h, absolute: no_frost))
    (batch, is_cancelled_first) = (clinic.send_off(10), each(false, true))
    if is_cancelled_first { expect clinic.team.cancel(batch).status() == 200 }
    clinic.read_in_turn([-3])
    if not is_cancelled_first { expect clinic.team.cancel(batch).status() == 200 }
    expect clinic.look_at(batch).int_at("extremes.readings") == 1
  })
}

test "a clearance on the road stands, unless the fridge froze again or is still frozen" {
  with_server(() => {
    clinic = hardy_clinic()
    clinic.revise(product_form(72h, absolute: no_frost))
    (log, holds): (List<Celsius>, Str) =
      each(([-3, 5], "[]"), ([-3], struck), ([-3, -3, 5], struck))
    (team, batch) = (clinic.team, clinic.send_off(10))
    clinic.read_in_turn(log)
    expect clinic.clear(batch).status() == 200
    expect team.cancel(batch).json_at("holds") == holds
  })
}

test "a release on the road doesn't let a clearance stand in a frozen fridge" {
  with_server(() => {
    clinic = frail_clinic()
    (team, batch) = (clinic.team, clinic.batch)
    clinic.read_in_turn([-3])
    clinic.skip_to(30m)
    expect clinic.b.report(steady(30m, 5)).status() == 200
    expect is_refused(clinic.clear(batch), "still_extreme")
    expect team.send(batch, clinic.a, clinic.b, 10).status() == 201

    clinic.skip_to(31m)
    cleared = clinic.clear(batch)
    expect cleared.int_at("gap.seconds") == 600
    expect team.pharmacist.post("/batches/{batch}/release", release_form(cleared)).status() == 200

    clinic.skip_to(32m)
    back = team.cancel(batch)
    expect back.json_at("holds") == `["fridge_silent","extreme_temperature"]`
    expect back.json_at("extremes") == one_frost
    expect team.nurse.get("/extremes").text_at("items.0.id") == batch

    clinic.skip_to(35m)
    expect clinic.a.report(steady(30m, 5)).json_at("stock.0.holds") == struck
  })
}

test "a frost that's too old to strike undoes a clearance on the road, and does nothing else" {
  with_server(() => {
    clinic = frail_clinic()
    clinic.read_in_turn([-3])
    clinic.skip_to(30m)
    expect clinic.b.report(steady(30m, 5)).status() == 200
    (team, batch) = (clinic.team, clinic.deliver_anyway().text_at("id"))
    (heated, heat) = ("/batches/{batch}/exposure", `{"seconds":0,"celsius":30,"note":"In the sun"}`)

    when_heated = each("never", "before", "on the road")
    if when_heated == "before" { expect team.nurse.post(heated, heat).status() == 200 }
    expect team.send(batch, clinic.a, clinic.b, 10).status() == 201
    if when_heated == "on the road" { expect team.nurse.post(heated, heat).status() == 200 }
    if when_heated != "never" { expect clinic.clear(batch).status() == 200 }
    expect team.cancel(batch).json_at("extremes")
      == if when_heated == "never" { "null" } else { one_frost }
  })
}

test "a cancellation doesn't strike doses that were never struck or cleared" {
  with_server(() => {
    clinic = frail_clinic()
    clinic.skip_to(2h)
    expect clinic.b.report([(0s, 5)]).status() == 200
    (team, batch) = (clinic.team, clinic.deliver_anyway().text_at("id"))
    part = team.send(batch, clinic.a, clinic.b, 4).text_at("id")
    expect clinic.a.report([(5_000s, -3), (100s, 20)]).status() == 200
    clinic.revise(product_form(72h, absolute: (0, 15)))
    for shown in [team.cancel(part), clinic.look_at(batch)] {
      expect shown.json_at("holds") == `["limits_narrowed"]`
    }
  })
}

test "narrowed limits hold a cancelled batch for what its fridge read meanwhile" {
  with_server(() => {
    clinic = hardy_clinic()
    (team, part) = (clinic.team, clinic.send_off(4))
    gone = team.send(clinic.batch, clinic.a, clinic.b, 1).text_at("id")
    clinic.read_in_turn([5, 7, 5])
    is_cancelled_first = each(false, true)
    if is_cancelled_first { expect team.cancel(part).json_at("holds") == "[]" }
    clinic.revise(product_form(6h, limits: (2, 6)))
    if not is_cancelled_first {
      expect clinic.look_at(part).json_at("holds") == `["in_transit"]`
      expect team.cancel(part).status() == 200
    }

    expect clinic.look_at(part).json_at("holds") == `["limits_narrowed"]`
    expect events_in(clinic.ledger_of(part)) == "sent transfer_cancelled limits_narrowed"
    expect team.receive(gone, clinic.b).json_at("holds") == "[]"
  })
}

test "a cancellation enters later narrowings once, even if the batch is already held" {
  with_server(() => {
    clinic = frail_clinic()
    clinic.read_at(5m, 7.5)
    clinic.wait_until(11m)
    clinic.revise(product_form(6h, limits: (2, 7)))
    clinic.wait_until(12m)
    clinic.team.send_anyway(clinic.batch, clinic.a, clinic.b, 10)
    clinic.read_at(20m, 2.5)
    clinic.wait_until(26m)
    narrowings = each(0, 1, 2)
    for n in 0..narrowings { clinic.revise(product_form(6h, limits: (3 + n, 7))) }
    clinic.wait_until(27m)
    expect clinic.team.cancel(clinic.batch).json_at("holds") == `["limits_narrowed"]`
    expect events_in(clinic.ledger_of(clinic.batch))
      == "delivered limits_narrowed sent transfer_cancelled"
        + if narrowings > 0 { " limits_narrowed" } else { "" }
  })
}

test "a recheck on the road stands, unless the fridge had more readings beyond the limits" {
  with_server(() => {
    clinic = hardy_clinic()
    (log, holds): (List<Celsius>, Str) = each(([7, 5], "[]"), ([7, 7], `["limits_narrowed"]`))
    (team, batch) = (clinic.team, clinic.send_off(10))
    clinic.read_in_turn(log)
    clinic.revise(product_form(6h, limits: (2, 6)))
    expect clinic.recheck(batch, 0).status() == 200
    expect team.cancel(batch).json_at("holds") == holds
  })
}
