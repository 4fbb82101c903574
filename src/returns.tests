// Trips that arrive at the fridge where they began.
import json
import server/scenarios { move_clock, power_loss, start }
import ./helpers {
  OpenClinic, events_in, is_refused, no_frost, one_frost, open_clinic, release_form, struck,
  with_server,
}

with scenarios

fn frail_clinic() -> OpenClinic {
  open_clinic(allowance: 6h, absolute: no_frost, fridge_count: 3)
}

test "doses on the road can be turned back" {
  with_server(() => {
    clinic = open_clinic()
    (team, a, b) = (clinic.team, clinic.a, clinic.b)
    expect team.send(clinic.batch, a, b, 10).text_at("id") == clinic.batch
    move_clock(3m)
    expect team.send(clinic.batch, b, a, 10).status() == 201
    move_clock(3m)
    back = team.receive(clinic.batch, a)
    expect back.int_at("gap.seconds") == 360 and back.int_at("exposure_seconds") == 0
    expect team.room_in(a) == 90 and team.room_in(b) == 100
  })
}

test "doses that are put back after the hour are held for a gap, and not struck" {
  with_server(() => {
    clinic = frail_clinic()
    (team, part) = (clinic.team, clinic.send_off(4))
    clinic.read_at(30m, -5)
    clinic.wait_until(80m)
    if each(false, true) {
      power_loss()
      start([])
    }

    clinic.wait_until(91m)
    expect is_refused(team.cancel(part), "too_late")
    expect team.send(part, clinic.b, clinic.a, 4).status() == 201
    back = team.receive(part, clinic.a)
    expect back.json_at("holds") == `["gap"]` and back.int_at("gap.seconds") == 5_400
    expect back.json_at("gap.from") == json.encode(clinic.opened + 1m)
    expect back.json_at("gap.until") == json.encode(clinic.opened + 91m)
    expect back.int_at("exposure_seconds") == 0 and back.int_at("tolerance_left_seconds") == 16_200
    expect back.json_at("extremes") == "null"

    stayed = clinic.look_at(clinic.batch)
    expect stayed.int_at("exposure_seconds") == 600 and stayed.json_at("holds") == struck
  })
}

test "only a trip that arrives where it began is a gap, however it was split" {
  with_server(() => {
    clinic = frail_clinic()
    (team, batch) = (clinic.team, clinic.send_off(10))
    clinic.wait_until(5m)
    part = team.send(batch, clinic.b, clinic.a, 3).text_at("id")
    expect team.send(batch, clinic.b, clinic.fridges[2], 7).status() == 201
    clinic.wait_until(11m)
    (back, away) = (team.receive(part, clinic.a), team.receive(batch, clinic.fridges[2]))
    expect back.json_at("holds") == `["gap"]` and back.int_at("gap.seconds") == 600
    released = team.pharmacist.post("/batches/{part}/release", release_form(back))
    for shown in [released, away] {
      expect shown.text_at("status") == "usable" and shown.int_at("exposure_seconds") == 600
    }

    clinic.wait_until(20m)
    expect team.send(batch, clinic.fridges[2], clinic.a, 7).status() == 201
    clinic.wait_until(30m)
    returned = team.receive(batch, clinic.a)
    expect returned.text_at("status") == "usable" and returned.int_at("exposure_seconds") == 1_200
  })
}

test "doses that come back to a frozen fridge have a gap, and its latest reading strikes them" {
  with_server(() => {
    clinic = frail_clinic()
    batch = clinic.send_off(10)
    clinic.read_at(10m, -3)
    clinic.wait_until(11m)
    clinic.team.send_anyway(batch, clinic.b, clinic.a, 10)
    clinic.wait_until(12m)
    back = clinic.team.receive(batch, clinic.a)
    expect back.json_at("holds") == `["gap","extreme_temperature"]`
    expect back.int_at("gap.seconds") == 660 and back.int_at("exposure_seconds") == 0
    expect back.json_at("extremes") == one_frost
    expect events_in(clinic.ledger_of(batch)) == "delivered sent sent arrived extreme_temperature"
  })
}
