// Tests of the whole server: who may call what, generated requests, and crashes.
import tasks
import server/access_test { Customer }
import server/request_search
import server/scenarios { Reply, anonymous, move_clock }
import ./helpers {
  OpenClinic, Sample, no_frost, logged_in, open_clinic, product_form, release_form, transfer_order,
  with_server,
}

with scenarios

test "products are listed only for those who have logged in" {
  with_server(() => {
    expect anonymous().get("/products").status() == 401
    expect logged_in("admin").get("/products").int_at("items.size") == 0
  })
}

// This passes through the states that generated requests would seldom reach by chance.
fn set_up(name: Str) -> Customer {
  clinic = open_clinic(prefix: name)
  (team, a, b) = (clinic.team, clinic.a, clinic.b)
  _ = team.pharmacist.put("/fridges/{a.id}/settings", a.report_after(1m, 12).json_at("settings"))
  moved = team.send(clinic.batch, a, b, 4).text_at("id")
  move_clock(1m)
  arrived = team.receive(moved, b, in_cool_box: true)
  _ = team.pharmacist.post("/batches/{moved}/release", release_form(arrived))
  _ = team.send(clinic.batch, a, b, 2)
  _ = team.cancel(team.send(clinic.batch, a, b, 1).text_at("id"))
  for form in [product_form(1h, limits: (2, 80)), product_form(1h)] { clinic.revise(form) }

  _ = clinic.recheck(moved, 60)
  clinic.revise(product_form(72h, absolute: no_frost))
  frozen = team.nurse.post("/batches/{moved}/exposure", `{"seconds":0,"celsius":-2,"note":"Iced"}`)
  _ = clinic.clear(moved, frozen.json_at("extremes"))
  Customer {
    people: [team.admin, team.pharmacist, team.nurse, a.client],
    refused: [
      (a.client, "/* except /check-in /healthz /login /join"),
      (
        team.nurse,
        "POST PUT DELETE /* except /deliveries /transfers /batches/:id/arrival /batches/:id/cancellation /batches/:id/removals /batches/:id/exposure /login /logout /join /password",
      ),
      (team.pharmacist, "POST PUT DELETE /staff/*"),
      (team.pharmacist, "POST PUT /clinics/*"),
      (team.admin, "POST /batches/*"),
      (team.admin, "POST /transfers"),
    ],
  }
}

test "each route refuses the callers that it isn't for" {
  set_time_limit(10m)
  access_test.run(with_server, set_up, [:shared("/*")])
}

test "no sequence of requests breaks a rule" (seed: request_search.Seed) {
  set_time_limit(5m)
  request_search.run(with_server, seed, set_up)
}

// A check-in, two transfers and a removal, all at once and all about one batch.
fn act_together(clinic: OpenClinic, readings: [Sample]) -> List<Reply> {
  tasks.map_index(4, i => {
    nurse = clinic.team.nurse.with_header("idempotency-key", "key-{i}")
    match i {
      0 => clinic.a.check_in(readings)
      1 => nurse.post("/batches/{clinic.batch}/removals", `{"doses":1,"reason":"administered"}`)
      else => nurse.post("/transfers", transfer_order(clinic.batch, clinic.a, clinic.b, 3))
    }
  })
}

test "whatever fails, retries count each dose and each warm minute once" {
  set_time_limit(10m)
  with_server(() => {
    clinic = open_clinic()
    move_clock(5m)
    readings = [Sample { at: Clock.now(), celsius: 12 }]
    first = simulate(() => act_together(clinic, readings))

    for i, reply in act_together(clinic, readings) {
      expect reply.status() == if i < 2 { 200 } else { 201 }
      if first[i].end is :status(201) { expect reply.text_at("id") == first[i].text_at("id") }
    }

    lot = clinic.look_at(clinic.batch).text_at("lot")
    stock = clinic.team.nurse.get("/lots/{lot}/batches")
    expect stock.int_at("items.size") == 3
    for i in 0..3 {
      expect stock.int_at("items.{i}.doses") == 3
      expect stock.int_at("items.{i}.exposure_seconds") == 300
    }

    expect clinic.team.room_in(clinic.a) == 97 and clinic.team.room_in(clinic.b) == 94
  })
}
