import tasks
import server/scenarios { move_clock }
import ./helpers { OpenClinic, open_clinic, release_form, steady, warm_seconds, with_server }

with scenarios

fn OpenClinic.release(self, form: Str) -> scenarios.Reply {
  @team.pharmacist.post("/batches/{@batch}/release", form)
}

test "only a pharmacist releases a gap, and all of it counts unless they say otherwise" {
  (outside, expected) = each((none, 1200), (some(5m), 300))
  with_server(() => {
    clinic = open_clinic()
    _ = clinic.a.report_after(20m, 5)
    form = release_form(clinic.look_at(clinic.batch), outside)
    for other in [clinic.team.nurse, clinic.team.admin] {
      expect other.post("/batches/{clinic.batch}/release", form).status() == 403
    }

    expect clinic.release(form).int_at("exposure_seconds") == expected
    expect clinic.a.report([]).text_at("stock.0.status") == "usable"
    expect clinic.release(form).text_at("error") == "no_gap"
  })
}

test "a release doesn't cover a gap that the pharmacist hasn't seen" {
  with_server(() => {
    clinic = open_clinic()
    _ = clinic.a.report_after(20m, 5)
    seen = clinic.look_at(clinic.batch)
    expect clinic.release(release_form(seen, 21m)).status() == 400
    _ = clinic.a.report_after(20m, 5)
    expect clinic.release(release_form(seen)).text_at("error") == "gap_changed"
  })
}

test "a release that races with a new hole never clears that one" {
  with_server(() => {
    clinic = open_clinic()
    _ = clinic.a.report_after(20m, 5)
    form = release_form(clinic.look_at(clinic.batch), 0s)
    move_clock(30m)
    replies = simulate(only: [], () => {
      tasks.map_index(2, i => if i == 0 {
        clinic.release(form)
      } else {
        clinic.a.report([(0s, 5)])
      })
    })

    expect replies[1].json_at("stock.0.holds") == `["gap"]`
    gap = clinic.look_at(clinic.batch).int_at("gap.seconds")
    expect (replies[0].status(), gap) is (200, 1800) | (409, 3000)
  })
}

test "a release doesn't make over-exposed doses usable" {
  with_server(() => {
    clinic = open_clinic(allowance: 10m)
    _ = clinic.a.report_after(20m, 5)
    released = clinic.release(release_form(clinic.look_at(clinic.batch)))
    expect released.json_at("holds") == `["over_exposed"]`
  })
}

test "what a release charges doesn't pay for the warm time before its gap" {
  with_server(() => {
    clinic = open_clinic(allowance: 2h)
    _ = clinic.a.report_after(5m, 20)
    clinic.wait(1h)
    rescued = clinic.move(10)
    expect warm_seconds(rescued) == (300, 900) and rescued.int_at("gap.seconds") == 2700
    expect rescued.text_at("gap.from") == "{units.to_second(Clock.now()) - 45m}"

    released = clinic.release(release_form(rescued, 10m))
    expect warm_seconds(released) == (900, 900) and released.text_at("status") == "usable"

    _ = clinic.a.report([(55m, 20), (50m, 20)] + steady(50m, 5))
    expect warm_seconds(clinic.look_at(clinic.batch)) == (1800, 0)
  })
}

test "warm readings in a late log count after a release, however far apart they are" {
  with_server(() => {
    clinic = open_clinic(allowance: 30m)
    clinic.wait(3h)
    expect clinic.release(release_form(clinic.move(10), 0s)).text_at("status") == "usable"

    clinic.wait(30m)
    _ = clinic.a.report([(3h, 30), (2h, 30), (1h, 30), (0s, 5)])
    spoiled = clinic.look_at(clinic.batch)
    expect warm_seconds(spoiled) == (2700, 0) and spoiled.json_at("gap") == "null"
    expect spoiled.json_at("holds") == `["over_exposed"]`
  })
}

test "both parts of a split keep the gap, and each is decided by itself" {
  with_server(() => {
    clinic = open_clinic()
    (team, a, b) = (clinic.team, clinic.a, clinic.b)
    _ = a.report_after(20m, 5)
    _ = b.report_after(0s, 5)
    moved = team.send(clinic.batch, a, b, 4).text_at("id")
    _ = team.receive(moved, b)
    expect clinic.release(release_form(clinic.look_at(clinic.batch))).text_at("status") == "usable"
    expect clinic.look_at(moved).json_at("holds") == `["gap"]`
  })
}

test "a trip in a cool box waits for a pharmacist, and needn't cost anything" {
  with_server(() => {
    clinic = open_clinic(allowance: 0s)
    _ = clinic.team.send(clinic.batch, clinic.a, clinic.b, 10)
    move_clock(10m)
    arrived = clinic.team.receive(clinic.batch, clinic.b, in_cool_box: true)
    expect arrived.json_at("holds") == `["gap"]`
    expect clinic.release(release_form(arrived, 0s)).text_at("status") == "usable"
  })
}

test "a rejection is final" {
  with_server(() => {
    clinic = open_clinic()
    _ = clinic.a.report_after(20m, 5)
    (path, form) = ("/batches/{clinic.batch}/rejection", `{"note":"Found frozen"}`)
    expect clinic.team.nurse.post(path, form).status() == 403
    rejected = clinic.team.pharmacist.post(path, form)
    expect clinic.release(release_form(rejected, 0s)).json_at("holds") == `["rejected"]`
  })
}
