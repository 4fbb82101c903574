import server/scenarios { Reply }
import ./helpers {
  OpenClinic, open_clinic, product_form, settings_form, transfer_order, with_server,
}
import ./state { Health }
import ./units { Celsius }

with scenarios

fn OpenClinic.plan(self) -> Reply { @team.nurse.get("/transfer-plan") }

fn orders_in(plan: Reply) -> List<Text> {
  List.filled_by(plan.int_at("proposals.size"), i => plan.json_at("proposals.{i}.transfer"))
}

test "a fridge that warms, freezes or goes silent is emptied, least tolerance first" {
  failure = each(Health.warm, Health.cold, Health.silent)
  with_server(() => {
    clinic = open_clinic(allowance: 2h)
    (team, a, near) = (clinic.team, clinic.a, clinic.b)
    far = team.connect(team.add_fridge(team.add_clinic(latitude: 42), capacity: 7))
    frail = team.deliver(team.add_product(1h), a.id, 6, "CD456").text_at("id")
    _ = team.deliver(clinic.product, near.id, 96)
    expect clinic.plan().body == `{"proposals":[],"unplaced":[]}`

    _ = near.report_after(10m, 5)
    if failure != :silent {
      _ = a.report_after(0s, if failure == :warm { 12 } else { 0 })
    }

    _ = near.report_after(10m, 5)
    _ = far.report_after(0s, 5)
    expect team.nurse.get("/fridges/{a.id}").text_at("health") == failure.name

    plan = clinic.plan()
    orders = orders_in(plan)
    expect orders == [
      transfer_order(frail, a, near, 4),
      transfer_order(frail, a, far, 2),
      transfer_order(clinic.batch, a, far, 5),
    ]
    expect plan.int_at("proposals.0.tolerance_left_seconds") == 2400
    expect plan.int_at("unplaced.0.doses") == 5 and plan.text_at("unplaced.0.reason") == "no_room"

    for order in reverse orders { expect team.nurse.post("/transfers", order).status() == 201 }
    expect team.room_in(a) == 95 and team.room_in(near) == 0 and team.room_in(far) == 0
    expect clinic.plan().int_at("proposals.size") == 0
  })
}

test "two failed fridges aren't offered the same room" {
  with_server(() => {
    clinic = open_clinic()
    team = clinic.team
    spare = team.connect(team.add_fridge(clinic.id, capacity: 12))
    _ = team.deliver(team.add_product(30m), clinic.b.id, 10, "CD456")
    _ = spare.report_after(5m, 5)
    for fridge in [clinic.a, clinic.b] { _ = fridge.report_after(0s, 12) }

    for (fridge, doses) in [(clinic.a, 2), (clinic.b, 10)] {
      plan = team.nurse.get("/transfer-plan?fridge={fridge.id}")
      expect plan.int_at("proposals.size") == 1
        and plan.int_at("proposals.0.transfer.doses") == doses
    }
  })
}

test "stock that's past saving takes no room" {
  with_server(() => {
    clinic = open_clinic(allowance: 4m)
    recalled =
      clinic.team.deliver(clinic.team.add_product(9h), clinic.a.id, 1, "CD456").text_at("id")
    _ = clinic.team.pharmacist.post("/batches/{recalled}/rejection", `{"note":"Recalled"}`)
    _ = clinic.a.report_after(5m, 12)
    plan = clinic.plan()
    expect plan.int_at("proposals.size") == 0
    expect plan.text_at("unplaced.0.reason") == "over_exposed"
    expect plan.text_at("unplaced.1.reason") == "rejected"
  })
}

test "doses on their way to a fridge that fails are offered another" {
  with_server(() => {
    clinic = open_clinic()
    _ = clinic.team.send(clinic.batch, clinic.a, clinic.b, 10)
    _ = clinic.b.report_after(5m, 12)
    expect clinic.plan().json_at("proposals.0.transfer")
      == transfer_order(clinic.batch, clinic.b, clinic.a, 10)
  })
}

test "a healthy fridge gives up a product that its reading is wrong for, and gets none of it" {
  (low, high, celsius) = each((2, 6, 7), (4, 8, 3))
  with_server(() => {
    clinic = open_clinic()
    (team, a) = (clinic.team, clinic.a)
    fussy = team.add_product(1h)
    batch = team.deliver(fussy, a.id, 6, "CD456").text_at("id")
    _ = team.pharmacist.put("/products/{fussy}", product_form(1h, limits: (low, high)))
    expect clinic.plan().body == `{"proposals":[],"unplaced":[]}`

    // Fridge b reads 5 degrees, but its settings would let it drift as a has.
    _ = a.report_after(5m, Celsius(celsius))
    expect team.nurse.get("/fridges/{a.id}").text_at("health") == "healthy"
    stuck = clinic.plan()
    expect orders_in(stuck) == []
    expect stuck.int_at("unplaced.size") == 1 and stuck.text_at("unplaced.0.batch") == batch

    _ = clinic.set_fridge(clinic.b, settings_form(Celsius(low), Celsius(high)))
    expect orders_in(clinic.plan()) == [transfer_order(batch, a, clinic.b, 6)]
  })
}

test "of batches with the same tolerance, the older goes first, wherever it is" {
  with_server(() => {
    clinic = open_clinic()
    (team, a, b) = (clinic.team, clinic.a, clinic.b)
    second = team.deliver(clinic.product, b.id, 12).text_at("id")
    third = team.deliver(clinic.product, a.id, 8).text_at("id")
    spare = team.connect(team.add_fridge(clinic.id, capacity: 25))
    _ = spare.report_after(5m, 5)
    for fridge in [b, a] { _ = fridge.report_after(0s, 12) }

    plan = clinic.plan()
    for i in 0..3 {
      expect plan.int_at("proposals.{i}.tolerance_left_seconds") == 3300
    }

    expect orders_in(plan) == [
      transfer_order(clinic.batch, a, spare, 10),
      transfer_order(second, b, spare, 12),
      transfer_order(third, a, spare, 3),
    ]
  })
}
