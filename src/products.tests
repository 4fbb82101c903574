import tasks
import server/scenarios { power_loss, start }
import ./helpers {
  OpenClinic, no_frost, events_in, hire_team, is_refused, open_clinic, product_form, with_server,
}
import ./units { Celsius }

with scenarios

test "only a pharmacist enters or revises a product" {
  with_server(() => {
    team = hire_team()
    id = team.add_product(1h)
    for other in [team.nurse, team.admin] {
      expect other.post("/products", product_form(9h)).status() == 403
      expect other.put("/products/{id}", product_form(9h)).status() == 403
    }

    expect team.pharmacist.put("/products/{id}", product_form(2h)).status() == 200
    expect team.pharmacist.put("/products/unknown", product_form(2h)).status() == 404
    expect team.nurse.get("/products/{id}").int_at("allowed_outside_seconds") == 7200
  })
}

test "limits that make no sense are refused" {
  with_server(() => {
    team = hire_team()
    for form in [
      product_form(1h, limits: (9, 8)),
      product_form(1h, limits: (-300, 8)),
      product_form(-1s),
      product_form(1h, name: " "),
    ] {
      expect team.pharmacist.post("/products", form).status() == 400
    }
  })
}

test "a revised allowance applies at once, and isn't entered in the ledger" {
  with_server(() => {
    clinic = open_clinic(allowance: 21_600s, absolute: no_frost)
    _ = clinic.report_mishap(21_601)
    clinic.revise(product_form(21_601s))
    freed = clinic.look_at(clinic.batch)
    expect freed.text_at("status") == "usable" and freed.int_at("tolerance_left_seconds") == 0

    clinic.revise(product_form(21_600s))
    held = clinic.look_at(clinic.batch)
    expect held.json_at("holds") == `["over_exposed"]`
      and held.int_at("tolerance_left_seconds") == -1
    expect events_in(clinic.ledger_of(clinic.batch)) == "delivered exposure_reported"
  })
}

fn OpenClinic.set_limits(self, low: Int, high: Int) {
  @revise(product_form(10m, limits: (low, high)))
}

// `spoiled` is a batch in each fridge that sat at 30 degrees, and `sound` is one in each that
// didn't.
data Mistyped { clinic: OpenClinic, spoiled: List<Text>, sound: List<Text> }

// A product's maximum was entered as 80 for 8.
fn mistyped() -> Mistyped {
  clinic = open_clinic()
  (team, a, b) = (clinic.team, clinic.a, clinic.b)
  clinic.set_limits(2, 80)
  in_b = team.deliver(clinic.product, b.id, 10).text_at("id")
  for celsius in [Celsius(30), 30, 5] {
    _ = a.report_after(5m, celsius)
    _ = b.report_after(0s, 8)
  }

  moved = clinic.move(4).text_at("id")
  second = team.deliver(clinic.product, a.id, 10).text_at("id")
  Mistyped { spoiled: [clinic.batch, moved], sound: [second, in_b], clinic }
}

fn OpenClinic.holds_on(self, batches: [Text]) -> List<Text> {
  batches.map(batch => @look_at(batch).json_at("holds"))
}

test "correcting a product's limits holds just the stock that met a reading beyond them" {
  with_server(() => {
    Mistyped { clinic, spoiled, sound } = mistyped()
    clinic.set_limits(2, 8)
    expect clinic.holds_on(spoiled) == [`["limits_narrowed"]`, `["limits_narrowed"]`]
    expect clinic.holds_on(sound) == ["[]", "[]"]
    for batch in spoiled {
      expect clinic.look_at(batch).int_at("exposure_seconds") == 0
      expect clinic.look_at(batch).int_at("tolerance_left_seconds") == 600
      given =
        clinic.team.nurse.post("/batches/{batch}/removals", `{"doses":1,"reason":"administered"}`)
      expect given.text_at("error") == "held"
    }
  })
}

test "a revision holds nothing for a limit that it doesn't narrow" {
  (low, high) = each((3, 80), (0, 90))
  with_server(() => {
    Mistyped { clinic, spoiled, sound } = mistyped()
    clinic.set_limits(low, high)
    expect clinic.holds_on(spoiled + sound) == ["[]", "[]", "[]", "[]"]
  })
}

test "only a pharmacist's recheck lifts that hold, and from one batch" {
  with_server(() => {
    Mistyped { clinic, spoiled, .. } = mistyped()
    (team, left, moved) = (clinic.team, spoiled[0], spoiled[1])
    clinic.set_limits(2, 8)
    path = "/batches/{left}/recheck"
    for other in [team.nurse, team.admin] {
      expect other.post(path, `{"outside_seconds":0,"note":"Fine"}`).status() == 403
    }

    for form in [`{"outside_seconds":0}`, `{"note":"Fine"}`] {
      expect team.pharmacist.post(path, form).status() == 400
    }

    rechecked = clinic.recheck(left, 900)
    expect rechecked.int_at("exposure_seconds") == 900
    expect rechecked.json_at("holds") == `["over_exposed"]`
    expect is_refused(clinic.recheck(left, 900), "not_narrowed")

    power_loss()
    start([])
    clinic.set_limits(2, 80)
    expect clinic.holds_on([moved]) == [`["limits_narrowed"]`]
    expect clinic.recheck(moved, 0).text_at("status") == "usable"

    story = clinic.ledger_of(moved)
    pilar = team.nurse.get("/staff").text_at("items.1.id")
    expect story.int_at("items.size") == 4 and story.text_at("items.3.note") == "Read the log"
    for (n, event) in [(2, "limits_narrowed"), (3, "rechecked")] {
      expect story.text_at("items.{n}.event") == event and story.text_at("items.{n}.by") == pilar
    }
  })
}

test "a split that races with a revision is held either way, on the road and after it" {
  with_server(() => {
    Mistyped { clinic, .. } = mistyped()
    team = clinic.team
    form = product_form(10m)
    replies = simulate(only: [], () => {
      tasks.map_index(2, i => if i == 0 {
        team.send(clinic.batch, clinic.a, clinic.b, 2)
      } else {
        team.pharmacist.put("/products/{clinic.product}", form)
      })
    })

    moved = replies[0].text_at("id")
    expect clinic.holds_on([clinic.batch, moved])
      == [`["limits_narrowed"]`, `["in_transit","limits_narrowed"]`]
    expect team.receive(moved, clinic.b).json_at("holds") == `["limits_narrowed"]`
  })
}

test "absolute limits have to include a product's limits, and a revision keeps them" {
  with_server(() => {
    team = hire_team()
    expect team.nurse.get("/products/{team.add_product(1h)}").json_at("absolute_limits") == "null"
    for (low, high, status) in [(3, 25, 400), (0, 7, 400), (25, 0, 400), (2, 8, 201)] {
      expect team.pharmacist.post("/products", product_form(72h, absolute: (low, high))).status()
        == status
    }

    path = "/products/{team.add_product(72h, absolute: no_frost)}"
    for form in [product_form(72h, absolute: (3, 25)), product_form(1h, limits: (2, 30))] {
      expect team.pharmacist.put(path, form).status() == 400
    }

    with_null = product_form(1h).replace(`"name"`, `"absolute_limits":null,"name"`)
    for form in [product_form(1h), with_null] {
      expect team.pharmacist.put(path, form).int_at("allowed_outside_seconds") == 3600
      expect team.nurse.get(path).json_at("absolute_limits")
        == `{"min_celsius":0.00,"max_celsius":25.00}`
    }
  })
}

test "adding absolute limits is a narrowing, for the stock that has met a reading beyond them" {
  with_server(() => {
    clinic = open_clinic(allowance: 72h)
    for celsius in [Celsius(-3), 5] { _ = clinic.a.report_after(5m, celsius) }
    clinic.wait(1m)
    second = clinic.team.deliver(clinic.product, clinic.a.id, 10).text_at("id")
    clinic.revise(product_form(72h, absolute: no_frost))
    expect clinic.holds_on([clinic.batch, second]) == [`["limits_narrowed"]`, "[]"]

    expect clinic.recheck(clinic.batch, 0).text_at("status") == "usable"
    expect clinic.a.report_after(4m, 5).text_at("stock.0.status") == "usable"

    // Neither of these narrows the minimum again.
    for form in [product_form(1h), product_form(72h, absolute: (-1, 20))] {
      clinic.revise(form)
      expect clinic.holds_on([clinic.batch, second]) == ["[]", "[]"]
    }
  })
}
