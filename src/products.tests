import server/scenarios
import ./helpers { hire_team, product_form, with_server }

with scenarios

test "only a pharmacist enters or revises a product" {
  with_server(() => {
    team = hire_team()
    id = team.add_product(1h)
    for other in [team.nurse, team.admin] {
      expect other.post("/products", product_form(9h)).status() == 403
      expect other.put("/products/{id}", product_form(9h)).status() == 403
    }

    expect team.pharmacist.put("/products/{id}", product_form(2h)).status() == 200
    expect team.pharmacist.put("/products/unknown", product_form(2h)).status() == 404
    expect team.nurse.get("/products/{id}").int_at("allowed_outside_seconds") == 7200
  })
}

test "limits that make no sense are refused" {
  with_server(() => {
    team = hire_team()
    for (good, bad) in [(":2,", ":9,"), (":2,", ":-300,"), ("3600", "-1"), ("MMR", " ")] {
      expect team.pharmacist.post("/products", product_form(1h).replace(good, bad)).status() == 400
    }
  })
}
