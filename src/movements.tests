import server/scenarios
import ./helpers { delivery, hire_team, with_server }

with scenarios

test "a delivery needs room, and goes in a silent fridge only if the nurse insists" {
  with_server(() => {
    team = hire_team()
    (product, fridge) = (team.add_product(1h), team.add_fridge(team.add_clinic(), capacity: 10))
    expect team.deliver(product, fridge, 6).text_at("error") == "unsuitable_fridge"

    insisting = delivery(product, fridge, 6)
      .put("even_if_unsuitable", true)
      .put("exposure_seconds", 90)
      .finish()
    expect team.admin.post("/deliveries", insisting).status() == 403
    batch = team.nurse.post("/deliveries", insisting)
    expect batch.json_at("holds") == `["fridge_silent"]` and batch.int_at("exposure_seconds") == 90

    expect team.nurse.post("/deliveries", insisting).text_at("error") == "no_room"
    expect team.nurse.get("/fridges/{fridge}/batches").int_at("items.size") == 1
    expect team.nurse.get("/fridges/{fridge}").int_at("room") == 4
    expect team.admin.put("/fridges/{fridge}", `{"name":"A","capacity":5}`).status() == 409
  })
}
