import server/scenarios
import ./helpers { hire_team, with_server }

with scenarios

test "an admin registers clinics and fridges" {
  with_server(() => {
    team = hire_team()
    clinic = team.add_clinic(latitude: 40)
    id = team.add_fridge(clinic, capacity: 50)
    expect team.nurse.get("/fridges").text_at("items.0.clinic") == clinic
    expect team.nurse.get("/fridges/{id}").int_at("room") == 50

    larger = `{"name":"Back room","capacity":80}`
    expect team.nurse.put("/fridges/{id}", larger).status() == 403
    expect team.admin.put("/fridges/{id}", larger).int_at("room") == 80
    expect team.admin.post("/fridges", `{"name":"A","clinic":"none","capacity":1}`).status() == 400

    moved = `{"name":"Soria","latitude":41.76,"longitude":-2.46}`
    expect team.admin.put("/clinics/{clinic}", moved.replace("41", "91")).status() == 400
    expect team.admin.put("/clinics/{clinic}", moved).status() == 200
    expect team.nurse.get("/clinics").text_at("items.0.name") == "Soria"
  })
}

test "only a pharmacist changes a fridge's settings" {
  with_server(() => {
    team = hire_team()
    path = "/fridges/{team.add_fridge(team.add_clinic())}/settings"
    sent = json.encode(Settings {
      ..state.usual_settings,
      reading_interval_seconds: 60,
      max_gap_seconds: 120,
    })

    expect team.nurse.put(path, sent).status() == 403
    expect team.admin.put(path, sent).status() == 403
    expect team.pharmacist.put(path, sent.replace("120", "60")).status() == 400
    expect team.pharmacist.put(path, sent).int_at("settings.max_gap_seconds") == 120
  })
}
