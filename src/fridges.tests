import server/scenarios
import ./helpers { hire_team, is_refused, open_clinic, settings_form, with_server }

with scenarios

test "an admin registers clinics and fridges" {
  with_server(() => {
    team = hire_team()
    clinic = team.add_clinic(latitude: 40)
    id = team.add_fridge(clinic, capacity: 50)
    expect team.nurse.get("/fridges").text_at("items.0.clinic") == clinic
    expect team.nurse.get("/fridges/{id}").int_at("room") == 50

    larger = `{"name":"Back room","capacity":80}`
    expect team.nurse.put("/fridges/{id}", larger).status() == 403
    expect team.admin.put("/fridges/{id}", larger).int_at("room") == 80
    expect team.admin.post("/fridges", `{"name":"A","clinic":"none","capacity":1}`).status() == 400

    moved = `{"name":"Soria","latitude":41.76,"longitude":-2.46}`
    expect team.admin.put("/clinics/{clinic}", moved.replace("41", "91")).status() == 400
    expect team.admin.put("/clinics/{clinic}", moved).status() == 200
    expect team.nurse.get("/clinics").text_at("items.0.name") == "Soria"
  })
}

test "only a pharmacist changes a fridge's settings" {
  with_server(() => {
    team = hire_team()
    path = "/fridges/{team.add_fridge(team.add_clinic())}/settings"
    sent = json.encode(Settings {
      ..state.usual_settings,
      reading_interval_seconds: 60,
      max_gap_seconds: 120,
    })

    expect team.nurse.put(path, sent).status() == 403
    expect team.admin.put(path, sent).status() == 403
    expect team.pharmacist.put(path, sent.replace("120", "60")).status() == 400
    expect team.pharmacist.put(path, sent).int_at("settings.max_gap_seconds") == 120
  })
}

test "a fridge isn't given limits that don't suit its stock, unless a pharmacist insists" {
  with_server(() => {
    clinic = open_clinic()
    a = clinic.a
    for form in [settings_form(-25, -15), settings_form(2, 8.01, max_gap: 600)] {
      expect is_refused(clinic.set_fridge(a, form), "unsuitable_fridge")
      expect a.report([]).json_at("settings") == settings_form(2, 8).finish()
    }

    expect clinic.set_fridge(a, settings_form(3, 7)).status() == 200
    forced = clinic.set_fridge(a, settings_form(-25, -15).put("even_if_unsuitable", true))
    expect forced.json_at("settings") == settings_form(-25, -15).finish()
    expect a.report([]).json_at("settings") == settings_form(-25, -15).finish()
    expect clinic.set_fridge(a, settings_form(-25, -15, max_gap: 600)).status() == 200
    expect clinic.set_fridge(a, settings_form(-25, -14)).status() == 409
  })
}

test "stock counts against a fridge's limits while it's on its way, and not once it has surely left" {
  with_server(() => {
    clinic = open_clinic()
    _ = clinic.team.send(clinic.batch, clinic.a, clinic.b, 10)
    expect clinic.set_fridge(clinic.a, settings_form(-25, -15)).status() == 409
    expect clinic.set_fridge(clinic.b, settings_form(-25, -15)).status() == 409
    clinic.wait(61m)
    expect clinic.set_fridge(clinic.a, settings_form(-25, -15)).status() == 200
    expect clinic.set_fridge(clinic.b, settings_form(-25, -15)).status() == 409
  })
}

test "a fridge's limits have to suit the doses that were sent from it, for the hour" {
  with_server(() => {
    clinic = open_clinic(fridge_count: 3)
    batch = clinic.send_off(10)
    clinic.wait_until(2m)
    expect is_refused(clinic.set_fridge(clinic.a, settings_form(-25, -15)), "unsuitable_fridge")
    expect is_refused(clinic.set_fridge(clinic.a, settings_form(0, 15)), "unsuitable_fridge")
    clinic.wait_until(3m)
    expect clinic.set_fridge(clinic.a, settings_form(3, 7)).status() == 200
    clinic.wait_until(30m)
    expect clinic.team.send(batch, clinic.b, clinic.fridges[2], 10).status() == 201
    clinic.wait_until(61m)
    expect is_refused(clinic.set_fridge(clinic.a, settings_form(-25, -15)), "unsuitable_fridge")
    clinic.wait_until(61m + 1s)
    expect clinic.set_fridge(clinic.a, settings_form(-25, -15)).status() == 200
  })
}

test "sent doses don't bar a fridge's limits if a pharmacist insists, or once they arrive" {
  with_server(() => {
    clinic = open_clinic()
    batch = clinic.send_off(10)
    clinic.wait_until(2m)
    if each(false, true) {
      expect clinic.set_fridge(clinic.a, settings_form(0, 15).put("even_if_unsuitable", true))
          .status()
        == 200
      clinic.wait_until(3m)
      expect clinic.team.cancel(batch).status() == 200
    } else {
      expect clinic.team.receive(batch, clinic.b).status() == 200
      clinic.wait_until(3m)
      expect clinic.set_fridge(clinic.a, settings_form(0, 15)).status() == 200
    }
  })
}
