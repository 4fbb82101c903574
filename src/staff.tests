import server/scenarios { anonymous }
import ./helpers { hire, logged_in, with_server }

with scenarios

test "only an admin manages staff" {
  with_server(() => {
    admin = logged_in("admin")
    person = hire(admin, "pilar", each("nurse", "pharmacist"))
    id = person.get("/staff").text_at("items.1.id")
    expect person.post("/staff", `{"name":"eve","role":"nurse"}`).status() == 403
    expect person.put("/staff/{id}/role", `{"role":"admin"}`).status() == 403
    expect person.delete("/staff/{id}").status() == 403

    expect admin.put("/staff/{id}/role", `{"role":"nurse"}`).status() == 204
    expect person.get("/staff").text_at("items.1.role") == "nurse"
    expect admin.delete("/staff/{id}").status() == 204
    expect person.get("/staff").status() == 401
    expect admin.get("/staff").text_at("items.1.name") == "pilar"
  })
}

test "an admin who has left can be shut out" {
  with_server(() => {
    admin = logged_in("admin")
    leaver = hire(admin, "luis", "admin")
    expect admin.delete("/staff/{admin.get("/staff").text_at("items.1.id")}").status() == 204
    expect leaver.post("/staff", `{"name":"eve","role":"pharmacist"}`).status() == 401
  })
}

test "an invitation's code works once" {
  with_server(() => {
    code = logged_in("admin").post("/staff", `{"name":"nuria","role":"nurse"}`).text_at("code")
    joining = json.object().put("code", code).put("password", "nuria password").finish()
    expect anonymous().post("/join", joining).status() == 204
    expect anonymous().post("/join", joining).status() == 403
  })
}

test "a new password replaces the old one" {
  with_server(() => {
    passwords = `{"password":"admin password","new_password":"a better one"}`
    expect logged_in("admin").post("/password", passwords).status() == 200
    expect anonymous().post("/login", "name=admin&password=admin+password", :form).status() == 401
    expect anonymous().post("/login", "name=admin&password=a+better+one", :form).status() == 200
  })
}
