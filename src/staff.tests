import tasks
import server/scenarios { TestClient, anonymous }
import ./helpers { hire, is_refused, logged_in, product_form, with_server }

with scenarios

test "only an admin manages staff" {
  with_server(() => {
    admin = logged_in("admin")
    person = hire(admin, "pilar", each("nurse", "pharmacist"))
    id = person.get("/staff").text_at("items.1.id")
    expect person.post("/staff", `{"name":"eve","role":"nurse"}`).status() == 403
    expect person.put("/staff/{id}/role", `{"role":"admin"}`).status() == 403
    expect person.delete("/staff/{id}").status() == 403

    expect admin.put("/staff/{id}/role", `{"role":"nurse"}`).status() == 204
    expect person.get("/staff").text_at("items.1.role") == "nurse"
    expect admin.delete("/staff/{id}").status() == 204
    expect person.get("/staff").status() == 401
    expect admin.get("/staff").text_at("items.1.name") == "pilar"
  })
}

test "an admin who has left can be shut out" {
  with_server(() => {
    admin = logged_in("admin")
    leaver = hire(admin, "luis", "admin")
    expect admin.delete("/staff/{admin.get("/staff").text_at("items.1.id")}").status() == 204
    expect leaver.post("/staff", `{"name":"eve","role":"pharmacist"}`).status() == 401
  })
}

// The role that the server treats a client as having, going by what it lets them do.
fn role_in_effect(client: TestClient) -> Role? {
  if client.get("/staff").status() == 401 { return none }
  if client.delete("/staff/nobody").status() == 404 { return :admin }
  if client.post("/products", product_form(1h)).status() == 201 { :pharmacist } else { :nurse }
}

// A role of none disables them.
fn change_access(admin: TestClient, id: Str, role: Role?) -> Int {
  new = role else return admin.delete("/staff/{id}").status()
  admin.put("/staff/{id}/role", json.object().put("role", new.name).finish()).status()
}

fn join_with(code: Str) -> TestClient? {
  joining = json.object().put("code", code).put("password", "luis password").finish()
  if anonymous().post("/join", joining).status() == 204 { logged_in("luis") } else { none }
}

fn invite_as(admin: TestClient, role: Role) -> scenarios.Reply {
  admin.post("/staff", json.object().put("name", "luis").put("role", role.name).finish())
}

test "anyone else has just the access that an admin last gave them" {
  (first, has_joined) = (each(Role.all), each(true, false))
  last: Role? = each(none, Role.nurse, Role.pharmacist, Role.admin)
  with_server(() => {
    admin = logged_in("admin")
    invited = invite_as(admin, first)
    early = if has_joined { join_with(invited.text_at("code")) } else { none }
    expect change_access(admin, invited.text_at("id"), last) == 204

    person = early else join_with(invited.text_at("code"))
    expect (if person is some(client) { role_in_effect(client) } else { none }) == last
  })
}

test "a second invitation replaces the first, whatever their roles" {
  (first, last) = (each(Role.all), each(Role.all))
  with_server(() => {
    admin = logged_in("admin")
    (lost, found) = (invite_as(admin, first), invite_as(admin, last))
    expect join_with(lost.text_at("code")) is none
    expect join_with(found.text_at("code")) is some(person) and role_in_effect(person) == last
    expect invite_as(admin, first).status() == 409
  })
}

test "one admin is always left, even if two turn on each other at once" {
  role: Role? = each(none, Role.nurse)
  with_server(() => {
    admins = [logged_in("admin"), hire(logged_in("admin"), "luis", "admin")]
    ids = List.filled_by(2, i => admins[0].get("/staff").text_at("items.{i}.id"))
    for i in 0..2 { expect change_access(admins[i], ids[i], role) == 403 }

    _ = simulate(
      only: [],
      () => tasks.map_index(2, i => change_access(admins[i], ids[1 - i], role)),
    )
    expect admins.count(admin => role_in_effect(admin) == Role.admin) == 1
  })
}

test "an invitation's code works once" {
  with_server(() => {
    code = logged_in("admin").post("/staff", `{"name":"nuria","role":"nurse"}`).text_at("code")
    joining = json.object().put("code", code).put("password", "nuria password").finish()
    expect anonymous().post("/join", joining).status() == 204
    expect anonymous().post("/join", joining).status() == 403
  })
}

test "a repeated invitation isn't shown its code again, and the first reply's code works" {
  with_server(() => {
    admin = logged_in("admin").with_header("idempotency-key", "invite luis")
    first = invite_as(admin, :nurse)
    expect first.status() == 201 and is_refused(invite_as(admin, :nurse), "already_done")
    expect join_with(first.text_at("code")) is some(person) and role_in_effect(person) == Role.nurse
  })
}

test "a new password replaces the old one" {
  with_server(() => {
    passwords = `{"password":"admin password","new_password":"a better one"}`
    expect logged_in("admin").post("/password", passwords).status() == 200
    expect anonymous().post("/login", "name=admin&password=admin+password", :form).status() == 401
    expect anonymous().post("/login", "name=admin&password=a+better+one", :form).status() == 200
  })
}
