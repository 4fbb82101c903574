// These tests run the real server on a simulated network, disk and clock.
import server/scenarios { anonymous, as_user }

test "products are listed only for those who have logged in" with scenarios {
  scenarios.run(main, settings: ["ADMIN_NAME=admin", "ADMIN_PASSWORD=admin password"], () => {
    expect anonymous().get("/products").status() == 401
    login = anonymous().post("/login", "name=admin&password=admin+password", :form)
    expect as_user("admin").with_login(login).get("/products").int_at("items.size") == 0
  })
}
