import server/scenarios { anonymous }
import ./shop { with_server }

test "only the administrator appoints people" with scenarios {
  with_server(() => {
    clerk = shop.appoint("cleo", :clerk)
    official = `{"role":"official","township":"Elm"}`
    expect anonymous().put("/roles/cleo", official).status() == 401
    expect clerk.put("/roles/cleo", official).status() == 403

    admin = shop.log_in("admin")
    expect admin.put("/roles/nobody", official).status() == 404
    expect admin.put("/roles/cleo", `{"role":"official"}`).status() == 400
    expect admin.put("/roles/cleo", official).status() == 204
  })
}
