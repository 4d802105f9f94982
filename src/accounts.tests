import server/scenarios { anonymous }
import ./shop { with_server }

test "only the administrator appoints people" with scenarios {
  with_server(() => {
    clerk = shop.appoint("cleo", :clerk)
    official = `{"role":"official","township":"Elm"}`
    expect anonymous().put("/roles/cleo", official).status() == 401
    expect clerk.put("/roles/cleo", official).status() == 403

    admin = shop.log_in("admin")
    expect admin.put("/roles/nobody", official).status() == 404
    expect admin.put("/roles/cleo", `{"role":"official"}`).status() == 400
    expect admin.put("/roles/cleo", official).status() == 204
  })
}

test "the administrator lists roles, and someone who's dismissed loses access" with scenarios {
  shop.with_shop(people => {
    admin = shop.log_in("admin")
    expect people.clerk.delete("/roles/oscar").status() == 403
    expect admin.delete("/roles/oscar").status() == 204
    expect people.oak.get("/map").status() == 403

    roles = admin.get("/roles")
    expect roles.text_at("cleo.role") == "clerk" and roles.text_at("ellen.township") == "Elm"
    expect not roles.contains("oscar")
  })
}

test "a short password is refused in the library's words" with scenarios {
  with_server(() => {
    refused = anonymous().post("/join", "name=zed&password=a", :form)
    expect shop.refusal(refused) == "400 bad_password"
    expect refused.text_at("message") == "the password is too short. It needs at least 8 characters"
  })
}
