import server/scenarios { anonymous }
import ./scenes { details_of, signed_in, with_server }

const fay = `{"name":"fay","password":"fay password"}`

test "an admin adds a member of finance, who works until they're removed" with scenarios {
  with_server(() => {
    admin = signed_in("admin")
    id = admin.post("/staff", fay).text_at("id")
    expect admin.get("/staff").int_at("staff.size") == 2

    finance = signed_in("fay")
    expect finance.put("/partners/acme", details_of("acme")).status() == 201
    expect admin.delete("/staff/{id}").status() == 204
    expect finance.put("/partners/acme", details_of("acme")).status() == 401
  })
}

test "only an admin manages the staff, and can't remove themselves" with scenarios {
  with_server(() => {
    admin = signed_in("admin")
    admin_id = admin.get("/staff").text_at("staff.0.id")
    expect admin.delete("/staff/{admin_id}").status() == 403
    expect anonymous().post("/staff", fay).status() == 401

    _ = admin.post("/staff", fay)
    finance = signed_in("fay")
    expect finance.get("/staff").status() == 403
    expect finance.post("/staff", `{"name":"gil","password":"gil password"}`).status() == 403
    expect finance.delete("/staff/{admin_id}").status() == 403
  })
}

test "a new password replaces the old one" with scenarios {
  with_server(() => {
    _ = signed_in("admin").post("/staff", fay)
    change = `{"password":"fay password","new_password":"a better password"}`
    expect signed_in("fay").put("/password", change).status() == 200
    expect anonymous().post("/login", fay).status() == 401
    expect anonymous().post("/login", fay.replace("fay password", "a better password")).status()
      == 200
  })
}
