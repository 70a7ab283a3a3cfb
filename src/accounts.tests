import tasks
import server/saved_state
import server/scenarios { TestClient, anonymous }
import ./main
import ./scenes {
  add_partner, add_staff, can_log_in, details_of, password_of, restart_with_admin, send_invoice,
  set_password, signed_in, try_password, usual_settings, with_server,
}

test "an admin adds a member of finance, who works until they're removed" with scenarios {
  with_server(() => {
    admin = signed_in("admin")
    id = add_staff(admin, "fay").text_at("id")
    expect admin.get("/staff").int_at("staff.size") == 2

    finance = signed_in("fay")
    expect finance.put("/partners/acme", details_of("acme")).status() == 201
    expect admin.delete("/staff/{id}").status() == 204
    expect finance.put("/partners/acme", details_of("acme")).status() == 401
  })
}

test "only an admin manages the staff, and can't remove themselves" with scenarios {
  with_server(() => {
    admin = signed_in("admin")
    admin_id = admin.get("/staff").text_at("staff.0.id")
    expect admin.delete("/staff/{admin_id}").status() == 403
    expect add_staff(anonymous(), "fay").status() == 401

    _ = add_staff(admin, "fay")
    finance = signed_in("fay")
    expect finance.get("/staff").status() == 403
    expect add_staff(finance, "gil").status() == 403
    expect finance.delete("/staff/{admin_id}").status() == 403
  })
}

test "a new password replaces the old one" with scenarios {
  with_server(() => {
    _ = add_staff(signed_in("admin"), "fay")
    expect set_password("fay", to: "a better password").status() == 200
    expect not can_log_in("fay")
    expect try_password("fay", "a better password").status() == 200
  })
}

test "logging out ends only that session" with scenarios {
  with_server(() => {
    (first, second) = (signed_in("admin"), signed_in("admin"))
    expect first.post("/logout", "").status() == 204
    expect [first, second].map(session => session.get("/partners").status()) == [401, 200]
  })
}

fn staff_seen_by(admin: TestClient) -> List<StaffView> {
  json.try_decode<StaffList>(admin.get("/staff").body)?.staff else panic("they aren't an admin")
}

fn path_of(name: Str, admin: TestClient) -> Text {
  member = staff_seen_by(admin).first_where(one => one.name == name) else panic("{name} isn't here")
  "/staff/{member.id}"
}

fn roll_call(admin: TestClient) -> List<Text> {
  staff_seen_by(admin).map(one => if one.is_admin { "{one.name} (admin)" } else { one.name })
}

test "an ADMIN_NAME that a member of staff has, in any case, changes nothing" with scenarios {
  with_server(() => {
    admin = signed_in("admin")
    _ = add_staff(admin, "dana")
    restart_with_admin("DANA")
    expect roll_call(admin) == ["admin (admin)", "dana"]
    expect can_log_in("dana") and try_password("dana", password_of("DANA")).status() == 401
  })
}

test "an admin who has left is removed by a later one, and stays out" with scenarios {
  with_server(() => {
    admin = signed_in("admin")
    acme = add_partner(admin, "acme")
    expect add_staff(admin, "dana").status() == 201

    restart_with_admin("carol")
    carol = signed_in("carol")
    expect roll_call(carol) == ["admin (admin)", "dana", "carol (admin)"]
    expect admin.delete(path_of("carol", carol)).status() == 403
    expect carol.delete(path_of("carol", carol)).status() == 403
    expect signed_in("dana").delete(path_of("admin", carol)).status() == 403
    restart_with_admin("admin")
    expect admin.delete(path_of("carol", carol)).status() == 403

    expect carol.delete(path_of("admin", carol)).status() == 204
    expect admin.get("/partners").status() == 401 and not can_log_in("admin")
    restart_with_admin("admin")
    expect admin.get("/partners").status() == 401 and not can_log_in("admin")
    expect roll_call(carol) == ["dana", "carol (admin)"]
    expect send_invoice(acme).status() == 201

    restart_with_admin("erin")
    erin = signed_in("erin")
    expect carol.delete(path_of("erin", erin)).status() == 403
    for name in ["carol", "dana"] { expect erin.delete(path_of(name, erin)).status() == 204 }
    expect erin.delete(path_of("erin", erin)).status() == 403

    // A later admin does finance's work too.
    expect send_invoice(add_partner(erin, "bolt")).status() == 201
  })
}

test "when admins remove each other at the same moment, the latest stays" with scenarios {
  with_server(() => {
    for name in ["carol", "erin"] { restart_with_admin(name) }
    (admin, carol, erin) = (signed_in("admin"), signed_in("carol"), signed_in("erin"))
    (to_admin, to_carol) = (path_of("admin", erin), path_of("carol", erin))
    to_erin = path_of("erin", erin)

    (by_admin, by_carol, by_erin) = simulate(
      only: [],
      () => tasks.all(
        () => admin.delete(to_erin).status(),
        () => carol.delete(to_admin).status(),
        () => erin.delete(to_carol).status(),
      ),
    )

    // Someone who is removed first gets 401, or 403 if their request had begun.
    expect by_erin == 204 and by_admin is 401 | 403 and by_carol is 204 | 401 | 403
    expect roll_call(erin)
      == if by_carol == 204 { ["erin (admin)"] } else { ["admin (admin)", "erin (admin)"] }
  })
}

// Earlier builds gave every admin the role 2. This saves two as they did, and then runs this build.
fn main_on_old_data() -> u8 {
  {
    with saved_state.Store = database.open() {
      members.add_admin_from_env("FIRST_NAME", "FIRST_PASSWORD", database, role: 2)
      members.add_admin_from_env("SECOND_NAME", "SECOND_PASSWORD", database, role: 2)
    }
  } catch _ {
    return 1
  }

  main.main()
}

test "a new admin removes each of those that an earlier build saved" with scenarios {
  old_admins: List<Text> = [
    "FIRST_NAME=admin",
    "FIRST_PASSWORD=admin password",
    "SECOND_NAME=carol",
    "SECOND_PASSWORD=carol password",
  ]

  scenarios.run(main_on_old_data, settings: usual_settings() + old_admins, () => {
    restart_with_admin("erin")
    erin = signed_in("erin")
    expect roll_call(erin) == ["admin (admin)", "carol (admin)", "erin (admin)"]
    for name in ["admin", "carol"] {
      expect signed_in(name).delete(path_of("erin", erin)).status() == 403
      expect erin.delete(path_of(name, erin)).status() == 204
      expect not can_log_in(name)
    }
  })
}
