// Runs generated restarts, additions and removals on the whole server, and compares who can get in
// and who can remove whom with a plain model of README.md. The model knows nothing of roles.
import server/scenarios { TestClient, power_loss, start, wait }
import ./scenes { add_staff, can_log_in, restart_with_admin, signed_in, with_server }

type Name = admin | carol | dana | erin

// A u8 picks one of those who are on the staff at the time.
type Step = start_with(Name) | add(by: u8, name: Name) | remove(by: u8, whom: u8) | lose_power
type Steps = List<Step> where it.size <= 12

data Person { name: Name, is_admin: Bool, session: TestClient }

// `staff` is in the order in which they were added.
type Model { staff: List<Person> = [], removed: List<Person> = [], admin_names: List<Name> = [] }

fn Model.has(self, name: Name) -> Bool { @staff.any(person => person.name == name) }

fn Model.join(edit self, name: Name, is_admin: Bool) {
  @staff.push(Person { name, is_admin, session: signed_in(name.name) })
}

fn Model.start_with(edit self, name: Name) {
  restart_with_admin(name.name)
  if not @admin_names.has(name) and not @has(name) { @join(name, is_admin: true) }
  @admin_names.push(name)
}

fn Model.add(edit self, by: Size, name: Name) {
  status = add_staff(@staff[by].session, name.name).status()
  expect status == if not @staff[by].is_admin { 403 } else if @has(name) { 409 } else { 201 }
  if status == 201 { @join(name, is_admin: false) }
}

fn Model.listing(self) -> scenarios.Reply {
  admin = @staff.first_where(person => person.is_admin) else panic("there's always an admin")
  admin.session.get("/staff")
}

fn Model.remove(edit self, by: Size, whom: Size) {
  may_remove = @staff[by].is_admin and (whom < by or not @staff[whom].is_admin)
  id = @listing().text_at("staff.{whom}.id")
  expect @staff[by].session.delete("/staff/{id}").status() == if may_remove { 204 } else { 403 }
  if may_remove { @removed.push(@staff.remove(whom)) }
}

fn Model.check_access(self) {
  listing = @listing()
  expect listing.int_at("staff.size") == @staff.size
  for at, person in @staff {
    expect listing.text_at("staff.{at}.name") == person.name.name
    expect listing.json_at("staff.{at}.is_admin") == "{person.is_admin}"
    expect person.session.get("/partners").status() == 200
  }

  for person in @removed {
    expect person.session.get("/partners").status() == 401
    if @has(person.name) { continue }
    wait(5m, jumps: 1)  // Wrong logins that come close together are slowed down.
    expect not can_log_in(person.name.name)
  }
}

test "who can get in, and who can remove whom, agree with a plain model" (steps: Steps)
    with scenarios {
  set_time_limit(5m)
  with_server(() => {
    var model = Model {}
    model.start_with(:admin)
    for step in steps {
      size = model.staff.size
      match step {
        :start_with(name) => model.start_with(name)
        :add(by, name) => model.add(Int(by) % size, name)
        :remove(by, whom) => model.remove(Int(by) % size, Int(whom) % size)
        :lose_power => {
          power_loss()
          start([])
        }
      }

      model.check_access()
    }

    // Whatever came before, whoever runs the server can still shut everyone out.
    restart_with_admin("zoe")
    zoe = signed_in("zoe")
    for person in model.staff {
      expect zoe.delete("/staff/{zoe.get("/staff").text_at("staff.0.id")}").status() == 204
      expect person.session.get("/partners").status() == 401
    }
  })
}
