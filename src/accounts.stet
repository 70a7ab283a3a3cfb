// The finance staff's accounts. Nobody can sign up: an admin adds and removes them.
import error
import json { Json }
import server/account { Password }
import server/http { Anyone, NoLimit, Request, Response, SignedIn, Staff }
import server/members { Member }
import server/verbs { Verbs }
import ./state { database, finance_role }

// The lowest role of an admin.
pub const admin_role = finance_role + 1

// Returns the role for an admin who is added now. Staff can only remove those whose role is lower,
// so an admin can remove every earlier one, and never themselves or a later one.
pub fn next_admin_role(staff: [Member]) -> Int {
  claim result >= admin_role
  claim every member in staff { member.role < result }

  var role = admin_role
  for member in staff { role = max(role, member.role + 1) }
  role
}

pub fn add_routes(edit router: http.Router<Text>) {
  router.write("POST /logout", log_out)
  router.read("GET /staff", list)
  router.write("DELETE /staff/:id", remove)

  // These hash a password, so they get a longer time limit.
  router.with(members.slow, group => {
    group.write("POST /login", log_in)
    group.write("PUT /password", change_password)
    group.write("POST /staff", add)
  })
}

data StaffView is Json { id: Text, name: Text, is_admin: Bool }
data StaffList is Json { staff: List<StaffView> }

fn view(member: Member) -> StaffView {
  StaffView { id: member.id, name: member.name, is_admin: member.role >= admin_role }
}

// server/members slows down password guessing itself.
fn log_in(_: Anyone<NoLimit>, request: Request) -> Response {
  members.log_in_by_name(request, database)
}

fn log_out(caller: SignedIn<Text>, request: Request) -> Response {
  members.log_out(request, caller, database)
}

data PasswordChange is Json { password: Password, new_password: Password }

fn change_password(caller: SignedIn<Text>, request: Request, change: PasswordChange) -> Response {
  members.new_password(
    request,
    caller,
    change.password,
    change.new_password,
    database,
    (_, member) => { http.json_of(200, view(member)) },
  )
}

fn require_admin(caller: Staff<Text>) {
  if caller.role < admin_role { fail error.forbidden("only an admin may manage the staff") }
}

fn list(caller: Staff<Text>) -> StaffList {
  require_admin(caller)
  StaffList { staff: database.members().list().items.map(view) }
}

data NewStaff is Json { name: Text, password: Text }

fn add(caller: Staff<Text>, request: Request, new: NewStaff) -> Response {
  require_admin(caller)
  password = members.hash_password(new.password, database)
  database.write(request, caller, (_, tx) => {
    member = members.add_account(edit tx, new.name, password, database)
    members.set_role(edit tx, member.id, finance_role, members.as_staff(caller), database)
    http.json_of(201, view(member.to_member()))
  })
}

fn remove(caller: Staff<Text>, request: Request, id: Str) -> Response {
  require_admin(caller)
  database.write(request, caller, (_, tx) => {
    members.remove_account(edit tx, id, members.as_staff(caller), database)
    http.empty(204)
  })
}
