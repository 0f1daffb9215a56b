// Logging in, and the accounts that an admin keeps for the staff.
import error
import json { Json }
import server/account { Password }
import server/http { Anyone, Created, NoLimit, Reply, Request, Response }
import server/members { Member }
import server/verbs { Verbs }
import ./access { Admin, Job, Technician }
import ./paging { Listing }
import ./queries { WantedPage }
import ./state { database }
import ./trail

pub fn add_routes(edit router: http.Router<Text>) {
  router.write("POST /logout", end_session)
  router.read("GET /staff", list)
  router.write("DELETE /staff/:id", remove)

  // These hash a password, so they get a longer time limit.
  router.with(members.slow, group => {
    group.write("POST /login", begin_session)
    group.write("POST /password", change_password)
    group.write("POST /staff", add)
  })
}

data Person is Json { id: Text, name: Text, job: Job }

fn person(member: Member) -> Person {
  Person { id: member.id, name: member.name, job: access.job_with_rank(member.role) }
}

// server/members limits the rate of logins itself.
fn begin_session(_: Anyone<NoLimit>, request: Request) -> Response {
  members.log_in(request, members.login_in(request, "name"), database, (_, member) => {
    http.json_of(200, person(member))
  })
}

fn end_session(technician: Technician, request: Request) -> Response {
  members.log_out(request, technician.caller, database)
}

data PasswordChange is Json { old_password: Password, new_password: Password }

fn change_password(technician: Technician, request: Request, change: PasswordChange) -> Response {
  members.new_password(
    request,
    technician.caller,
    change.old_password,
    change.new_password,
    database,
    (_, member) => { http.json_of(200, person(member)) },
  )
}

fn list(_: Admin, wanted: WantedPage) -> Listing<Person> {
  page = database.members().list(wanted.from, wanted.limit)
  Listing { items: page.items.map(member => person(member)), next: page.next }
}

data NewPerson is Json { name: Text, password: Text, job: Job }

fn add(admin: Admin, request: Request, new: NewPerson) -> Response {
  // A stolen session could otherwise make an admin, who would stay once its own was removed.
  if new.job is :admin {
    fail error.forbidden("only the operator can add an admin", code: "outranked")
  }

  password = members.hash_password(new.password, database)
  database.write(request, admin.caller, (_, tx) => {
    member = members.add_account(edit tx, new.name, password, database)
    members.set_role(edit tx, member.id, new.job.rank, members.as_staff(admin.caller), database)
    Created(Person { id: member.id, name: member.name, job: new.job }).respond()
  })
}

fn remove(admin: Admin, request: Request, id: Str) -> Response {
  database.write(request, admin.caller, (_, tx) => {
    member = error.found(tx.members.get(id))
    members.remove_account(edit tx, id, members.as_staff(admin.caller), database)
    trail.removed(edit tx, member)
    http.empty(204)
  })
}
