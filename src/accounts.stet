// Accounts. Nobody signs up: an admin adds each person, and gives them a job.
import error
import json { Json }
import server/account
import server/http { Anyone, Created, NoLimit, Reply, Request, Response, SignedIn, Staff }
import server/members
import server/verbs { Verbs }
import ./people { Job }
import ./state { admin_role, database, State }

pub fn add_routes(edit router: http.Router<Text>) {
  router.write("POST /logout", log_out)
  router.read("GET /people", list_people)

  // allow(mass-assignment): the admin decides every field of a job.
  router.write("PUT /people/:id/job", set_job)
  router.write("DELETE /people/:id", disable)

  // These hash a password, so they get a longer time limit.
  router.with(members.slow, group => {
    group.write("POST /login", log_in)
    group.write("POST /password", change_password)

    // allow(mass-assignment): the admin decides every field of a job.
    group.write("POST /people", add_person)
  })
}

// server/members limits the rate of logins itself.
fn log_in(_: Anyone<NoLimit>, request: Request) -> Response {
  members.log_in_by_name(request, database)
}

fn log_out(caller: SignedIn<Text>, request: Request) -> Response {
  members.log_out(request, caller, database)
}

data NewPassword is Json { old_password: account.Password, password: account.Password }

fn change_password(caller: SignedIn<Text>, request: Request, form: NewPassword) -> Response {
  members.new_password(request, caller, form.old_password, form.password, database, (_, member) => {
    member.to_response()
  })
}

data PersonView is Json { id: Text, name: Text, job: Job?, is_disabled: Bool }

fn view(state: State, member: members.Member) -> PersonView {
  job = state.jobs.get(member.id)
  PersonView { id: member.id, name: member.name, job, is_disabled: member.disabled }
}

data PeopleView is Json { items: List<PersonView> }

fn list_people(_: SignedIn<Text>, request: Request) -> PeopleView {
  everyone = database.members().list().items
  database.read(request, state => PeopleView { items: everyone.map(member => view(state, member)) })
}

data NewPerson is Json { name: Text, password: Text, job: Job }

fn add_person(admin: Staff<Text>, request: Request, new: NewPerson) -> Response {
  password = members.hash_password(new.password, database)
  database.write(request, admin, (state, tx) => {
    member = members.add_account(edit tx, new.name, password, database).to_member()
    state.jobs.insert(member.id, new.job)
    Created(view(state, member)).respond()
  })
}

fn set_job(admin: Staff<Text>, request: Request, id: Str, job: Job) -> Response {
  database.write(request, admin, (state, tx) => {
    member = error.found(tx.members.get(id))
    state.jobs.put(id, job)
    http.json_of(200, view(state, member))
  })
}

// An admin can only disable those of a lower role, so each new one is put above all the others.
pub fn next_admin_role() -> Int {
  highest = database.members().list().items.map(member => member.role).max() else 0
  max(highest + 1, admin_role)
}

// The account is kept, so that a case's history still says who did what.
fn disable(admin: Staff<Text>, request: Request, id: Str) -> Response {
  database.write(request, admin, (_, tx) => {
    members.disable(edit tx, id, members.as_staff(admin), database)
    http.empty(204)
  })
}
