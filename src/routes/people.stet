// Accounts and signing in. Nobody joins by themselves: an admin adds each person.
import error
import json { Json }
import server/account
import server/http { Anyone, Created, NoLimit, Reply, Request, Response, SignedIn, Staff }
import server/members
import server/verbs { Verbs }
import ../state { Person, Role, database }
import ./paging { Page, Wanted }

pub fn add_routes(edit router: http.Router<Text>) {
  router.read("GET /people", list)
  router.write("POST /people/:name/disable", disable)
  router.write("POST /logout", log_out)

  // These hash a password, so they get a longer time limit.
  router.with(members.slow, group => {
    group.write("POST /people", add)
    group.write("POST /login", log_in)
    group.write("POST /password", change_password)
  })
}

data PersonView is Json { name: Text, role: Role, disabled: Bool }

fn list(_: SignedIn<Text>, request: Request, wanted: Wanted) -> Page<PersonView> {
  accounts = database.members()
  database.read(request, state => {
    page = state.people.all().page(wanted.from, wanted.limit, (id, person) => {
      // Someone who was added since `accounts` was read is left out.
      member = try accounts.get(id)
      PersonView { name: person.name, role: person.role, disabled: member.disabled }
    })

    Page { items: page.items, next: page.next }
  })
}

type WorkingRole = Role where it is not :admin, "must be operator, analyst or approver"
data NewPerson is Json { name: Text, password: Text, role: WorkingRole }

fn add(admin: Staff<Text>, request: Request, new: NewPerson) -> Response {
  password = members.hash_password(new.password, database)
  database.write(request, admin, (state, tx) => {
    member = members.add_account(edit tx, new.name, password, database)
    state.people.insert(member.id, Person { name: member.name, role: new.role })
    Created(PersonView { name: member.name, role: new.role, disabled: false }).respond()
  })
}

// People are disabled and not removed, so that the name on an old signature stays theirs.
fn disable(admin: Staff<Text>, request: Request, name: Str) -> Response {
  database.write(request, admin, (state, tx) => {
    (id, _) = error.found(state.people.find(it => it.name, name))
    members.disable(edit tx, id, members.as_staff(admin), database)
    http.empty(204)
  })
}

// server/members limits the rate of this itself.
fn log_in(_: Anyone<NoLimit>, request: Request) -> Response {
  members.log_in_by_name(request, database)
}

fn log_out(caller: SignedIn<Text>, request: Request) -> Response {
  members.log_out(request, caller, database)
}

data PasswordChange is Json { old_password: account.Password, new_password: account.Password }

fn change_password(caller: SignedIn<Text>, request: Request, change: PasswordChange) -> Response {
  members.new_password(
    request,
    caller,
    change.old_password,
    change.new_password,
    database,
    (_, member) => member.to_response(),
  )
}
