import server/scenarios { TestClient, anonymous, as_user, start }
import ../scenes { hire, refused, signed_in, with_server }

with scenarios

test "the first admin comes from the settings" {
  with_server(() => {
    expect anonymous().post("/login", `{"name":"ada","password":"password of ada"}`).status() == 200
    expect anonymous().post("/login", `{"name":"ada","password":"a wrong guess"}`).status() == 401
  })
}

test "only an admin adds people, and never another admin" {
  with_server(() => {
    ada = signed_in("ada")
    otto = hire(ada, "otto", "operator")
    eve = `{"name":"eve","password":"password of eve","role":"approver"}`
    expect anonymous().post("/people", eve).status() == 401
    expect otto.post("/people", eve).status() == 403
    expect ada.post("/people", eve.replace("approver", "admin")).status() == 400
    expect ada.post("/people", eve.replace("eve", "otto")).status() == 409
    expect otto.get("/people").int_at("items.size") == 2
  })
}

test "a hire that's repeated under its key is already done" {
  with_server(() => {
    ada = signed_in("ada").with_header("idempotency-key", "k")
    eve = `{"name":"eve","password":"password of eve","role":"approver"}`
    expect ada.post("/people", eve).status() == 201
    expect refused(ada.post("/people", eve)) == "409 already_done"
  })
}

test "a person's name has up to 64 letters" {
  with_server(() => {
    ada = signed_in("ada")
    person = `{"name":"NAME","password":"password of eve","role":"approver"}`
    expect ada.post("/people", person.replace("NAME", "e".repeat(64))).status() == 201
    expect refused(ada.post("/people", person.replace("NAME", "e".repeat(65)))) == "400 bad_name"
  })
}

test "someone who is disabled is shut out at once" {
  with_server(() => {
    ada = signed_in("ada")
    otto = hire(ada, "otto", "operator")
    expect otto.post("/people/ada/disable", "").status() == 403
    expect ada.post("/people/otto/disable", "").status() == 204
    expect otto.get("/people").status() == 401
    expect ada.get("/people").contains(`{"name":"otto","role":"operator","disabled":true}`)
  })
}

test "a person can replace the password that the admin gave them" {
  with_server(() => {
    otto = hire(signed_in("ada"), "otto", "operator")
    change = `{"old_password":"password of otto","new_password":"known only to me"}`
    renewed = as_user("otto").with_login(otto.post("/password", change))
    expect anonymous().post("/login", `{"name":"otto","password":"password of otto"}`).status()
      == 401
    expect renewed.post("/logout", "").status() == 204
    expect renewed.get("/people").status() == 401
  })
}

// Restarts the server with this admin in its settings.
fn appoint(name: Str) -> TestClient {
  start(["ADMIN_NAME={name}", "ADMIN_PASSWORD=password of {name}"])
  signed_in(name)
}

test "an admin who has been replaced can be shut out" {
  with_server(() => {
    ada = signed_in("ada")
    expect appoint("bea").post("/people/ada/disable", "").status() == 204
    eve = `{"name":"eve","password":"password of eve","role":"approver"}`
    expect ada.post("/people", eve).status() == 401
  })
}

type Admin = bea | cy | di

// A name that's in the settings for a second time adds nobody.
type Appointments = List<Admin> where it.size <= 5

test "an admin can disable the one before them, and never themselves or a later one" (
  appointments: Appointments,
) {
  set_time_limit(2m)
  with_server(() => {
    var names: List<Text> = ["ada"], admins: List<TestClient> = [signed_in("ada")]
    for appointment in appointments {
      admin = appoint(appointment.name)
      if not names.has(appointment.name) {
        names.push(appointment.name)
        admins.push(admin)
      }
    }

    for i, admin in admins {
      for name in names[i..] {
        expect admin.post("/people/{name}/disable", "").status() == 403
      }
    }

    for i in 1..admins.size {
      expect admins[i].post("/people/{names[i - 1]}/disable", "").status() == 204
      expect admins[i - 1].get("/people").status() == 401
    }
  })
}
