// What the scenario tests share. They run the real server on a simulated network, disk and clock.
import json
import server/rules
import server/saved_state
import server/scenarios { Reply, TestClient, anonymous, as_user }
import ./burn_case { Proposal }
import ./drift { Burn, Warning }
import ./main
import ./samples
import ./satellite { Satellite }
import ./situation { Contact }
import ./state { State, database }

const admin_settings: List<Str> = ["ADMIN_NAME=ada", "ADMIN_PASSWORD=password of ada"]

pub fn with_server(scene: fn()) { scenarios.run(main.main, settings: admin_settings, scene) }

pub fn signed_in(name: Str) -> TestClient {
  login = json.object().put("name", name).put("password", "password of {name}").finish()
  as_user(name).with_login(anonymous().post("/login", login))
}

pub fn hire(admin: TestClient, name: Str, role: Str) -> TestClient {
  person = json.object().put("name", name).put("password", "password of {name}").put("role", role)
  expect admin.post("/people", person.finish()).status() == 201
  signed_in(name)
}

// Each desk's deputy has the same initial as its primary.
pub data Crew {
  ada: TestClient,   // admin
  otto: TestClient,  // operator
  ana: TestClient,   // analyst
  nina: TestClient,  // navigation
  ned: TestClient,
  pia: TestClient,  // payload
  paul: TestClient,
  dora: TestClient,  // flight director
  dan: TestClient,
}

// Adds everyone, and the satellite kestrel.
fn set_up_crew() -> Crew {
  ada = signed_in("ada")
  crew = Crew {
    ada,
    otto: hire(ada, "otto", "operator"),
    ana: hire(ada, "ana", "analyst"),
    nina: hire(ada, "nina", "approver"),
    ned: hire(ada, "ned", "approver"),
    pia: hire(ada, "pia", "approver"),
    paul: hire(ada, "paul", "approver"),
    dora: hire(ada, "dora", "approver"),
    dan: hire(ada, "dan", "approver"),
  }

  expect ada.put("/satellites/kestrel", json.encode(samples.kestrel())).status() == 201
  crew
}

pub fn with_crew(scene: fn(Crew)) { with_server(() => scene(set_up_crew())) }

// A start with IS_OLD=yes first makes these edits, each as a change of its own. They leave the data
// as an earlier release would have.
pub fn with_old_release(edits: [fn(edit State)], scene: fn(Crew)) {
  scenarios.run(() => main_after(edits), settings: admin_settings, () => scene(set_up_crew()))
}

fn main_after(edits: [fn(edit State)]) -> u8 {
  if Env.get("IS_OLD") == "yes" {
    save_each(edits) catch _ { return 1 }
  }

  main.main()
}

fn save_each(edits: [fn(edit State)]) {
  with saved_state.Store = database.open() {
    for make_edit in edits {
      database.change(rules.no_caller(), (state, _) => make_edit(edit state))
    }
  }
}

// Kestrel has `usual_passes` as c0 to c3, of which none is under way yet, and a routine threat "a"
// at 200 m, which `nudge` solves.
pub fn with_threat_and_usual_passes(scene: fn(Crew)) {
  with_crew(crew => {
    crew.book_usual_passes()
    expect crew.warn("a", samples.approach(-200)).status() == 201
    scene(crew)
  })
}

// README.md's case, just proposed.
pub fn with_readme_case(scene: fn(Crew, Str)) {
  with_crew(crew => {
    crew.add_readme_threat()
    scene(crew, crew.open_case())
  })
}

// README.md's threat, with no case. A third contact, at 12h, makes it routine.
pub fn with_readme_threat_and_c3(scene: fn(Crew)) {
  with_crew(crew => {
    expect crew.book("c3", samples.pass(12h)).status() == 201
    crew.add_readme_threat()
    scene(crew)
  })
}

pub fn Crew.book_usual_passes(self) {
  for i, contact in samples.usual_passes() { expect @book("c{i}", contact).status() == 201 }
}

// Books README.md's contacts, c1 now and c2 at 8h, and puts its warning w1, or this one in its
// place.
pub fn Crew.add_readme_threat(self, w1: Warning = samples.passing([40, -200, 0])) {
  expect @book("c1", samples.pass(0s)).status() == 201
  expect @book("c2", samples.pass(8h)).status() == 201
  expect @warn("w1", w1).status() == 201
}

// Returns the status and the error's code, as in "409 burn_pending".
pub fn refused(reply: Reply) -> Text { "{reply.status()} {reply.text_at("error")}" }

pub fn Crew.warn(self, id: Str, warning: Warning) -> Reply {
  @otto.put("/satellites/kestrel/warnings/{id}", json.encode(warning))
}

pub fn Crew.book(self, id: Str, contact: Contact) -> Reply {
  @otto.put("/satellites/kestrel/contacts/{id}", json.encode(contact))
}

pub fn Crew.propose(self, proposal: Proposal) -> Reply {
  @ana.post("/satellites/kestrel/cases", json.encode(proposal))
}

// Returns the new case's path.
pub fn Crew.open_case(self, burn: Burn = samples.nudge()) -> Text {
  "/cases/{@propose(Proposal { burn }).text_at("id")}"
}

pub fn Crew.open_emergency_case(self) -> Text {
  "/cases/{@propose(Proposal { burn: samples.nudge(), emergency: "no time" }).text_at("id")}"
}

// Returns the types of the events in a history or an inbox, with spaces between them.
pub fn events_in(page: Reply) -> Text {
  List.filled_by(page.int_at("items.size"), i => page.text_at("items.{i}.event.type")).join(" ")
}

pub fn Crew.history(self, case: Str) -> Text { events_in(@ana.get("{case}/history")) }

pub fn Crew.status(self, case: Str) -> Text { @ana.get(case).text_at("status") }

// Returns this field of each of the case's signatures, as in "nina, pia".
pub fn Crew.signatures(self, case: Str, field: Str = "by") -> Text {
  fields_in(@ana.get(case), field, list: "signatures")
}

pub fn sign(approver: TestClient, case: Str, round: Int = 1) -> Reply {
  approver.post("{case}/approve", json.object().put("round", round).finish())
}

// Signs with these warnings in `accepts`, as the director does in emergency review.
pub fn sign_with_risks(approver: TestClient, case: Str, risks: [Str], round: Int = 1) -> Reply {
  approval = json.object().put("round", round).put("accepts", risks)
  approver.post("{case}/approve", approval.finish())
}

// Navigation, payload and the director are 0, 1 and 2.
pub fn Crew.primary(self, desk: Int) -> TestClient { [@nina, @pia, @dora][desk] }

// Each order in which the desks can sign.
pub const signing_orders: List<[Int; 3]> = [
  [0, 1, 2],
  [0, 2, 1],
  [1, 0, 2],
  [1, 2, 0],
  [2, 0, 1],
  [2, 1, 0],
]

// Has every desk but the director's sign.
pub fn Crew.sign_up_to_director(self, case: Str, round: Int = 1) {
  expect sign(@nina, case, round).status() == 200 and sign(@pia, case, round).status() == 200
}

pub fn Crew.authorize(self, case: Str, round: Int = 1) {
  @sign_up_to_director(case, round)
  expect sign(@dora, case, round).text_at("status") == "authorized"
}

pub fn Crew.send(self, case: Str, contact: Str) -> Reply {
  @otto.post("{case}/send", json.object().put("contact", contact).finish())
}

pub fn Crew.report(self, case: Str, fired: Bool) -> Reply {
  @otto.post("{case}/outcome", json.object().put("fired", fired).finish())
}

pub fn Crew.set_up(self, settings: Satellite) {
  expect @ada.put("/satellites/kestrel", json.encode(settings)).status() == 200
}

// Returns this person's notices of one type, as JSON, with the newest first.
pub fn notices(person: TestClient, kind: Str) -> List<Text> {
  page = person.get("/inbox?limit=200")
  List
    .filled_by(page.int_at("items.size"), i => i)
    .filter(i => page.text_at("items.{i}.event.type") == kind)
    .map(i => page.json_at("items.{i}.event"))
}

// Returns these fields of each item in a list, as in "w1 none, w2 sent".
pub fn fields_in(page: Reply, fields: Str, list: Str = "items") -> Text {
  rows = List.filled_by(page.int_at("{list}.size"), i => {
    fields.words().map(field => page.json_at("{list}.{i}.{field}").replace("\"", "")).join(" ")
  })

  rows.join(", ")
}

pub fn Crew.threats(self, fields: Str = "warning cover") -> Text {
  fields_in(@nina.get("/threats?satellite=kestrel"), fields)
}

// Returns this person's `uncovered` notices, with the oldest first, as in "w1 urgent, w2 late; w1
// late".
pub fn uncovered(person: TestClient) -> Text {
  page = person.get("/inbox?limit=200")
  List
    .filled_by(page.int_at("items.size"), i => i)
    .filter(i => page.text_at("items.{i}.event.type") == "uncovered")
    .map(i => fields_in(page, "warning stage", list: "items.{i}.event.closest"))
    .reversed()
    .join("; ")
}

pub fn accept(approver: TestClient, id: Str, floor_m: Int, revision: Int = 1) -> Reply {
  decision = json.object().put("revision", revision).put("floor_m", floor_m).put("reason", "dust")
  approver.post("/satellites/kestrel/warnings/{id}/accept", decision.finish())
}
