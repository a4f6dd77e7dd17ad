// These tests break the rules in `State.rules` on purpose. The routes never do, so nothing else
// would notice if a rule were weakened or removed.
import ./burn_case { Approval, Proposal }
import ./samples { after, approach, facing, kestrel, nudge, pass }
import ./standing { Acceptance }
import ./watch

// Like a route, it brings the threats' standings up to date after the edit.
fn is_allowed(before: State, user_id: Str, make_edit: fn(edit State)) -> Bool {
  var edited = copy before
  make_edit(edit edited)
  broken_rule(before, watched(edited), user_id) is none
}

fn watched(take state: State) -> State {
  var tx = saved_state.fake_tx("", after(0s))
  watch.update(edit state, edit tx, "kestrel", state.warning_ids("kestrel"))
  state
}

fn broken_rule(before: State, edited: State, user_id: Str = "otto") -> Text? {
  var tx = saved_state.fake_tx(user_id, after(0s))
  saved_state.run_rules(before, edited, edit tx)
  tx.broken_rule.map(rule => "{rule}")
}

// Kestrel has one threat, a contact that's under way, and an authorized case named "first".
fn with_authorized_case() -> State {
  var state = State {}
  state.people.insert("otto", Person { name: "otto", role: :operator })
  state.people.insert("ana", Person { name: "ana", role: :analyst })
  state.satellites.insert("kestrel", kestrel())
  state.warnings.insert(("kestrel", "w0"), approach(-200))
  state.contacts.insert(("kestrel", "c0"), pass(0s))
  state.cases.insert("first", authorized_case())
  state
}

fn start() -> Situation { facing([approach(-200)], [pass(0s)]) }

fn authorized_case(satellite: Str = "kestrel", burn: Burn = nudge()) -> Case {
  var case = burn_case.open(start(), satellite, "ana", Proposal { burn }).0
  for name in ["nina", "pia", "dora"] { _ = case.approve(start(), name, Approval { round: 1 }) }
  case
}

test "a satellite has at most one burn pending" {
  var before = with_authorized_case()
  before.people.insert("dora", Person { name: "dora", role: :approver })
  var second = burn_case.open(start(), "kestrel", "ana", Proposal { burn: nudge() }).0
  for name in ["nina", "pia"] { _ = second.approve(start(), name, Approval { round: 1 }) }
  before.cases.insert("second", second)

  _ = second.approve(start(), "dora", Approval { round: 1 })
  expect not is_allowed(before, "dora", state => state.cases.put("second", second))
  before.cases.remove("first")
  expect is_allowed(before, "dora", state => state.cases.put("second", second))
}

test "an authorized burn reflects the latest warnings and contacts" {
  before = with_authorized_case()
  expect is_allowed(before, "otto", state => state.warnings.put(("kestrel", "b"), approach(9000)))
  expect not is_allowed(
    before,
    "otto",
    state => state.warnings.put(("kestrel", "b"), approach(2300)),
  )
  expect not is_allowed(
    before,
    "otto",
    state => state.contacts.put(("kestrel", "c0"), pass(0s, 1m)),
  )
  expect not is_allowed(before, "otto", state => state.contacts.remove(("kestrel", "c0")))
  expect not is_allowed(before, "otto", state => state.satellites.put("kestrel", Satellite {
    ..kestrel(),
    limit_m: 2000,
  }))
}

test "every operator and analyst is told of a new threat" {
  var before = with_authorized_case(), sent = authorized_case()
  _ = sent.send(start(), "c0")
  before.cases.put("first", sent)
  before.warnings.insert(("kestrel", "w1"), approach(1200))  // The burn would bring it to 300 m.

  cause = each("warning", "limit", "burn")
  (satellite, count, told, is_enough) = each(
    ("kestrel", 1, "ana otto", true),
    ("kestrel", 1, "ana", false),
    ("kestrel", 1, "otto", false),
    ("kestrel", 0, "ana otto", false),
    ("osprey", 1, "ana otto", false),
  )

  expect is_enough == is_allowed(before, "otto", state => {
    match cause {
      "warning" => state.warnings.put(("kestrel", "w1"), approach(999))
      "limit" => state.satellites.put("kestrel", Satellite { ..kestrel(), limit_m: 1201 })
      else => state.cases.put("first", fired_case("kestrel", nudge()))
    }

    state.history.insert("e", Entry {
      case_id: none,
      at: after(0s),
      by: none,
      event: :threats(event.Threats { satellite, count, closest: [] }),
      told: told.words().map(name => name),
    })
  })
}

// Kestrel has the usual contacts and one threat, which is routine and has no case.
fn with_uncovered_threat() -> State {
  var state = with_authorized_case()
  state.cases.remove("first")
  for i, contact in samples.usual_passes() { state.contacts.put(("kestrel", "c{i}"), contact) }
  watched(state)
}

test "each threat's standing reflects the latest news" {
  before = with_uncovered_threat()
  var edited = copy before
  match each("warning", "withdrawal", "limit", "timing", "case") {
    "warning" => edited.warnings.put(("kestrel", "w0"), approach(-201))
    "withdrawal" =>
      edited.warnings.put(("kestrel", "w0"), Warning { ..approach(-200), withdrawn: true })
    "limit" => edited.satellites.put("kestrel", Satellite { ..kestrel(), limit_m: 200 })
    "timing" => edited.satellites.put("kestrel", Satellite { ..kestrel(), send_s: 601 })
    else => edited.cases.put(
      "first",
      burn_case.open(start(), "kestrel", "ana", Proposal { burn: nudge() }).0,
    )
  }

  expect broken_rule(before, edited) == "each threat's standing reflects the latest news"
  expect broken_rule(before, watched(edited)) is none
}

test "people are told when an uncovered threat gets worse" {
  before = with_uncovered_threat()
  var edited = copy before
  for i in 0..4 { edited.contacts.remove(("kestrel", "c{i}")) }
  edited = watched(edited)
  edited.history.clear()

  (satellite, count, told, is_enough) = each(
    ("kestrel", 1, "ana otto dora dan", true),
    ("kestrel", 1, "ana otto dora", false),
    ("kestrel", 1, "ana otto dan", false),
    ("kestrel", 1, "ana dora dan", false),
    ("kestrel", 1, "otto dora dan", false),
    ("kestrel", 0, "ana otto dora dan", false),
    ("osprey", 1, "ana otto dora dan", false),
  )

  edited.history.insert("e", Entry {
    case_id: none,
    at: after(0s),
    by: none,
    event: :uncovered(event.Uncovered { satellite, count, closest: [] }),
    told: told.words().map(name => name),
  })

  expect broken_rule(before, edited)
    == if is_enough { none } else { "people are told when an uncovered threat gets worse" }
}

test "no acceptance stands for a miss below its floor" {
  (is_sent, floor_m, holds) =
    each((false, 900, true), (false, 901, false), (true, 600, true), (true, 601, false))
  var before = with_authorized_case(), case = authorized_case()
  before.warnings.put(("kestrel", "w1"), approach(900))  // The burn would bring it to 600 m.
  before = watched(before)

  var edited = copy before
  if is_sent {
    _ = case.send(start(), "c0")
    edited.cases.put("first", case)
  }

  edited = watched(edited)
  closest_at = approach(0).closest_at
  acceptance = Acceptance { by: "dora", at: after(0s), floor_m, reason: "dust", closest_at }
  _ = edited.standings.update(("kestrel", "w1"), threat => { threat.acceptance = acceptance })

  // If it's the go-ahead that breaks the floor, the threat's own row doesn't change.
  if is_sent {
    _ = before.standings.update(("kestrel", "w1"), threat => { threat.acceptance = acceptance })
  }

  expect broken_rule(before, edited)
    == if holds { none } else { "no acceptance stands for a miss below its floor" }
}

test "only an operator's report ends a burn that was sent" {
  var before = with_authorized_case(), case = authorized_case()
  _ = case.send(start(), "c0")
  before.cases.put("first", case)
  _ = case.record_outcome(after(0s), has_fired: false)
  expect is_allowed(before, "otto", state => state.cases.put("first", case))
  expect not is_allowed(before, "ana", state => state.cases.put("first", case))
  expect not is_allowed(before, "otto", state => state.cases.remove("first"))
}

test "an ending is final, and only a sent burn has an outcome" {
  var before = with_authorized_case()
  fired = fired_case("kestrel", nudge())
  expect not is_allowed(before, "otto", state => state.cases.put("first", fired))

  var withdrawn = authorized_case()
  _ = withdrawn.withdraw()
  expect is_allowed(before, "ana", state => state.cases.put("first", withdrawn))

  before.cases.put("first", fired)
  expect not is_allowed(before, "ana", state => state.cases.put("first", withdrawn))
  expect not is_allowed(before, "otto", state => state.cases.remove("first"))

  before.cases.put("first", withdrawn)
  expect not is_allowed(before, "ana", state => state.cases.put("first", authorized_case()))
}

test "only its signer adds a signature" {
  var before = with_authorized_case()
  before.people.insert("nina", Person { name: "nina", role: :approver })
  before.people.insert("pia", Person { name: "pia", role: :approver })
  early = facing([approach(-200)])  // No desk is late, so no deputy has been called in.
  var case = burn_case.open(early, "kestrel", "ana", Proposal { burn: nudge() }).0
  before.cases.put("first", case)

  _ = case.approve(early, "nina", Approval { round: 1 })
  expect is_allowed(before, "nina", state => state.cases.put("first", case))
  expect not is_allowed(before, "pia", state => state.cases.put("first", case))
  expect not is_allowed(before, "nina", state => state.cases.insert("second", case))

  var moved = copy before, swapped = kestrel()
  swap(edit swapped.navigation.primary, edit swapped.navigation.deputy)
  moved.satellites.put("kestrel", swapped)
  expect not is_allowed(moved, "nina", state => state.cases.put("first", case))

  _ = case.approve(early, "pia", Approval { round: 1 })
  expect not is_allowed(before, "pia", state => state.cases.put("first", case))
}

test "signatures aren't carried over to another burn" {
  other = authorized_case("kestrel", nudge(12))
  expect not is_allowed(with_authorized_case(), "ana", state => state.cases.put("first", other))
}

test "history and people are never rewritten" {
  var before = with_authorized_case()
  before.history.insert("e", Entry {
    case_id: "first",
    at: after(0s),
    by: none,
    event: :authorized,
    told: [],
  })

  expect not is_allowed(before, "ana", state => state.history.remove("e"))
  expect not is_allowed(before, "ana", state => state.people.put("ana", Person {
    name: "ana",
    role: :approver,
  }))
}

fn fired_case(satellite: Str, burn: Burn) -> Case {
  var case = authorized_case(satellite, burn)
  _ = case.send(start(), "c0")
  _ = case.record_outcome(burn.at, has_fired: true)
  case
}

// The proofs take the store's word for what a walk gives, so this tries the ends of each range.
test "a situation has its own satellite's rows, and the burns since its oldest orbit data" {
  var state = State {}
  for name in ["kestre", "kestrel", "kestrel2"] {
    state.satellites.insert(name, kestrel())
    state.contacts.insert((name, "c-{name}"), pass(0s))
    for hours in [10, 12] {
      state.warnings.insert((name, "w{hours}"), Warning {
        ..approach(0),
        tracked_at: after(hours * 1h),
      })
    }

    state.cases.insert("{name}-shown", fired_case(name, Burn { ..nudge(), at: after(10h - 1us) }))
    for id in ["{name}-a", "{name}-b"] { state.cases.insert(id, fired_case(name, nudge())) }
  }

  state.cases.insert("pending", authorized_case("kestrel2"))
  found = state.situation("kestrel", after(13h)) else panic("kestrel is there")
  expect found.warnings.map(known => known.id) == ["w10", "w12"]
  expect found.contacts.map(known => known.id) == ["c-kestrel"]
  expect found.fired == [nudge(), nudge()] and not found.has_pending_burn
  expect state.situation("kestrel2", after(13h))?.has_pending_burn == true
}
