// Keeps the stored cases up to date, saves what happens to them, and tells people.
import server/saved_state { Tx }
import ./burn_case { Case, Status }
import ./event { Event, Threats }
import ./review
import ./satellite { Desk, Satellite }
import ./schedule
import ./situation { Situation }
import ./state { Entry, Role, State }

// Brings each of a satellite's open cases up to date.
pub fn update_satellite(edit state: State, edit tx: Tx, name: Str) {
  claim is_only_news(old state, state)

  ids = state.cases.all_with_key(it => it.watched, name).keys()
  if ids.is_empty() { return }
  situation = situation_of(state, tx, name)
  for id in ids { update(edit state, edit tx, id, situation) }
}

// Tells people which of these warnings have become threats since `before`.
pub fn announce_threats(edit state: State, edit tx: Tx, before: State, name: Str, ids: [Text]) {
  threats = state.new_threats(before, name, ids, tx.now)
  if threats.is_empty() { return }
  record(edit state, edit tx, none, :threats(Threats.of(name, threats)), threat_handlers(state))
}

// Updates a satellite's cases for the settings that have replaced `earlier`, and tells whoever is
// newly seated.
pub fn apply_settings(edit state: State, edit tx: Tx, name: Str, earlier: Satellite) {
  claim is_only_news(old state, state)

  // The update makes its own calls to deputies, and decides which cases are left waiting.
  satellite = state.satellites.get(name) else panic("a satellite is never removed")
  add_events(edit state, edit tx, name, case => case.calls_to_new_deputies(earlier, satellite))
  update_satellite(edit state, edit tx, name)
  add_events(edit state, edit tx, name, case => case.seatings(earlier, satellite))
}

fn add_events(edit state: State, edit tx: Tx, name: Str, events_of: pure fn(Case) -> List<Event>) {
  claim is_only_news(old state, state)

  for id in state.cases.all_with_key(it => it.watched, name).keys() {
    case = state.cases.get(id) else panic("a case is never removed")
    events = events_of(case)
    if not events.is_empty() { save(edit state, edit tx, id, case, events) }
  }
}

// Updates those of a satellite's cases whose `wakes_at` has come.
pub fn update_due(edit state: State, edit tx: Tx, name: Str) {
  claim is_only_news(old state, state)

  ids = due_cases(state, name, tx.now)
  if ids.is_empty() { return }
  situation = situation_of(state, tx, name)
  for id in ids { update(edit state, edit tx, id, situation) }
}

pub fn due_cases(state: State, name: Str, now: Moment) -> List<Text> {
  var ids = List<Text>()
  for row in state.cases.all_with_key(it => it.watched, name) {
    if row.value().wakes_at() is some(at) and at <= now { ids.push(row.key()) }
  }

  ids
}

// Whether the satellite's sent case, if it has one, shows what's now at stake.
pub fn sent_case_is_current(state: State, name: Str, now: Moment) -> Bool {
  sent = state.cases.all_with_key(it => it.listed, (name, Status.sent.name)).values()
  sent.all(case => {
    situation = state.situation(name, now) else panic("a satellite is never removed")
    case.has_same_concerns(review.concerns(situation, case.proposal.burn), now)
  })
}

fn update(edit state: State, edit tx: Tx, id: Str, situation: Situation) {
  claim is_only_news(old state, state)

  stored = state.cases.get(id) else panic("a case is never removed")
  var case = copy stored
  events = case.update(situation)
  if case != stored { save(edit state, edit tx, id, case, events) }
}

pub fn situation_of(state: State, tx: Tx, name: Str) -> Situation {
  claim result.now == tx.now and state.is_gathered_as(name, result)

  state.situation(name, tx.now) else panic("a satellite is never removed")
}

// Whether a go-ahead that was given earlier can still be acted on.
pub fn go_ahead_holds(state: State, id: Str, now: Moment) -> Bool {
  // An alarm or a report of the outcome would come after it in the history.
  entries = state.history.all_with_key(it => it.case_id, id).reversed().limit(1).values()
  [Entry { event: :sent(uplink), .. }] = entries else return false

  case = state.cases.get(id) else panic("a case is never removed")
  situation = state.situation(case.satellite, now) else panic("a satellite is never removed")
  schedule.can_send(situation.timetable(), uplink.contact, case.proposal.burn.at)
}

// Saves a case, adds its events to the history, and tells the people whom they concern.
pub fn save(edit state: State, edit tx: Tx, id: Str, case: Case, events: [Event]) {
  // Those who were involved until now are told too, as when an authorization is undone.
  var told = involved_in(state, case)
  if state.cases.get(id) is some(earlier) { told.add_all(involved_in(state, earlier)) }

  state.cases.put(id, case)
  for event in events {
    // A disabled deputy can't answer their call, but an admin can fill the seat.
    needs_admin = event is :deputy_called(call) and not state.is_active_approver(tx, call.deputy)
    admins = if needs_admin { names_of(state, :admin) } else { [] }
    record(edit state, edit tx, id, event, told.keys() + admins)
  }
}

pub fn record(edit state: State, edit tx: Tx, case_id: Str?, event: Event, take told: List<Text>) {
  by = state.people.get(tx.user_id)?.name
  state.history.insert(tx.new_id(), Entry { case_id, at: tx.now, by, event, told })
}

fn involved_in(state: State, case: Case) -> Set<Text> {
  satellite = state.satellites.get(case.satellite) else panic("a satellite is never removed")
  var names = Set.of([case.proposer])
  for desk in Desk.all { names.add(satellite.seat(desk).primary) }
  for desk in case.deputies_called { names.add(satellite.seat(desk).deputy) }
  if case.status.is_pending() { names.extend(names_of(state, :operator)) }
  names
}

// Those who get every notice about threats.
pub fn threat_handlers(state: State) -> List<Text> {
  names_of(state, :operator) + names_of(state, :analyst)
}

fn names_of(state: State, role: Role) -> List<Text> {
  state.people.all_with_key(it => it.role, role.name).values().map(person => person.name)
}

// News adds no case and no signature, authorizes nothing, and leaves a case that's sent or over so.
spec fn is_only_news(before: State, after: State) -> Bool {
  every id: Text {
    match (before.cases.row(id), after.cases.row(id)) {
      (some(was), some(case)) => is_only_updated(was, case)
      (none, none) => true
      else => false
    }
  }
}

spec fn is_only_updated(was: Case, case: Case) -> Bool {
  case.satellite == was.satellite
    and case.proposal == was.proposal
    and (case.signatures.is_empty()
      or (case.signatures == was.signatures and case.round == was.round))
    and (case.status == was.status
      or (was.status is :in_review | :authorized | :blocked | :canceled
        and case.status is :in_review | :blocked | :canceled | :expired))
}
