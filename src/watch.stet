// Keeps the stored standing of each threat up to date, and escalates those that nobody is dealing
// with.
import server/rules
import server/saved_state { Tx }
import ./casework
import ./event { Accepted, StagedThreat, Uncovered }
import ./satellite { Seat }
import ./stage { Outlook }
import ./situation { Situation }
import ./standing { Decision, Standing }
import ./state { State, Watch, database }

// Call this last in each change to a satellite's settings, warnings, contacts or cases, with the
// ids of any warnings that it saved.
pub fn update(edit state: State, edit tx: Tx, name: Str, saved: [Text] = []) {
  claim leaves_reviews_alone(old state, state)

  bare = state.bare_situation(name, tx.now)
  (outlook, burns, limit_m) = (Outlook.of(bare), state.open_burns(name), bare.satellite.limit_m)

  // A burn that fires leaves `burns`, so while those and the limit stay, no other miss or cover
  // moves.
  is_steady =
    state.watches.get(name) is some(last) and last.burns == burns and last.limit_m == limit_m
  var ids = Set.of(saved)
  if not is_steady { ids.extend(state.warning_ids(name)) }
  for row in state.standings.all().under(name) {
    if row.value().is_outdated(outlook, tx.now) { ids.add(row.key().1) }
  }

  situation = state.with_warnings(bare, name, ids.keys())
  var announced = List<StagedThreat>()
  for known in situation.warnings {
    stored = state.standings.get((name, known.id))
    later = standing.reassess(situation, outlook, burns, known, stored)
    if standing.to_announce(known.id, stored, later, tx.now) is some(news) { announced.push(news) }
    if later == stored { continue }
    match later {
      some(threat) => state.standings.put((name, known.id), threat)
      none => state.standings.remove((name, known.id))
    }
  }

  var approaches = List<Moment>()
  for row in state.standings.all().under(name) { approaches.push(row.value().closest_at) }
  wakes_at = stage.quiet_until(situation, approaches).map(last_quiet => last_quiet + 1ms)
  state.watches.put(name, Watch { limit_m, burns, wakes_at })
  announce(edit state, edit tx, name, situation.satellite.director, announced)
}

fn announce(edit state: State, edit tx: Tx, name: Str, director: Seat, threats: [StagedThreat]) {
  if threats.is_empty() { return }
  var told = casework.threat_handlers(state) + [director.primary]
  if threats.any(threat => threat.stage.needs_deputy()) { told.push(director.deputy) }
  casework.record(edit state, edit tx, none, :uncovered(Uncovered.of(name, threats)), told)
}

// Saves this person's decision not to burn, tells people, and returns the threat's new standing.
pub fn accept(
  edit state: State,
  edit tx: Tx,
  situation: Situation,
  key: (Text, Text),
  by: Str,
  decision: Decision,
) -> Standing {
  claim leaves_reviews_alone(old state, state)

  (satellite, warning) = key
  threat = standing.accept(situation, state.open_burns(satellite), warning, by, decision)
  state.standings.put(key, threat)

  var told = casework.threat_handlers(state) + [situation.satellite.director.primary]
  told.push_unique(by)
  notice = Accepted { satellite, warning, floor_m: decision.floor_m, reason: decision.reason }
  casework.record(edit state, edit tx, none, :accepted(notice), told)
  threat
}

// The step for a satellite whose watch is due. It takes in all that has come due by now.
pub fn wake(edit state: State, edit tx: Tx, name: Str) {
  casework.update_due(edit state, edit tx, name)
  update(edit state, edit tx, name)
}

// The step for a case whose `wakes_at` has come.
pub fn wake_for_case(edit state: State, edit tx: Tx, id: Str) {
  case = state.cases.get(id) else panic("a case that's due is there")
  wake(edit state, edit tx, case.satellite)
}

// Call this before serving, so that no request gets ahead of what came due while the server was
// down.
pub fn catch_up() {
  for name in database.state().satellites.all().keys() {
    if is_left_behind(database.state(), name, Clock.now()) {
      // No job would ever do this. If it has no watch yet, its threats count as new.
      database.change(rules.no_caller(), (state, tx) => {
        casework.update_satellite(edit state, edit tx, name)
        update(edit state, edit tx, name)
      })
    } else if is_due(database.state(), name, Clock.now()) {
      // The jobs will try again, so a full disk needn't keep the server from starting.
      wake_now(name) catch e { Log.line("couldn't catch up with a satellite: {e}") }
    }
  }
}

// Whether an earlier release, which had other rules, left the satellite out of date.
fn is_left_behind(state: State, name: Str, now: Moment) -> Bool {
  last = state.watches.get(name) else return true
  last.burns != state.open_burns(name) or state.owes_alarm(name, now)
}

fn is_due(state: State, name: Str, now: Moment) -> Bool {
  (state.watches.get(name)?.wakes_at is some(at) and at <= now)
    or not state.due_cases(name, now).is_empty()
}

fn wake_now(name: Str) {
  database.change(rules.no_caller(), (state, tx) => wake(edit state, edit tx, name))
}

// A verdict, a case and a signature depend on just these tables.
spec fn leaves_reviews_alone(before: State, after: State) -> Bool {
  identical(after.cases, before.cases)
    and identical(after.warnings, before.warnings)
    and identical(after.contacts, before.contacts)
    and identical(after.satellites, before.satellites)
    and identical(after.people, before.people)
}
