// Keeps the stored standing of each threat up to date, and escalates those that nobody is dealing
// with.
import server/saved_state { Tx }
import ./casework
import ./event { Accepted, StagedThreat, Uncovered }
import ./satellite { Seat }
import ./stage { Outlook }
import ./situation { Situation }
import ./standing { Decision, Standing }
import ./state { State, Watch }

// Brings a satellite's standings up to date. `saved` has the ids of the warnings that this change
// saved.
pub fn update(edit state: State, edit tx: Tx, name: Str, saved: [Text]) {
  claim leaves_reviews_alone(old state, state)

  timetable = state.timetable(name, tx.now)
  outlook = Outlook.of(timetable)
  (burns, limit_m) = (state.open_burns(name), timetable.satellite.limit_m)

  // A burn that fires leaves `burns`, so while those and the limit stay, no other miss or cover
  // moves.
  is_steady =
    state.watches.get(name) is some(last) and last.burns == burns and last.limit_m == limit_m
  var ids = Set.of(saved)
  if not is_steady { ids.extend(state.warning_ids(name)) }
  for row in state.standings.all().under(name) {
    if row.value().is_outdated(outlook, tx.now) { ids.add(row.key().1) }
  }

  situation = state.situation_for(name, timetable, ids.keys())
  var announced = List<StagedThreat>()
  for known in situation.warnings {
    stored = state.standings.get((name, known.id))
    later = standing.reassess(situation, outlook, burns, known, stored)
    if standing.to_announce(known.id, stored, later, tx.now) is some(news) { announced.push(news) }
    if later == stored { continue }
    match later {
      some(threat) => state.standings.put((name, known.id), threat)
      none => state.standings.remove((name, known.id))
    }
  }

  var approaches = List<Moment>()
  for row in state.standings.all().under(name) { approaches.push(row.value().closest_at) }
  wakes_at = stage.quiet_until(timetable, approaches).map(last_quiet => last_quiet + 1ms)
  state.watches.put(name, Watch { limit_m, burns, wakes_at })
  announce(edit state, edit tx, name, situation.satellite.director, announced)
}

fn announce(edit state: State, edit tx: Tx, name: Str, director: Seat, threats: [StagedThreat]) {
  if threats.is_empty() { return }
  var told = casework.threat_handlers(state) + [director.primary]
  if threats.any(threat => threat.stage.needs_deputy()) { told.push(director.deputy) }
  casework.record(edit state, edit tx, none, :uncovered(Uncovered.of(name, threats)), told)
}

// Saves this person's decision not to burn, tells people, and returns the threat's new standing.
pub fn accept(
  edit state: State,
  edit tx: Tx,
  situation: Situation,
  key: (Text, Text),
  by: Str,
  decision: Decision,
) -> Standing {
  claim leaves_reviews_alone(old state, state)

  (satellite, warning) = key
  threat = standing.accept(situation, state.open_burns(satellite), warning, by, decision)
  state.standings.put(key, threat)

  var told = casework.threat_handlers(state) + [situation.satellite.director.primary]
  told.push_unique(by)
  notice = Accepted { satellite, warning, floor_m: decision.floor_m, reason: decision.reason }
  casework.record(edit state, edit tx, none, :accepted(notice), told)
  threat
}

// A verdict, a case and a signature depend on just these tables.
spec fn leaves_reviews_alone(before: State, after: State) -> Bool {
  identical(after.cases, before.cases)
    and identical(after.warnings, before.warnings)
    and identical(after.contacts, before.contacts)
    and identical(after.satellites, before.satellites)
    and identical(after.people, before.people)
}
