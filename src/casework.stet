// Keeps the stored cases up to date, and saves what happens to them.
import server/saved_state { Tx }
import ./burn_case { Case }
import ./event { Event }
import ./situation { Situation }
import ./state { Entry, State }

// Call this in each change to a satellite's settings, warnings, contacts or fired burns.
pub fn update_satellite(edit state: State, edit tx: Tx, name: Str) {
  ids = state.cases.all_with_key(it => it.watched, name).keys()
  if ids.is_empty() { return }
  situation = situation_of(state, tx, name)
  for id in ids { update(edit state, edit tx, id, situation) }
}

// The step for a case whose `wakes_at` has come.
pub fn wake(edit state: State, edit tx: Tx, id: Str) {
  case = state.cases.get(id) else panic("a case that's due is there")
  update(edit state, edit tx, id, situation_of(state, tx, case.satellite))
}

fn update(edit state: State, edit tx: Tx, id: Str, situation: Situation) {
  stored = state.cases.get(id) else panic("a case is never removed")
  var case = copy stored
  events = case.update(situation)
  if case != stored { save(edit state, edit tx, id, case, events) }
}

pub fn situation_of(state: State, tx: Tx, name: Str) -> Situation {
  state.situation(name, tx.now) else panic("a satellite is never removed")
}

// `by` is the person whose request led to the events.
pub fn save(edit state: State, edit tx: Tx, id: Str, case: Case, events: [Event]) {
  by = state.people.get(tx.user_id)?.name
  state.cases.put(id, case)
  for event in events {
    state.history.insert(tx.new_id(), Entry { case_id: id, at: tx.now, by, event })
  }
}
