// Saves what happens to cases.
import server/saved_state { Tx }
import ./burn_case { Case }
import ./event { Event }
import ./state { Entry, State }

// `by` is the person whose request led to the events.
pub fn save(edit state: State, edit tx: Tx, id: Str, case: Case, events: [Event]) {
  by = state.people.get(tx.user_id)?.name
  state.cases.put(id, case)
  for event in events {
    state.history.insert(tx.new_id(), Entry { case_id: id, at: tx.now, by, event })
  }
}
