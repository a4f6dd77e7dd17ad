// What each role may change. Who may sign for a desk depends on the satellite and the case.
import error
import server/saved_state { Tx }
import ./state { Role, State }

pub type Action = set_up_satellite | operate | propose | sign

table may(role: Role, action: Action) -> Bool {
  :admin    | :set_up_satellite => true
  :operator | :operate          => true
  :analyst  | :propose          => true
  :approver | :sign             => true
  _         | _                 => false
}

// Returns the name of the person who is making this change, or fails with 403.
pub fn permit(state: State, tx: Tx, action: Action) -> Text {
  person = state.people.get(tx.user_id) else panic("every member has a row in people")
  if not may(person.role, action) {
    fail error.forbidden("Your role doesn't allow that.", code: "wrong_role")
  }

  person.name
}
