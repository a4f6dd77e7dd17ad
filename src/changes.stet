// Every change to a satellite is made here, so that routes and jobs needn't know what has to follow
// one. `follow_up` has those steps, in their order.
import server/rules
import server/saved_state { Tx }
import ./burn_case { Case }
import ./casework
import ./drift { Warning }
import ./event { Event }
import ./satellite { Satellite }
import ./situation { Contact, Situation }
import ./standing { Decision, Standing }
import ./state { State, database }
import ./watch

// What a change did to a satellite. News that can make a threat has the state from before it.
type News =
  | settings(before: State)
  | warning(before: State, id: Text)
  | fired_burn(before: State)
  | contacts
  | decision  // Someone acted on a case or accepted a threat, which moves no miss and no plan.
  | time      // Something has come due.
  | unknown   // Anything that's stored may be out of date.

fn follow_up(edit state: State, edit tx: Tx, name: Str, news: News) {
  // New threats are announced first, so that people read of them before what they do to the cases.
  match news {
    :settings(before) | :fired_burn(before) =>
      casework.announce_threats(edit state, edit tx, before, name, state.warning_ids(name))
    :warning(before, id) => casework.announce_threats(edit state, edit tx, before, name, [id])
    :contacts | :decision | :time | :unknown => {}
  }

  match news {
    :settings(before) => if before.satellites.get(name) is some(earlier) {
      casework.apply_settings(edit state, edit tx, name, earlier)
    }
    :warning(_, _) | :fired_burn(_) | :contacts | :unknown =>
      casework.update_satellite(edit state, edit tx, name)
    :time => casework.update_due(edit state, edit tx, name)
    :decision => {}
  }

  // The watch comes last, since a threat's cover depends on how the cases have ended up.
  saved: List<Text> = if news is :warning(_, id) { [id] } else { [] }
  watch.update(edit state, edit tx, name, saved)
}

pub fn put_settings(edit state: State, edit tx: Tx, name: Str, settings: Satellite) {
  before = copy state
  state.satellites.put(name, settings)
  follow_up(edit state, edit tx, name, :settings(before))
}

pub fn put_warning(edit state: State, edit tx: Tx, key: (Text, Text), warning: Warning) {
  before = copy state
  state.warnings.put(key, warning)
  follow_up(edit state, edit tx, key.0, :warning(before, key.1))
}

// It went by a week ago, so losing it is no news. But after a long outage it may still have a
// standing, which the watch can only end while the warning is there.
pub fn forget_warning(edit state: State, edit tx: Tx, key: (Text, Text)) {
  follow_up(edit state, edit tx, key.0, :unknown)
  state.warnings.remove(key)
}

pub fn put_contact(edit state: State, edit tx: Tx, key: (Text, Text), contact: Contact) {
  state.contacts.put(key, contact)
  follow_up(edit state, edit tx, key.0, :contacts)
}

pub fn remove_contact(edit state: State, edit tx: Tx, key: (Text, Text)) {
  state.contacts.remove(key)
  follow_up(edit state, edit tx, key.0, :contacts)
}

// Saves a case that someone has opened or acted on, with the events that that caused.
pub fn put_case(edit state: State, edit tx: Tx, id: Str, case: Case, events: [Event]) {
  news: News = if case.status is :fired { :fired_burn(copy state) } else { :decision }
  casework.save(edit state, edit tx, id, case, events)
  follow_up(edit state, edit tx, case.satellite, news)
}

// Returns the threat's new standing.
pub fn accept_threat(
  edit state: State,
  edit tx: Tx,
  situation: Situation,
  key: (Text, Text),
  by: Str,
  decision: Decision,
) -> Standing {
  threat = watch.accept(edit state, edit tx, situation, key, by, decision)
  follow_up(edit state, edit tx, key.0, :decision)
  threat
}

// The step for a satellite whose watch is due. It takes in all that has come due by now.
pub fn wake(edit state: State, edit tx: Tx, name: Str) {
  follow_up(edit state, edit tx, name, :time)
}

// The step for a case whose `wakes_at` has come.
pub fn wake_for_case(edit state: State, edit tx: Tx, id: Str) {
  case = state.cases.get(id) else panic("a case that's due is there")
  wake(edit state, edit tx, case.satellite)
}

// `main` does this before it serves, so that no request gets ahead of what the server missed while
// it was down.
pub fn catch_up() {
  for name in database.state().satellites.all().keys() {
    news = missed_news(database.state(), name, Clock.now()) else continue
    database.change(
      rules.no_caller(),
      (state, tx) => follow_up(edit state, edit tx, name, news),
    ) catch e {
      // The jobs try again with what's due, so for that a full disk needn't stop the server.
      if news is not :time { fail e }
      Log.line("couldn't catch up with a satellite: {e}")
    }
  }
}

fn missed_news(state: State, name: Str, now: Moment) -> News? {
  // An earlier release, which had other rules, may have left no watch, or stored the wrong figures.
  last = state.watches.get(name) else return :unknown
  if last.burns != state.open_burns(name) or not casework.sent_case_is_current(state, name, now) {
    return :unknown
  }

  is_due = last.wakes_at is some(at) and at <= now
  if is_due or not casework.due_cases(state, name, now).is_empty() { :time } else { none }
}
