// The stored data, and the rules that every change to it has to pass. Everyone who can sign in
// works on the same fleet, and may read all of it.
part gathering, threats, rules/cases, rules/follow_up, rules/quotas, rules/safety

import json { Json }
import server/saved_state { Tx }
import server/store
import ./burn_case { Case, Status }
import ./drift {
  Burn, Warning, is_rounded_down, miss_distance_m, moves_alike, squared, true_square,
}
import ./event { Event }
import ./review { Threat }
import ./satellite { Satellite }
import ./schedule
import ./situation { Contact, KnownContact, KnownWarning, Situation, Timetable }
import ./stage { Outlook, Stage }
import ./standing { Cover, OpenBurn, Standing }

pub type Role = admin | operator | analyst | approver
pub Role is Json

// A name never changes and is never given to someone else, so other rows refer to people by it.
pub data Person { name: Text, role: Role }

pub data PersonIndexes { name: store.Index<Text>, role: store.Index<Text> }

pub PersonIndexes is store.Indexes<Text, Person> {
  fn add_keys(edit self, _id: Text, person: Person) {
    @name.add_unique(person.name)
    @role.add(person.role.name)
  }
}

// How long a row is kept once its time has passed.
const kept_for = 168h

pub data WarningIndexes { forgotten: store.Due }

pub WarningIndexes is store.Indexes<(Text, Text), Warning> {
  fn add_keys(edit self, _key: (Text, Text), warning: Warning) {
    @forgotten.add(warning.closest_at + kept_for)
  }
}

pub data ContactIndexes { forgotten: store.Due }

pub ContactIndexes is store.Indexes<(Text, Text), Contact> {
  fn add_keys(edit self, _key: (Text, Text), contact: Contact) {
    @forgotten.add(contact.ends_at + kept_for)
  }
}

pub data CaseIndexes {
  listed: store.Index<(Text, Text)>,   // by satellite and status, where "" stands for any
  watched: store.Index<Text>,          // by satellite, for as long as news can change the case
  pending: store.Index<Text>,          // by satellite
  fired: store.Index<(Text, Moment)>,  // by satellite and time
  wakes: store.Due,
}

pub CaseIndexes is store.Indexes<Text, Case> {
  fn add_keys(edit self, _id: Text, case: Case) {
    @listed.add(("", ""))
    @listed.add((case.satellite, ""))
    @listed.add(("", case.status.name))
    @listed.add((case.satellite, case.status.name))
    if case.plan is not none or case.status is :sent { @watched.add(case.satellite) }
    if case.status.is_pending() { @pending.add_unique(case.satellite) }
    if case.status is :fired { @fired.add((case.satellite, case.proposal.burn.at)) }
    @wakes.add(case.wakes_at())
  }
}

// One event, which is in the history of its case if it has one. `by` is none if the passing of
// time caused it. It's in the inbox of each person in `told`.
pub data Entry { case_id: Text?, at: Moment, by: Text?, event: Event, told: List<Text> }

pub data EntryIndexes { case_id: store.Index<Text>, told: store.Index<Text> }

pub EntryIndexes is store.Indexes<Text, Entry> {
  fn add_keys(edit self, _id: Text, entry: Entry) {
    if entry.case_id is some(id) { @case_id.add(id) }
    for name in entry.told { @told.add(name) }
  }
}

pub data StandingIndexes {
  listed: store.Index<(Text, Text, Moment)>,  // by satellite, cover and time, where "" is any
}

pub StandingIndexes is store.Indexes<(Text, Text), Standing> {
  fn add_keys(edit self, key: (Text, Text), threat: Standing) {
    @listed.add(("", "", threat.closest_at))
    @listed.add((key.0, "", threat.closest_at))
    @listed.add(("", threat.cover.name, threat.closest_at))
    @listed.add((key.0, threat.cover.name, threat.closest_at))
  }
}

// What a satellite's standings were worked out from, and when they have to be looked at again if no
// news comes first.
pub data Watch { limit_m: Int, burns: List<OpenBurn>, wakes_at: Moment? }

pub data WatchIndexes { wakes: store.Due }

pub WatchIndexes is store.Indexes<Text, Watch> {
  fn add_keys(edit self, _name: Text, watch: Watch) { @wakes.add(watch.wakes_at) }
}

pub type State {
  // By member id.
  pub people: store.Table<Text, Person, store.InMemory, PersonIndexes> = store.Table(),

  pub satellites: store.Table<Text, Satellite> = store.Table(),

  // By satellite and id.
  pub warnings: store.Table<(Text, Text), Warning, store.InMemory, WarningIndexes> = store.Table(),
  pub contacts: store.Table<(Text, Text), Contact, store.InMemory, ContactIndexes> = store.Table(),

  // By satellite and warning, for just the warnings that are threats.
  pub standings: store.Table<(Text, Text), Standing, store.InMemory, StandingIndexes> =
    store.Table(),

  // By satellite.
  pub watches: store.Table<Text, Watch, store.InMemory, WatchIndexes> = store.Table(),

  // By ids that rise with time.
  pub cases: store.Table<Text, Case, store.InMemory, CaseIndexes> = store.Table(),
  pub history: store.Table<Text, Entry, store.InMemory, EntryIndexes> = store.Table(),
}

pub State is store.Tables

pub const database = saved_state.Database<State>.new()

pub fn State.is_active_approver(self, tx: Tx, name: Str) -> Bool {
  (id, person) = @people.find(it => it.name, name) else return false
  person.role is :approver and tx.members.get(id) is some(member) and not member.disabled
}

pub State is saved_state.Stored {
  keeps_members = true

  fn rules(before: State, after: State, edit tx: Tx) {
    // A new table won't compile until it's listed here, so give it a rule first.
    State {
      people: _,
      satellites: _,
      warnings: _,
      contacts: _,
      standings: _,
      watches: _,
      cases: _,
      history: _,
    } = after

    // A `proved require` is left to each route and job only if it's written here. The first never
    // runs.
    if not tx.skips_proof {
      proved require after.passes_only_safe_burns(before, tx.now)
    }

    one_pending =
      tx.keeps_rule("a satellite has at most one burn pending", after.keeps_one_pending(before))
    proved require one_pending

    sent_stays = tx.keeps_rule(
      "only an operator's report ends a burn that was sent",
      after.keeps_sent_until_reported(before, tx.user_id),
    )
    proved require sent_stays

    ends_once = tx.keeps_rule(
      "an ending is final, and only a sent burn has an outcome",
      after.keeps_endings(before),
    )
    proved require ends_once

    signed_in_person = tx.keeps_rule(
      "only its signer adds a signature",
      after.is_signed_in_person(before, tx.user_id),
    )
    proved require signed_in_person

    // The rest are checked as each change is saved, and aren't proved.
    check_follow_up(before, after, edit tx)
    check_records(before, after, edit tx)
    check_quotas(before, after, edit tx)
  }
}

fn check_records(before: State, after: State, edit tx: Tx) {
  keeps_history = after.history.all_old_rows(before.history, _ => false)
  tx.guard_rule("history is never rewritten", keeps_history)

  keeps_people = after.people.all_old_rows(before.people, _ => false)
  tx.guard_rule("a person's name and role never change", keeps_people)
}
