// The stored data, and the rules that every change to it has to pass. Everyone who can sign in
// works on the same fleet, and may read all of it.
part gathering, safety, threats, watching

import json { Json }
import server/saved_state { Tx }
import server/store
import ./burn_case { Case, Status }
import ./drift {
  Burn, Warning, is_rounded_down, miss_distance_m, moves_alike, squared, true_square,
}
import ./event { Event }
import ./review { Threat }
import ./satellite { Satellite }
import ./schedule
import ./situation { Contact, KnownContact, KnownWarning, Situation }
import ./stage { Outlook, Stage }
import ./standing { Cover, OpenBurn, Standing }

pub type Role = admin | operator | analyst | approver
pub Role is Json

// A name never changes and is never given to someone else, so other rows refer to people by it.
pub data Person { name: Text, role: Role }

pub data PersonIndexes { name: store.Index<Text>, role: store.Index<Text> }

pub PersonIndexes is store.Indexes<Text, Person> {
  fn add_keys(edit self, _id: Text, person: Person) {
    @name.add_unique(person.name)
    @role.add(person.role.name)
  }
}

// How long a row is kept once its time has passed.
const kept_for = 168h

pub data WarningIndexes { forgotten: store.Due }

pub WarningIndexes is store.Indexes<(Text, Text), Warning> {
  fn add_keys(edit self, _key: (Text, Text), warning: Warning) {
    @forgotten.add(warning.closest_at + kept_for)
  }
}

pub data ContactIndexes { forgotten: store.Due }

pub ContactIndexes is store.Indexes<(Text, Text), Contact> {
  fn add_keys(edit self, _key: (Text, Text), contact: Contact) {
    @forgotten.add(contact.ends_at + kept_for)
  }
}

pub data CaseIndexes {
  listed: store.Index<(Text, Text)>,   // by satellite and status, where "" stands for any
  watched: store.Index<Text>,          // by satellite, for as long as news can change the case
  pending: store.Index<Text>,          // by satellite
  fired: store.Index<(Text, Moment)>,  // by satellite and time
  wakes: store.Due,
}

pub CaseIndexes is store.Indexes<Text, Case> {
  fn add_keys(edit self, _id: Text, case: Case) {
    @listed.add(("", ""))
    @listed.add((case.satellite, ""))
    @listed.add(("", case.status.name))
    @listed.add((case.satellite, case.status.name))
    if case.plan is not none or case.status is :sent { @watched.add(case.satellite) }
    if case.status.is_pending() { @pending.add_unique(case.satellite) }
    if case.status is :fired { @fired.add((case.satellite, case.proposal.burn.at)) }
    @wakes.add(case.wakes_at())
  }
}

// One event, which is in the history of its case if it has one. `by` is none if the passing of
// time caused it. It's in the inbox of each person in `told`.
pub data Entry { case_id: Text?, at: Moment, by: Text?, event: Event, told: List<Text> }

pub data EntryIndexes { case_id: store.Index<Text>, told: store.Index<Text> }

pub EntryIndexes is store.Indexes<Text, Entry> {
  fn add_keys(edit self, _id: Text, entry: Entry) {
    if entry.case_id is some(id) { @case_id.add(id) }
    for name in entry.told { @told.add(name) }
  }
}

pub data StandingIndexes {
  listed: store.Index<(Text, Text, Moment)>,  // by satellite, cover and time, where "" is any
}

pub StandingIndexes is store.Indexes<(Text, Text), Standing> {
  fn add_keys(edit self, key: (Text, Text), threat: Standing) {
    @listed.add(("", "", threat.closest_at))
    @listed.add((key.0, "", threat.closest_at))
    @listed.add(("", threat.cover.name, threat.closest_at))
    @listed.add((key.0, threat.cover.name, threat.closest_at))
  }
}

// What a satellite's standings were worked out from, and when they have to be looked at again if no
// news comes first.
pub data Watch { limit_m: Int, burns: List<OpenBurn>, wakes_at: Moment? }

pub data WatchIndexes { wakes: store.Due }

pub WatchIndexes is store.Indexes<Text, Watch> {
  fn add_keys(edit self, _name: Text, watch: Watch) { @wakes.add(watch.wakes_at) }
}

pub type State {
  // By member id.
  pub people: store.Table<Text, Person, store.InMemory, PersonIndexes> = store.Table(),

  pub satellites: store.Table<Text, Satellite> = store.Table(),

  // By satellite and id.
  pub warnings: store.Table<(Text, Text), Warning, store.InMemory, WarningIndexes> = store.Table(),
  pub contacts: store.Table<(Text, Text), Contact, store.InMemory, ContactIndexes> = store.Table(),

  // By satellite and warning, for just the warnings that are threats.
  pub standings: store.Table<(Text, Text), Standing, store.InMemory, StandingIndexes> =
    store.Table(),

  // By satellite.
  pub watches: store.Table<Text, Watch, store.InMemory, WatchIndexes> = store.Table(),

  // By ids that rise with time.
  pub cases: store.Table<Text, Case, store.InMemory, CaseIndexes> = store.Table(),
  pub history: store.Table<Text, Entry, store.InMemory, EntryIndexes> = store.Table(),
}

pub State is store.Tables

pub const database = saved_state.Database<State>.new()

pub fn State.is_active_approver(self, tx: Tx, name: Str) -> Bool {
  (id, person) = @people.find(it => it.name, name) else return false
  person.role is :approver and tx.members.get(id) is some(member) and not member.disabled
}

// Whether the satellite's authorized case, if it has one, reflects all that's stored.
fn State.is_up_to_date(self, name: Str, now: Moment) -> Bool {
  authorized = @cases.all_with_key(it => it.listed, (name, Status.authorized.name)).values()
  authorized.all(case => {
    situation = @situation(name, now) else return false
    burn = case.proposal.burn
    case.concerns == review.concerns(situation, burn)
      and case.plan == schedule.plan(situation, burn.at)
  })
}

// Whether the case has the signatures that it had, for the same burn and round, and at most one
// more, which is this user's own for a desk that they may act for.
fn State.keeps_or_signs(self, was: Case, case: Case, user_id: Str) -> Bool {
  if case.satellite != was.satellite or case.proposal != was.proposal or case.round != was.round {
    return false
  }

  if case.signatures == was.signatures { return true }
  added = case.signatures.last() else return false
  signer = @people.get(user_id) else return false
  seat = (@satellites.get(case.satellite) else return false).seat(added.desk)
  case.signatures[..case.signatures.size - 1] == was.signatures
    and added.by == signer.name
    and signer.role is :approver
    and (added.by == seat.primary
      or (added.by == seat.deputy and case.deputies_called.has(added.desk)))
}

pub State is saved_state.Stored {
  keeps_members = true

  fn rules(before: State, after: State, edit tx: Tx) {
    // A new table won't compile until it's listed here. Give it a rule, or write `name: _`.
    State { people, satellites, warnings, contacts, standings: _, watches: _, cases, history } =
      after

    one_pending = cases.all_changes(before.cases, (_, earlier, later) => {
      case = later else return true
      was_pending =
        earlier is some(was) and was.status.is_pending() and was.satellite == case.satellite
      was_pending
        or not case.status.is_pending()
        or cases.count_by(it => it.pending, case.satellite) <= 1
    })

    kept_one_pending = tx.keeps_rule("a satellite has at most one burn pending", one_pending)
    proved require kept_one_pending

    // A burn is safe to fire and can be delivered, whenever it's authorized or gets the go-ahead.
    // This is only for the proof, and never runs.
    if not tx.skips_proof {
      proved require every id: Text {
        if cases.row(id) is some(case)
            and case.status is :authorized | :sent
            and before.cases.row(id)?.status != case.status {
          before.is_clear_or_emergency(case, tx.now) and before.can_deliver(case, tx.now)
        }
      }
    }

    // This catches a change that forgets `casework.update_satellite`.
    up_to_date = satellites.all_changes(
      before.satellites,
      (name, _, _) => after.is_up_to_date(name, tx.now),
    )
      and warnings.all_changes(
        before.warnings,
        ((name, _), _, _) => after.is_up_to_date(name, tx.now),
      )
      and contacts.all_changes(
        before.contacts,
        ((name, _), _, _) => after.is_up_to_date(name, tx.now),
      )
    tx.guard_rule("an authorized burn reflects the latest warnings and contacts", up_to_date)

    // This catches a change that forgets `casework.announce_threats`.
    announces_all = satellites.all_changes(before.satellites, (name, _, _) => {
      after.announces_threats(before, name, after.warning_ids(name), tx.now)
    })
      and warnings.all_changes(before.warnings, ((name, id), _, _) => {
        after.announces_threats(before, name, [id], tx.now)
      })
      and cases.all_changes(before.cases, (_, _, later) => {
        some(Case { status: :fired, satellite, .. }) = later else return true
        after.announces_threats(before, satellite, after.warning_ids(satellite), tx.now)
      })

    tx.guard_rule("every operator and analyst is told of a new threat", announces_all)

    // This catches a change that forgets `watch.update`.
    touched = after.touched_since(before)
    is_watched = touched.all((name, ids) => after.is_watched(name, ids, tx.now))
    tx.guard_rule("each threat's standing reflects the latest news", is_watched)

    tells_all = touched.all((name, ids) => after.announces_stages(before, name, ids, tx.now))
    tx.guard_rule("people are told when an uncovered threat gets worse", tells_all)

    keeps_floors = touched.all((name, ids) => after.keeps_floors(before, name, ids, tx.now))
    tx.guard_rule("no acceptance stands for a miss below its floor", keeps_floors)

    is_operator = people.get(tx.user_id)?.role == :operator
    sent_stays = cases.all_changes(before.cases, (_, earlier, later) => {
      earlier?.status != :sent
        or later?.status == :sent
        or (is_operator and later?.status is some(:fired | :not_fired))
    })

    kept_sent_stays =
      tx.keeps_rule("only an operator's report ends a burn that was sent", sent_stays)
    proved require kept_sent_stays

    // Later misses are worked out from the burns that have fired, so none may be lost or made up.
    ends_once = cases.all_changes(before.cases, (_, earlier, later) => {
      earlier?.status == later?.status
        or (not (earlier is some(was) and was.status.is_over())
          and (earlier?.status == :sent or later?.status is not some(:fired | :not_fired)))
    })

    kept_ends_once =
      tx.keeps_rule("an ending is final, and only a sent burn has an outcome", ends_once)
    proved require kept_ends_once

    signed_in_person = cases.all_changes(before.cases, (_, earlier, later) => {
      case = later else return true
      case.signatures.is_empty()
        or (earlier is some(was) and before.keeps_or_signs(was, case, tx.user_id))
    })

    kept_signed_in_person = tx.keeps_rule("only its signer adds a signature", signed_in_person)
    proved require kept_signed_in_person

    tx.guard_rule("history is never rewritten", history.all_old_rows(before.history, _ => false))

    tx.guard_rule(
      "a person's name and role never change",
      people.all_old_rows(before.people, _ => false),
    )

    few_warnings =
      warnings.all_changes(before.warnings, ((name, _), _, _) => warnings.count_under(name) <= 5000)
    tx.guard_rule(
      "a satellite has at most 5,000 warnings",
      few_warnings,
      message: "This satellite has 5,000 warnings already.",
    )

    few_contacts =
      contacts.all_changes(before.contacts, ((name, _), _, _) => contacts.count_under(name) <= 5000)
    tx.guard_rule(
      "a satellite has at most 5,000 contacts",
      few_contacts,
      message: "This satellite has 5,000 contacts already.",
    )

    // Each of them is checked again whenever a warning arrives.
    few_cases = cases.all_new_values(
      before.cases,
      case => case.satellite,
      name => cases.count_by(it => it.watched, name) <= 20,
    )
    tx.guard_rule(
      "a satellite has at most 20 open cases",
      few_cases,
      message: "This satellite has 20 open cases. Withdraw one first.",
    )
  }
}
