// Finds the last ground contact that can deliver a burn's command, and works back to deadlines.
import json { Json }
import server/store
import ./satellite { Desk, Satellite }
import ./situation { KnownContact, Timetable }

pub data Deadlines { navigation: Moment, payload: Moment, director: Moment }

pub fn Deadlines.of(self, desk: Desk) -> Moment {
  claim result == [@navigation, @payload, @director][Int(desk)]

  match desk {
    :navigation => @navigation
    :payload => @payload
    :director => @director
  }
}

pub type Urgency = routine | urgent | last_contact
pub Urgency is Json

pub data Plan {
  contact: KnownContact,  // The last one that can deliver the command.
  send_by: Moment,        // The last moment at which the command can start to go out.
  deadlines: Deadlines,
  contacts_left: Int,  // The most that can still deliver it, of which no two overlap.
  next_loss: Moment,   // After this, one more contact is too late for it.
}

pub Plan is store.Row {
  version = 2

  // Its count may be too high, and its case may be canceled despite a threat. So it's marked as
  // overdue, and its case is brought up to date as soon as the server starts.
  fn upgrade(take old: PlanV1) -> Plan {
    _ = old.next_loss
    Plan {
      contact: old.contact,
      send_by: old.send_by,
      deadlines: old.deadlines,
      contacts_left: old.contacts_left,
      next_loss: Moment.epoch(),
    }
  }
}

// A plan as it was saved when contacts that overlap were each counted.
data PlanV1 {
  contact: KnownContact,
  send_by: Moment,
  deadlines: Deadlines,
  contacts_left: Int,
  next_loss: Moment,
}

pub PlanV1 is store.Row

pub fn Plan.urgency(self) -> Urgency {
  claim (result is :last_contact) == (@contacts_left == 1)
  claim (result is :urgent) == (@contacts_left == 2)

  match @contacts_left {
    1 => :last_contact
    2 => :urgent
    else => :routine
  }
}

// Returns none if no contact can deliver the command any more.
pub fn plan(timetable: Timetable, burn_at: Moment) -> Plan? {
  claim (result is none) == every known in timetable.contacts {
    not delivers(timetable, known, burn_at, max(timetable.now, known.contact.starts_at))
  }

  claim if result is some(found) { is_in_time(found, timetable, burn_at) }

  // No contact, this one or another, would allow a later start.
  claim if result is some(found) {
    every known in timetable.contacts {
      every start: Moment {
        if delivers(timetable, known, burn_at, start) { start <= found.send_by }
      }
    }
  }

  claim if result is some(found) {
    (satellite, due) = (timetable.satellite, found.deadlines)
    found.send_by - due.director == satellite.director.reserve_s * 1s
      and due.director - due.payload == satellite.payload.reserve_s * 1s
      and due.payload - due.navigation == satellite.navigation.reserve_s * 1s
  }

  // There really are that many separate chances, and no choice of contacts gives more.
  claim if result is some(found) {
    found.contacts_left >= 1 and any chosen: List<KnownContact> {
      are_chances(chosen, timetable, burn_at) and chosen.size == found.contacts_left
    }
  }

  claim if result is some(found) {
    every chosen: List<KnownContact> {
      if are_chances(chosen, timetable, burn_at) { chosen.size <= found.contacts_left }
    }
  }

  // No contact is lost up to `next_loss`, and one is a moment later.
  claim if result is some(found) {
    timetable.now <= found.next_loss <= found.send_by and every later: Moment {
      if timetable.now <= later {
        (usable_at(later, timetable, burn_at) == usable_at(timetable.now, timetable, burn_at))
          == (later <= found.next_loss)
      }
    }
  }

  satellite = timetable.satellite
  usable = timetable.contacts.filter(known => {
    max(timetable.now, known.contact.starts_at) <= latest_start(satellite, known, burn_at)
  })

  first = try usable.min_by(known => latest_start(satellite, known, burn_at))
  last = try usable.max_by(known => latest_start(satellite, known, burn_at))
  send_by = latest_start(satellite, last, burn_at)
  chances = most_apart(usable)
  prove are_chances(chances, timetable, burn_at)
  Plan {
    contact: last,
    send_by,
    deadlines: work_back(satellite, send_by),
    contacts_left: chances.size,
    next_loss: latest_start(satellite, first, burn_at),
  }
}

// Returns as many of these contacts as can be chosen with no two overlapping.
fn most_apart(contacts: [KnownContact]) -> List<KnownContact> {
  claim are_apart(result) and every known in result { contacts.has(known) }
  claim result.is_empty() == contacts.is_empty()
  claim every chosen: List<KnownContact> {
    if are_apart(chosen) and (every known in chosen { contacts.has(known) }) {
      chosen.size <= result.size
    }
  }

  // Whichever ends first leaves the most room for others.
  by_end = contacts.sorted_by(known => known.contact.ends_at)
  var taken = List<KnownContact>()
  for at, known in by_end {
    invariant every each in taken { by_end[..at].has(each) }
    invariant every i in 0..taken.size {
      every j in 0..i { taken[j].contact.ends_at <= taken[i].contact.starts_at }
    }

    invariant every passed in by_end[..at] {
      any each in taken { covers_end(passed, each) }
    }

    if taken.last() is some(last) and known.contact.starts_at < last.contact.ends_at { continue }
    taken.push(known)
  }

  prove every chosen: List<KnownContact> {
    if are_apart(chosen) and (every known in chosen { contacts.has(known) }) {
      chosen.size <= taken.size
    }
  } by {
    one_for_each_end(chosen, taken)
  }

  taken
}

// Whether `known` is under way just before `other` ends.
spec fn covers_end(known: KnownContact, other: KnownContact) -> Bool {
  known.contact.starts_at < other.contact.ends_at <= known.contact.ends_at
}

// Two contacts that cover the same end would overlap.
proof fn one_for_each_end(chosen: [KnownContact], taken: [KnownContact]) {
  require are_apart(chosen)
  require every known in chosen {
    any each in taken { covers_end(known, each) }
  }

  claim chosen.size <= taken.size

  pigeonhole_in_range(
    chosen,
    known => taken.find_where(each => covers_end(known, each)) else 0,
    0,
    taken.size,
  )
}

// Whether the command can start to go out through this contact right now.
pub fn can_send(timetable: Timetable, contact_id: Str, burn_at: Moment) -> Bool {
  claim result == any known in timetable.contacts {
    known.id == contact_id and delivers(timetable, known, burn_at, timetable.now)
  }

  timetable.contacts.any(known => {
    known.id == contact_id
      and known.contact.starts_at
        <= timetable.now
        <= latest_start(timetable.satellite, known, burn_at)
  })
}

fn latest_start(satellite: Satellite, known: KnownContact, burn_at: Moment) -> Moment {
  min(known.contact.ends_at, burn_at - satellite.arm_s * 1s) - satellite.send_s * 1s
}

fn work_back(satellite: Satellite, send_by: Moment) -> Deadlines {
  director = send_by - satellite.director.reserve_s * 1s
  payload = director - satellite.payload.reserve_s * 1s
  Deadlines { navigation: payload - satellite.navigation.reserve_s * 1s, payload, director }
}

// Whether a command that starts to go out at `start` is all sent within the contact, and is on
// board in time for its burn.
pub spec fn delivers(
  timetable: Timetable,
  known: KnownContact,
  burn_at: Moment,
  start: Moment,
) -> Bool {
  finish = start.micros() + timetable.satellite.send_s * 1_000_000
  timetable.now <= start
    and known.contact.starts_at <= start
    and finish <= known.contact.ends_at.micros()
    and finish + timetable.satellite.arm_s * 1_000_000 <= burn_at.micros()
}

// How many contacts could deliver the command, if it weren't ready until `time`.
spec fn usable_at(time: Moment, timetable: Timetable, burn_at: Moment) -> Int {
  timetable.contacts.count(known => {
    delivers(timetable, known, burn_at, max(time, known.contact.starts_at))
  })
}

// Each of these contacts can still deliver the command, and no two overlap.
pub spec fn are_chances(chosen: [KnownContact], timetable: Timetable, burn_at: Moment) -> Bool {
  are_apart(chosen) and every known in chosen {
    timetable.contacts.has(known)
      and delivers(timetable, known, burn_at, max(timetable.now, known.contact.starts_at))
  }
}

spec fn are_apart(chosen: [KnownContact]) -> Bool {
  every i in 0..chosen.size {
    every j in 0..i {
      (one, other) = (chosen[i].contact, chosen[j].contact)
      one.ends_at <= other.starts_at or other.ends_at <= one.starts_at
    }
  }
}

pub spec fn is_in_time(found: Plan, timetable: Timetable, burn_at: Moment) -> Bool {
  timetable.contacts.has(found.contact)
    and delivers(timetable, found.contact, burn_at, found.send_by)
}
