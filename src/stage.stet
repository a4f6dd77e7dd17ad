// How much time is left to deal with a threat. That goes by its last chance, which is a burn
// `lead_s` before its approach.
import json { Json }
import ./schedule { Plan, are_chances, delivers }
import ./situation { KnownContact, Timetable }

// From best to worst.
pub type Stage = routine | urgent | last_contact | late | no_contact
pub Stage is Json

pub fn Stage.is_worse_than(self, other: Stage) -> Bool { Int(self) > Int(other) }

// Whether it's too late for the desks to keep their deadlines.
pub fn Stage.needs_deputy(self) -> Bool { self is :late | :no_contact }

pub fn last_chance(timetable: Timetable, closest_at: Moment) -> Plan? {
  claim if timetable.now <= closest_at {
    Stage.of(result, timetable.now) == stage_of(timetable, closest_at, timetable.now)
  }

  burn_at = closest_at - timetable.satellite.lead_s * 1s
  plan = schedule.plan(timetable, burn_at)
  prove if timetable.now <= closest_at and plan is some(found) {
    (found.contacts_left >= 2) == has_two(timetable, closest_at, timetable.now.micros())
      and (found.contacts_left >= 3) == has_three(timetable, closest_at, timetable.now.micros())
  } by {
    chances_in_a_row(timetable, closest_at, burn_at)
  }

  prove if timetable.now <= closest_at and plan is not none {
    every known in timetable.contacts {
      if serves(timetable, known, closest_at, (timetable.now + reserves_of(timetable)).micros()) {
        delivers(
          timetable,
          known,
          burn_at,
          max(timetable.now + reserves_of(timetable), known.contact.starts_at),
        )
      }
    }
  }

  plan
}

pub fn Stage.of(last_chance: Plan?, now: Moment) -> Stage {
  plan = last_chance else return :no_contact
  if now > plan.deadlines.navigation { return :late }
  match plan.urgency() {
    :routine => :routine
    :urgent => :urgent
    :last_contact => :last_contact
  }
}

// Gives the stage of any approach at one moment. A plan for each of 5,000 threats, from 5,000
// contacts, would take seconds.
//
// A later burn can use every contact that an earlier one can. So all that matters is how soon a
// command could start to go out, which is none if it never could.
pub type Outlook {
  time_needed: Duration,  // From the start of the last chance's command to the approach.
  first: Moment?,
  reviewed: Moment?,  // if the desks first take all of their reserves
  second: Moment?,    // if one chance were missed
  third: Moment?,     // if two were
}

pub fn Outlook.of(timetable: Timetable) -> Outlook {
  claim every closest_at: Moment {
    result.stage(closest_at) == stage_of(timetable, closest_at, timetable.now)
  }

  first = opening(timetable, timetable.now, none)
  second = next_opening(timetable, first)
  Outlook {
    time_needed: time_needed(timetable),
    first: first?.starts_at,
    reviewed: opening(timetable, timetable.now + reserves_of(timetable), none)?.starts_at,
    second: second?.starts_at,
    third: next_opening(timetable, second)?.starts_at,
  }
}

pub fn Outlook.stage(self, closest_at: Moment) -> Stage {
  start_by = closest_at - @time_needed
  if not is_by(@first, start_by) { return :no_contact }
  if not is_by(@reviewed, start_by) { return :late }
  if not is_by(@second, start_by) { return :last_contact }
  if is_by(@third, start_by) { :routine } else { :urgent }
}

fn is_by(start: Moment?, deadline: Moment) -> Bool { start is some(at) and at <= deadline }

// The soonest that a command can start in any of some contacts, and the soonest that one of them
// ends.
data Opening { starts_at: Moment, ends_at: Moment }

// Looks at the contacts that have time for a command that's `ready`, and don't start before
// `after`.
fn opening(timetable: Timetable, ready: Moment, after: Moment?) -> Opening? {
  claim is_opening(result, timetable, timetable.contacts, ready, after)

  var found: Opening? = none
  for known in timetable.contacts {
    (starts_at, ends_at) = (max(ready, known.contact.starts_at), known.contact.ends_at)
    if after is some(earliest) and known.contact.starts_at < earliest { continue }
    if ends_at - starts_at < timetable.satellite.send_s * 1s { continue }
    found = Opening {
      starts_at: min(starts_at, found?.starts_at else starts_at),
      ends_at: min(ends_at, found?.ends_at else ends_at),
    }
  }

  found
}

// Whichever contact ends first leaves the most room for another chance.
fn next_opening(timetable: Timetable, missed: Opening?) -> Opening? {
  opening(timetable, timetable.now, (try missed).ends_at)
}

fn time_needed(timetable: Timetable) -> Duration {
  satellite = timetable.satellite
  (satellite.send_s + satellite.arm_s + satellite.lead_s) * 1s
}

fn reserves_of(timetable: Timetable) -> Duration {
  satellite = timetable.satellite
  (satellite.navigation.reserve_s + satellite.payload.reserve_s + satellite.director.reserve_s) * 1s
}

// Returns a time up to which none of these approaches goes by or changes its stage, if nothing else
// happens first. It's none if there are no approaches.
pub fn quiet_until(timetable: Timetable, approaches: [Moment]) -> Moment? {
  claim if every at in approaches { timetable.now <= at } {
    every closest_at in approaches {
      result is some(until) and timetable.now <= until <= closest_at and every later: Moment {
        if timetable.now <= later <= until {
          stage_of(timetable, closest_at, later) == stage_of(timetable, closest_at, timetable.now)
        }
      }
    }
  }

  // The last moments at which a command can start, for each approach and in each contact.
  starts = approaches.map(closest_at => closest_at - time_needed(timetable))
    + timetable.contacts.map(known => known.contact.ends_at - timetable.satellite.send_s * 1s)
  deadlines = starts.map(start => start - reserves_of(timetable))
  first_approach = try approaches.min()
  spec last_starts = starts
  until = try (starts + deadlines + [first_approach]).filter(at => at >= timetable.now).min()
  prove every start in last_starts {
    (start < timetable.now or until <= start)
      and (start - reserves_of(timetable) < timetable.now
        or until <= start - reserves_of(timetable))
  }

  prove every closest_at in approaches {
    every later: Moment {
      if timetable.now <= later <= until and timetable.now <= closest_at {
        stage_of(timetable, closest_at, later) == stage_of(timetable, closest_at, timetable.now)
      }
    }
  } by {
    same_stage(timetable, closest_at, later)
  }

  until
}

// An approach's stage at `now`, in terms of the contacts alone.
pub spec fn stage_of(timetable: Timetable, closest_at: Moment, now: Moment) -> Stage {
  (satellite, contacts) = (timetable.satellite, timetable.contacts)
  reserves =
    satellite.navigation.reserve_s + satellite.payload.reserve_s + satellite.director.reserve_s
  ready = now.micros()
  if not any a in contacts { serves(timetable, a, closest_at, ready) } { return :no_contact }
  if not any a in contacts {
    serves(timetable, a, closest_at, ready + reserves * 1_000_000)
  } {
    return :late
  }

  if not has_two(timetable, closest_at, ready) { return :last_contact }
  if has_three(timetable, closest_at, ready) { :routine } else { :urgent }
}

// Whether the contact can deliver the last chance's command, if that isn't `ready` until then.
spec fn serves(timetable: Timetable, known: KnownContact, closest_at: Moment, ready: Int) -> Bool {
  satellite = timetable.satellite
  finish = max(ready, known.contact.starts_at.micros()) + satellite.send_s * 1_000_000
  finish <= known.contact.ends_at.micros()
    and finish + (satellite.arm_s + satellite.lead_s) * 1_000_000 <= closest_at.micros()
}

spec fn has_two(timetable: Timetable, closest_at: Moment, ready: Int) -> Bool {
  any a in timetable.contacts {
    any b in timetable.contacts {
      serves(timetable, a, closest_at, ready)
        and serves(timetable, b, closest_at, ready)
        and a.contact.ends_at <= b.contact.starts_at
    }
  }
}

spec fn has_three(timetable: Timetable, closest_at: Moment, ready: Int) -> Bool {
  any a in timetable.contacts {
    any b in timetable.contacts {
      any c in timetable.contacts {
        serves(timetable, a, closest_at, ready)
          and serves(timetable, b, closest_at, ready)
          and serves(timetable, c, closest_at, ready)
          and a.contact.ends_at <= b.contact.starts_at
          and b.contact.ends_at <= c.contact.starts_at
      }
    }
  }
}

spec fn is_opening(
  found: Opening?,
  timetable: Timetable,
  contacts: [KnownContact],
  ready: Moment,
  after: Moment?,
) -> Bool {
  soonest = found
    else return every known in contacts { not is_open(timetable, known, ready, after) }
  (every known in contacts {
    if is_open(timetable, known, ready, after) {
      soonest.starts_at <= max(ready, known.contact.starts_at)
        and soonest.ends_at <= known.contact.ends_at
    }
  })
    and (any known in contacts {
      is_open(timetable, known, ready, after)
        and soonest.starts_at == max(ready, known.contact.starts_at)
    })
    and any known in contacts {
      is_open(timetable, known, ready, after) and soonest.ends_at == known.contact.ends_at
    }
}

spec fn is_open(timetable: Timetable, known: KnownContact, ready: Moment, after: Moment?) -> Bool {
  (after else known.contact.starts_at) <= known.contact.starts_at
    and max(ready, known.contact.starts_at).micros() + timetable.satellite.send_s * 1_000_000
      <= known.contact.ends_at.micros()
}

// Chances that don't overlap can be put in order of time.
proof fn chances_in_a_row(timetable: Timetable, closest_at: Moment, burn_at: Moment) {
  require burn_at.micros() == closest_at.micros() - timetable.satellite.lead_s * 1_000_000

  spec now = timetable.now.micros()
  claim has_two(timetable, closest_at, now) == any chosen: List<KnownContact> {
    are_chances(chosen, timetable, burn_at) and chosen.size >= 2
  }

  claim has_three(timetable, closest_at, now) == any chosen: List<KnownContact> {
    are_chances(chosen, timetable, burn_at) and chosen.size >= 3
  }

  prove every a in timetable.contacts {
    every b in timetable.contacts {
      if serves(timetable, a, closest_at, now)
          and serves(timetable, b, closest_at, now)
          and a.contact.ends_at <= b.contact.starts_at {
        are_chances([a, b], timetable, burn_at) and every c in timetable.contacts {
          if serves(timetable, c, closest_at, now) and b.contact.ends_at <= c.contact.starts_at {
            are_chances([a, b, c], timetable, burn_at)
          }
        }
      }
    }
  }

  prove every chosen: List<KnownContact> {
    if are_chances(chosen, timetable, burn_at) and chosen.size >= 3 {
      has_three(timetable, closest_at, now)
    }
  }
}

// The stage stays the same while each contact does.
proof fn same_stage(timetable: Timetable, closest_at: Moment, later: Moment) {
  spec reserves = (
    timetable.satellite.navigation.reserve_s + timetable.satellite.payload.reserve_s
      + timetable.satellite.director.reserve_s
  ) * 1_000_000

  require every known in timetable.contacts {
    serves(timetable, known, closest_at, later.micros())
        == serves(timetable, known, closest_at, timetable.now.micros())
      and serves(timetable, known, closest_at, later.micros() + reserves)
        == serves(timetable, known, closest_at, timetable.now.micros() + reserves)
  }

  claim stage_of(timetable, closest_at, later) == stage_of(timetable, closest_at, timetable.now)
}
