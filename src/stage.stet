// How much time is left to deal with a threat. That goes by its last chance, which is a burn
// `lead_s` before its approach.
import json { Json }
import ./schedule { Plan, are_chances, delivers }
import ./situation { KnownContact, Situation }

// From best to worst.
pub type Stage = routine | urgent | last_contact | late | no_contact
pub Stage is Json

pub fn Stage.is_worse_than(self, other: Stage) -> Bool { Int(self) > Int(other) }

// Whether it's too late for the desks to keep their deadlines.
pub fn Stage.needs_deputy(self) -> Bool { self is :late | :no_contact }

pub fn last_chance(situation: Situation, closest_at: Moment) -> Plan? {
  claim if situation.now <= closest_at {
    Stage.of(result, situation.now) == stage_of(situation, closest_at, situation.now)
  }

  burn_at = closest_at - situation.satellite.lead_s * 1s
  plan = schedule.plan(situation, burn_at)
  prove if situation.now <= closest_at and plan is some(found) {
    (found.contacts_left >= 2) == has_two(situation, closest_at, situation.now.micros())
      and (found.contacts_left >= 3) == has_three(situation, closest_at, situation.now.micros())
  } by {
    chances_in_a_row(situation, closest_at, burn_at)
  }

  prove if situation.now <= closest_at and plan is not none {
    every known in situation.contacts {
      if serves(situation, known, closest_at, (situation.now + reserves_of(situation)).micros()) {
        delivers(
          situation,
          known,
          burn_at,
          max(situation.now + reserves_of(situation), known.contact.starts_at),
        )
      }
    }
  }

  plan
}

pub fn Stage.of(last_chance: Plan?, now: Moment) -> Stage {
  plan = last_chance else return :no_contact
  if now > plan.deadlines.navigation { return :late }
  match plan.urgency() {
    :routine => :routine
    :urgent => :urgent
    :last_contact => :last_contact
  }
}

// Gives the stage of any approach at one moment. A plan for each of 5,000 threats, from 5,000
// contacts, would take seconds.
//
// A later burn can use every contact that an earlier one can. So all that matters is how soon a
// command could start to go out, which is none if it never could.
pub type Outlook {
  time_needed: Duration,  // From the start of the last chance's command to the approach.
  first: Moment?,
  reviewed: Moment?,  // if the desks first take all of their reserves
  second: Moment?,    // if one chance were missed
  third: Moment?,     // if two were
}

pub fn Outlook.of(situation: Situation) -> Outlook {
  claim every closest_at: Moment {
    result.stage(closest_at) == stage_of(situation, closest_at, situation.now)
  }

  first = opening(situation, situation.now, none)
  second = next_opening(situation, first)
  Outlook {
    time_needed: time_needed(situation),
    first: first?.starts_at,
    reviewed: opening(situation, situation.now + reserves_of(situation), none)?.starts_at,
    second: second?.starts_at,
    third: next_opening(situation, second)?.starts_at,
  }
}

pub fn Outlook.stage(self, closest_at: Moment) -> Stage {
  start_by = closest_at - @time_needed
  if not is_by(@first, start_by) { return :no_contact }
  if not is_by(@reviewed, start_by) { return :late }
  if not is_by(@second, start_by) { return :last_contact }
  if is_by(@third, start_by) { :routine } else { :urgent }
}

fn is_by(start: Moment?, deadline: Moment) -> Bool { start is some(at) and at <= deadline }

// The soonest that a command can start in any of some contacts, and the soonest that one of them
// ends.
data Opening { starts_at: Moment, ends_at: Moment }

// Looks at the contacts that have time for a command that's `ready`, and don't start before
// `after`.
fn opening(situation: Situation, ready: Moment, after: Moment?) -> Opening? {
  claim is_opening(result, situation, situation.contacts, ready, after)

  var found: Opening? = none
  for known in situation.contacts {
    (starts_at, ends_at) = (max(ready, known.contact.starts_at), known.contact.ends_at)
    if after is some(earliest) and known.contact.starts_at < earliest { continue }
    if ends_at - starts_at < situation.satellite.send_s * 1s { continue }
    found = Opening {
      starts_at: min(starts_at, found?.starts_at else starts_at),
      ends_at: min(ends_at, found?.ends_at else ends_at),
    }
  }

  found
}

// Whichever contact ends first leaves the most room for another chance.
fn next_opening(situation: Situation, missed: Opening?) -> Opening? {
  opening(situation, situation.now, (try missed).ends_at)
}

fn time_needed(situation: Situation) -> Duration {
  satellite = situation.satellite
  (satellite.send_s + satellite.arm_s + satellite.lead_s) * 1s
}

fn reserves_of(situation: Situation) -> Duration {
  satellite = situation.satellite
  (satellite.navigation.reserve_s + satellite.payload.reserve_s + satellite.director.reserve_s) * 1s
}

// Returns a time up to which none of these approaches goes by or changes its stage, if nothing else
// happens first. It's none if there are no approaches.
pub fn quiet_until(situation: Situation, approaches: [Moment]) -> Moment? {
  claim if every at in approaches { situation.now <= at } {
    every closest_at in approaches {
      result is some(until) and situation.now <= until <= closest_at and every later: Moment {
        if situation.now <= later <= until {
          stage_of(situation, closest_at, later) == stage_of(situation, closest_at, situation.now)
        }
      }
    }
  }

  // The last moments at which a command can start, for each approach and in each contact.
  starts = approaches.map(closest_at => closest_at - time_needed(situation))
    + situation.contacts.map(known => known.contact.ends_at - situation.satellite.send_s * 1s)
  deadlines = starts.map(start => start - reserves_of(situation))
  first_approach = try approaches.min()
  spec last_starts = starts
  until = try (starts + deadlines + [first_approach]).filter(at => at >= situation.now).min()
  prove every start in last_starts {
    (start < situation.now or until <= start)
      and (start - reserves_of(situation) < situation.now
        or until <= start - reserves_of(situation))
  }

  prove every closest_at in approaches {
    every later: Moment {
      if situation.now <= later <= until and situation.now <= closest_at {
        stage_of(situation, closest_at, later) == stage_of(situation, closest_at, situation.now)
      }
    }
  } by {
    same_stage(situation, closest_at, later)
  }

  until
}

// An approach's stage at `now`, in terms of the contacts alone.
pub spec fn stage_of(situation: Situation, closest_at: Moment, now: Moment) -> Stage {
  (satellite, contacts) = (situation.satellite, situation.contacts)
  reserves =
    satellite.navigation.reserve_s + satellite.payload.reserve_s + satellite.director.reserve_s
  ready = now.micros()
  if not any a in contacts { serves(situation, a, closest_at, ready) } { return :no_contact }
  if not any a in contacts {
    serves(situation, a, closest_at, ready + reserves * 1_000_000)
  } {
    return :late
  }

  if not has_two(situation, closest_at, ready) { return :last_contact }
  if has_three(situation, closest_at, ready) { :routine } else { :urgent }
}

// Whether the contact can deliver the last chance's command, if that isn't `ready` until then.
spec fn serves(situation: Situation, known: KnownContact, closest_at: Moment, ready: Int) -> Bool {
  satellite = situation.satellite
  finish = max(ready, known.contact.starts_at.micros()) + satellite.send_s * 1_000_000
  finish <= known.contact.ends_at.micros()
    and finish + (satellite.arm_s + satellite.lead_s) * 1_000_000 <= closest_at.micros()
}

spec fn has_two(situation: Situation, closest_at: Moment, ready: Int) -> Bool {
  any a in situation.contacts {
    any b in situation.contacts {
      serves(situation, a, closest_at, ready)
        and serves(situation, b, closest_at, ready)
        and a.contact.ends_at <= b.contact.starts_at
    }
  }
}

spec fn has_three(situation: Situation, closest_at: Moment, ready: Int) -> Bool {
  any a in situation.contacts {
    any b in situation.contacts {
      any c in situation.contacts {
        serves(situation, a, closest_at, ready)
          and serves(situation, b, closest_at, ready)
          and serves(situation, c, closest_at, ready)
          and a.contact.ends_at <= b.contact.starts_at
          and b.contact.ends_at <= c.contact.starts_at
      }
    }
  }
}

spec fn is_opening(
  found: Opening?,
  situation: Situation,
  contacts: [KnownContact],
  ready: Moment,
  after: Moment?,
) -> Bool {
  soonest = found
    else return every known in contacts { not is_open(situation, known, ready, after) }
  (every known in contacts {
    if is_open(situation, known, ready, after) {
      soonest.starts_at <= max(ready, known.contact.starts_at)
        and soonest.ends_at <= known.contact.ends_at
    }
  })
    and (any known in contacts {
      is_open(situation, known, ready, after)
        and soonest.starts_at == max(ready, known.contact.starts_at)
    })
    and any known in contacts {
      is_open(situation, known, ready, after) and soonest.ends_at == known.contact.ends_at
    }
}

spec fn is_open(situation: Situation, known: KnownContact, ready: Moment, after: Moment?) -> Bool {
  (after else known.contact.starts_at) <= known.contact.starts_at
    and max(ready, known.contact.starts_at).micros() + situation.satellite.send_s * 1_000_000
      <= known.contact.ends_at.micros()
}

// Chances that don't overlap can be put in order of time.
proof fn chances_in_a_row(situation: Situation, closest_at: Moment, burn_at: Moment) {
  require burn_at.micros() == closest_at.micros() - situation.satellite.lead_s * 1_000_000

  spec now = situation.now.micros()
  claim has_two(situation, closest_at, now) == any chosen: List<KnownContact> {
    are_chances(chosen, situation, burn_at) and chosen.size >= 2
  }

  claim has_three(situation, closest_at, now) == any chosen: List<KnownContact> {
    are_chances(chosen, situation, burn_at) and chosen.size >= 3
  }

  prove every a in situation.contacts {
    every b in situation.contacts {
      if serves(situation, a, closest_at, now)
          and serves(situation, b, closest_at, now)
          and a.contact.ends_at <= b.contact.starts_at {
        are_chances([a, b], situation, burn_at) and every c in situation.contacts {
          if serves(situation, c, closest_at, now) and b.contact.ends_at <= c.contact.starts_at {
            are_chances([a, b, c], situation, burn_at)
          }
        }
      }
    }
  }

  prove every chosen: List<KnownContact> {
    if are_chances(chosen, situation, burn_at) and chosen.size >= 3 {
      has_three(situation, closest_at, now)
    }
  }
}

// The stage stays the same while each contact does.
proof fn same_stage(situation: Situation, closest_at: Moment, later: Moment) {
  spec reserves = (
    situation.satellite.navigation.reserve_s + situation.satellite.payload.reserve_s
      + situation.satellite.director.reserve_s
  ) * 1_000_000

  require every known in situation.contacts {
    serves(situation, known, closest_at, later.micros())
        == serves(situation, known, closest_at, situation.now.micros())
      and serves(situation, known, closest_at, later.micros() + reserves)
        == serves(situation, known, closest_at, situation.now.micros() + reserves)
  }

  claim stage_of(situation, closest_at, later) == stage_of(situation, closest_at, situation.now)
}
