// How much time is left to deal with a threat. That goes by its last chance, which is a burn
// `lead_s` before its approach.
import json { Json }
import ./schedule { Plan }
import ./situation { Situation }

// From best to worst.
pub type Stage = routine | urgent | last_contact | late | no_contact
pub Stage is Json

pub fn Stage.is_worse_than(self, other: Stage) -> Bool { Int(self) > Int(other) }

// Whether it's too late for the desks to keep their deadlines.
pub fn Stage.needs_deputy(self) -> Bool { self is :late | :no_contact }

pub fn last_chance(situation: Situation, closest_at: Moment) -> Plan? {
  schedule.plan(situation, closest_at - situation.satellite.lead_s * 1s)
}

pub fn Stage.of(last_chance: Plan?, now: Moment) -> Stage {
  plan = last_chance else return :no_contact
  if now > plan.deadlines.navigation { return :late }
  match plan.urgency() {
    :routine => :routine
    :urgent => :urgent
    :last_contact => :last_contact
  }
}

// Gives the stage of any approach at one moment. A plan for each of 5,000 threats, from 5,000
// contacts, would take seconds.
//
// A later burn can use every contact that an earlier one can. So all that matters is how soon a
// command could start to go out, which is none if it never could.
pub type Outlook {
  notice: Duration,  // From the start of the last chance's command to the approach.
  first: Moment?,
  reviewed: Moment?,  // if the desks first take all of their reserves
  second: Moment?,    // if one chance were missed
  third: Moment?,     // if two were
}

pub fn Outlook.of(situation: Situation) -> Outlook {
  first = opening(situation, situation.now, none)
  second = next_opening(situation, first)
  Outlook {
    notice: notice_of(situation),
    first: first?.starts_at,
    reviewed: opening(situation, situation.now + reserves_of(situation), none)?.starts_at,
    second: second?.starts_at,
    third: next_opening(situation, second)?.starts_at,
  }
}

pub fn Outlook.stage(self, closest_at: Moment) -> Stage {
  start_by = closest_at - @notice
  if not is_by(@first, start_by) { return :no_contact }
  if not is_by(@reviewed, start_by) { return :late }
  if not is_by(@second, start_by) { return :last_contact }
  if is_by(@third, start_by) { :routine } else { :urgent }
}

fn is_by(start: Moment?, deadline: Moment) -> Bool { start is some(at) and at <= deadline }

// The soonest that a command can start in any of some contacts, and the soonest that one of them
// ends.
data Opening { starts_at: Moment, ends_at: Moment }

// Looks at the contacts that have time for a command that's `ready`, and don't start before
// `after`.
fn opening(situation: Situation, ready: Moment, after: Moment?) -> Opening? {
  var found: Opening? = none
  for known in situation.contacts {
    (starts_at, ends_at) = (max(ready, known.contact.starts_at), known.contact.ends_at)
    if after is some(earliest) and known.contact.starts_at < earliest { continue }
    if ends_at - starts_at < situation.satellite.send_s * 1s { continue }
    found = Opening {
      starts_at: min(starts_at, found?.starts_at else starts_at),
      ends_at: min(ends_at, found?.ends_at else ends_at),
    }
  }

  found
}

// Whichever contact ends first leaves the most room for another chance.
fn next_opening(situation: Situation, missed: Opening?) -> Opening? {
  opening(situation, situation.now, (try missed).ends_at)
}

fn notice_of(situation: Situation) -> Duration {
  satellite = situation.satellite
  (satellite.send_s + satellite.arm_s + satellite.lead_s) * 1s
}

fn reserves_of(situation: Situation) -> Duration {
  satellite = situation.satellite
  (satellite.navigation.reserve_s + satellite.payload.reserve_s + satellite.director.reserve_s) * 1s
}

// Returns a time up to which none of these approaches goes by or changes its stage, if nothing else
// happens first. It's none if there are no approaches.
pub fn quiet_until(situation: Situation, approaches: [Moment]) -> Moment? {
  // The last moments at which a command can start, for each approach and in each contact.
  starts = approaches.map(closest_at => closest_at - notice_of(situation))
    + situation.contacts.map(known => known.contact.ends_at - situation.satellite.send_s * 1s)
  deadlines = starts.map(start => start - reserves_of(situation))
  first_approach = try approaches.min()
  (starts + deadlines + [first_approach]).filter(at => at >= situation.now).min()
}
