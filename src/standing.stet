// Where one threat stands: what covers it, how much time is left, and any decision not to burn.
import json { Json }
import server/http
import ./drift { Burn, Revision, miss_distance_m }
import ./event { FloorMeters, Reason, StagedThreat }
import ./refusal { Refusal }
import ./review
import ./situation { KnownWarning, Situation }
import ./stage { Outlook, Stage }

// From best to worst. The first three are the status of a case whose burn covers the threat.
pub type Cover = sent | authorized | in_review | accepted | uncovered
pub Cover is Json { uncovered as "none" }
pub Cover is http.Query { uncovered as "none" }

// The burn of a case that's sent, authorized or in review.
pub data OpenBurn { case: Text, cover: Cover, burn: Burn }

// "No burn is needed unless the miss falls below this floor."
pub data Acceptance {
  by: Text,
  at: Moment,
  floor_m: FloorMeters,
  reason: Reason,
  closest_at: Moment,  // of the revision that was accepted
}

// How far an accepted approach's time may move.
const max_slip = 60s

pub data Standing {
  closest_at: Moment,
  distance_m: Int,
  cover: Cover,
  case: Text?,
  stage: Stage,
  acceptance: Acceptance?,
}

// Whether the time or the contacts have changed it.
pub fn Standing.is_outdated(self, outlook: Outlook, now: Moment) -> Bool {
  @closest_at < now or @stage != outlook.stage(@closest_at)
}

// Returns none unless the warning is a threat. `burns` has the oldest case's first.
pub fn reassess(
  situation: Situation,
  outlook: Outlook,
  burns: [OpenBurn],
  known: KnownWarning,
  stored: Standing?,
) -> Standing? {
  assess(situation, outlook, burns, known, still_ahead(stored, situation.now)?.acceptance)
}

fn assess(
  situation: Situation,
  outlook: Outlook,
  burns: [OpenBurn],
  known: KnownWarning,
  given: Acceptance?,
) -> Standing? {
  threat = try review.threat(known, situation.satellite.limit_m, situation.fired, situation.now)
  covering = best_cover(situation, burns, known)
  is_accepted = given is some(acceptance) and acceptance.holds(situation, burns, known)
  Standing {
    closest_at: threat.closest_at,
    distance_m: threat.distance_m,
    cover: covering?.cover else if is_accepted { Cover.accepted } else { Cover.uncovered },
    case: covering?.case,
    stage: outlook.stage(threat.closest_at),
    acceptance: if is_accepted { given } else { none },
  }
}

// A burn that was sent may fire or not, so the miss has to keep to the floor both ways.
fn Acceptance.holds(self, situation: Situation, burns: [OpenBurn], known: KnownWarning) -> Bool {
  -max_slip <= known.warning.closest_at - @closest_at <= max_slip
    and miss_distance_m(known.warning, situation.fired) >= @floor_m
    and burns.all(open => open.cover is not :sent or miss_with(situation, open, known) >= @floor_m)
}

// A decision is for one revision, so that it can't land on figures that the director hasn't seen.
pub data Decision { revision: Revision, floor_m: FloorMeters, reason: Reason }
pub Decision is Json

// Returns the standing of the warning `id`, once this person has accepted it.
pub fn accept(
  situation: Situation,
  burns: [OpenBurn],
  id: Str,
  by: Str,
  decision: Decision,
) -> Standing {
  (outlook, director) = (Outlook.of(situation), situation.satellite.director)
  found = situation.warnings.first_where(known => known.id == id)
  known = found
    else fail if by == director.primary { Refusal.not_found } else { Refusal.cannot_accept }

  acceptance = Acceptance {
    by,
    at: situation.now,
    floor_m: decision.floor_m,
    reason: decision.reason,
    closest_at: known.warning.closest_at,
  }

  assessed = assess(situation, outlook, burns, known, acceptance)
  needs_deputy = assessed is some(threat) and threat.stage.needs_deputy()
  if by != director.primary and not (by == director.deputy and needs_deputy) {
    fail Refusal.cannot_accept
  }

  accepted = assessed else fail Refusal.not_a_threat
  if decision.revision != known.warning.revision { fail Refusal.old_revision }
  if accepted.acceptance is none { fail Refusal.below_floor }
  accepted
}

// It doesn't go by a case's concerns, since those of a sent burn stop being updated at its time.
fn best_cover(situation: Situation, burns: [OpenBurn], known: KnownWarning) -> OpenBurn? {
  var best: OpenBurn? = none
  for open in burns {
    if best is some(found) and Int(found.cover) <= Int(open.cover) { continue }
    if miss_with(situation, open, known) >= situation.satellite.limit_m { best = open }
  }

  best
}

fn miss_with(situation: Situation, open: OpenBurn, known: KnownWarning) -> Int {
  miss_distance_m(known.warning, situation.fired + [open.burn])
}

// Returns the threat if people have to be told of it, given its stored standing and its new one.
pub fn to_announce(id: Str, stored: Standing?, later: Standing?, now: Moment) -> StagedThreat? {
  threat = later else return missed(id, try stored, now)
  if threat.cover is not :uncovered { return none }
  is_news = match still_ahead(stored, now) {
    some(was) => was.cover is not :uncovered or threat.stage.is_worse_than(was.stage)
    none => threat.stage is not :routine
  }

  if is_news { threat.staged(id) } else { none }
}

// A threat that has gone by stopped being one, even if the watch has yet to wake and see that.
fn still_ahead(stored: Standing?, now: Moment) -> Standing? {
  if stored is some(was) and now <= was.closest_at { stored } else { none }
}

// A threat can go by while the server is down. By then it had no contact, and any burn that covered
// it and wasn't sent had expired.
fn missed(id: Str, was: Standing, now: Moment) -> StagedThreat? {
  if now <= was.closest_at or was.cover is :sent or was.acceptance is not none { return none }
  if was.cover is :uncovered and was.stage is :no_contact { return none }
  Standing { ..was, stage: :no_contact }.staged(id)
}

fn Standing.staged(self, id: Str) -> StagedThreat {
  StagedThreat { warning: id, closest_at: @closest_at, distance_m: @distance_m, stage: @stage }
}
