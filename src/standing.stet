// Where one threat stands: what covers it, how much time is left, and any decision not to burn.
import json { Json }
import server/http
import ./drift { Burn, Revision, is_rounded_down, miss_distance_m, squared, true_square }
import ./event { FloorMeters, Reason, StagedThreat }
import ./refusal { Refusal }
import ./review
import ./situation { KnownWarning, Situation }
import ./stage { Outlook, Stage, stage_of }

// From best to worst. The first three are the status of a case whose burn covers the threat.
pub type Cover = sent | authorized | in_review | accepted | uncovered
pub Cover is Json { uncovered as "none" }
pub Cover is http.Query { uncovered as "none" }

// The burn of a case that's sent or authorized, or that's in review while no other is pending.
pub data OpenBurn { case: Text, cover: Cover, burn: Burn }

// "No burn is needed unless the miss falls below this floor."
pub data Acceptance {
  by: Text,
  at: Moment,
  floor_m: FloorMeters,
  reason: Reason,
  closest_at: Moment,  // of the revision that was accepted
}

// How far an accepted approach's time may move.
const max_slip = 60s

pub data Standing {
  closest_at: Moment,
  distance_m: Int,
  cover: Cover,
  case: Text?,
  stage: Stage,
  acceptance: Acceptance?,
}

// Whether the time or the contacts have changed it.
pub fn Standing.is_outdated(self, outlook: Outlook, now: Moment) -> Bool {
  @closest_at < now or @stage != outlook.stage(@closest_at)
}

// Returns none unless the warning is a threat. `burns` has the oldest case's first.
pub fn reassess(
  situation: Situation,
  outlook: Outlook,
  burns: [OpenBurn],
  known: KnownWarning,
  stored: Standing?,
) -> Standing? {
  // No approach that's really inside the limit is overlooked, and each that's found is a threat.
  claim if review.is_too_close(situation, situation.fired, known) { result is not none }
  claim if result is some(threat) {
    not known.warning.withdrawn
      and situation.now <= threat.closest_at
      and threat.closest_at == known.warning.closest_at
      and is_rounded_down(threat.distance_m, true_square(known.warning, situation.fired))
      and threat.distance_m < situation.satellite.limit_m
      and threat.stage == outlook.stage(threat.closest_at)
  }

  claim if result is some(threat) { threat.has_right_cover(situation, burns, known) }

  // An acceptance is never made up or brought back, and stands just while its terms are met.
  claim if result is some(threat) {
    if stored is some(was)
        and situation.now <= was.closest_at
        and was.acceptance is some(given)
        and given.is_met(situation, burns, known) {
      threat.acceptance == given
    } else {
      threat.acceptance is none
    }
  }

  claim if result?.acceptance is some(kept) { kept.keeps_floor(situation, burns, known) }

  // Nobody is led to think that a case deals with it, if that burn really leaves it inside the
  // limit.
  claim if result is some(threat) and threat.case is some(id) {
    any open in burns {
      open.case == id and not review.ends_too_close(situation, open.burn, known)
    }
  }

  assess(situation, outlook, burns, known, still_ahead(stored, situation.now)?.acceptance)
}

fn assess(
  situation: Situation,
  outlook: Outlook,
  burns: [OpenBurn],
  known: KnownWarning,
  given: Acceptance?,
) -> Standing? {
  claim if result?.acceptance is some(kept) {
    given == kept and kept.keeps_floor(situation, burns, known)
  }

  claim if result is some(threat) { threat.stage == outlook.stage(known.warning.closest_at) }

  threat = try review.threat(known, situation.satellite.limit_m, situation.fired, situation.now)
  covering = best_cover(situation, burns, known)
  is_accepted = given is some(acceptance) and acceptance.holds(situation, burns, known)
  Standing {
    closest_at: threat.closest_at,
    distance_m: threat.distance_m,
    cover: covering?.cover else if is_accepted { Cover.accepted } else { Cover.uncovered },
    case: covering?.case,
    stage: outlook.stage(threat.closest_at),
    acceptance: if is_accepted { given } else { none },
  }
}

// A burn that was sent may fire or not, so the miss has to keep to the floor both ways.
fn Acceptance.holds(self, situation: Situation, burns: [OpenBurn], known: KnownWarning) -> Bool {
  claim result == @is_met(situation, burns, known)
  claim if result { @keeps_floor(situation, burns, known) }

  -max_slip <= known.warning.closest_at - @closest_at <= max_slip
    and miss_distance_m(known.warning, situation.fired) >= @floor_m
    and burns.all(open => {
      open.cover is not :sent or is_at_least(situation, open, known, @floor_m)
    })
}

// A decision is for one revision, so that it can't land on figures that the director hasn't seen.
pub data Decision { revision: Revision, floor_m: FloorMeters, reason: Reason }
pub Decision is Json

// Returns the standing of the warning `id`, once this person has accepted it.
pub fn accept(
  situation: Situation,
  burns: [OpenBurn],
  id: Str,
  by: Str,
  decision: Decision,
) -> Standing {
  spec seat = situation.satellite.director
  claim if succeeds {
    any known in situation.warnings {
      known.id == id
        and known.warning.revision == decision.revision
        and result.acceptance is some(given)
        and given.by == by
        and given.floor_m == decision.floor_m
        and given.closest_at == known.warning.closest_at
        and given.keeps_floor(situation, burns, known)
        and (by == seat.primary
          or (by == seat.deputy
            and stage_of(situation.timetable(), known.warning.closest_at, situation.now) is :late
              | :no_contact))
    }
  }

  (outlook, director) = (Outlook.of(situation.timetable()), situation.satellite.director)
  found = situation.warnings.first_where(known => known.id == id)
  known = found
    else fail if by == director.primary { Refusal.not_found } else { Refusal.cannot_accept }

  acceptance = Acceptance {
    by,
    at: situation.now,
    floor_m: decision.floor_m,
    reason: decision.reason,
    closest_at: known.warning.closest_at,
  }

  assessed = assess(situation, outlook, burns, known, acceptance)
  needs_deputy = assessed is some(threat) and threat.stage.needs_deputy()
  if by != director.primary and not (by == director.deputy and needs_deputy) {
    fail Refusal.cannot_accept
  }

  accepted = assessed else fail Refusal.not_a_threat
  if decision.revision != known.warning.revision { fail Refusal.old_revision }
  if accepted.acceptance is none { fail Refusal.below_floor }
  accepted
}

fn best_cover(situation: Situation, burns: [OpenBurn], known: KnownWarning) -> OpenBurn? {
  claim is_best(result, situation, burns, known)
  claim if result is some(open) { not review.ends_too_close(situation, open.burn, known) }

  var best: OpenBurn? = none
  for open in burns {
    if best is some(found) and Int(found.cover) <= Int(open.cover) { continue }
    if is_at_least(situation, open, known, situation.satellite.limit_m) { best = open }
  }

  best
}

// Whether this burn leaves the miss at least that far.
fn is_at_least(situation: Situation, open: OpenBurn, known: KnownWarning, meters: Size) -> Bool {
  claim result == (miss_with(situation, open, known) >= meters)
  claim if result {
    true_square(known.warning, situation.fired + [open.burn])
      >= squared(meters * 1_000_000_000_000_000)
  }

  miss_with(situation, open, known) >= meters
}

fn miss_with(situation: Situation, open: OpenBurn, known: KnownWarning) -> Int {
  claim is_rounded_down(result, true_square(known.warning, situation.fired + [open.burn]))

  miss_distance_m(known.warning, situation.fired + [open.burn])
}

// Returns the threat if people have to be told of it, given its stored standing and its new one.
pub fn to_announce(id: Str, stored: Standing?, later: Standing?, now: Moment) -> StagedThreat? {
  claim if later is some(threat) {
    (result is not none)
      == (threat.cover is :uncovered
        and if stored is some(was) and now <= was.closest_at {
          was.cover is not :uncovered or Int(threat.stage) > Int(was.stage)
        } else {
          threat.stage is not :routine
        })
  }

  claim if later is some(threat) and result is some(told) {
    told.warning == id and told.stage == threat.stage and told.distance_m == threat.distance_m
  }

  // One that was left to nobody doesn't slip away while the server is down.
  claim if later is none
      and stored is some(was)
      and was.closest_at < now
      and was.acceptance is none {
    if was.cover is :uncovered and was.stage is not :no_contact { result is not none }
  }

  threat = later else return missed(id, try stored, now)
  if threat.cover is not :uncovered { return none }
  is_news = match still_ahead(stored, now) {
    some(was) => was.cover is not :uncovered or threat.stage.is_worse_than(was.stage)
    none => threat.stage is not :routine
  }

  if is_news { threat.staged(id) } else { none }
}

// A threat that has gone by stopped being one, even if the watch has yet to wake and see that.
fn still_ahead(stored: Standing?, now: Moment) -> Standing? {
  if stored is some(was) and now <= was.closest_at { stored } else { none }
}

// A threat can go by while the server is down. By then it had no contact, and any burn that covered
// it and wasn't sent had expired.
fn missed(id: Str, was: Standing, now: Moment) -> StagedThreat? {
  if now <= was.closest_at or was.cover is :sent or was.acceptance is not none { return none }
  if was.cover is :uncovered and was.stage is :no_contact { return none }
  Standing { ..was, stage: :no_contact }.staged(id)
}

fn Standing.staged(self, id: Str) -> StagedThreat {
  StagedThreat { warning: id, closest_at: @closest_at, distance_m: @distance_m, stage: @stage }
}

spec fn covers(situation: Situation, open: OpenBurn, known: KnownWarning) -> Bool {
  miss_with(situation, open, known) >= situation.satellite.limit_m
}

// It has the best status of the burns that cover the threat, and is the first with that status.
spec fn is_best(
  best: OpenBurn?,
  situation: Situation,
  burns: [OpenBurn],
  known: KnownWarning,
) -> Bool {
  found = best else return every open in burns { not covers(situation, open, known) }
  any at in 0..burns.size {
    burns[at] == found and covers(situation, found, known) and every i in 0..burns.size {
      if covers(situation, burns[i], known) {
        Int(found.cover) < Int(burns[i].cover) or (found.cover == burns[i].cover and at <= i)
      }
    }
  }
}

spec fn Standing.has_right_cover(
  self,
  situation: Situation,
  burns: [OpenBurn],
  known: KnownWarning,
) -> Bool {
  if @case is some(id) {
    return any open in burns {
      open.case == id and open.cover == @cover and is_best(open, situation, burns, known)
    }
  }

  is_best(none, situation, burns, known)
    and @cover == if @acceptance is none { Cover.uncovered } else { Cover.accepted }
}

spec fn Acceptance.is_met(
  self,
  situation: Situation,
  burns: [OpenBurn],
  known: KnownWarning,
) -> Bool {
  (known.warning.closest_at.micros() - @closest_at.micros()).abs() <= 60_000_000
    and miss_distance_m(known.warning, situation.fired) >= @floor_m
    and every open in burns {
      if open.cover is :sent { miss_with(situation, open, known) >= @floor_m }
    }
}

// By the exact drift model, whether or not a burn that was sent fires.
spec fn Acceptance.keeps_floor(
  self,
  situation: Situation,
  burns: [OpenBurn],
  known: KnownWarning,
) -> Bool {
  floor = squared(@floor_m * 1_000_000_000_000_000)
  true_square(known.warning, situation.fired) >= floor and every open in burns {
    if open.cover is :sent {
      true_square(known.warning, situation.fired + [open.burn]) >= floor
    }
  }
}
