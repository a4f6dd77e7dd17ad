// Where one threat stands: what covers it, and how much time is left to deal with it.
import json { Json }
import server/http
import ./drift { Burn, miss_distance_m }
import ./event { StagedThreat }
import ./review
import ./situation { KnownWarning, Situation }
import ./stage { Outlook, Stage }

// From best to worst. The first three are the status of a case whose burn covers the threat.
pub type Cover = sent | authorized | in_review | accepted | uncovered
pub Cover is Json { uncovered as "none" }
pub Cover is http.Query { uncovered as "none" }

// The burn of a case that's sent, authorized or in review.
pub data OpenBurn { case: Text, cover: Cover, burn: Burn }

pub data Standing { closest_at: Moment, distance_m: Int, cover: Cover, case: Text?, stage: Stage }

// Returns none unless the warning is a threat. `burns` has the oldest case's first.
pub fn assess(
  situation: Situation,
  outlook: Outlook,
  burns: [OpenBurn],
  known: KnownWarning,
) -> Standing? {
  threat = try review.threat(known, situation.satellite.limit_m, situation.fired, situation.now)
  covering = best_cover(situation, burns, known)
  Standing {
    closest_at: threat.closest_at,
    distance_m: threat.distance_m,
    cover: covering?.cover else :uncovered,
    case: covering?.case,
    stage: outlook.stage(threat.closest_at),
  }
}

// It doesn't go by a case's concerns, since those of a sent burn stop being updated at its time.
fn best_cover(situation: Situation, burns: [OpenBurn], known: KnownWarning) -> OpenBurn? {
  var best: OpenBurn? = none
  for open in burns {
    if best is some(found) and Int(found.cover) <= Int(open.cover) { continue }
    if miss_with(situation, open, known) >= situation.satellite.limit_m { best = open }
  }

  best
}

fn miss_with(situation: Situation, open: OpenBurn, known: KnownWarning) -> Int {
  miss_distance_m(known.warning, situation.fired + [open.burn])
}

// Returns the threat if people have to be told of it, given its stored standing and its new one.
pub fn to_announce(id: Str, stored: Standing?, later: Standing?, now: Moment) -> StagedThreat? {
  threat = later else return missed(id, try stored, now)
  if threat.cover is not :uncovered { return none }
  is_news = match still_ahead(stored, now) {
    some(was) => was.cover is not :uncovered or threat.stage.is_worse_than(was.stage)
    none => threat.stage is not :routine
  }

  if is_news { threat.staged(id) } else { none }
}

// A threat that has gone by stopped being one, even if the watch has yet to wake and see that.
fn still_ahead(stored: Standing?, now: Moment) -> Standing? {
  if stored is some(was) and now <= was.closest_at { stored } else { none }
}

// A threat can go by while the server is down. By then it had no contact, and any burn that covered
// it and wasn't sent had expired.
fn missed(id: Str, was: Standing, now: Moment) -> StagedThreat? {
  if now <= was.closest_at or was.cover is :sent { return none }
  if was.cover is :uncovered and was.stage is :no_contact { return none }
  Standing { ..was, stage: :no_contact }.staged(id)
}

fn Standing.staged(self, id: Str) -> StagedThreat {
  StagedThreat { warning: id, closest_at: @closest_at, distance_m: @distance_m, stage: @stage }
}
