// Where one threat stands: what covers it, and how much time is left to deal with it.
import json { Json }
import server/http
import ./drift { Burn, miss_distance_m }
import ./review
import ./situation { KnownWarning, Situation }
import ./stage { Outlook, Stage }

// From best to worst. The first three are the status of a case whose burn covers the threat.
pub type Cover = sent | authorized | in_review | accepted | uncovered
pub Cover is Json { uncovered as "none" }
pub Cover is http.Query { uncovered as "none" }

// The burn of a case that's sent, authorized or in review.
pub data OpenBurn { case: Text, cover: Cover, burn: Burn }

pub data Standing { closest_at: Moment, distance_m: Int, cover: Cover, case: Text?, stage: Stage }

// Returns none unless the warning is a threat. `burns` has the oldest case's first.
pub fn assess(
  situation: Situation,
  outlook: Outlook,
  burns: [OpenBurn],
  known: KnownWarning,
) -> Standing? {
  threat = try review.threat(known, situation.satellite.limit_m, situation.fired, situation.now)
  covering = best_cover(situation, burns, known)
  Standing {
    closest_at: threat.closest_at,
    distance_m: threat.distance_m,
    cover: covering?.cover else :uncovered,
    case: covering?.case,
    stage: outlook.stage(threat.closest_at),
  }
}

// It doesn't go by a case's concerns, since those of a sent burn stop being updated at its time.
fn best_cover(situation: Situation, burns: [OpenBurn], known: KnownWarning) -> OpenBurn? {
  var best: OpenBurn? = none
  for open in burns {
    if best is some(found) and Int(found.cover) <= Int(open.cover) { continue }
    if miss_with(situation, open, known) >= situation.satellite.limit_m { best = open }
  }

  best
}

fn miss_with(situation: Situation, open: OpenBurn, known: KnownWarning) -> Int {
  miss_distance_m(known.warning, situation.fired + [open.burn])
}
