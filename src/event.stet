// What can happen to a case, or to a satellite.
import json { Json }
import ./review { Prediction, Threat, Verdict }
import ./satellite { Desk }
import ./schedule { Urgency }
import ./stage { Stage }

pub type Reason = Text
  where not it.is_blank() and it.size <= 2000, "must have 1 to 2,000 bytes, and not be blank"

// A case keeps only its latest concerns, so its history has a summary of the earlier ones.
pub data Figures { verdict: Verdict, concern_count: Int, closest: List<Prediction> }

pub fn Figures.of(concerns: [Prediction]) -> Figures {
  closest = closest_of(concerns, each => min(each.before_m, each.after_m))
  Figures { verdict: review.verdict(concerns), concern_count: concerns.size, closest }
}

// History is kept for good, and a wide limit can make thousands of warnings into concerns.
const max_closest = 20

fn closest_of<T: Copy, K: Ordered>(approaches: [T], rank: fn(T) -> K) -> List<T> {
  var closest = approaches.sorted_by(rank)
  closest.truncate(max_closest)
  closest
}

// The new threats that one change made.
pub data Threats { satellite: Text, count: Int, closest: List<Threat> }

pub fn Threats.of(satellite: Str, threats: [Threat]) -> Threats {
  closest = closest_of(threats, each => (each.distance_m, each.warning[..]))
  Threats { satellite, count: threats.size, closest }
}

pub data StagedThreat { warning: Text, closest_at: Moment, distance_m: Int, stage: Stage }

// The threats that nobody is dealing with, and that one change or moment made worse.
pub data Uncovered { satellite: Text, count: Int, closest: List<StagedThreat> }

pub fn Uncovered.of(satellite: Str, threats: [StagedThreat]) -> Uncovered {
  closest = closest_of(threats, each => (each.distance_m, each.warning[..]))
  Uncovered { satellite, count: threats.size, closest }
}

pub type FloorMeters = Int where 0 <= it <= 1_000_000

pub data Accepted { satellite: Text, warning: Text, floor_m: FloorMeters, reason: Reason }

// The contact that a case is now tied to.
pub data Replanning { contact: Text, send_by: Moment }

pub data Escalation { urgency: Urgency }
pub data DeputyCall { desk: Desk, deputy: Text }
pub data Seating { desk: Desk, primary: Text }

pub data Uplink { contact: Text }

// `accepts` is the warnings that the director agreed to leave inside the limit.
pub data Approved { desk: Desk, round: Int, accepts: List<Text> }
pub data Rejected { desk: Desk, reason: Reason }

pub type Event =
  | proposed(Figures)
  | reopened(Figures)
  | blocked(Figures)
  | canceled
  | replanned(Replanning)
  | escalated(Escalation)
  | deputy_called(DeputyCall)
  | seated(Seating)
  | approved(Approved)
  | authorized
  | sent(Uplink)
  | changed_after_sending(Figures)
  | outcome_due
  | fired
  | not_fired
  | rejected(Rejected)
  | expired
  | withdrawn
  // These belong to no case.
  | threats(Threats)
  | uncovered(Uncovered)
  | accepted(Accepted)

pub Event is Json { tag = :member("type") }
