// What can happen to a case.
import json { Json }
import ./review { Prediction }
import ./satellite { Desk }
import ./schedule { Urgency }

pub type Reason = Text
  where not it.is_blank() and it.size <= 2000, "must have 1 to 2,000 bytes, and not be blank"

// A case keeps only its latest concerns, so its history has the earlier ones.
pub data Figures { concerns: List<Prediction> }

// The contact that a case is now tied to.
pub data Replanning { contact: Text, send_by: Moment }

pub data Escalation { urgency: Urgency }
pub data DeputyCall { desk: Desk, deputy: Text }

pub data Uplink { contact: Text }

// `accepts` is the warnings that the director agreed to leave inside the limit.
pub data Approved { desk: Desk, round: Int, accepts: List<Text> }
pub data Rejected { desk: Desk, reason: Reason }

pub type Event =
  | proposed(Figures)
  | reopened(Figures)
  | blocked(Figures)
  | canceled
  | replanned(Replanning)
  | escalated(Escalation)
  | deputy_called(DeputyCall)
  | approved(Approved)
  | authorized
  | sent(Uplink)
  | changed_after_sending(Figures)
  | fired
  | not_fired
  | rejected(Rejected)
  | expired
  | withdrawn

pub Event is Json { tag = :member("type") }
