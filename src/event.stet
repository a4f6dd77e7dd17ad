// What can happen to a case.
import json { Json }
import ./review { Prediction }

pub type Reason = Text
  where not it.is_blank() and it.size <= 2000, "must have 1 to 2,000 bytes, and not be blank"

// A case keeps only its latest concerns, so its history has the earlier ones.
pub data Figures { concerns: List<Prediction> }

// The contact that a case is now tied to.
pub data Replanning { contact: Text, send_by: Moment }

pub type Event =
  | proposed(Figures)
  | reopened(Figures)
  | blocked(Figures)
  | canceled
  | replanned(Replanning)
  | expired
  | withdrawn

pub Event is Json { tag = :member("type") }
