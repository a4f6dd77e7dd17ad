// A case is one proposed burn on its way through approval. Each step is given the satellite's
// situation, and returns the events that it caused.
import json { Json }
import server/store
import ./drift { Burn }
import ./event { Event, Figures, Reason }
import ./refusal { Refusal }
import ./review { Prediction, passes, verdict }
import ./schedule { Plan }
import ./situation { Situation }

pub type Status = in_review | withdrawn
pub Status is Json

// Giving a reason for an emergency asks for emergency review.
pub data Proposal { burn: Burn, emergency: Reason? = none }
pub Proposal is Json

pub fn Proposal.is_emergency(self) -> Bool { @emergency is not none }

pub type Case {
  pub readonly satellite: Text,
  pub readonly proposer: Text,
  pub readonly proposal: Proposal,
  pub readonly status: Status = :in_review,
  pub readonly concerns: List<Prediction>,
  pub readonly plan: Plan?,  // It has one for as long as its command may yet be sent.
}

pub Case is store.Row

pub fn open(
  situation: Situation,
  satellite: Str,
  proposer: Str,
  proposal: Proposal,
) -> (Case, List<Event>) {
  concerns = review.concerns(situation, proposal.burn)
  found = verdict(concerns)
  if not passes(found, proposal.is_emergency()) { fail Refusal.of_verdict(found) }
  plan = schedule.plan(situation, proposal.burn.at) else fail Refusal.no_contact
  (Case { satellite, proposer, proposal, concerns, plan }, [:proposed(Figures { concerns })])
}

pub fn Case.withdraw(edit self) -> List<Event> {
  if @plan is none { fail Refusal.wrong_status }
  @close(:withdrawn)
  [:withdrawn]
}

fn Case.close(edit self, status: Status) {
  @status = status
  @plan = none
}
