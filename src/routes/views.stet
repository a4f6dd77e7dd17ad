// How cases and their history are sent.
import json { Json }
import ../burn_case { Case, Signature, Status }
import ../drift { Burn }
import ../event { Event }
import ../review { Prediction, Verdict }
import ../satellite { Desk }
import ../schedule { Deadlines, Plan, Urgency }
import ../state { Entry }
import ./contacts { ContactView }

pub data PlanView {
  contact: ContactView,
  send_by: Moment,
  deadlines: Deadlines,
  contacts_left: Int,
  urgency: Urgency,
}

pub fn of_plan(plan: Plan) -> PlanView {
  PlanView {
    contact: contacts.view(plan.contact.id, plan.contact.contact),
    send_by: plan.send_by,
    deadlines: plan.deadlines,
    contacts_left: plan.contacts_left,
    urgency: plan.urgency(),
  }
}

pub data CaseView {
  id: Text,
  satellite: Text,
  proposer: Text,
  burn: Burn,
  emergency: Text?,
  status: Status,
  round: Int,
  verdict: Verdict,
  concerns: List<Prediction>,
  plan: PlanView?,
  signatures: List<Signature>,
  deputies_called: List<Desk>,
}

pub CaseView is Json { writes_null = true }

pub fn of_case(id: Str, case: Case) -> CaseView {
  // What a signer is shown for a round is all of what they sign for.
  claim result.round == case.round
    and result.burn == case.proposal.burn
    and result.concerns == case.concerns

  CaseView {
    id,
    satellite: case.satellite,
    proposer: case.proposer,
    burn: case.proposal.burn,
    emergency: case.proposal.emergency,
    status: case.status,
    round: case.round,
    verdict: review.verdict(case.concerns),
    concerns: case.concerns,
    plan: case.plan.map(plan => of_plan(plan)),
    signatures: case.signatures,
    deputies_called: case.deputies_called,
  }
}

pub data EntryView { case: Text?, at: Moment, by: Text?, event: Event }
pub EntryView is Json { writes_null = true }

pub fn of_entry(entry: Entry) -> EntryView {
  EntryView { case: entry.case_id, at: entry.at, by: entry.by, event: entry.event }
}
