// A case is one proposed burn on its way through approval. Each step is given the satellite's
// situation, and returns the events that it caused. This file has what's always true of a case, and
// how one is opened and withdrawn. Its other steps are in the parts.
part burn_case/rechecking, burn_case/seats, burn_case/signing, burn_case/sending

import json { Json }
import server/store
import ./drift { Burn }
import ./event {
  Approved, DeputyCall, Escalation, Event, Figures, Reason, Rejected, Replanning, Seating, Uplink,
}
import ./refusal { Refusal }
import ./review {
  Prediction, Verdict, ends_too_close, is_too_close, passes, shows_all_at_stake, verdict,
}
import ./satellite { Desk, Label, Satellite, Seat }
import ./schedule { Plan, Urgency, delivers, is_in_time }
import ./situation { Situation }

pub type Status =
  | in_review
  | authorized  // All three desks have signed.
  | sent        // An operator was told to go ahead, so its command may be on board.
  | fired
  | not_fired
  | blocked   // The latest warnings don't let it pass its review.
  | canceled  // No threat is left. It's reopened or blocked if one returns in time.
  | expired   // No contact can deliver its command any more.
  | rejected
  | withdrawn

pub Status is Json

pub fn Status.is_pending(self) -> Bool { self is :authorized | :sent }

pub fn Status.is_over(self) -> Bool {
  self is :fired | :not_fired | :expired | :rejected | :withdrawn
}

// Giving a reason for an emergency asks for emergency review.
pub data Proposal { burn: Burn, emergency: Reason? = none }
pub Proposal is Json

pub fn Proposal.is_emergency(self) -> Bool { @emergency is not none }

// A signature is for one round, so that it can't land on figures that its signer hasn't seen.
pub data Approval { round: Int, accepts: List<Label> = [] }
pub Approval is Json

pub data Signature { desk: Desk, by: Text, at: Moment }
pub Signature is Json

pub type Case {
  pub readonly satellite: Text,
  pub readonly proposer: Text,
  pub readonly proposal: Proposal,
  pub readonly status: Status = :in_review,
  pub readonly round: Int = 1,  // It goes up each time that the case is reopened.
  pub readonly concerns: List<Prediction>,
  pub readonly plan: Plan?,  // It has one for as long as its command may yet be sent.
  pub readonly signatures: List<Signature> = [],  // for this round, oldest first
  pub readonly deputies_called: List<Desk> = [],  // for this round
  pub readonly has_reminded: Bool = false,  // that its outcome is due
}
  claim @signatures.size <= 3

  // No desk and no person signs twice.
  // allow(slow-guard): there are at most three.
  claim every i in 0..@signatures.size {
    every j in 0..i {
      @signatures[i].desk != @signatures[j].desk and @signatures[i].by != @signatures[j].by
    }
  }

  // The burn that's signed for and sent is the one that was proposed.
  claim every method { @proposal == old @proposal and @satellite == old @satellite }

  // Only `approve` adds or alters a signature, or authorizes a burn.
  claim every method except [approve] {
    (@signatures == old @signatures or @signatures.is_empty())
      and (@status is not :authorized or old @status is :authorized)
  }

  // A round's number is never used again, and while it can be signed, it gains no new figures.
  claim every method {
    @round >= old @round
      and if @round == old @round and @status is :in_review | :authorized {
        old @status is :in_review | :authorized
          and every concern in @concerns { (old @concerns).has(concern) }
      }
  }

  // So once a desk has signed, its signature is cleared before the case shows anything new. That's
  // how a director who signs early has still named every risk that's left at the end.
  claim every method {
    if not (old @signatures).is_empty()
        and not @signatures.is_empty()
        and @status is :in_review | :authorized {
      @round == old @round and every concern in @concerns { (old @concerns).has(concern) }
    }
  }

  // Deputies are called in only by bringing the case up to date, as `approve`, `reject` and `send`
  // do first.
  claim every method except [update, call_deputies, approve, reject, send] {
    @deputies_called == old @deputies_called or @deputies_called.is_empty()
  }

  // Nothing sends one away until a new round starts.
  claim every method {
    if @round == old @round {
      every desk in old @deputies_called { @deputies_called.has(desk) }
    }
  }

  // The one reminder isn't used up before the burn is sent.
  claim if @has_reminded { @status is :sent | :fired | :not_fired }

  claim if @status is :blocked | :canceled { @signatures.is_empty() }

  // No burn is authorized or sent without all three.
  claim if @status is :authorized | :sent | :fired | :not_fired { @signatures.size == 3 }
  claim if @status is :authorized | :sent | :fired | :not_fired {
    every desk: Desk {
      any signature in @signatures { signature.desk == desk }
    }
  }

  claim if @status is not :canceled {
    (@plan is not none) == (@status is :in_review | :authorized | :blocked)
  }

pub Case is store.Row

pub fn open(
  situation: Situation,
  satellite: Str,
  proposer: Str,
  proposal: Proposal,
) -> (Case, List<Event>) {
  claim succeeds
    == (passes(verdict(review.concerns(situation, proposal.burn)), proposal.is_emergency())
      and schedule.plan(situation.timetable(), proposal.burn.at) is not none)
  claim if succeeds {
    result.0.status is :in_review and result.0.is_sound(situation)
  }

  claim if succeeds {
    result.0.proposal == proposal and result.0.signatures.is_empty()
  }

  claim if succeeds {
    result.0.satellite == satellite
      and result.0.concerns == review.concerns(situation, proposal.burn)
      and result.0.plan == schedule.plan(situation.timetable(), proposal.burn.at)
  }

  claim if succeeds {
    result.0.plan is some(plan) and announces_escalation(result.1, none, plan)
  }

  // It starts with the deputies of just the desks that are late already, and announces each.
  claim if succeeds {
    (case, events) = result
    every desk: Desk {
      case.deputies_called.has(desk) == case.is_late(desk, situation.now)
        and calls_deputy(events, situation.satellite, desk) == case.is_late(desk, situation.now)
    }
  }

  concerns = review.concerns(situation, proposal.burn)
  found = verdict(concerns)
  if not passes(found, proposal.is_emergency()) { fail Refusal.of_verdict(found) }
  plan = schedule.plan(situation.timetable(), proposal.burn.at) else fail Refusal.no_contact

  var case = Case { satellite, proposer, proposal, concerns, plan }
  var events: List<Event> = [:proposed(Figures.of(concerns))]
  events += escalation(none, plan)
  events += case.call_deputies(situation)
  (case, events)
}

pub fn Case.withdraw(edit self) -> List<Event> {
  claim succeeds == (old @plan is not none)
  claim if succeeds { @status is :withdrawn }

  if @plan is none { fail Refusal.wrong_status }
  @close(:withdrawn)
  [:withdrawn]
}

fn Case.close(edit self, status: Status) {
  proved require status is not :in_review | :authorized | :blocked
  proved require if @has_reminded { status is :fired | :not_fired }
  proved require if status is :canceled { @signatures.is_empty() }
  proved require if status is :sent | :fired | :not_fired { @signatures.size == 3 }

  @status = status
  @plan = none
}

// What has to be true of a case that people can sign or act on.
pub spec fn Case.is_sound(self, situation: Situation) -> Bool {
  @is_reviewed(situation)
    and @plan is some(plan)
    and is_in_time(plan, situation.timetable(), @proposal.burn.at)
}

// Each approach that ends up too close is among its concerns, and normal review allows none.
pub spec fn Case.is_reviewed(self, situation: Situation) -> Bool {
  every known in situation.warnings {
    if ends_too_close(situation, @proposal.burn, known) {
      @proposal.emergency is not none
        and any found in @concerns { found.warning == known.id and found.ends_inside() }
    }
  }
}

spec fn Case.is_current_and_clear(self, situation: Situation) -> Bool {
  @concerns == review.concerns(situation, @proposal.burn) and verdict(@concerns) is :clear
}
