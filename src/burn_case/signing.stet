// A desk signs a case, or rejects it.
part of burn_case

// Signs for the desk that this person sits at. The third desk's signature authorizes the burn.
pub fn Case.approve(edit self, situation: Situation, name: Str, approval: Approval) -> List<Event> {
  claim if succeeds { @is_sound(situation) and approval.round == @round }

  // The signature is for the figures that the case already showed, and they're still true.
  claim if succeeds {
    approval.round == old @round and shows_all_at_stake(old @concerns, situation, @proposal.burn)
  }

  // It adds this person's signature and no other, and leaves the earlier ones as they were.
  claim if succeeds {
    @signatures.last() is some(last)
      and last.by == name
      and last.at == situation.now
      and @may_act(situation.satellite, last.desk, name)
      and @signatures == old @signatures + [last]
  }

  // A safe burn isn't held up: whoever may act for a desk that has yet to sign can sign it.
  claim every desk: Desk {
    if (old self).is_ready_for(desk, situation, name)
        and approval.round == old @round
        and approval.accepts.is_empty() {
      succeeds
    }
  }

  // Signing calls in no deputy whose desk isn't late.
  claim if succeeds {
    every desk in @deputies_called {
      (old @deputies_called).has(desk)
        or (@plan is some(plan) and plan.deadlines.of(desk) < situation.now)
    }
  }

  claim if fails { @signatures == old @signatures or @signatures.is_empty() }
  claim if succeeds {
    old @status is :in_review and @status is :in_review | :authorized
  }

  claim if succeeds { (@status is :authorized) == (@signatures.size == 3) }

  claim if succeeds and @status is :authorized { not situation.has_pending_burn }

  // Even in an emergency, no approach ends up inside the limit unless the director named it. They
  // name each one that the case shows when they sign,
  claim if succeeds and @signatures.last()?.desk == :director {
    every concern in @concerns {
      if concern.ends_inside() {
        any id in approval.accepts { id == concern.warning }
      }
    }
  }

  // and whoever signs later signs the same round, which can't have gained a concern.
  claim if succeeds {
    every known in situation.warnings {
      if ends_too_close(situation, @proposal.burn, known) {
        any concern in @concerns {
          concern.warning == known.id and concern.ends_inside() and (old @concerns).has(concern)
        }
      }
    }
  }

  // If this update starts a new round, nobody can have seen that round's figures yet.
  shown_round = @round
  var events = @update(situation)
  desk = @desk_of(situation.satellite, name)
  if @status is not :in_review { fail Refusal.wrong_status }
  if approval.round != shown_round or @round != shown_round { fail Refusal.old_round }
  if @signatures.any(each => each.desk == desk or each.by == name) { fail Refusal.already_signed }
  if not @lists_right_risks(desk, approval.accepts) { fail Refusal.risk_not_accepted }

  // While another burn is pending, this one can't be authorized, and the director can't sign it.
  authorizes = @signatures.size == 2
  if situation.has_pending_burn and (authorizes or desk is :director) { fail Refusal.burn_pending }

  @signatures.push(Signature { desk, by: name, at: situation.now })
  events.push(:approved(Approved { desk, round: @round, accepts: approval.accepts.map(id => id) }))
  if authorizes {
    @status = :authorized
    events.push(:authorized)
  }

  events
}

// The director lists exactly the approaches that end up inside the limit, and other desks list
// none.
fn Case.lists_right_risks(self, desk: Desk, accepts: [Label]) -> Bool {
  if desk is not :director { return accepts.is_empty() }
  risks = @concerns.filter(each => each.ends_inside())
  accepts.size == risks.size and risks.all(risk => accepts.any(id => id == risk.warning))
}

fn Case.has_signed(self, desk: Desk) -> Bool { @signatures.any(each => each.desk == desk) }

// Any desk can stop a burn, even one that it has signed, until its command is sent.
pub fn Case.reject(edit self, situation: Situation, name: Str, reason: Reason) -> List<Event> {
  claim if succeeds { old @plan is not none and @status is :rejected }
  claim if succeeds {
    any desk: Desk { @may_act(situation.satellite, desk, name) }
  }

  // No signature is carried into another round.
  claim if succeeds and not @signatures.is_empty() {
    @signatures == old @signatures and @round == old @round
  }

  var events = @update(situation)
  desk = @desk_of(situation.satellite, name)
  if @plan is none { fail Refusal.wrong_status }
  @close(:rejected)
  events.push(:rejected(Rejected { desk, reason }))
  events
}

// Nothing stands in the way of this person's signature for this desk.
spec fn Case.is_ready_for(self, desk: Desk, situation: Situation, name: Str) -> Bool {
  @is_waiting_for(desk)
    and @is_current_and_clear(situation)
    and schedule.plan(situation.timetable(), @proposal.burn.at) is not none
    and @may_act(situation.satellite, desk, name)
    and sits_only_at(situation.satellite, desk, name)
    and (every signature in @signatures { signature.by != name })
    and not (situation.has_pending_burn and (desk is :director or @signatures.size == 2))
}
