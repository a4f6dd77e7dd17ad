// A case is one proposed burn on its way through approval. Each step is given the satellite's
// situation, and returns the events that it caused.
import json { Json }
import server/store
import ./drift { Burn }
import ./event {
  Approved, DeputyCall, Escalation, Event, Figures, Reason, Rejected, Replanning, Seating, Uplink,
}
import ./refusal { Refusal }
import ./review {
  Prediction, Verdict, ends_too_close, is_too_close, passes, shows_all_at_stake, verdict,
}
import ./satellite { Desk, Label, Satellite }
import ./schedule { Plan, Urgency, delivers, is_in_time }
import ./situation { Situation }

pub type Status =
  | in_review
  | authorized  // All three desks have signed.
  | sent        // An operator was told to go ahead, so its command may be on board.
  | fired
  | not_fired
  | blocked   // The latest warnings don't let it pass its review.
  | canceled  // No threat is left. It's reopened or blocked if one returns in time.
  | expired   // No contact can deliver its command any more.
  | rejected
  | withdrawn

pub Status is Json

pub fn Status.is_pending(self) -> Bool { self is :authorized | :sent }

pub fn Status.is_over(self) -> Bool {
  self is :fired | :not_fired | :expired | :rejected | :withdrawn
}

// Giving a reason for an emergency asks for emergency review.
pub data Proposal { burn: Burn, emergency: Reason? = none }
pub Proposal is Json

pub fn Proposal.is_emergency(self) -> Bool { @emergency is not none }

// A signature is for one round, so that it can't land on figures that its signer hasn't seen.
pub data Approval { round: Int, accepts: List<Label> = [] }
pub Approval is Json

pub data Signature { desk: Desk, by: Text, at: Moment }
pub Signature is Json

pub type Case {
  pub readonly satellite: Text,
  pub readonly proposer: Text,
  pub readonly proposal: Proposal,
  pub readonly status: Status = :in_review,
  pub readonly round: Int = 1,  // It goes up each time that the case is reopened.
  pub readonly concerns: List<Prediction>,
  pub readonly plan: Plan?,  // It has one for as long as its command may yet be sent.
  pub readonly signatures: List<Signature> = [],  // for this round, oldest first
  pub readonly deputies_called: List<Desk> = [],  // for this round
  pub readonly has_reminded: Bool = false,  // that its outcome is due
}
  claim @signatures.size <= 3

  // No desk and no person signs twice.
  // allow(slow-guard): there are at most three.
  claim every i in 0..@signatures.size {
    every j in 0..i {
      @signatures[i].desk != @signatures[j].desk and @signatures[i].by != @signatures[j].by
    }
  }

  // The burn that's signed for and sent is the one that was proposed.
  claim every method { @proposal == old @proposal and @satellite == old @satellite }

  // Only `approve` adds or alters a signature, or authorizes a burn.
  claim every method except [approve] {
    (@signatures == old @signatures or @signatures.is_empty())
      and (@status is not :authorized or old @status is :authorized)
  }

  // A round's number is never used again, and while it can be signed, it gains no new figures.
  claim every method {
    @round >= old @round
      and if @round == old @round and @status is :in_review | :authorized {
        old @status is :in_review | :authorized
          and every concern in @concerns { (old @concerns).has(concern) }
      }
  }

  // So once a desk has signed, its signature is cleared before the case shows anything new. That's
  // how a director who signs early has still named every risk that's left at the end.
  claim every method {
    if not (old @signatures).is_empty()
        and not @signatures.is_empty()
        and @status is :in_review | :authorized {
      @round == old @round and every concern in @concerns { (old @concerns).has(concern) }
    }
  }

  // Deputies are called in only by bringing the case up to date, as `approve`, `reject` and `send`
  // do first.
  claim every method except [update, call_deputies, approve, reject, send] {
    @deputies_called == old @deputies_called or @deputies_called.is_empty()
  }

  // Nothing sends one away until a new round starts.
  claim every method {
    if @round == old @round {
      every desk in old @deputies_called { @deputies_called.has(desk) }
    }
  }

  // The one reminder isn't used up before the burn is sent.
  claim if @has_reminded { @status is :sent | :fired | :not_fired }

  claim if @status is :blocked | :canceled { @signatures.is_empty() }

  // No burn is authorized or sent without all three.
  claim if @status is :authorized | :sent | :fired | :not_fired { @signatures.size == 3 }
  claim if @status is :authorized | :sent | :fired | :not_fired {
    every desk: Desk {
      any signature in @signatures { signature.desk == desk }
    }
  }

  claim if @status is not :canceled {
    (@plan is not none) == (@status is :in_review | :authorized | :blocked)
  }

pub Case is store.Row

pub fn open(
  situation: Situation,
  satellite: Str,
  proposer: Str,
  proposal: Proposal,
) -> (Case, List<Event>) {
  claim succeeds
    == (passes(verdict(review.concerns(situation, proposal.burn)), proposal.is_emergency())
      and schedule.plan(situation, proposal.burn.at) is not none)
  claim if succeeds {
    result.0.status is :in_review and result.0.is_sound(situation)
  }

  claim if succeeds {
    result.0.proposal == proposal and result.0.signatures.is_empty()
  }

  claim if succeeds {
    result.0.satellite == satellite
      and result.0.concerns == review.concerns(situation, proposal.burn)
      and result.0.plan == schedule.plan(situation, proposal.burn.at)
  }

  claim if succeeds {
    result.0.plan is some(plan) and announces_escalation(result.1, none, plan)
  }

  // It starts with the deputies of just the desks that are late already, and announces each.
  claim if succeeds {
    (case, events) = result
    every desk: Desk {
      case.deputies_called.has(desk) == case.is_late(desk, situation.now)
        and calls_deputy(events, situation.satellite, desk) == case.is_late(desk, situation.now)
    }
  }

  concerns = review.concerns(situation, proposal.burn)
  found = verdict(concerns)
  if not passes(found, proposal.is_emergency()) { fail Refusal.of_verdict(found) }
  plan = schedule.plan(situation, proposal.burn.at) else fail Refusal.no_contact

  var case = Case { satellite, proposer, proposal, concerns, plan }
  var events: List<Event> = [:proposed(Figures.of(concerns))]
  events += escalation(:routine, plan.urgency())
  events += case.call_deputies(situation)
  (case, events)
}

// Brings the case up to date with the warnings, the contacts and the time.
pub fn Case.update(edit self, situation: Situation) -> List<Event> {
  claim if @status is :in_review | :authorized { @is_sound(situation) }
  claim if @status is :in_review | :authorized {
    @concerns == review.concerns(situation, @proposal.burn)
  }

  claim if old @plan is not none { @plan == schedule.plan(situation, @proposal.burn.at) }

  // An open case runs out only with its contacts, and until then can be signed just if it passes.
  claim if old @plan is not none {
    if @plan is none {
      @status == if old @status is :canceled { Status.canceled } else { Status.expired }
    } else {
      @follows_verdict(verdict(review.concerns(situation, @proposal.burn)))
    }
  }

  // Nobody is led to think that the danger has passed while an approach is really inside the limit.
  claim if @status is :canceled and @plan is not none {
    every known in situation.warnings { not is_too_close(situation, situation.fired, known) }
  }

  // The case's people hear when it's blocked, whatever it was before.
  claim if @status is :blocked and old @status is not :blocked {
    any event in result { event is :blocked(_) }
  }

  // One that's over stays over.
  claim if old @plan is none { @status == old @status and @plan is none }

  // It escalates as its contacts run out. A canceled case is quiet, so it starts afresh.
  claim if @status is not :canceled and @plan is some(plan) {
    announces_escalation(result, if old @status is :canceled { none } else { old @plan }, plan)
  }

  // News never authorizes a burn, and never writes off one that was sent.
  claim if @status.is_pending() or old @status is :sent { @status == old @status }

  // A signature survives only if the figures that it was for do. Otherwise there's a new round.
  claim if @status is :in_review | :authorized {
    still_ahead = (old @concerns).filter(each => situation.now <= each.closest_at)
    if @concerns == still_ahead and @round == old @round {
      @signatures == old @signatures
    } else {
      @signatures.is_empty() and @round > old @round
    }
  }

  // So whatever is at stake now was in front of everyone who signed in this round.
  claim if @status is :in_review | :authorized and @round == old @round {
    shows_all_at_stake(old @concerns, situation, @proposal.burn)
  }

  // Other news costs no signatures, so it can't cost the last contact.
  claim if old @status is :in_review | :authorized and @status is :in_review | :authorized {
    if @concerns == (old @concerns).filter(each => situation.now <= each.closest_at) {
      @round == old @round and @status == old @status
    }
  }

  // A deputy is called in when their desk is late, and not before.
  claim every desk: Desk {
    if @is_late(desk, situation.now) { @deputies_called.has(desk) }
  }

  claim every desk in @deputies_called {
    @keeps_deputy(old self, desk) or @is_late(desk, situation.now)
  }

  // Each call is announced, when it's made.
  claim every desk: Desk {
    calls_deputy(result, situation.satellite, desk)
      == (@deputies_called.has(desk) and not @keeps_deputy(old self, desk))
  }

  // Whatever the time, a sent burn shows the latest figures, and raises an alarm just if they're
  // new.
  claim if @status is :sent {
    @concerns == review.concerns(situation, @proposal.burn)
      and raises_alarm(result)
        == (@concerns != (old @concerns).filter(each => situation.now <= each.closest_at))
  }

  // So it never really brings an approach inside the limit that its people haven't been shown.
  claim if @status is :sent and not raises_alarm(result) {
    shows_all_at_stake(old @concerns, situation, @proposal.burn)
  }

  // A sent burn whose time has come asks for its outcome, once.
  claim if @status is :sent {
    @has_reminded == (old @has_reminded or @proposal.burn.at <= situation.now)
      and result.count(event => event is :outcome_due)
        == if @has_reminded and not old @has_reminded { 1 } else { 0 }
  }

  if @status is :sent { return @recheck_sent(situation) + @remind(situation.now) }
  previous = copy @plan else return []
  was_canceled = @status is :canceled
  plan = schedule.plan(situation, @proposal.burn.at) else {
    @close(if was_canceled { :canceled } else { :expired })
    return if was_canceled { [] } else { [:expired] }
  }

  @plan = plan
  var events = @reassess(situation)
  if @status is :canceled { return events }

  if plan.contact.id != previous.contact.id or plan.send_by != previous.send_by {
    events.push(:replanned(Replanning { contact: plan.contact.id, send_by: plan.send_by }))
  }

  events += escalation(if was_canceled { :routine } else { previous.urgency() }, plan.urgency())
  events += @call_deputies(situation)
  events
}

// A command can't be called back from here, so all that news can do is raise an alarm.
fn Case.recheck_sent(edit self, situation: Situation) -> List<Event> {
  proved require @status is :sent

  concerns = review.concerns(situation, @proposal.burn)
  is_same = @has_same_concerns(concerns, situation.now)
  @concerns = concerns
  if is_same { [] } else { [:changed_after_sending(Figures.of(concerns))] }
}

// Every miss leaves the burn out until an operator reports that it fired.
fn Case.remind(edit self, now: Moment) -> List<Event> {
  proved require @status is :sent

  if @has_reminded or now < @proposal.burn.at { return [] }
  @has_reminded = true
  [:outcome_due]
}

fn escalation(previous: Urgency, urgency: Urgency) -> List<Event> {
  if Int(urgency) > Int(previous) { [:escalated(Escalation { urgency })] } else { [] }
}

fn Case.call_deputies(edit self, situation: Situation) -> List<Event> {
  claim every desk: Desk {
    @deputies_called.has(desk)
      == ((old @deputies_called).has(desk) or @is_late(desk, situation.now))
  }

  claim every desk: Desk {
    calls_deputy(result, situation.satellite, desk)
      == (@deputies_called.has(desk) and not (old @deputies_called).has(desk))
  }

  overdue = Desk.all.filter(desk => @running_deadline(desk) is some(due) and situation.now > due)
  @deputies_called += overdue
  overdue.map(desk => call_to(situation.satellite, desk))
}

// A call is to a seat, so if the case is still waiting, whoever takes that seat has to be told.
pub fn Case.calls_to_new_deputies(self, earlier: Satellite, satellite: Satellite) -> List<Event> {
  claim every desk: Desk {
    calls_deputy(result, satellite, desk)
      == (@is_waiting_for(desk)
        and @deputies_called.has(desk)
        and satellite.seat(desk).deputy != earlier.seat(desk).deputy)
  }

  if @status is not :in_review { return [] }
  @deputies_called
    .filter(desk => {
      not @has_signed(desk) and satellite.seat(desk).deputy != earlier.seat(desk).deputy
    })
    .map(desk => call_to(satellite, desk))
}

// Whoever becomes a desk's primary has to be told if the case is waiting for that desk.
pub fn Case.seatings(self, earlier: Satellite, satellite: Satellite) -> List<Event> {
  claim every desk: Desk {
    seats_primary(result, satellite, desk)
      == (@is_waiting_for(desk) and satellite.seat(desk).primary != earlier.seat(desk).primary)
  }

  if @status is not :in_review { return [] }
  Desk.all
    .filter(desk => {
      not @has_signed(desk) and satellite.seat(desk).primary != earlier.seat(desk).primary
    })
    .map(desk => Event.seated(Seating { desk, primary: satellite.seat(desk).primary }))
}

fn call_to(satellite: Satellite, desk: Desk) -> Event {
  :deputy_called(DeputyCall { desk, deputy: satellite.seat(desk).deputy })
}

fn Case.has_signed(self, desk: Desk) -> Bool { @signatures.any(each => each.desk == desk) }

// Returns none unless the case is waiting for this desk, and has yet to call in its deputy.
fn Case.running_deadline(self, desk: Desk) -> Moment? {
  if @status is not :in_review or @has_signed(desk) or @deputies_called.has(desk) { return none }

  (try @plan).deadlines.of(desk)
}

fn Case.reassess(edit self, situation: Situation) -> List<Event> {
  proved require @plan is not none
  claim @follows_verdict(verdict(review.concerns(situation, @proposal.burn)))

  concerns = review.concerns(situation, @proposal.burn)
  is_same = @has_same_concerns(concerns, situation.now)
  found = verdict(concerns)
  @concerns = concerns
  if passes(found, @proposal.is_emergency()) {
    if is_same and @status is :in_review | :authorized { return [] }
    @start_over(:in_review)
    return [:reopened(Figures.of(concerns))]
  }

  status: Status = if found is :no_threat { :canceled } else { :blocked }
  if status == @status { return [] }
  @start_over(status)
  if status is :canceled { [:canceled] } else { [:blocked(Figures.of(concerns))] }
}

fn Case.start_over(edit self, status: Status) {
  proved require @plan is not none and status is :in_review | :blocked | :canceled

  @status = status
  @signatures = []
  if status is :in_review {
    @round += 1
    @deputies_called = []
  }
}

// An approach that has simply gone by isn't news.
pub fn Case.has_same_concerns(self, latest: [Prediction], now: Moment) -> Bool {
  latest == @concerns.filter(each => each.closest_at >= now)
}

// Returns the next time at which `update` would change the case, if nothing else happens first.
pub fn Case.wakes_at(self) -> Moment? {
  // It never sleeps through the loss of a contact, an approach or a missed deadline.
  claim if @plan is some(plan) {
    result is some(at)
      and at <= plan.next_loss + 1ms
      and (every concern in @concerns { at <= concern.closest_at + 1ms })
      and every desk: Desk {
        if @is_waiting_for(desk) and not @deputies_called.has(desk) {
          at <= plan.deadlines.of(desk) + 1ms
        }
      }
  }

  // Nor through the time of a burn that was sent.
  claim if @status is :sent and not @has_reminded { result == @proposal.burn.at }

  if @status is :sent and not @has_reminded { return @proposal.burn.at }
  var last_quiet = (try @plan).next_loss
  for concern in @concerns { last_quiet = min(last_quiet, concern.closest_at) }
  for desk in Desk.all {
    if @running_deadline(desk) is some(due) { last_quiet = min(last_quiet, due) }
  }

  last_quiet + 1ms
}

// Signs for the desk that this person sits at. The third desk's signature authorizes the burn.
pub fn Case.approve(edit self, situation: Situation, name: Str, approval: Approval) -> List<Event> {
  claim if succeeds { @is_sound(situation) and approval.round == @round }

  // The signature is for the figures that the case already showed, and they're still true.
  claim if succeeds {
    approval.round == old @round and shows_all_at_stake(old @concerns, situation, @proposal.burn)
  }

  // It adds this person's signature and no other, and leaves the earlier ones as they were.
  claim if succeeds {
    @signatures.last() is some(last)
      and last.by == name
      and last.at == situation.now
      and @may_act(situation.satellite, last.desk, name)
      and @signatures == old @signatures + [last]
  }

  // A safe burn isn't held up: whoever may act for a desk that has yet to sign can sign it.
  claim every desk: Desk {
    if (old self).is_ready_for(desk, situation, name)
        and approval.round == old @round
        and approval.accepts.is_empty() {
      succeeds
    }
  }

  // Signing sends no deputy away, and calls in none whose desk isn't late.
  claim if succeeds {
    every desk in old @deputies_called { @deputies_called.has(desk) }
  }

  claim if succeeds {
    every desk in @deputies_called {
      (old @deputies_called).has(desk)
        or (@plan is some(plan) and plan.deadlines.of(desk) < situation.now)
    }
  }

  claim if fails { @signatures == old @signatures or @signatures.is_empty() }
  claim if succeeds {
    old @status is :in_review and @status is :in_review | :authorized
  }

  claim if succeeds { (@status is :authorized) == (@signatures.size == 3) }

  claim if succeeds and @status is :authorized { not situation.has_pending_burn }

  // Even in an emergency, no approach ends up inside the limit unless the director named it. They
  // name each one that the case shows when they sign,
  claim if succeeds and @signatures.last()?.desk == :director {
    every concern in @concerns {
      if concern.ends_inside() {
        any id in approval.accepts { id == concern.warning }
      }
    }
  }

  // and whoever signs later signs the same round, which can't have gained a concern.
  claim if succeeds {
    every known in situation.warnings {
      if ends_too_close(situation, @proposal.burn, known) {
        any concern in @concerns {
          concern.warning == known.id and concern.ends_inside() and (old @concerns).has(concern)
        }
      }
    }
  }

  // If this update starts a new round, nobody can have seen that round's figures yet.
  shown_round = @round
  var events = @update(situation)
  desk = @desk_of(situation.satellite, name)
  if @status is not :in_review { fail Refusal.wrong_status }
  if approval.round != shown_round or @round != shown_round { fail Refusal.old_round }
  if @signatures.any(each => each.desk == desk or each.by == name) { fail Refusal.already_signed }
  if not @is_accepted(desk, approval.accepts) { fail Refusal.risk_not_accepted }

  // While another burn is pending, this one can't be authorized, and the director can't sign it.
  authorizes = @signatures.size == 2
  if situation.has_pending_burn and (authorizes or desk is :director) { fail Refusal.burn_pending }

  @signatures.push(Signature { desk, by: name, at: situation.now })
  events.push(:approved(Approved { desk, round: @round, accepts: approval.accepts.map(id => id) }))
  if authorizes {
    @status = :authorized
    events.push(:authorized)
  }

  events
}

fn Case.is_accepted(self, desk: Desk, accepts: [Label]) -> Bool {
  if desk is not :director { return accepts.is_empty() }
  risks = @concerns.filter(each => each.ends_inside())
  accepts.size == risks.size and risks.all(risk => accepts.any(id => id == risk.warning))
}

// Any desk can stop a burn, even one that it has signed, until its command is sent.
pub fn Case.reject(edit self, situation: Situation, name: Str, reason: Reason) -> List<Event> {
  claim if succeeds { old @plan is not none and @status is :rejected }
  claim if succeeds {
    any desk: Desk { @may_act(situation.satellite, desk, name) }
  }

  // No signature is carried into another round.
  claim if succeeds and not @signatures.is_empty() {
    @signatures == old @signatures and @round == old @round
  }

  var events = @update(situation)
  desk = @desk_of(situation.satellite, name)
  if @plan is none { fail Refusal.wrong_status }
  @close(:rejected)
  events.push(:rejected(Rejected { desk, reason }))
  events
}

fn Case.desk_of(self, satellite: Satellite, name: Str) -> Desk {
  claim if succeeds { @may_act(satellite, result, name) }
  claim every desk: Desk {
    if @may_act(satellite, desk, name) and sits_only_at(satellite, desk, name) {
      succeeds and result == desk
    }
  }

  for desk in Desk.all {
    seat = satellite.seat(desk)
    if seat.primary == name { return desk }
    if seat.deputy == name {
      if not @deputies_called.has(desk) { fail Refusal.not_called_in }
      return desk
    }
  }

  fail Refusal.not_at_a_desk
}

// Gives an operator the go-ahead to send the command now. It's asked for first, and not reported
// afterward, or a case could expire or be reopened while its command was already on board.
pub fn Case.send(edit self, situation: Situation, contact_id: Str) -> List<Event> {
  claim if succeeds {
    old @status is :authorized and @status is :sent and @is_reviewed(situation)
  }

  claim if succeeds {
    @signatures == old @signatures and shows_all_at_stake(old @concerns, situation, @proposal.burn)
  }

  claim if succeeds {
    any known in situation.contacts {
      known.id == contact_id and delivers(situation, known, @proposal.burn.at, situation.now)
    }
  }

  // A safe burn isn't held up: any contact that has time for it will do.
  claim if old @status is :authorized and (old self).is_current_and_clear(situation) {
    every known in situation.contacts {
      if known.id == contact_id and delivers(situation, known, @proposal.burn.at, situation.now) {
        succeeds and @status is :sent
      }
    }
  }

  var events = @update(situation)
  prove if (old self).is_current_and_clear(situation) {
    (old @concerns).filter(each => situation.now <= each.closest_at) == old @concerns
  }

  // A contact that has time right now keeps the case from expiring.
  prove every known in situation.contacts {
    if old @status is :authorized and delivers(situation, known, @proposal.burn.at, situation.now) {
      max(situation.now, known.contact.starts_at) == situation.now and @plan is not none
    }
  }

  if @status is not :authorized { fail Refusal.wrong_status }
  if not schedule.can_send(situation, contact_id, @proposal.burn.at) { fail Refusal.cannot_send }
  @close(:sent)
  events.push(:sent(Uplink { contact: contact_id }))
  events
}

pub fn Case.record_outcome(edit self, now: Moment, has_fired: Bool) -> List<Event> {
  claim succeeds == (old @status is :sent and (not has_fired or @proposal.burn.at <= now))
  claim if succeeds {
    @status == if has_fired { Status.fired } else { Status.not_fired }
  }

  if @status is not :sent { fail Refusal.wrong_status }
  if has_fired and now < @proposal.burn.at { fail Refusal.not_due }
  @close(if has_fired { :fired } else { :not_fired })
  if has_fired { [:fired] } else { [:not_fired] }
}

pub fn Case.withdraw(edit self) -> List<Event> {
  claim succeeds == (old @plan is not none)
  claim if succeeds { @status is :withdrawn }

  if @plan is none { fail Refusal.wrong_status }
  @close(:withdrawn)
  [:withdrawn]
}

fn Case.close(edit self, status: Status) {
  proved require status is not :in_review | :authorized | :blocked
  proved require if @has_reminded { status is :fired | :not_fired }
  proved require if status is :canceled { @signatures.is_empty() }
  proved require if status is :sent | :fired | :not_fired { @signatures.size == 3 }

  @status = status
  @plan = none
}

// What has to be true of a case that people can sign or act on.
pub spec fn Case.is_sound(self, situation: Situation) -> Bool {
  @is_reviewed(situation) and @plan is some(plan) and is_in_time(plan, situation, @proposal.burn.at)
}

// Each approach that ends up too close is among its concerns, and normal review allows none.
pub spec fn Case.is_reviewed(self, situation: Situation) -> Bool {
  every known in situation.warnings {
    if ends_too_close(situation, @proposal.burn, known) {
      @proposal.emergency is not none
        and any found in @concerns { found.warning == known.id and found.ends_inside() }
    }
  }
}

spec fn Case.follows_verdict(self, found: Verdict) -> Bool {
  if passes(found, @proposal.emergency is not none) {
    @status is :in_review | :authorized
  } else if found is :no_threat {
    @status is :canceled
  } else {
    @status is :blocked
  }
}

spec fn Case.is_current_and_clear(self, situation: Situation) -> Bool {
  @concerns == review.concerns(situation, @proposal.burn) and verdict(@concerns) is :clear
}

// Nothing stands in the way of this person's signature for this desk.
spec fn Case.is_ready_for(self, desk: Desk, situation: Situation, name: Str) -> Bool {
  @is_waiting_for(desk)
    and @is_current_and_clear(situation)
    and schedule.plan(situation, @proposal.burn.at) is not none
    and @may_act(situation.satellite, desk, name)
    and sits_only_at(situation.satellite, desk, name)
    and (every signature in @signatures { signature.by != name })
    and not (situation.has_pending_burn and (desk is :director or @signatures.size == 2))
}

spec fn sits_only_at(satellite: Satellite, desk: Desk, name: Str) -> Bool {
  satellite.seat(desk).primary != satellite.seat(desk).deputy and every other: Desk {
    other == desk
      or (name != satellite.seat(other).primary and name != satellite.seat(other).deputy)
  }
}

spec fn Case.is_late(self, desk: Desk, now: Moment) -> Bool {
  @is_waiting_for(desk) and @plan is some(plan) and plan.deadlines.of(desk) < now
}

spec fn Case.is_waiting_for(self, desk: Desk) -> Bool {
  @status is :in_review and every signature in @signatures { signature.desk != desk }
}

// There's a notice just when the contacts left come down to two, or to one.
spec fn announces_escalation(events: [Event], earlier: Plan?, plan: Plan) -> Bool {
  (left, were_left) = (plan.contacts_left, earlier?.contacts_left)
  escalates_to(events, :last_contact) == (left == 1 and were_left is not some(1))
    and escalates_to(events, :urgent) == (left == 2 and were_left is not some(1 | 2))
    and not escalates_to(events, :routine)
}

spec fn escalates_to(events: [Event], urgency: Urgency) -> Bool {
  any event in events { event is :escalated(raised) and raised.urgency == urgency }
}

spec fn raises_alarm(events: [Event]) -> Bool {
  any event in events { event is :changed_after_sending(_) }
}

// A deputy who was called in for one round isn't carried into the next.
spec fn Case.keeps_deputy(self, earlier: Case, desk: Desk) -> Bool {
  @round == earlier.round and earlier.deputies_called.has(desk)
}

spec fn calls_deputy(events: [Event], satellite: Satellite, desk: Desk) -> Bool {
  any event in events {
    event is :deputy_called(call)
      and call.desk == desk
      and call.deputy == satellite.seat(desk).deputy
  }
}

spec fn seats_primary(events: [Event], satellite: Satellite, desk: Desk) -> Bool {
  any event in events {
    event is :seated(seating)
      and seating.desk == desk
      and seating.primary == satellite.seat(desk).primary
  }
}

spec fn Case.may_act(self, satellite: Satellite, desk: Desk, name: Str) -> Bool {
  name == satellite.seat(desk).primary
    or (name == satellite.seat(desk).deputy and @deputies_called.has(desk))
}
