// Bringing a case up to date with the warnings, the contacts and the time.
part of burn_case

// Its claims are in five groups: the status, the plan, the signatures, the deputies and a sent
// burn.
pub fn Case.update(edit self, situation: Situation) -> List<Event> {
  // 1. The status

  // An open case runs out only with its contacts, and until then can be signed just if it passes.
  claim if old @plan is not none {
    if @plan is none {
      @status == if old @status is :canceled { Status.canceled } else { Status.expired }
    } else {
      @follows_verdict(verdict(review.concerns(situation, @proposal.burn)))
    }
  }

  // One that's over stays over.
  claim if old @plan is none { @status == old @status and @plan is none }

  // News never authorizes a burn, and never writes off one that was sent.
  claim if @status.is_pending() or old @status is :sent { @status == old @status }

  // Nobody is led to think that the danger has passed while an approach is really inside the limit.
  claim if @status is :canceled and @plan is not none {
    every known in situation.warnings { not is_too_close(situation, situation.fired, known) }
  }

  // The case's people hear when it's blocked, whatever it was before.
  claim if @status is :blocked and old @status is not :blocked {
    any event in result { event is :blocked(_) }
  }

  // 2. The plan

  // An open case has the latest plan.
  claim if old @plan is not none {
    @plan == schedule.plan(situation.timetable(), @proposal.burn.at)
  }

  // It escalates as its contacts run out. A canceled case is quiet, so it starts afresh.
  claim if @status is not :canceled and @plan is some(plan) {
    announces_escalation(result, if old @status is :canceled { none } else { old @plan }, plan)
  }

  // 3. The figures and the signatures

  // A case that people can sign or act on is safe, in time, and shows the latest figures.
  claim if @status is :in_review | :authorized { @is_sound(situation) }
  claim if @status is :in_review | :authorized {
    @concerns == review.concerns(situation, @proposal.burn)
  }

  // A signature survives only if the figures that it was for do. Otherwise there's a new round.
  claim if @status is :in_review | :authorized {
    still_ahead = (old @concerns).filter(each => situation.now <= each.closest_at)
    if @concerns == still_ahead and @round == old @round {
      @signatures == old @signatures
    } else {
      @signatures.is_empty() and @round > old @round
    }
  }

  // So whatever is at stake now was in front of everyone who signed in this round.
  claim if @status is :in_review | :authorized and @round == old @round {
    shows_all_at_stake(old @concerns, situation, @proposal.burn)
  }

  // Other news costs no signatures, so it can't cost the last contact.
  claim if old @status is :in_review | :authorized and @status is :in_review | :authorized {
    if @concerns == (old @concerns).filter(each => situation.now <= each.closest_at) {
      @round == old @round and @status == old @status
    }
  }

  // 4. The deputies

  // A deputy is called in when their desk is late, and not before.
  claim every desk: Desk {
    if @is_late(desk, situation.now) { @deputies_called.has(desk) }
  }

  claim every desk in @deputies_called {
    @keeps_deputy(old self, desk) or @is_late(desk, situation.now)
  }

  // Each call is announced, when it's made.
  claim every desk: Desk {
    calls_deputy(result, situation.satellite, desk)
      == (@deputies_called.has(desk) and not @keeps_deputy(old self, desk))
  }

  // 5. A burn that was sent

  // Whatever the time, a sent burn shows the latest figures, and raises an alarm just if they're
  // new.
  claim if @status is :sent {
    @concerns == review.concerns(situation, @proposal.burn)
      and raises_alarm(result)
        == (@concerns != (old @concerns).filter(each => situation.now <= each.closest_at))
  }

  // So it never really brings an approach inside the limit that its people haven't been shown.
  claim if @status is :sent and not raises_alarm(result) {
    shows_all_at_stake(old @concerns, situation, @proposal.burn)
  }

  // A sent burn whose time has come asks for its outcome, once.
  claim if @status is :sent {
    @has_reminded == (old @has_reminded or @proposal.burn.at <= situation.now)
      and result.count(event => event is :outcome_due)
        == if @has_reminded and not old @has_reminded { 1 } else { 0 }
  }

  if @status is :sent { return @recheck_sent(situation) + @remind(situation.now) }
  previous = copy @plan else return []
  was_canceled = @status is :canceled
  plan = schedule.plan(situation.timetable(), @proposal.burn.at) else {
    @close(if was_canceled { :canceled } else { :expired })
    return if was_canceled { [] } else { [:expired] }
  }

  @plan = plan
  var events = @reassess(situation)
  if @status is :canceled { return events }

  if plan.contact.id != previous.contact.id or plan.send_by != previous.send_by {
    events.push(:replanned(Replanning { contact: plan.contact.id, send_by: plan.send_by }))
  }

  events += escalation(if was_canceled { none } else { previous }, plan)
  events += @call_deputies(situation)
  events
}

fn Case.reassess(edit self, situation: Situation) -> List<Event> {
  proved require @plan is not none
  claim @follows_verdict(verdict(review.concerns(situation, @proposal.burn)))

  concerns = review.concerns(situation, @proposal.burn)
  is_same = @has_same_concerns(concerns, situation.now)
  found = verdict(concerns)
  @concerns = concerns
  if passes(found, @proposal.is_emergency()) {
    if is_same and @status is :in_review | :authorized { return [] }
    @start_over(:in_review)
    return [:reopened(Figures.of(concerns))]
  }

  status: Status = if found is :no_threat { :canceled } else { :blocked }
  if status == @status { return [] }
  @start_over(status)
  if status is :canceled { [:canceled] } else { [:blocked(Figures.of(concerns))] }
}

fn Case.start_over(edit self, status: Status) {
  proved require @plan is not none and status is :in_review | :blocked | :canceled

  @status = status
  @signatures = []
  if status is :in_review {
    @round += 1
    @deputies_called = []
  }
}

// An approach that has simply gone by isn't news.
pub fn Case.has_same_concerns(self, latest: [Prediction], now: Moment) -> Bool {
  latest == @concerns.filter(each => each.closest_at >= now)
}

// With no earlier plan, any urgency but `routine` is news.
fn escalation(earlier: Plan?, plan: Plan) -> List<Event> {
  claim announces_escalation(result, earlier, plan)

  urgency = plan.urgency()
  is_news = match earlier {
    some(was) => Int(urgency) > Int(was.urgency())
    none => urgency is not :routine
  }

  if is_news { [:escalated(Escalation { urgency })] } else { [] }
}

// A command can't be called back from here, so all that news can do is raise an alarm.
fn Case.recheck_sent(edit self, situation: Situation) -> List<Event> {
  proved require @status is :sent

  concerns = review.concerns(situation, @proposal.burn)
  is_same = @has_same_concerns(concerns, situation.now)
  @concerns = concerns
  if is_same { [] } else { [:changed_after_sending(Figures.of(concerns))] }
}

// Every miss leaves the burn out until an operator reports that it fired.
fn Case.remind(edit self, now: Moment) -> List<Event> {
  proved require @status is :sent

  if @has_reminded or now < @proposal.burn.at { return [] }
  @has_reminded = true
  [:outcome_due]
}

// Returns the next time at which `update` would change the case, if nothing else happens first.
pub fn Case.wakes_at(self) -> Moment? {
  // It never sleeps through the loss of a contact, an approach or a missed deadline.
  claim if @plan is some(plan) {
    result is some(at)
      and at <= plan.next_loss + 1ms
      and (every concern in @concerns { at <= concern.closest_at + 1ms })
      and every desk: Desk {
        if @is_waiting_for(desk) and not @deputies_called.has(desk) {
          at <= plan.deadlines.of(desk) + 1ms
        }
      }
  }

  // Nor through the time of a burn that was sent.
  claim if @status is :sent and not @has_reminded { result == @proposal.burn.at }

  if @status is :sent and not @has_reminded { return @proposal.burn.at }
  var last_quiet = (try @plan).next_loss
  for concern in @concerns { last_quiet = min(last_quiet, concern.closest_at) }
  for desk in Desk.all {
    if @running_deadline(desk) is some(due) { last_quiet = min(last_quiet, due) }
  }

  last_quiet + 1ms
}

spec fn Case.follows_verdict(self, found: Verdict) -> Bool {
  if passes(found, @proposal.emergency is not none) {
    @status is :in_review | :authorized
  } else if found is :no_threat {
    @status is :canceled
  } else {
    @status is :blocked
  }
}

// There's a notice just when the contacts left come down to two, or to one.
spec fn announces_escalation(events: [Event], earlier: Plan?, plan: Plan) -> Bool {
  (left, were_left) = (plan.contacts_left, earlier?.contacts_left)
  escalates_to(events, :last_contact) == (left == 1 and were_left is not some(1))
    and escalates_to(events, :urgent) == (left == 2 and were_left is not some(1 | 2))
    and not escalates_to(events, :routine)
}

spec fn escalates_to(events: [Event], urgency: Urgency) -> Bool {
  any event in events { event is :escalated(raised) and raised.urgency == urgency }
}

spec fn raises_alarm(events: [Event]) -> Bool {
  any event in events { event is :changed_after_sending(_) }
}
