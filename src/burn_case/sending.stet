// An operator gets the go-ahead for an authorized burn, and then reports what became of it.
part of burn_case

// Gives an operator the go-ahead to send the command now. It's asked for first, and not reported
// afterward, or a case could expire or be reopened while its command was already on board.
pub fn Case.send(edit self, situation: Situation, contact_id: Str) -> List<Event> {
  claim if succeeds {
    old @status is :authorized and @status is :sent and @is_reviewed(situation)
  }

  claim if succeeds {
    @signatures == old @signatures and shows_all_at_stake(old @concerns, situation, @proposal.burn)
  }

  claim if succeeds {
    any known in situation.contacts {
      known.id == contact_id
        and delivers(situation.timetable(), known, @proposal.burn.at, situation.now)
    }
  }

  // A safe burn isn't held up: any contact that has time for it will do.
  claim if old @status is :authorized and (old self).is_current_and_clear(situation) {
    every known in situation.contacts {
      if known.id == contact_id
          and delivers(situation.timetable(), known, @proposal.burn.at, situation.now) {
        succeeds and @status is :sent
      }
    }
  }

  var events = @update(situation)
  prove if (old self).is_current_and_clear(situation) {
    (old @concerns).filter(each => situation.now <= each.closest_at) == old @concerns
  }

  // A contact that has time right now keeps the case from expiring.
  prove every known in situation.contacts {
    if old @status is :authorized
        and delivers(situation.timetable(), known, @proposal.burn.at, situation.now) {
      max(situation.now, known.contact.starts_at) == situation.now and @plan is not none
    }
  }

  if @status is not :authorized { fail Refusal.wrong_status }
  if not schedule.can_send(situation.timetable(), contact_id, @proposal.burn.at) {
    fail Refusal.cannot_send
  }

  @close(:sent)
  events.push(:sent(Uplink { contact: contact_id }))
  events
}

pub fn Case.record_outcome(edit self, now: Moment, has_fired: Bool) -> List<Event> {
  claim succeeds == (old @status is :sent and (not has_fired or @proposal.burn.at <= now))
  claim if succeeds {
    @status == if has_fired { Status.fired } else { Status.not_fired }
  }

  if @status is not :sent { fail Refusal.wrong_status }
  if has_fired and now < @proposal.burn.at { fail Refusal.not_due }
  @close(if has_fired { :fired } else { :not_fired })
  if has_fired { [:fired] } else { [:not_fired] }
}
