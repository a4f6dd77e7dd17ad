// What has to be true of a burn that's authorized or sent. It's said in terms of the stored rows,
// so it doesn't rely on the gathering, the review or the schedule.
part of state

// A burn is safe to fire and can be delivered, whenever it's authorized or gets the go-ahead.
spec fn State.passes_only_safe_burns(self, before: State, now: Moment) -> Bool {
  every id: Text {
    if @cases.row(id) is some(case)
        and case.status is :authorized | :sent
        and before.cases.row(id)?.status != case.status {
      before.is_clear_or_emergency(case, now) and before.can_deliver(case, now)
    }
  }
}

// Unless it's an emergency, the burn leaves no stored approach that's ahead inside the limit.
pub spec fn State.is_clear_or_emergency(self, case: Case, now: Moment) -> Bool {
  satellite = @satellites.row(case.satellite) else return false
  burns = @burns_fired(case.satellite) + [case.proposal.burn]
  case.proposal.emergency is not none or every id: Text {
    if @warnings.row((case.satellite, id)) is some(warning)
        and not warning.withdrawn
        and now <= warning.closest_at {
      true_square(warning, burns) >= squared(satellite.limit_m * 1_000_000_000_000_000)
    }
  }
}

// A stored contact has time for the whole command. If the case was authorized, it's the contact
// that it's tied to, and if it was sent, it's one that's under way.
pub spec fn State.can_deliver(self, case: Case, now: Moment) -> Bool {
  if case.status is :sent {
    return any id: Text { @has_time(case, id, now) }
  }

  case.plan is some(plan) and now <= plan.send_by and @has_time(case, plan.contact.id, plan.send_by)
}

spec fn State.has_time(self, case: Case, contact_id: Text, start: Moment) -> Bool {
  satellite = @satellites.row(case.satellite) else return false
  contact = @contacts.row((case.satellite, contact_id)) else return false
  finish = start.micros() + satellite.send_s * 1_000_000
  contact.starts_at <= start
    and finish <= contact.ends_at.micros()
    and finish + satellite.arm_s * 1_000_000 <= case.proposal.burn.at.micros()
}

// What a case's claims say of a gathered situation holds of the rows too.
pub proof fn holds_of_rows(state: State, situation: Situation, case: Case) {
  require state.is_gathered_as(case.satellite, situation)
  claim if case.is_reviewed(situation) { state.is_clear_or_emergency(case, situation.now) }
  claim if case.status is :authorized and case.is_sound(situation) {
    state.can_deliver(case, situation.now)
  }

  prove every id: Text {
    if state.warnings.row((case.satellite, id)) is some(warning)
        and case.is_reviewed(situation)
        and case.proposal.emergency is none {
      situation.warnings.has(KnownWarning { id, warning })
        and not review.ends_too_close(situation, case.proposal.burn, KnownWarning { id, warning })
        and true_square(warning, situation.fired + [case.proposal.burn])
          == true_square(warning, state.burns_fired(case.satellite) + [case.proposal.burn])
    }
  }
}
