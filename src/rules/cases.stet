// How a case may change. `State.rules` has each of these proved for every route and job.
part of state

fn State.keeps_one_pending(self, before: State) -> Bool {
  @cases.all_changes(before.cases, (_, earlier, later) => {
    case = later else return true
    was_pending =
      earlier is some(was) and was.status.is_pending() and was.satellite == case.satellite
    was_pending
      or not case.status.is_pending()
      or @cases.count_by(it => it.pending, case.satellite) <= 1
  })
}

fn State.keeps_sent_until_reported(self, before: State, user_id: Str) -> Bool {
  is_operator = @people.get(user_id)?.role == :operator
  @cases.all_changes(before.cases, (_, earlier, later) => {
    earlier?.status != :sent
      or later?.status == :sent
      or (is_operator and later?.status is some(:fired | :not_fired))
  })
}

// Later misses are worked out from the burns that have fired, so none may be lost or made up.
fn State.keeps_endings(self, before: State) -> Bool {
  @cases.all_changes(before.cases, (_, earlier, later) => {
    earlier?.status == later?.status
      or (not (earlier is some(was) and was.status.is_over())
        and (earlier?.status == :sent or later?.status is not some(:fired | :not_fired)))
  })
}

fn State.is_signed_in_person(self, before: State, user_id: Str) -> Bool {
  @cases.all_changes(before.cases, (_, earlier, later) => {
    case = later else return true
    case.signatures.is_empty()
      or (earlier is some(was) and before.keeps_or_signs(was, case, user_id))
  })
}

// Whether the case has the signatures that it had, for the same burn and round, and at most one
// more, which is this user's own for a desk that they may act for.
fn State.keeps_or_signs(self, was: Case, case: Case, user_id: Str) -> Bool {
  if case.satellite != was.satellite or case.proposal != was.proposal or case.round != was.round {
    return false
  }

  if case.signatures == was.signatures { return true }
  added = case.signatures.last() else return false
  signer = @people.get(user_id) else return false
  seat = (@satellites.get(case.satellite) else return false).seat(added.desk)
  case.signatures[..case.signatures.size - 1] == was.signatures
    and added.by == signer.name
    and signer.role is :approver
    and (added.by == seat.primary
      or (added.by == seat.deputy and case.deputies_called.has(added.desk)))
}
