// The rules about how a case may change. Each is proved for every route and job.
part of state

fn check_cases(before: State, after: State, edit tx: Tx) {
  check_one_pending(before, after, edit tx)
  check_sent_stays(before, after, edit tx)
  check_ends_once(before, after, edit tx)
  check_signed_in_person(before, after, edit tx)
}

fn check_one_pending(before: State, after: State, edit tx: Tx) {
  one_pending = after.cases.all_changes(before.cases, (_, earlier, later) => {
    case = later else return true
    was_pending =
      earlier is some(was) and was.status.is_pending() and was.satellite == case.satellite
    was_pending
      or not case.status.is_pending()
      or after.cases.count_by(it => it.pending, case.satellite) <= 1
  })

  kept_one_pending = tx.keeps_rule("a satellite has at most one burn pending", one_pending)
  proved require kept_one_pending
}

fn check_sent_stays(before: State, after: State, edit tx: Tx) {
  is_operator = after.people.get(tx.user_id)?.role == :operator
  sent_stays = after.cases.all_changes(before.cases, (_, earlier, later) => {
    earlier?.status != :sent
      or later?.status == :sent
      or (is_operator and later?.status is some(:fired | :not_fired))
  })

  kept_sent_stays = tx.keeps_rule("only an operator's report ends a burn that was sent", sent_stays)
  proved require kept_sent_stays
}

// Later misses are worked out from the burns that have fired, so none may be lost or made up.
fn check_ends_once(before: State, after: State, edit tx: Tx) {
  ends_once = after.cases.all_changes(before.cases, (_, earlier, later) => {
    earlier?.status == later?.status
      or (not (earlier is some(was) and was.status.is_over())
        and (earlier?.status == :sent or later?.status is not some(:fired | :not_fired)))
  })

  kept_ends_once =
    tx.keeps_rule("an ending is final, and only a sent burn has an outcome", ends_once)
  proved require kept_ends_once
}

fn check_signed_in_person(before: State, after: State, edit tx: Tx) {
  signed_in_person = after.cases.all_changes(before.cases, (_, earlier, later) => {
    case = later else return true
    case.signatures.is_empty()
      or (earlier is some(was) and before.keeps_or_signs(was, case, tx.user_id))
  })

  kept_signed_in_person = tx.keeps_rule("only its signer adds a signature", signed_in_person)
  proved require kept_signed_in_person
}

// Whether the case has the signatures that it had, for the same burn and round, and at most one
// more, which is this user's own for a desk that they may act for.
fn State.keeps_or_signs(self, was: Case, case: Case, user_id: Str) -> Bool {
  if case.satellite != was.satellite or case.proposal != was.proposal or case.round != was.round {
    return false
  }

  if case.signatures == was.signatures { return true }
  added = case.signatures.last() else return false
  signer = @people.get(user_id) else return false
  seat = (@satellites.get(case.satellite) else return false).seat(added.desk)
  case.signatures[..case.signatures.size - 1] == was.signatures
    and added.by == signer.name
    and signer.role is :approver
    and (added.by == seat.primary
      or (added.by == seat.deputy and case.deputies_called.has(added.desk)))
}
