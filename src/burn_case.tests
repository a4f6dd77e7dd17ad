// Takes a case through generated news, signatures and waits, and judges it by plain arithmetic.
import ./drift { Warning }
import ./samples { after, approach, facing, kestrel, nudge, pass }

type Slot = Int where 0 <= it <= 3
type Person = Int where 0 <= it <= 5
type Minutes = Int where 0 <= it <= 720
type Hundreds = Int where -30 <= it <= 30

type Step =
  | warn(Slot, miss: Hundreds)
  | warn_early(Slot, at: Minutes)
  | book(Slot, start: Minutes, length: Slot)
  | sign_all
  | sign_one(Person)
  | wait(Minutes)

fn apply(edit case: Case, edit situation: Situation, step: Step) {
  match step {
    :warn(slot, miss) => situation.warnings[slot].warning = approach(miss * 100)
    :warn_early(slot, at) => situation.warnings[slot].warning = Warning {
      ..approach(0),
      closest_at: after(min(at, 599) * 1m),
    }
    :book(slot, start, length) => situation.contacts.edit_value(contacts => {
      contacts[slot].contact = pass(start * 1m, (length + 1) * 1m)
    })
    :sign_all => for name in ["nina", "pia", "dora"] { try_signing(edit case, situation, name) }
    :sign_one(person) => try_signing(edit case, situation, kestrel().approvers()[person])
    :wait(minutes) => situation.now += minutes * 1m
  }

  _ = case.update(situation)
}

fn try_signing(edit case: Case, situation: Situation, name: Str) {
  _ = case.approve(situation, name, Approval { round: case.round }) catch _ {}
}

fn at_time(case: Case, situation: Situation, now: Moment) -> Case {
  var later = copy case
  _ = later.update(Situation { ..situation, now })
  later
}

// The burn is at 10h, and moves each later approach by -1,500 m.
fn should_be_signable(situation: Situation) -> Bool {
  has_threat(situation)
    and ahead(situation)
      .all(each => each.closest_at > after(10h) and (each.miss_m[1] - 1500).abs() >= 1000)
}

fn has_threat(situation: Situation) -> Bool {
  ahead(situation).any(each => each.miss_m[1].abs() < 1000)
}

fn ahead(situation: Situation) -> List<Warning> {
  situation.warnings.map(known => known.warning).filter(each => each.closest_at >= situation.now)
}

fn has_contact(situation: Situation) -> Bool {
  situation.contacts.any(known => {
    done = max(known.contact.starts_at, situation.now) + 2m
    done <= known.contact.ends_at and done <= after(9h + 50m)
  })
}

test "a case can be signed just while it's safe and in time, and wakes just when it has to" (
  steps: List<Step>,
) {
  var situation = facing([approach(-200), approach(-3000), approach(-3000), approach(-3000)])
  var case = open(situation, "kestrel", "ana", Proposal { burn: nudge() }).0
  for step in steps {
    apply(edit case, edit situation, step)
    if not has_contact(situation) {
      expect case.status is :expired | :canceled and case.wakes_at() is none
      return
    }

    expect (case.status is :in_review | :authorized) == should_be_signable(situation)
    expect (case.status is :canceled) == not has_threat(situation)
    if step is :sign_all and should_be_signable(situation) { expect case.status is :authorized }
    desks = Set.of(case.signatures.map(each => each.desk))
    expect (case.status is :authorized) == (desks.size == 3)

    wakes_at = case.wakes_at() else panic("an open case has a time to wake")
    expect wakes_at > situation.now
    expect at_time(case, situation, wakes_at - 1ms) == case
    expect at_time(case, situation, wakes_at).wakes_at() != wakes_at
  }
}

// Time alone can reopen a case, and a signature can arrive before the job that saves that.
test "nobody signs for a round that has yet to be shown" {
  clear = facing([approach(-200)])
  blocked = facing([approach(-200), Warning { ..approach(500), closest_at: after(1h) }])
  var case = open(clear, "kestrel", "ana", Proposal { burn: nudge() }).0
  _ = case.update(blocked)
  expect case.status is :blocked and case.round == 1

  gone_by = Situation { ..blocked, now: after(1h + 1us) }
  expect case.approve(gone_by, "nina", Approval { round: 2 }) fails :old_round
}
