import json
import tasks
import server/scenarios { kill, move_clock, start, wait }
import ./burn_case { Proposal }
import ./drift { Burn, Warning }
import ./samples { after, approach, nudge }
import ./scenes { Crew, notices, refused, sign, with_threat_and_usual_passes }

with scenarios

// Sends `nudge` through the first contact, and returns its case.
fn send_nudge(crew: Crew) -> Text {
  case = crew.open_case()
  crew.authorize(case)
  move_clock(2h)
  expect crew.send(case, "c0").text_at("status") == "sent"
  case
}

test "the go-ahead is given once, for an authorized burn, in a contact that has time for it" {
  with_threat_and_usual_passes(crew => {
    case = crew.open_case()
    wait(2h)
    expect refused(crew.send(case, "c0")) == "409 wrong_status"
    crew.authorize(case)
    expect refused(crew.dora.post("{case}/send", `{"contact":"c0"}`)) == "403 wrong_role"
    wait(8m + 30s)
    for contact in ["c0", "c1", "unknown"] {
      expect refused(crew.send(case, contact)) == "409 cannot_send"
    }

    wait(3h - 5m)
    expect crew.send(case, "c1").status() == 200
    expect refused(crew.send(case, "c1")) == "409 wrong_status"
  })
}

test "a burn that was sent stays pending until an operator says what became of it" {
  with_threat_and_usual_passes(crew => {
    case = send_nudge(crew)
    expect refused(crew.ana.post("{case}/withdraw", "")) == "409 wrong_status"
    expect refused(crew.dora.post("{case}/reject", `{"reason":"no"}`)) == "409 wrong_status"
    expect refused(crew.report(case, fired: true)) == "409 not_due"

    other = crew.open_case(Burn { ..nudge(20), at: after(12h) })
    crew.sign_up_to_director(other)
    wait(8h + 30m)
    expect refused(sign(crew.dora, other)) == "409 burn_pending"
    expect crew.report(case, fired: false).text_at("status") == "not_fired"
    expect sign(crew.dora, other).text_at("status") == "authorized"
  })
}

test "a warning that comes after the command has gone raises an alarm" {
  with_threat_and_usual_passes(crew => {
    case = send_nudge(crew)
    _ = crew.warn("b", approach(2300))
    expect crew.status(case) == "sent" and crew.ana.get(case).text_at("verdict") == "creates_risk"
    expect crew.history(case).ends_with("sent changed_after_sending")
    for person in [crew.otto, crew.dora] {
      expect person.get("/inbox").text_at("items.0.event.type") == "changed_after_sending"
    }
  })
}

test "a burn that has fired counts in later checks, until the orbit data shows it" {
  with_threat_and_usual_passes(crew => {
    later = Proposal { burn: Burn { ..nudge(20), at: after(12h) } }
    other = crew.open_case(later.burn)
    case = send_nudge(crew)
    move_clock(8h + 30m)
    expect crew.report(case, fired: true).text_at("status") == "fired"
    expect crew.status(other) == "canceled"

    _ = crew.warn("a", Warning { ..approach(-1700, revision: 2), tracked_at: after(10h + 20m) })
    _ = crew.warn("b", approach(1200))
    checked = crew.ana.post("/satellites/kestrel/checks", json.encode(later))
    expect checked.int_at("predictions.0.before_m") == 1700
    expect checked.int_at("predictions.1.before_m") == 300
  })
}

test "of a go-ahead and a rejection at the same time, only one goes through" {
  with_threat_and_usual_passes(crew => {
    case = crew.open_case()
    crew.authorize(case)
    move_clock(2h)
    (sent, rejected) = simulate(
      only: [],
      () => tasks.all(
        () => crew.send(case, "c0"),
        () => crew.pia.post("{case}/reject", `{"reason":"no"}`),
      ),
    )
    expect [sent.status(), rejected.status()].sorted() == [200, 409]
    expect crew.status(case) == if sent.status() == 200 { "sent" } else { "rejected" }
  })
}

test "operators are reminded once, at a sent burn's time, to report its outcome" {
  with_threat_and_usual_passes(crew => {
    case = send_nudge(crew)
    wait(after(10h - 1s) - Clock.now())
    expect notices(crew.otto, "outcome_due").is_empty()
    wait(3s)
    for person in [crew.otto, crew.ana, crew.dora] {
      expect notices(person, "outcome_due") == [`{"type":"outcome_due"}`]
    }

    kill()
    start([])
    wait(1h)
    expect crew.history(case).ends_with("sent outcome_due") and crew.status(case) == "sent"
  })
}

type Hours = Int where 1 <= it <= 8
type Step = wait(Hours) | stay_down(Hours) | warn | report
type Steps = List<Step> where it.size <= 6

test "there's one reminder just if the burn's time came with no report" (steps: Steps) {
  set_time_limit(5m)
  with_threat_and_usual_passes(crew => {
    case = send_nudge(crew)
    var hour = 2, is_reported = false, reminders = 0
    for i, step in steps {
      match step {
        :wait(hours) => {
          move_clock(hours * 1h)
          hour += hours
        }
        :stay_down(hours) => {
          kill()
          move_clock(hours * 1h)
          start([])
          hour += hours
        }
        :warn => expect crew.warn("a", approach(-201 - i, revision: i + 2)).status() == 200
        :report => if not is_reported {
          expect crew.report(case, fired: hour >= 10).status() == 200
          is_reported = true
        }
      }

      wait(5s)
      if hour >= 10 and not is_reported { reminders = 1 }
      expect notices(crew.otto, "outcome_due").size == reminders
      expect (crew.status(case) == "sent") == not is_reported
    }
  })
}
