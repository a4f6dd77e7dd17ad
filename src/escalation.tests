import server/scenarios { kill, move_clock, start, wait }
import ./samples { approach, pass, passing }
import ./scenes { refused, sign, with_crew, with_threat_and_usual_passes }

with scenarios

test "a case that's left alone escalates, calls in each deputy and expires" {
  with_threat_and_usual_passes(crew => {
    case = crew.open_case()
    wait(2h + 9m)
    expect crew.ana.get(case).text_at("plan.urgency") == "urgent"
    wait(3h)
    expect crew.ana.get(case).text_at("plan.urgency") == "last_contact"
    wait(1h)
    expect crew.ana.get(case).json_at("deputies_called") == `["navigation"]`
    wait(2h)
    expect crew.history(case)
      == "proposed escalated escalated deputy_called deputy_called deputy_called expired"
  })
}

test "a deputy can sign only once their own desk has missed its deadline" {
  with_threat_and_usual_passes(crew => {
    case = crew.open_case()
    wait(6h + 7m)
    expect refused(sign(crew.ned, case)) == "403 not_called_in"
    wait(2m)
    expect sign(crew.ned, case).text_at("signatures.0.by") == "ned"
    expect refused(sign(crew.nina, case)) == "409 already_signed"
    expect refused(sign(crew.paul, case)) == "403 not_called_in"
    expect refused(crew.paul.post("{case}/reject", `{"reason":"no"}`)) == "403 not_called_in"

    // Payload signs in time, so its deputy is never called. The director is late, but still may.
    expect sign(crew.pia, case).status() == 200
    wait(1h + 45m)
    expect crew.ana.get(case).json_at("deputies_called") == `["navigation","director"]`
    expect sign(crew.dora, case).text_at("status") == "authorized"
  })
}

test "losing the last contact moves the deadlines up, and calls in whoever is now late" {
  with_threat_and_usual_passes(crew => {
    case = crew.open_case()
    wait(4h + 10m)
    expect crew.otto.delete("/satellites/kestrel/contacts/c2").status() == 204
    expect crew.history(case)
      == "proposed escalated replanned escalated deputy_called deputy_called"

    // A later contact doesn't send them away again, but a new round does.
    _ = crew.book("c2", pass(8h))
    expect sign(crew.ned, case).status() == 200
    _ = crew.warn("a", approach(-100, revision: 2))
    expect refused(sign(crew.ned, case, round: 2)) == "403 not_called_in"
  })
}

test "a case that's opened late starts out escalated" {
  with_threat_and_usual_passes(crew => {
    wait(6h + 30m)
    expect crew.history(crew.open_case()) == "proposed escalated deputy_called"
  })
}

test "a deadline that passes while the server is down is acted on when it starts" {
  with_threat_and_usual_passes(crew => {
    case = crew.open_case()
    kill()
    move_clock(7h + 10m)
    start([])
    wait(5s)
    expect crew.history(case) == "proposed escalated deputy_called deputy_called"
  })
}

test "contacts that overlap aren't separate chances" {
  (apart, left, urgency) = each((0m, 1, "last_contact"), (5m, 2, "urgent"))
  with_crew(crew => {
    for i in 0..3 { _ = crew.book("c{i + 1}", pass(8h + apart * i)) }
    _ = crew.warn("w1", passing([40, -200, 0]))
    case = crew.open_case()

    shown = crew.ana.get(case)
    expect shown.int_at("plan.contacts_left") == left and shown.text_at("plan.urgency") == urgency
    expect crew.history(case) == "proposed escalated"
    if apart > 0m { expect shown.text_at("plan.contact.id") == "c3" }
  })
}
