// A case escalates as its contacts run out.
import server/scenarios { wait }
import ./samples { pass, passing }
import ./scenes { with_crew, with_threat_and_usual_passes }

with scenarios

test "a case that's left alone escalates, calls in each deputy and expires" {
  with_threat_and_usual_passes(crew => {
    case = crew.open_case()
    wait(2h + 9m)
    expect crew.ana.get(case).text_at("plan.urgency") == "urgent"
    wait(3h)
    expect crew.ana.get(case).text_at("plan.urgency") == "last_contact"
    wait(1h)
    expect crew.ana.get(case).json_at("deputies_called") == `["navigation"]`
    wait(2h)
    expect crew.history(case)
      == "proposed escalated escalated deputy_called deputy_called deputy_called expired"
  })
}

test "a case that's opened late starts out escalated" {
  with_threat_and_usual_passes(crew => {
    wait(6h + 30m)
    expect crew.history(crew.open_case()) == "proposed escalated deputy_called"
  })
}

test "contacts that overlap aren't separate chances" {
  (apart, left, urgency) = each((0m, 1, "last_contact"), (5m, 2, "urgent"))
  with_crew(crew => {
    for i in 0..3 { _ = crew.book("c{i + 1}", pass(8h + apart * i)) }
    _ = crew.warn("w1", passing([40, -200, 0]))
    case = crew.open_case()

    shown = crew.ana.get(case)
    expect shown.int_at("plan.contacts_left") == left and shown.text_at("plan.urgency") == urgency
    expect crew.history(case) == "proposed escalated"
    if apart > 0m { expect shown.text_at("plan.contact.id") == "c3" }
  })
}
