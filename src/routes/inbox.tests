import server/scenarios { wait }
import ../samples { approach, passing }
import ../scenes { events_in, fields_in, hire, with_crew, with_threat_and_usual_passes }

with scenarios

test "the desks hear of a case at once, and a deputy when they're called in" {
  with_threat_and_usual_passes(crew => {
    case = crew.open_case()
    expect events_in(crew.ned.get("/inbox")) == ""
    wait(6h + 9m)
    heard = "deputy_called escalated escalated proposed"
    for person in [crew.nina, crew.pia, crew.dora] {
      expect events_in(person.get("/inbox")) == heard
    }

    expect events_in(crew.ana.get("/inbox")) == "{heard} threats"

    called = crew.ned.get("/inbox")
    expect events_in(called) == "deputy_called"
      and "/cases/{called.text_at("items.0.case")}" == case
    expect called.json_at("items.0.by") == "null"
    expect events_in(crew.paul.get("/inbox")) == ""
      and events_in(crew.otto.get("/inbox")) == "threats"
  })
}

test "operators hear when a burn is authorized, and when that's undone" {
  with_threat_and_usual_passes(crew => {
    crew.authorize(crew.open_case())
    _ = crew.warn("b", approach(2300))
    expect events_in(crew.otto.get("/inbox")) == "uncovered blocked authorized approved threats"
  })
}

test "someone who is hired later hears only of later threats" {
  with_crew(crew => {
    crew.add_readme_threat()
    olga = hire(crew.ada, "olga", "operator")
    expect events_in(olga.get("/inbox")) == ""

    expect crew.warn("w2", passing([0, 900, 0])).status() == 201
    expect fields_in(
      olga.get("/inbox"),
      "event.type event.count event.closest.size event.closest.0.warning",
    ) == "uncovered 1 1 w2, threats 1 1 w2"
  })
}
