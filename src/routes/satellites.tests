import server/scenarios
import ../samples { kestrel }
import ../scenes { refused, with_crew }

with scenarios

test "only an admin sets up a satellite, and everyone can read it" {
  with_crew(crew => {
    wider = json.encode(Satellite { ..kestrel(), limit_m: 2000 })
    expect refused(crew.dora.put("/satellites/kestrel", wider)) == "403 wrong_role"
    expect crew.ada.put("/satellites/kestrel", wider).status() == 200
    expect crew.ana.get("/satellites/kestrel").int_at("limit_m") == 2000
    expect crew.ana.get("/satellites").text_at("items.0.name") == "kestrel"
    expect crew.ana.get("/satellites/osprey").status() == 404
  })
}

test "the desks need six different approvers" {
  with_crew(crew => {
    settings = json.encode(kestrel())
    expect refused(crew.ada.put("/satellites/osprey", settings.replace("paul", "dora")))
      == "400 shared_seat"

    expect crew.ada.post("/people/paul/disable", "").status() == 204
    for name in ["ana", "nobody", "paul"] {
      expect refused(crew.ada.put("/satellites/osprey", settings.replace("paul", name)))
        == "400 not_an_approver"
    }
  })
}

test "lead_s is optional, up to a week, and changes no case" {
  scenes.with_readme_case((crew, case) => {
    (shown, history) = (crew.ana.get(case).body, crew.history(case))
    crew.set_up(Satellite { ..kestrel(), lead_s: 604_800 })
    expect crew.ana.get("/satellites/kestrel").int_at("lead_s") == 604_800
    expect crew.ana.get(case).body == shown and crew.history(case) == history

    for (given, status) in [(`"lead_s":604801,`, 400), (`"lead_s":-1,`, 400), ("", 200)] {
      settings = json.encode(kestrel()).replace(`"lead_s":3600,`, given)
      expect crew.ada.put("/satellites/kestrel", settings).status() == status
    }

    expect crew.ana.get("/satellites/kestrel").int_at("lead_s") == 3600
  })
}
