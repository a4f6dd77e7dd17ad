import server/scenarios
import ../drift { Warning }
import ../samples { after, approach, kestrel, nudge }
import ../scenes { with_crew }

with scenarios

test "a check shows every approach of this satellite, soonest first" {
  with_crew(crew => {
    _ = crew.warn("a", approach(-200))
    _ = crew.warn("b", approach(1600))
    _ = crew.warn("c", Warning { ..approach(7000), closest_at: after(1h) })
    _ = crew.ada.put("/satellites/kestrel2", json.encode(kestrel()))
    expect crew.otto.put("/satellites/kestrel2/warnings/d", json.encode(approach(0))).status()
      == 201

    checked = crew.ana.post("/satellites/kestrel/checks", json.encode(Trial { burn: nudge() }))
    expect checked.text_at("verdict") == "creates_risk"
    expect checked.int_at("predictions.size") == 3
    expect checked.text_at("predictions.0.warning") == "c"
    expect checked.json_at("predictions.2")
      == `{"warning":"b","closest_at":"2027-03-02T08:53:20.000Z","before_m":1600,"after_m":100,"effect":"brought_inside"}`
  })
}
