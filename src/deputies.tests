// A deputy who was called in stays so for the whole round.
import server/scenarios
import ./drift { Warning }
import ./samples { kestrel, passing }
import ./scenes { Crew, notices, refused, sign, with_crew }

with scenarios

// README.md's case, with navigation's deadline long past.
fn with_ned_called_in(scene: fn(Crew, Str)) {
  with_crew(crew => {
    crew.set_up(kestrel([100_000, 1, 1]))
    crew.add_readme_threat()
    scene(crew, crew.open_case())
  })
}

// Returns the case's status, round and deputies.
fn summary(crew: Crew, case: Str) -> Text {
  shown = crew.ana.get(case)
  "{shown.text_at("status")} {shown.int_at("round")} {shown.json_at("deputies_called")}"
}

test "a deputy who was called in can reject a case that's blocked or canceled" {
  status = each("blocked", "canceled")
  with_ned_called_in((crew, case) => {
    _ = if status == "blocked" {
      crew.warn("w2", passing([0, 1512, 0]))
    } else {
      crew.warn("w1", passing([40, -5000, 0], revision: 2))
    }

    expect summary(crew, case) == "{status} 1 [\"navigation\"]"
    expect refused(sign(crew.ned, case)) == "409 wrong_status"
    expect refused(crew.paul.post("{case}/reject", `{"reason":"no"}`)) == "403 not_called_in"
    expect crew.ned.post("{case}/reject", `{"reason":"no"}`).text_at("status") == "rejected"
  })
}

test "a deputy hears of a canceled case until a new round, which starts without them" {
  with_ned_called_in((crew, case) => {
    _ = crew.warn("w1", passing([40, -5000, 0], revision: 2))
    expect summary(crew, case) == `canceled 1 ["navigation"]`

    _ = crew.warn("w2", passing([0, 1512, 0]))
    _ = crew.warn("w1", passing([40, -200, 0], revision: 3))
    expect crew.status(case) == "blocked" and notices(crew.ned, "blocked").size == 1

    crew.set_up(kestrel())
    _ = crew.warn("w2", Warning { ..passing([0, 1512, 0], revision: 2), withdrawn: true })
    expect summary(crew, case) == "in_review 2 []"
    expect refused(sign(crew.ned, case, round: 2)) == "403 not_called_in"
  })
}

test "a new round calls a deputy in again if their desk is still late" {
  with_ned_called_in((crew, case) => {
    _ = crew.warn("w2", passing([0, 1512, 0]))
    _ = crew.warn("w2", passing([0, 9000, 0], revision: 2))
    expect summary(crew, case) == `in_review 2 ["navigation"]`
    expect notices(crew.ned, "deputy_called").size == 2
  })
}
