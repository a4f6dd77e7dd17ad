// An operator whose go-ahead was lost on the way asks again with the same idempotency key.
import server/scenarios { Reply, move_clock }
import ./samples { approach }
import ./scenes { Crew, refused, with_threat }

with scenarios

fn ask(crew: Crew, case: Str) -> Reply {
  crew.otto.with_header("idempotency-key", "k").post("{case}/send", `{"contact":"c0"}`)
}

// The go-ahead is given as c0 starts, at minute 120.
fn with_go_ahead(scene: fn(Crew, Str)) {
  with_threat(crew => {
    case = crew.open_case()
    crew.authorize(case)
    move_clock(2h)
    expect ask(crew, case).status() == 200
    scene(crew, case)
  })
}

test "a go-ahead isn't repeated once its contact has ended" {
  with_go_ahead((crew, case) => {
    move_clock(11m)
    expect refused(ask(crew, case)) == "409 go_ahead_lapsed"
  })
}

test "a go-ahead isn't repeated once a warning puts debris in the burn's path" {
  with_go_ahead((crew, case) => {
    _ = crew.warn("b", approach(1500))
    expect refused(ask(crew, case)) == "409 go_ahead_lapsed"
  })
}

test "a go-ahead isn't repeated once another burn has taken its place" {
  with_go_ahead((crew, case) => {
    expect crew.report(case, fired: false).status() == 200
    other = crew.open_case()
    crew.authorize(other)
    expect crew.send(other, "c0").status() == 200
    expect refused(ask(crew, case)) == "409 go_ahead_lapsed"
  })
}
