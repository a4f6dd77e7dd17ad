// An operator whose go-ahead was lost on the way asks again with the same idempotency key.
import server/scenarios { Reply, kill, move_clock, start }
import ./samples { approach, pass }
import ./scenes { Crew, refused, with_threat_and_usual_passes }

with scenarios

fn ask(crew: Crew, case: Str) -> Reply {
  crew.otto.with_header("idempotency-key", "k").post("{case}/send", `{"contact":"c0"}`)
}

// The go-ahead is given as c0 starts, at minute 120.
fn with_go_ahead(scene: fn(Crew, Str)) {
  with_threat_and_usual_passes(crew => {
    case = crew.open_case()
    crew.authorize(case)
    move_clock(2h)
    expect ask(crew, case).status() == 200
    scene(crew, case)
  })
}

test "a go-ahead isn't repeated once its contact has ended" {
  with_go_ahead((crew, case) => {
    move_clock(11m)
    expect refused(ask(crew, case)) == "409 go_ahead_lapsed"
  })
}

test "a go-ahead isn't repeated once a warning puts debris in the burn's path" {
  with_go_ahead((crew, case) => {
    _ = crew.warn("b", approach(1500))
    expect refused(ask(crew, case)) == "409 go_ahead_lapsed"
  })
}

test "a go-ahead isn't repeated once another burn has taken its place" {
  with_go_ahead((crew, case) => {
    expect crew.report(case, fired: false).status() == 200
    other = crew.open_case()
    crew.authorize(other)
    expect crew.send(other, "c0").status() == 200
    expect refused(ask(crew, case)) == "409 go_ahead_lapsed"
  })
}

type Minutes = Int where 1 <= it <= 12

type Step =
  | wait(Minutes)
  | rebook(length: Minutes)
  | unbook
  | warn_of_threat(has_moved: Bool)
  | warn_of_other(is_in_path: Bool)
  | write_off
  | restart

type Steps = List<Step> where it.size <= 6

// It counts minutes from the start of c0. A command takes two.
type Model {
  minute: Int = 0,
  contact_ends: Int? = 10,
  is_as_signed: Bool = true,
  is_sent: Bool = true,
}

fn Model.may_send(self) -> Bool {
  @is_sent and @is_as_signed and @contact_ends is some(end) and @minute + 2 < end
}

fn take_step(crew: Crew, case: Str, edit model: Model, step: Step, revision: Size) {
  match step {
    :wait(minutes) => {
      move_clock(minutes * 1m)
      model.minute += minutes
    }
    :rebook(length) => {
      expect crew.book("c0", pass(2h, length * 1m)).status() is 200 | 201
      model.contact_ends = length
    }
    :unbook => {
      _ = crew.otto.delete("/satellites/kestrel/contacts/c0")
      model.contact_ends = none
    }
    :warn_of_threat(has_moved) => {
      expect crew.warn("a", approach(if has_moved { -300 } else { -200 }, revision)).status() == 200
      if has_moved { model.is_as_signed = false }
    }
    :warn_of_other(is_in_path) => {
      warning = approach(if is_in_path { 1500 } else { 9000 }, revision)
      expect crew.warn("b", warning).status() is 200 | 201
      if is_in_path { model.is_as_signed = false }
    }
    :write_off => {
      _ = crew.report(case, fired: false)
      model.is_sent = false
    }
    :restart => {
      kill()
      start([])
    }
  }
}

test "a go-ahead is repeated just while the command may still be sent" (steps: Steps) {
  set_time_limit(5m)
  with_go_ahead((crew, case) => {
    var model = Model {}
    for i, step in steps {
      take_step(crew, case, edit model, step, revision: i + 2)
      expect ask(crew, case).status() == if model.may_send() { 200 } else { 409 }
    }
  })
}
