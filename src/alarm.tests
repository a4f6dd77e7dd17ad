// A burn that was sent is watched until its outcome is reported.
import server/rules
import server/saved_state
import server/scenarios { kill, move_clock, start, wait }
import ./drift { Burn, Meters, Warning }
import ./main
import ./samples { after, kestrel, nudge, pass, passing }
import ./satellite { Satellite }
import ./scenes { Crew, fields_in, notices, with_crew }
import ./state { database }

with scenarios

fn burn() -> Burn { Burn { ..nudge(), at: after(1m) } }

// The burn moves it by -2,592 m along the track.
fn day_after(miss_m: [Meters; 3], revision: Size = 1) -> Warning {
  Warning { ..passing(miss_m, revision), closest_at: burn().at + 24h }
}

// Sends the burn, waits until its outcome is due, and returns its case.
fn send_and_wait(crew: Crew) -> Text {
  var settings = Satellite { ..kestrel(), send_s: 1, arm_s: 0 }
  settings.navigation.reserve_s = 1
  settings.payload.reserve_s = 1
  settings.director.reserve_s = 1
  crew.set_up(settings)
  for i, from in [0h, 8h] { expect crew.book("c{i + 1}", pass(from)).status() == 201 }
  expect crew.warn("w1", day_after([40, -200, 0])).status() == 201

  case = crew.open_case(burn())
  crew.authorize(case)
  expect crew.send(case, "c1").status() == 200
  wait(1m + 2s)
  expect crew.history(case).ends_with("sent outcome_due")
  case
}

fn concerns(crew: Crew, case: Str) -> Text {
  fields_in(crew.ana.get(case), "warning before_m after_m", list: "concerns")
}

test "a collision that a sent burn causes raises an alarm after the burn's time too" {
  with_crew(crew => {
    case = send_and_wait(crew)
    expect crew.warn("w2", day_after([0, 2600, 0])).status() == 201
    expect crew.status(case) == "sent" and crew.ana.get(case).text_at("verdict") == "creates_risk"
    expect concerns(crew, case) == "w1 203 2792, w2 2600 8" and crew.threats() == "w1 sent"
    for person in [crew.otto, crew.nina] {
      expect notices(person, "changed_after_sending").size == 1
    }

    expect crew.warn("w3", day_after([0, 9000, 0])).status() == 201
    kill()
    start([])
    wait(5s)
    expect crew.history(case).ends_with("sent outcome_due changed_after_sending")

    expect crew.report(case, fired: true).status() == 200
    expect notices(crew.otto, "threats")[0].contains(`"warning":"w2"`)
    expect crew.threats("warning distance_m") == "w2 8"
    expect crew.warn("w2", day_after([0, 2500, 0], revision: 2)).status() == 200
    expect crew.history(case).ends_with("changed_after_sending fired")
  })
}

test "a warning that was tracked after a sent burn's time shows the burn already" {
  with_crew(crew => {
    case = send_and_wait(crew)
    warning = Warning { ..day_after([0, 2600, 0]), tracked_at: burn().at + 1s }
    expect crew.warn("w2", warning).status() == 201
    expect crew.ana.get(case).text_at("verdict") == "clear"
    expect concerns(crew, case) == "w1 203 2792"
    expect crew.history(case).ends_with("sent outcome_due")
  })
}

// Saves a warning as a release that stopped watching at the burn's time would have.
fn warn_unwatched() {
  with saved_state.Store = database.open() {
    database.change(
      rules.no_caller(),
      (state, _) => state.warnings.put(("kestrel", "w2"), day_after([0, 2600, 0])),
    )
  }
}

fn main_after_old_release() -> u8 {
  if Env.get("IS_OLD") == "yes" {
    warn_unwatched() catch _ { return 1 }
  }

  main.main()
}

test "an alarm that an earlier release didn't raise comes at the first start" {
  settings = ["ADMIN_NAME=ada", "ADMIN_PASSWORD=password of ada"]
  scenarios.run(main_after_old_release, settings: settings, () => {
    crew = scenes.set_up_crew()
    case = send_and_wait(crew)
    for setting in ["IS_OLD=yes", "IS_OLD=no"] {
      start([setting])
      expect concerns(crew, case) == "w1 203 2792, w2 2600 8"
      expect notices(crew.otto, "changed_after_sending").size == 1
    }
  })
}
