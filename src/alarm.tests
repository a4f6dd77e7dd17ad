// A burn that was sent is watched until its outcome is reported.
import server/scenarios { kill, move_clock, start, wait }
import ./drift { Burn, Meters, Warning }
import ./samples { after, kestrel, nudge, passing, quick_kestrel }
import ./satellite { Satellite }
import ./scenes { Crew, fields_in, notices, with_crew, with_old_release, with_readme_case }
import ./state { State }

with scenarios

fn burn() -> Burn { Burn { ..nudge(), at: after(1m) } }

// The burn moves it by -2,592 m along the track.
fn day_after(miss_m: [Meters; 3], revision: Size = 1) -> Warning {
  Warning { ..passing(miss_m, revision), closest_at: burn().at + 24h }
}

// Sends the burn, waits until its outcome is due, and returns its case.
fn send_and_wait(crew: Crew) -> Text {
  crew.set_up(quick_kestrel())
  crew.add_readme_threat(day_after([40, -200, 0]))

  case = crew.open_case(burn())
  crew.authorize(case)
  expect crew.send(case, "c1").status() == 200
  wait(1m + 2s)
  expect crew.history(case).ends_with("sent outcome_due")
  case
}

fn concerns(crew: Crew, case: Str) -> Text {
  fields_in(crew.ana.get(case), "warning before_m after_m", list: "concerns")
}

test "a collision that a sent burn causes raises an alarm after the burn's time too" {
  with_crew(crew => {
    case = send_and_wait(crew)
    expect crew.warn("w2", day_after([0, 2600, 0])).status() == 201
    expect crew.status(case) == "sent" and crew.ana.get(case).text_at("verdict") == "creates_risk"
    expect concerns(crew, case) == "w1 203 2792, w2 2600 8" and crew.threats() == "w1 sent"
    for person in [crew.otto, crew.nina] {
      expect notices(person, "changed_after_sending").size == 1
    }

    expect crew.warn("w3", day_after([0, 9000, 0])).status() == 201
    kill()
    start([])
    wait(5s)
    expect crew.history(case).ends_with("sent outcome_due changed_after_sending")

    expect crew.report(case, fired: true).status() == 200
    expect notices(crew.otto, "threats")[0].contains(`"warning":"w2"`)
    expect crew.threats("warning distance_m") == "w2 8"
    expect crew.warn("w2", day_after([0, 2500, 0], revision: 2)).status() == 200
    expect crew.history(case).ends_with("changed_after_sending fired")
  })
}

test "a warning that was tracked after a sent burn's time shows the burn already" {
  with_crew(crew => {
    case = send_and_wait(crew)
    warning = Warning { ..day_after([0, 2600, 0]), tracked_at: burn().at + 1s }
    expect crew.warn("w2", warning).status() == 201
    expect crew.ana.get(case).text_at("verdict") == "clear"
    expect concerns(crew, case) == "w1 203 2792"
    expect crew.history(case).ends_with("sent outcome_due")
  })
}

test "later orbit data that shows the threat to be gone raises an alarm, until the burn's report" {
  with_crew(crew => {
    wait(burn().at - 3s - Clock.now())
    case = send_and_wait(crew)
    moved = Warning { ..day_after([40, -2792, 0], revision: 2), tracked_at: burn().at + 1s }
    expect crew.warn("w1", moved).status() == 200

    expect crew.status(case) == "sent" and crew.ana.get(case).text_at("verdict") == "no_threat"
    expect concerns(crew, case) == "" and crew.threats() == ""
    expect crew.history(case).ends_with("sent outcome_due changed_after_sending")
    expect crew.report(case, fired: true).status() == 200 and crew.threats() == ""
  })
}

// Saves a warning as a release that stopped watching at the burn's time would have.
fn warn_unwatched(edit state: State) {
  state.warnings.put(("kestrel", "w2"), day_after([0, 2600, 0]))
}

test "an alarm that an earlier release didn't raise comes at the first start" {
  with_old_release([warn_unwatched], crew => {
    case = send_and_wait(crew)
    for setting in ["IS_OLD=yes", "IS_OLD=no"] {
      start([setting])
      expect concerns(crew, case) == "w1 203 2792, w2 2600 8"
      expect notices(crew.otto, "changed_after_sending").size == 1
    }
  })
}

type Slot = Int where 0 <= it <= 2
type Hundreds = Int where -12 <= it <= 30
type Hours = Int where 1 <= it <= 20
type Limit = Int where 1 <= it <= 24

type Step =
  | warn(Slot, miss: Hundreds, ahead: Hours, is_fresh: Bool)
  | withdraw(Slot)
  | set_limit(Limit)
  | wait(Hours)
  | outage(Hours)

type Steps = List<Step> where it.size <= 8

data Approach { miss_m: Int, tracked_hour: Int, closest_hour: Int }

// It counts in hours, along the track, and each step is just after the hour. `nudge` has been sent,
// and from hour 10 on it moves an approach by -108 m an hour.
type Model {
  hour: Int = 0,
  limit_m: Int = 1000,
  approaches: [Approach?; 3] = [
    Approach { miss_m: -200, tracked_hour: 0, closest_hour: 24 },
    none,
    none,
  ],
}

// Each pair is without the burn, and with it.
data Stake { slot: Int, hour: Int, distances: (Int, Int), is_inside: (Bool, Bool) }

// Returns each approach ahead that's inside the limit either way.
fn Model.at_stake(self) -> List<Stake> {
  [0, 1, 2].filter_map(slot => {
    Approach { miss_m, tracked_hour, closest_hour } = try @approaches[slot]
    shift = if tracked_hour <= 10 { 108 * max(closest_hour - 10, 0) } else { 0 }
    (without, burned) = (miss_m.abs(), (miss_m - shift).abs())
    if closest_hour <= @hour or min(without, burned) >= @limit_m { return none }
    is_inside = (without < @limit_m, burned < @limit_m)
    Stake { slot, hour: closest_hour, distances: (without, burned), is_inside }
  })
}

fn take_step(crew: Crew, edit model: Model, step: Step, revision: Size) {
  match step {
    :warn(slot, miss, ahead, is_fresh) => {
      (tracked_hour, closest_hour) = (if is_fresh { model.hour } else { 0 }, model.hour + ahead)
      warning = Warning {
        ..passing([0, miss * 100, 0], revision),
        tracked_at: after(tracked_hour * 1h),
        closest_at: after(closest_hour * 1h),
      }

      expect crew.warn("w{slot + 1}", warning).status() is 200 | 201
      model.approaches[slot] = Approach { miss_m: miss * 100, tracked_hour, closest_hour }
    }
    :withdraw(slot) => {
      warning = Warning { ..passing([0, 0, 0], revision), withdrawn: true }
      expect crew.warn("w{slot + 1}", warning).status() is 200 | 201
      model.approaches[slot] = none
    }
    :set_limit(limit) => {
      crew.set_up(Satellite { ..kestrel(), limit_m: limit * 100 })
      model.limit_m = limit * 100
    }
    :wait(hours) => {
      move_clock(hours * 1h)
      model.hour += hours
    }
    :outage(hours) => {
      kill()
      move_clock(hours * 1h)
      start([])
      model.hour += hours
    }
  }
}

fn follow(steps: [Step]) {
  with_readme_case((crew, case) => {
    expect crew.warn("w1", passing([0, -200, 0], revision: 2)).status() == 200
    crew.authorize(case, round: 2)
    expect crew.send(case, "c1").status() == 200
    wait(20s)

    var model = Model {}, alarms = 0
    for i, step in steps {
      earlier = copy model
      take_step(crew, edit model, step, revision: i + 3)
      if model.at_stake() != Model { ..earlier, hour: model.hour }.at_stake() {
        alarms += 1
        listed =
          model.at_stake().map(each => "w{each.slot + 1} {each.distances.0} {each.distances.1}")
        expect concerns(crew, case) == listed.join(", ")
      }

      for person in [crew.otto, crew.ana, crew.nina, crew.pia, crew.dora] {
        expect notices(person, "changed_after_sending").size == alarms
      }
    }
  })
}

test "before its time or after, a sent burn raises an alarm just when what's at stake changes" (
  steps: Steps,
) {
  set_time_limit(5m)
  first = Step.wait(each(1, 11))
  follow([first] + steps)
}

test "every kind of news after a sent burn's time, with approaches that go by" {
  follow([
    :outage(11),
    :warn(1, 20, 9, true),
    :warn(1, 20, 9, false),
    :warn(2, 5, 1, true),
    :wait(1),
    :set_limit(10),
    :set_limit(9),
    :withdraw(0),
    :outage(20),
    :warn(0, 30, 2, false),
  ])
}

test "a limit that changes only whether a sent burn solves its threat raises an alarm" {
  follow([:wait(11), :warn(0, 0, 1, false), :set_limit(1)])
}
