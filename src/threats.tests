// Operators and analysts hear of each new threat, whether or not a case is watching it.
import json
import tasks
import server/scenarios { kill, move_clock, start, wait }
import ./drift { Burn, Warning }
import ./samples { after, approach, kestrel, nudge, pass, passing, quick_kestrel }
import ./satellite { Satellite }
import ./scenes { Crew, events_in, notices, with_crew, with_threat_and_usual_passes }

with scenarios

// Kestrel's notice of `count` new threats, which lists these distances, ids and times.
fn notice(count: Int, closest: [(Int, Text, Moment)]) -> Text {
  listed = closest.map(((distance_m, id, closest_at)) => {
    "\{\"warning\":\"{id}\",\"closest_at\":{json.encode(closest_at)},\"distance_m\":{distance_m}}"
  })

  "\{\"type\":\"threats\",\"satellite\":\"kestrel\",\"count\":{count},\"closest\":[{listed.join(",")}]}"
}

test "a threat is announced with no case, and again only if it goes and returns" {
  with_crew(crew => {
    first = notice(1, [(203, "w1", after(24h))])
    expect crew.warn("w1", passing([40, -200, 0])).status() == 201
    for person in [crew.otto, crew.ana] {
      expect notices(person, "threats") == [first]
      expect person.get("/inbox").json_at("items.0.case") == "null"
    }

    for warning in [passing([40, -200, 0]), passing([40, -201, 0], 2), passing([0, 1000, 0], 3)] {
      expect crew.warn("w1", warning).status() == 200
      expect events_in(crew.otto.get("/inbox")) == "uncovered threats"  // It has no contact.
    }

    crew.set_up(Satellite { ..kestrel(), limit_m: 1001 })
    for person in [crew.otto, crew.ana] {
      expect notices(person, "threats") == [notice(1, [(1000, "w1", after(24h))]), first]
    }

    for person in [crew.nina, crew.ada] { expect events_in(person.get("/inbox")) == "" }
  })
}

test "a raised limit gives one notice, with the 20 closest of its new threats" {
  with_crew(crew => {
    ids = List.filled_by(25, i => "w{(i + 1).zero_pad(2)}")
    for id in ids.reversed() { expect crew.warn(id, passing([0, 1500, 0])).status() == 201 }
    expect events_in(crew.ana.get("/inbox")) == ""

    crew.set_up(Satellite { ..kestrel(), limit_m: 2000 })
    expect notices(crew.ana, "threats") == [notice(25, ids[..20].map(id => (1500, id, after(24h))))]
  })
}

test "a threat that our own burn makes is announced when the burn is reported as fired" {
  with_crew(crew => {
    burn = Burn { ..nudge(), at: after(1m) }
    closest_at = burn.at + 86_400s
    crew.set_up(quick_kestrel())
    _ = crew.book("c1", pass(0s))
    _ = crew.warn("w1", Warning { ..passing([40, -200, 0]), closest_at })
    case = crew.open_case(burn)
    crew.authorize(case)
    expect crew.send(case, "c1").status() == 200
    wait(1m)

    first = notice(1, [(203, "w1", closest_at)])
    _ = crew.warn("w2", Warning { ..passing([0, 2600, 0]), closest_at })
    expect notices(crew.otto, "threats") == [first]

    expect crew.report(case, fired: true).status() == 200
    for person in [crew.otto, crew.ana] {
      expect notices(person, "threats") == [notice(1, [(8, "w2", closest_at)]), first]
    }

    expect crew.history(case).ends_with("fired")
  })
}

test "a warning and a raised limit at the same time announce their threat once" {
  with_crew(crew => {
    _ = simulate(
      only: [],
      () => tasks.all(
        () => crew.warn("w1", passing([0, 1500, 0])),
        () => crew.set_up(Satellite { ..kestrel(), limit_m: 2000 }),
      ),
    )
    expect notices(crew.ana, "threats") == [notice(1, [(1500, "w1", after(24h))])]
  })
}

type Slot = Int where 0 <= it <= 2
type Hundreds = Int where -12 <= it <= 24
type Hours = Int where 1 <= it <= 20
type Limit = Int where 1 <= it <= 24

type Step =
  | warn(Slot, miss: Hundreds, ahead: Hours, is_fresh: Bool)
  | withdraw(Slot)
  | set_limit(Limit)
  | report(has_fired: Bool)
  | wait(Hours)
  | restart

type Steps = List<Step> where it.size <= 12

data Approach { miss_m: Int, tracked_hour: Int, closest_hour: Int }

// It counts in hours, along the track. `nudge` has been sent, and from hour 10 on it would move an
// approach by -108 m an hour.
type Model {
  hour: Int = 2,
  limit_m: Int = 1000,
  approaches: [Approach?; 3] = [none, none, none],
  has_fired: Bool? = none,
}

// Returns none unless this slot's warning is a threat.
fn Model.distance_m(self, slot: Slot) -> Int? {
  Approach { miss_m, tracked_hour, closest_hour } = try @approaches[slot]
  is_moved = @has_fired == true and tracked_hour <= 10 and closest_hour > 10
  distance_m = (if is_moved { miss_m - 108 * (closest_hour - 10) } else { miss_m }).abs()
  if closest_hour > @hour and distance_m < @limit_m { distance_m } else { none }
}

fn Model.pass_time(edit self, hours: Int) {
  move_clock(hours * 1h)
  @hour += hours
}

fn take_step(crew: Crew, case: Str, edit model: Model, step: Step, revision: Size) {
  match step {
    :warn(slot, miss, ahead, is_fresh) => {
      (tracked_hour, closest_hour) = (if is_fresh { model.hour } else { 0 }, model.hour + ahead)
      warning = Warning {
        ..approach(miss * 100, revision),
        tracked_at: after(tracked_hour * 1h),
        closest_at: after(closest_hour * 1h),
      }

      expect crew.warn("w{slot}", warning).status() is 200 | 201
      model.approaches[slot] = Approach { miss_m: miss * 100, tracked_hour, closest_hour }
    }
    :withdraw(slot) => {
      warning = Warning { ..approach(0, revision), withdrawn: true }
      expect crew.warn("w{slot}", warning).status() is 200 | 201
      model.approaches[slot] = none
    }
    :set_limit(limit) => {
      crew.set_up(Satellite { ..kestrel(), limit_m: limit * 100 })
      model.limit_m = limit * 100
    }
    :report(has_fired) => if model.has_fired is none {
      model.pass_time(max(10 - model.hour, 0))
      expect crew.report(case, has_fired).status() == 200
      model.has_fired = has_fired
    }
    :wait(hours) => model.pass_time(hours)
    :restart => {
      kill()
      start([])
    }
  }
}

fn follow(steps: [Step]) {
  with_threat_and_usual_passes(crew => {
    case = crew.open_case()
    crew.authorize(case)
    move_clock(2h + 20s)  // Approaches fall on whole hours, so this keeps each step clear of them.
    expect crew.send(case, "c0").status() == 200
    _ = crew.warn("a", Warning { ..approach(-200, revision: 2), withdrawn: true })

    var model = Model {}, expected = notices(crew.otto, "threats")
    for i, step in steps {
      earlier = copy model
      take_step(crew, case, edit model, step, revision: i)

      var found = List<(Int, Text, Moment)>()
      for slot, known in model.approaches {
        if earlier.distance_m(slot) is none and model.distance_m(slot) is some(distance_m) {
          hour = known?.closest_hour else panic("a threat has a warning")
          found.push((distance_m, "w{slot}", after(hour * 1h)))
        }
      }

      if not found.is_empty() { expected.insert(0, notice(found.size, found.sorted())) }
      for person in [crew.otto, crew.ana] { expect notices(person, "threats") == expected }
    }
  })
}

test "the server announces a threat just when a plain model gains one" (steps: Steps) {
  set_time_limit(5m)
  follow(steps)
}

test "every kind of step, with threats that go by, return and come together" {
  follow([
    :warn(0, 5, 1, false),
    :wait(1),
    :warn(0, 5, 20, false),
    :warn(1, 20, 20, false),
    :warn(2, -12, 20, true),
    :restart,
    :set_limit(21),
    :set_limit(9),
    :report(true),
    :warn(1, 20, 13, true),
    :warn(2, 15, 13, false),
    :withdraw(2),
    :warn(2, 0, 1, true),
  ])
}
