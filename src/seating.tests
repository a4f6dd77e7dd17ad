// Takes a case through generated changes of seats, beside a plain model of who has to be told.
import server/scenarios { TestClient }
import ./samples { kestrel, pass }
import ./satellite { Desk, Satellite, Seat }
import ./scenes { hire, notices, refused, sign, signed_in, with_readme_case }

with scenarios

// A wide limit blocks the case. An admin can change it and the seats in one request.
type Step = set_up(new_primaries: [Bool; 3], is_wide: Bool) | sign(Desk)
type Steps = List<Step> where it.size <= 6

fn seat_of(edit settings: Satellite, desk: Desk) -> edit Seat {
  match desk {
    :navigation => settings.navigation
    :payload => settings.payload
    :director => settings.director
  }
}

fn follow(steps: [Step]) {
  with_readme_case((crew, case) => {
    var settings = kestrel(), primaries: List<TestClient> = [crew.nina, crew.pia, crew.dora]
    var round = 1, signed = List<Desk>(), is_blocked = false, expected = List<Text>()
    for i, step in steps {
      match step {
        :set_up(new_primaries, is_wide) => {
          if is_wide { signed = [] } else if is_blocked { round += 1 }
          is_blocked = is_wide
          settings.limit_m = if is_wide { 2000 } else { 1000 }

          var seated = List<Text>()
          for at, desk in Desk.all {
            if not new_primaries[at] { continue }
            name = "{desk}{i}"
            primaries[at] = hire(crew.ada, name, "approver")
            seat_of(edit settings, desk).primary = name
            if not is_blocked and not signed.has(desk) {
              seated.insert(0, "\{\"type\":\"seated\",\"desk\":\"{desk}\",\"primary\":\"{name}\"}")
            }
          }

          crew.set_up(settings)
          for at, primary in primaries {
            if new_primaries[at] { expect notices(primary, "seated") == seated }
          }

          expected = seated + expected
        }
        :sign(desk) => if not is_blocked and signed.size < 3 {
          reply = sign(primaries[Int(desk)], case, round)
          if signed.has(desk) {
            expect refused(reply) == "409 already_signed"
          } else {
            expect reply.status() == 200
            signed.push(desk)
          }
        }
      }

      expect notices(crew.ana, "seated") == expected
      expect crew.ana.get(case).int_at("signatures.size") == signed.size
    }
  })
}

test "a new primary is told just if the case is left waiting for their desk" (steps: Steps) {
  set_time_limit(5m)
  follow(steps)
}

test "every desk gets a new primary, at each stage of a case" {
  all = Step.set_up([true; 3], false)
  first = each(0..3)
  signs = [0, 1, 2].map(i => Step.sign(Desk.all[(first + i) % 3]))
  follow([all, signs[0], all, signs[1], all, signs[2], all, :set_up([true; 3], true), all])
}

type Cause = time | lost_contact | late_proposal

test "every admin hears of each call to a disabled deputy, however it comes about" {
  set_time_limit(5m)
  is_disabled = [each(false, true), each(false, true), each(false, true)]
  cause = each(Cause.all)
  with_readme_case((crew, case) => {
    scenarios.start(["ADMIN_NAME=bea", "ADMIN_PASSWORD=password of bea"])
    var expected = List<Text>()
    for at, desk in Desk.all {
      if not is_disabled[at] { continue }
      name = kestrel().seat(desk).deputy
      expect crew.ada.post("/people/{name}/disable", "").status() == 204
      expected.insert(0, "\{\"type\":\"deputy_called\",\"desk\":\"{desk}\",\"deputy\":\"{name}\"}")
    }

    match cause {
      :time => scenarios.wait(8h)
      :lost_contact => expect crew.book("c2", pass(10m)).status() == 200
      :late_proposal => {
        expect crew.ana.post("{case}/withdraw", "").status() == 200
        scenarios.move_clock(8h)
        _ = crew.open_case()
      }
    }

    expect notices(crew.ana, "deputy_called").size == 3
    for admin in [crew.ada, signed_in("bea")] {
      expect notices(admin, "deputy_called") == expected
      expect admin.get("/inbox").int_at("items.size") == expected.size
    }
  })
}
