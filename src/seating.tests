// Whoever becomes a desk's primary is told of the cases that wait for that desk.
import server/scenarios { TestClient, kill, start }
import ./samples { kestrel }
import ./satellite { Desk, Satellite, Seat }
import ./scenes { events_in, hire, notices, refused, sign, with_readme_case }

with scenarios

test "a new primary is told of a case that their desk has yet to sign" {
  with_readme_case((crew, case) => {
    (zed, zoe) = (hire(crew.ada, "zed", "approver"), hire(crew.ada, "zoe", "approver"))
    expect sign(crew.nina, case).status() == 200
    signed = crew.ana.get(case)

    var settings = kestrel()
    settings.navigation.primary = "zed"
    crew.set_up(settings)
    expect events_in(zed.get("/inbox")) == ""

    settings.payload.primary = "zoe"
    crew.set_up(settings)
    for person in [zoe, zed, crew.ana] {
      expect notices(person, "seated") == [`{"type":"seated","desk":"payload","primary":"zoe"}`]
    }

    expect crew.ana.get(case).body == signed.body
  })
}

test "a new primary is announced just if their own desk hasn't signed" {
  with_readme_case((crew, case) => {
    expect sign(crew.dora, case).status() == 200
    (nora, dirk) = (hire(crew.ada, "nora", "approver"), hire(crew.ada, "dirk", "approver"))
    earlier = crew.history(case)
    var settings = kestrel()
    settings.navigation.primary = "nora"
    settings.director.primary = "dirk"
    crew.set_up(settings)
    expect crew.history(case) == "{earlier} seated"
    expect notices(nora, "seated") == [`{"type":"seated","desk":"navigation","primary":"nora"}`]

    kill()
    start([])
    expect refused(sign(dirk, case)) == "409 already_signed"
    expect sign(crew.pia, case).text_at("status") == "in_review"
    expect sign(nora, case).text_at("status") == "authorized"
    expect crew.signatures(case) == "dora, pia, nora"
  })
}

// The rest take a case through generated changes of seats, beside a plain model of who has to be
// told. A wide limit blocks the case. An admin can change it and the seats in one request.
type Step = set_up(new_primaries: [Bool; 3], is_wide: Bool) | sign(Desk)
type Steps = List<Step> where it.size <= 6

fn seat_of(edit settings: Satellite, desk: Desk) -> edit Seat {
  match desk {
    :navigation => settings.navigation
    :payload => settings.payload
    :director => settings.director
  }
}

fn follow(steps: [Step]) {
  with_readme_case((crew, case) => {
    var settings = kestrel(), primaries: List<TestClient> = [crew.nina, crew.pia, crew.dora]
    var round = 1, signed = List<Desk>(), is_blocked = false, expected = List<Text>()
    for i, step in steps {
      match step {
        :set_up(new_primaries, is_wide) => {
          if is_wide { signed = [] } else if is_blocked { round += 1 }
          is_blocked = is_wide
          settings.limit_m = if is_wide { 2000 } else { 1000 }

          var seated = List<Text>()
          for at, desk in Desk.all {
            if not new_primaries[at] { continue }
            name = "{desk}{i}"
            primaries[at] = hire(crew.ada, name, "approver")
            seat_of(edit settings, desk).primary = name
            if not is_blocked and not signed.has(desk) {
              seated.insert(0, "\{\"type\":\"seated\",\"desk\":\"{desk}\",\"primary\":\"{name}\"}")
            }
          }

          crew.set_up(settings)
          for at, primary in primaries {
            if new_primaries[at] { expect notices(primary, "seated") == seated }
          }

          expected = seated + expected
        }
        :sign(desk) => if not is_blocked and signed.size < 3 {
          reply = sign(primaries[Int(desk)], case, round)
          if signed.has(desk) {
            expect refused(reply) == "409 already_signed"
          } else {
            expect reply.status() == 200
            signed.push(desk)
          }
        }
      }

      expect notices(crew.ana, "seated") == expected
      expect crew.ana.get(case).int_at("signatures.size") == signed.size
    }
  })
}

test "a new primary is told just if the case is left waiting for their desk" (steps: Steps) {
  set_time_limit(5m)
  follow(steps)
}

test "every desk gets a new primary, at each stage of a case" {
  all = Step.set_up([true; 3], false)
  first = each(0..3)
  signs = [0, 1, 2].map(i => Step.sign(Desk.all[(first + i) % 3]))
  follow([all, signs[0], all, signs[1], all, signs[2], all, :set_up([true; 3], true), all])
}
