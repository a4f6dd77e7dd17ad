// A case that another burn keeps from being authorized covers nothing.
import server/scenarios { start }
import ./drift { Burn, Warning }
import ./samples { after, nudge, pass, passing }
import ./scenes { Crew, accept, sign_with_risks, uncovered, with_crew, with_old_release }
import ./standing { OpenBurn }
import ./state { State }

with scenarios

fn id_of(case: Str) -> Text { case.trim_prefix("/cases/") }

fn sooner_burn() -> Burn { Burn { ..nudge(100), at: after(3h) } }

// Sends `nudge`, and then opens a case for w2, which comes before that burn. Returns both cases.
fn send_and_propose(crew: Crew) -> (Text, Text) {
  crew.add_readme_threat()
  for i, from in [1h, 2h] { expect crew.book("c{i + 3}", pass(from)).status() == 201 }
  first = crew.open_case()
  crew.authorize(first)
  expect crew.send(first, "c1").status() == 200
  expect crew.warn("w2", Warning { ..passing([0, -200, 0]), closest_at: after(5h) }).status() == 201
  (first, crew.open_case(sooner_burn()))
}

test "a threat whose case waits for a sent burn is escalated, and covered once that's reported" {
  with_crew(crew => {
    (first, second) = send_and_propose(crew)
    expect crew.status(second) == "in_review"
    expect crew.threats("warning cover case stage")
      == "w2 none null routine, w1 sent {id_of(first)} routine"

    expect crew.otto.delete("/satellites/kestrel/contacts/c4").status() == 204
    for person in [crew.otto, crew.ana, crew.dora] {
      expect uncovered(person) == "w1 urgent; w2 late"
    }

    expect uncovered(crew.dan) == "w2 late"

    expect crew.report(first, fired: false).status() == 200
    expect crew.threats("warning cover case")
      == "w2 in_review {id_of(second)}, w1 in_review {id_of(second)}"
    expect uncovered(crew.otto) == "w1 urgent; w2 late"
  })
}

test "authorizing one burn ends the cover of another, and rejecting it brings that back" {
  is_accepted = each(false, true)
  with_crew(crew => {
    crew.add_readme_threat()
    expect crew.warn("w2", passing([0, 900, 0])).status() == 201
    if is_accepted { expect accept(crew.dora, "w2", 0).status() == 200 }
    first = crew.open_emergency_case()
    second = crew.open_case(nudge(20))
    expect crew.threats("cover case") == "in_review {id_of(first)}, in_review {id_of(second)}"

    (shown, history, earlier) =
      (crew.ana.get(second).body, crew.history(second), uncovered(crew.otto))
    crew.sign_up_to_director(first)
    expect sign_with_risks(crew.dora, first, ["w2"]).status() == 200
    expect crew.threats("cover case")
      == "authorized {id_of(first)}, {if is_accepted { "accepted" } else { "none" }} null"
    told = if is_accepted { earlier } else { "{earlier}; w2 urgent" }
    expect uncovered(crew.otto) == told

    expect crew.pia.post("{first}/reject", `{"reason":"w2"}`).status() == 200
    expect crew.threats("cover case") == "in_review {id_of(second)}, in_review {id_of(second)}"
    expect uncovered(crew.otto) == told
    expect crew.ana.get(second).body == shown and crew.history(second) == history
  })
}

// These two leave the data as a release that counted every case in review would have.
fn cover_by_waiting_case(edit state: State) {
  waiting = state.cases.all().keys()[1]
  _ = state.standings.update(("kestrel", "w2"), threat => {
    threat.cover = :in_review
    threat.case = waiting
  })
}

fn watch_waiting_case(edit state: State) {
  ids = state.cases.all().keys()
  _ = state.watches.update("kestrel", watch => {
    watch.burns = [
      OpenBurn { case: ids[0], cover: :sent, burn: nudge() },
      OpenBurn { case: ids[1], cover: :in_review, burn: sooner_burn() },
    ]
  })
}

test "a stored threat loses the cover of a case that has to wait, at the first start" {
  with_old_release([cover_by_waiting_case, watch_waiting_case], crew => {
    _ = send_and_propose(crew)
    for setting in ["IS_OLD=yes", "IS_OLD=no"] {
      start([setting])
      expect crew.threats() == "w2 none, w1 sent"
      expect uncovered(crew.otto) == "w1 urgent; w2 routine"
    }
  })
}
