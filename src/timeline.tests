// Takes the real server through generated waits, news and restarts, beside a model that counts in
// minutes. It covers what the proofs don't: that cases are woken and saved, and people are told.
import server/scenarios { kill, start, wait }
import ./samples { approach, pass }
import ./scenes { Crew, fields_in, sign, with_threat_and_usual_passes }

with scenarios

type Slot = Int where 0 <= it <= 3
type DeskNumber = Int where 0 <= it <= 2
type HalfHours = Int where 0 <= it <= 20
type Minutes = Int where 1 <= it <= 240

type Step =
  | wait(Minutes)
  | book(Slot, start: HalfHours)
  | unbook(Slot)
  | warn
  | sign(DeskNumber)  // or if that desk has signed, the next that hasn't
  | restart

type Steps = List<Step> where it.size <= 16

// The burn's command has to start by minute 588. The desks are 0, 1 and 2.
type Model {
  minute: Int = 0,
  starts: [Int?; 4] = [120, 300, 480, 660],
  round: Int = 1,
  signed: List<Int> = [],
  is_called: [Bool; 3] = [false; 3],
  calls: [Int; 3] = [0; 3],  // in all rounds
  left: Int = 3,
  escalations: Int = 0,
  is_expired: Bool = false,
}

fn Model.settle(edit self) {
  if @is_expired { return }

  // Contacts overlap just if they start together, and then they're one chance.
  last_starts = Set.of(@starts.filter_map(start => start))
    .keys()
    .filter(start => start <= 588)
    .map(start => min(start + 8, 588))
    .filter(last => last > @minute)
  send_by = last_starts.max() else {
    @is_expired = true
    return
  }

  if last_starts.size < min(@left, 3) { @escalations += 1 }
  @left = last_starts.size
  for desk, reserve in [120, 60, 20] {
    if not @signed.has(desk) and send_by - reserve <= @minute and not @is_called[desk] {
      @is_called[desk] = true
      @calls[desk] += 1
    }
  }
}

fn take_step(crew: Crew, case: Str, edit model: Model, step: Step) {
  match step {
    :wait(minutes) => {
      wait(minutes * 1m)
      for _ in 0..minutes {
        model.minute += 1
        model.settle()
      }
    }
    :book(slot, half_hours) => {
      expect crew.book("c{slot}", pass(half_hours * 30m)).status() is 200 | 201
      model.starts[slot] = half_hours * 30
    }
    :unbook(slot) => {
      status = crew.otto.delete("/satellites/kestrel/contacts/c{slot}").status()
      expect status == if model.starts[slot] is none { 404 } else { 204 }
      model.starts[slot] = none
    }
    :warn => {
      model = Model { ..model, round: model.round + 1, signed: [], is_called: [false; 3] }
      revision = Size.of(model.round) else panic("rounds count up")
      expect crew.warn("a", approach(-200 - model.round, revision)).status() == 200
    }
    :sign(first) => if model.signed.size < 3 and not model.is_expired {
      var desk: Int = first
      while model.signed.has(desk) { desk = (desk + 1) % 3 }

      // The deputy tries first, and the primary signs if they're refused.
      status = sign(deputies(crew)[desk], case, model.round).status()
      expect status == if model.is_called[desk] { 200 } else { 403 }
      if status != 200 {
        expect sign(crew.primary(desk), case, model.round).status() == 200
      }

      model.signed.push(desk)
    }
    :restart => {
      kill()
      start([])
    }
  }

  model.settle()
}

fn deputies(crew: Crew) -> List<scenarios.TestClient> { [crew.ned, crew.paul, crew.dan] }

fn follow(steps: [Step]) {
  with_threat_and_usual_passes(crew => {
    case = crew.open_case()
    var model = Model {}
    wait(20s)  // Deadlines fall on whole minutes, so this keeps each step clear of them.
    for step in steps {
      take_step(crew, case, edit model, step)

      shown = crew.ana.get(case)
      if model.is_expired {
        expect shown.text_at("status") == "expired"
      } else {
        expect shown.text_at("status")
          == if model.signed.size == 3 { "authorized" } else { "in_review" }
        expect shown.int_at("round") == model.round
        expect fields_in(shown, "desk", list: "signatures")
          == model.signed.map(desk => ["navigation", "payload", "director"][desk]).join(", ")
        expect shown.int_at("plan.contacts_left") == model.left
      }

      expect crew.dora.get("/inbox?limit=200").body.count(`"escalated"`) == model.escalations
      for desk, name in ["ned", "paul", "dan"] {
        inbox = deputies(crew)[desk].get("/inbox?limit=200")
        expect inbox.body.count("\"deputy\":\"{name}\"") == model.calls[desk]
      }
    }
  })
}

test "the server escalates and calls in deputies just when a plain timeline does" (steps: Steps) {
  set_time_limit(5m)
  follow(steps)
}

test "a timeline with every kind of step, in which two rounds run late" {
  follow([
    :book(3, 10),
    :wait(240),
    :unbook(2),
    :sign(0),
    :restart,
    :book(3, 19),
    :warn,
    :sign(0),
    :wait(240),
    :wait(40),
    :sign(0),
    :sign(0),
    :warn,
    :wait(60),
  ])
}

test "the desks that are left run late, whichever have signed" {
  var early = List<Step>()
  for desk in reverse 0..3 {
    if each(false, true) { early.push(:sign(desk)) }
  }

  follow(early + [:wait(240), :restart, :wait(235), :sign(2), :sign(1), :sign(0)])
}
