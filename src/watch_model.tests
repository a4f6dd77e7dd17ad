// Takes the real server through generated news, decisions and outages, beside a plain model of its
// threats. Cases have their own tests, so the model is told each one's status.
import server/scenarios { kill, move_clock, start, wait }
import ./burn_case { Proposal }
import ./drift { Warning }
import ./samples { after, approach, kestrel, nudge, pass }
import ./satellite { Satellite }
import ./scenes { Crew, accept, fields_in, sign, uncovered, with_crew }

with scenarios

type Slot = Int where 0 <= it <= 2
type Hundreds = Int where -12 <= it <= 12
type Hour = Int where 0 <= it <= 22
type Few = Int where 1 <= it <= 4

type Step =
  | warn(Slot, miss: Hundreds, closest: Hour?)  // With no hour, it keeps the one that it has.
  | book(Slot, start: Hour, length: Few)
  | unbook(Slot)
  | set_up(limit: Few, lead: Few)
  | propose(size: Few)
  | advance(case: Slot)  // to be authorized, sent or fired
  | drop(case: Slot)
  | accept(Slot, floor: Hundreds, is_deputy: Bool)
  | wait(Few)
  | outage(Few)

type Steps = List<Step> where it.size <= 14

data Approach { miss_m: Int, hour: Int, revision: Size }
data Burn { id: Text, along: Int, status: Text }
data Seen { cover: Text, stage: Int, miss_m: Int, hour: Int }

const stages: List<Text> = ["routine", "urgent", "last_contact", "late", "no_contact"]

// It counts in hours, along the track, and each step is just after the hour. A command takes an
// hour to send, each desk has an hour in reserve, and every burn is at hour 10.
type Model {
  hour: Int = 0,
  limit_m: Int = 1000,
  lead: Int = 1,
  approaches: [Approach?; 3] = [none, none, none],
  contacts: [(Int, Int)?; 3] = [none, none, none],
  burns: List<Burn> = [],
  accepted: [(Int, Int)?; 3] = [none, none, none],  // a floor, and the hour of the approach
  seen: [Seen?; 3] = [none, none, none],
  notices: List<Text> = [],
}

// With the burns that have fired, and one more of this size.
fn Model.miss_m(self, known: Approach, along: Int = 0) -> Int {
  fired = @burns.filter(burn => burn.status == "fired").sum(burn => burn.along)
  (known.miss_m - 108 * (fired + along) * max(known.hour - 10, 0) / 10).abs()
}

fn Model.least_m(self, known: Approach) -> Int {
  sent = @burns.filter(burn => burn.status == "sent").sum(burn => burn.along)
  min(@miss_m(known), @miss_m(known, sent))
}

fn Model.threat(self, slot: Int) -> Approach? {
  known = try @approaches[slot]
  if known.hour > @hour and @miss_m(known) < @limit_m { known } else { none }
}

fn most_apart(spans: [(Int, Int)]) -> Int {
  (from, to) = spans.first() else return 0
  apart = spans[1..].filter(other => other.0 >= to or other.1 <= from)
  max(most_apart(spans[1..]), 1 + most_apart(apart))
}

fn Model.stage(self, known: Approach) -> Int {
  burn = known.hour - @lead
  usable = @contacts
    .filter_map(span => span)
    .filter(((from, to)) => from <= min(to, burn) - 1 and @hour < min(to, burn) - 1)
  send_by = usable.map(((_, to)) => min(to, burn) - 1).max() else return 4
  if send_by - 3 <= @hour { 3 } else { max(3 - most_apart(usable), 0) }
}

// Returns the cover and the case.
fn Model.cover(self, slot: Int, known: Approach) -> (Text, Text) {
  is_pending = @burns.any(burn => burn.status is "sent" | "authorized")
  for status in ["sent", "authorized", "in_review"] {
    if status == "in_review" and is_pending { continue }
    for burn in @burns {
      if burn.status == status and @miss_m(known, burn.along) >= @limit_m {
        return (status, burn.id)
      }
    }
  }

  (if @accepted[slot] is none { "none" } else { "accepted" }, "null")
}

// Takes in one change or moment, and returns the list that the server should now give.
fn Model.settle(edit self) -> Text {
  var listed = List<(Int, Text)>(), news = List<(Int, Text)>()
  for slot in 0..3 {
    earlier = @seen[slot].take()
    known = @threat(slot) else {
      if earlier is some(was)
          and was.hour <= @hour
          and was.cover != "sent"
          and @accepted[slot] is none {
        if was.cover != "none" or was.stage < 4 { news.push((was.miss_m, "w{slot} no_contact")) }
      }

      @accepted[slot] = none
      continue
    }

    if @accepted[slot] is some((floor_m, hour))
        and (@least_m(known) < floor_m or hour != known.hour) {
      @accepted[slot] = none
    }

    ((cover, case), stage, miss_m) = (@cover(slot, known), @stage(known), @miss_m(known))
    if cover == "none"
        and ((earlier?.cover else "none") != "none" or stage > (earlier?.stage else 0)) {
      news.push((miss_m, "w{slot} {stages[stage]}"))
    }

    @seen[slot] = Seen { cover, stage, miss_m, hour: known.hour }
    listed.push((known.hour, "w{slot} {miss_m} {cover} {case} {stages[stage]}"))
  }

  if not news.is_empty() { @notices.push(news.sorted().map(each => each.1).join(", ")) }
  listed.sorted().map(each => each.1).join(", ")
}

fn compare(crew: Crew, edit model: Model) {
  for edit burn in model.burns { burn.status = crew.status("/cases/{burn.id}") }
  expect crew.threats("warning distance_m cover case stage") == model.settle()
  expect uncovered(crew.otto) == model.notices.join("; ")
}

fn settings(limit_m: satellite.LimitMeters, lead: Few) -> Satellite {
  Satellite { ..kestrel([3600; 3]), limit_m, send_s: 3600, arm_s: 0, lead_s: lead * 3600 }
}

// Takes the next step that the case has, which the server may refuse.
fn advance(crew: Crew, burn: Burn) {
  case = "/cases/{burn.id}"
  match burn.status {
    "in_review" => {
      shown = crew.dora.get(case)
      round = shown.int_at("round")
      for person in [crew.nina, crew.pia] { _ = sign(person, case, round) }
      risks = fields_in(shown, "warning effect", list: "concerns")
        .split_text(", ")
        .filter(concern => concern.ends_with("inside"))
        .map(concern => "\"{concern[..2]}\"")
      _ = crew.dora.post("{case}/approve", "\{\"round\":{round},\"accepts\":[{risks.join(",")}]}")
    }
    "authorized" => for slot in 0..3 { _ = crew.send(case, "c{slot}") }
    else => _ = crew.report(case, fired: true)
  }
}

fn take_step(crew: Crew, edit model: Model, step: Step) {
  match step {
    :warn(slot, miss, closest) => {
      earlier = model.approaches[slot]
      hour = closest.map(given => Int(given)) else earlier?.hour else 20
      revision = (earlier?.revision else 0) + 1
      warning = Warning { ..approach(miss * 100, revision), closest_at: after(hour * 1h) }
      expect crew.warn("w{slot}", warning).status() is 200 | 201
      model.approaches[slot] = Approach { miss_m: miss * 100, hour, revision }
    }
    :book(slot, from, length) => {
      expect crew.book("c{slot}", pass(from * 1h, length * 1h)).status() is 200 | 201
      model.contacts[slot] = (from, from + length)
    }
    :unbook(slot) => if model.contacts[slot].take() is not none {
      expect crew.otto.delete("/satellites/kestrel/contacts/c{slot}").status() == 204
    }
    :set_up(limit, lead) => {
      crew.set_up(settings(limit * 300, lead))
      model = Model { ..model, limit_m: limit * 300, lead }
    }
    :propose(size) => {
      reply = crew.propose(Proposal { burn: nudge(size * 5), emergency: "whatever stays inside" })
      if reply.status() == 201 {
        model.burns.push(Burn { id: reply.text_at("id"), along: size * 5, status: "in_review" })
      }
    }
    :advance(at) => if model.burns.get(at) is some(burn) { advance(crew, burn) }
    :drop(at) => if model.burns.get(at) is some(burn) {
      _ = crew.ana.post("/cases/{burn.id}/withdraw", "")
      _ = crew.report("/cases/{burn.id}", fired: false)
    }
    :accept(slot, floor, is_deputy) => {
      (floor_m, revision) = (floor.abs() * 50, model.approaches[slot]?.revision else 0)
      status =
        accept(if is_deputy { crew.dan } else { crew.dora }, "w{slot}", floor_m, revision).status()
      threat = model.threat(slot)
      if is_deputy and not (threat is some(known) and model.stage(known) >= 3) {
        expect status == 403
      } else if threat is some(known) and model.least_m(known) >= floor_m {
        expect status == 200
        model.accepted[slot] = (floor_m, known.hour)
      } else {
        expect status == if model.approaches[slot] is none { 404 } else { 409 }
      }
    }
    :wait(hours) => for _ in 0..hours {
      wait(1h)
      model.hour += 1
      compare(crew, edit model)
    }
    :outage(hours) => {
      kill()
      move_clock(hours * 1h)
      start([])
      model.hour += hours
    }
  }

  compare(crew, edit model)
}

// It starts with three contacts, and a threat that a case covers.
fn follow(steps: [Step]) {
  with_crew(crew => {
    crew.set_up(settings(1000, lead: 1))
    wait(20s)
    var model = Model {}
    opening: List<Step> = [
      :book(0, 0, 4),
      :book(1, 6, 2),
      :book(2, 12, 3),
      :warn(0, -2, 20),
      :propose(2),
    ]
    for step in opening + steps { take_step(crew, edit model, step) }

    late = model.notices.filter(notice => notice.contains("late") or notice.contains("no_contact"))
    expect uncovered(crew.dan) == late.join("; ")
    for person in [crew.ana, crew.dora] { expect uncovered(person) == model.notices.join("; ") }
  })
}

test "the server lists and announces threats just as a plain model does" (steps: Steps) {
  set_time_limit(5m)
  follow(steps)
}

test "threats that are accepted and covered while a burn goes on to fire" {
  follow([
    :warn(1, 9, 20),
    :warn(2, 12, 18),
    :accept(1, 12, false),
    :accept(0, 2, false),
    :advance(0),
    :advance(0),
    :accept(1, 3, true),
    :accept(1, 3, false),
    :wait(4),
    :outage(4),
    :wait(2),
    :advance(0),
    :wait(2),
    :accept(2, 1, true),
    :warn(2, 11, none),
    :warn(2, 11, 19),
    :outage(4),
    :wait(4),
  ])
}

test "threats whose cases are dropped or expire, and that go by in an outage" {
  follow([
    :propose(3),
    :drop(0),
    :set_up(4, 2),
    :warn(1, 1, 7),
    :unbook(0),
    :book(0, 2, 1),
    :set_up(1, 1),
    :outage(4),
    :outage(4),
    :wait(4),
  ])
}

test "a threat that only a second case covers, while the first is authorized, sent and dropped" {
  follow([
    :warn(1, 9, 20),
    :propose(4),
    :advance(0),
    :advance(1),
    :warn(0, -3, none),
    :advance(0),
    :advance(0),
    :wait(4),
    :accept(1, 0, false),
    :drop(0),
    :advance(1),
  ])
}
