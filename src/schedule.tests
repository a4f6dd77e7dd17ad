import ./samples { after, facing, pass, usual_passes }
import ./situation { Contact }

// The burn is at 10h, so its command has to be on board by 9h 50m, and takes 2 minutes to send.
fn plan_at(elapsed: Duration, contacts: [Contact]) -> Plan? {
  plan(Timetable { ..facing([], contacts).timetable(), now: after(elapsed) }, after(10h))
}

test "the deadlines are worked back from the last contact before the burn" {
  found = plan_at(0s, usual_passes()) else panic("there are contacts")
  expect found.contact.id == "c2" and found.send_by == after(8h + 8m)
  expect found.deadlines
    == Deadlines { navigation: after(6h + 8m), payload: after(7h + 8m), director: after(7h + 48m) }
  expect found.contacts_left == 3 and found.next_loss == after(2h + 8m)
}

// The order of the list doesn't matter, and nor does which contact starts last.
expect plan_at(0s, usual_passes().reversed())?.contact.id == "c1"
expect plan_at(0s, [pass(8h, 30m), pass(8h + 5m)])?.contact.id == "c0"

// A contact that's too short is passed over.
expect plan_at(0s, [pass(2h), pass(8h, 119s)])?.contact.id == "c0"
expect plan_at(0s, [pass(2h), pass(8h, 120s)])?.contact.id == "c1"

// Only the part of a contact that leaves time to arm is of use.
expect plan_at(0s, [pass(9h + 45m, 1h)])?.send_by == after(9h + 48m)
expect plan_at(0s, [pass(9h + 48m + 1ms, 1h)]) is none

// A contact that's under way is of use while enough of it is left.
expect plan_at(8h + 8m, usual_passes())?.contact.id == "c2"
expect plan_at(8h + 8m + 1ms, usual_passes()) is none
expect plan_at(0s, []) is none

test "two stations that see the satellite at once are one chance" {
  contacts = [pass(2h), pass(2h), pass(8h)]
  expect plan_at(2h + 8m, contacts)?.urgency() == :urgent
  expect plan_at(2h + 8m + 1us, contacts)?.urgency() == :last_contact
}

// One that starts just as another ends doesn't overlap it.
expect plan_at(0s, [pass(2h), pass(2h + 10m)])?.contacts_left == 2
expect plan_at(0s, [pass(2h), pass(2h + 10m - 1us)])?.contacts_left == 1

// A long contact doesn't hide the short ones within it.
expect plan_at(0s, [pass(1h, 8h), pass(2h), pass(5h), pass(8h)])?.contacts_left == 3

expect plan_at(2h, usual_passes())?.urgency() == :routine
expect plan_at(3h, usual_passes())?.urgency() == :urgent
expect plan_at(6h, usual_passes())?.urgency() == :last_contact

type Minutes = Int where 0 <= it <= 20
type Bookings = List<(Minutes, Minutes)> where it.size <= 7

// Contacts are a start and a length in minutes, counted from 9h 35m. Each is tried in and left out.
fn most_chances(bookings: [(Int, Int)], now: Int) -> Int {
  (start, length) = bookings.first() else return 0
  without = most_chances(bookings[1..], now)
  if max(start, now) + 2 > min(start + length, 15) { return without }
  apart = bookings[1..].filter(other => other.0 >= start + length or other.0 + other.1 <= start)
  max(without, 1 + most_chances(apart, now))
}

test "the contacts left are the most that any choice gives" (drawn: Bookings, now: Minutes) {
  bookings: List<(Int, Int)> = drawn.map(((start, length)) => (start, length + 1))
  contacts = bookings.map(((start, length)) => pass(9h + 35m + start * 1m, length * 1m))
  left = plan_at(9h + 35m + now * 1m, contacts)?.contacts_left else 0
  expect left == most_chances(bookings, now)
}

test "a plan that was saved with the old count is overdue, and keeps its deadlines" {
  found = plan_at(0s, [pass(8h), pass(8h), pass(8h)]) else panic("there are contacts")
  Plan { contact, send_by, deadlines, next_loss, .. } = found
  read = Plan.upgrade(PlanV1 { contact, send_by, deadlines, contacts_left: 3, next_loss })
  expect read.next_loss < after(0s)
  expect Plan { ..read, next_loss } == Plan { ..found, contacts_left: 3 }
}
