import ./samples { after, facing, kestrel, pass, usual_passes }
import ./satellite { Satellite, Seat }
import ./situation { Contact }

// The last chance is a burn at 10h, so the deadlines are those of `usual_passes`.
fn stage_at(elapsed: Duration, contacts: [Contact] = usual_passes()) -> Stage {
  Outlook.of(Timetable { ..facing([], contacts).timetable(), now: after(elapsed) })
    .stage(after(11h))
}

expect stage_at(2h + 8m) == :routine
expect stage_at(2h + 8m + 1us) == :urgent
expect stage_at(5h + 8m + 1us) == :last_contact
expect stage_at(6h + 8m) == :last_contact
expect stage_at(6h + 8m + 1us) == :late
expect stage_at(8h + 8m) == :late
expect stage_at(8h + 8m + 1us) == :no_contact
expect stage_at(0s, []) == :no_contact

// It can be late with many contacts left.
expect stage_at(0s, [pass(10m), pass(30m), pass(50m)]) == :late

// Contacts that overlap are one chance, and a long one doesn't hide the short ones within it.
expect stage_at(0s, [pass(8h), pass(8h), pass(8h + 5m)]) == :last_contact
expect stage_at(0s, [pass(1h, 8h), pass(8h), pass(5h), pass(2h)]) == :routine

expect quiet_until(facing([]).timetable(), []) is none
expect quiet_until(facing([], []).timetable(), [after(1h), after(5h)]) == after(1h)

type Minutes = Int where 0 <= it <= 20
type Few = Int where 0 <= it <= 3
type Bookings = List<(Minutes, Minutes)> where it.size <= 8

// Everything falls on a whole minute, so that there are many ties.
fn small_world(bookings: Bookings, now: Minutes, lead: Few) -> Timetable {
  seat = Seat { primary: "a", deputy: "b", reserve_s: 60 }
  satellite = Satellite {
    ..kestrel(),
    arm_s: 60,
    lead_s: lead * 60,
    navigation: Seat { ..seat, reserve_s: 120 },
    payload: seat,
    director: seat,
  }

  contacts = bookings.map(((start, length)) => pass(start * 2m, (length / 3 + 1) * 1m))
  Timetable { ..facing([], contacts).timetable(), satellite, now: after(now * 1m) }
}

fn by_its_plan(timetable: Timetable, closest_at: Moment) -> Stage {
  Stage.of(last_chance(timetable, closest_at), timetable.now)
}

test "the outlook gives the stage of the plan" (bookings: Bookings, now: Minutes, lead: Few) {
  timetable = small_world(bookings, now, lead)
  for minute in now..50 {
    closest_at = after(minute * 1m)
    expect Outlook.of(timetable).stage(closest_at) == by_its_plan(timetable, closest_at)
  }
}

test "no stage changes while it's quiet" (bookings: Bookings, now: Minutes, lead: Few) {
  timetable = small_world(bookings, now, lead)
  for minute in now..50 {
    closest_at = after(minute * 1m)
    until = quiet_until(timetable, [closest_at]) else panic("there's an approach")
    expect timetable.now <= until <= closest_at
    expect by_its_plan(Timetable { ..timetable, now: until }, closest_at)
      == by_its_plan(timetable, closest_at)
  }
}
