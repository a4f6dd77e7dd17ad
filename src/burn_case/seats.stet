// Who may act for a desk, when its deputy is called in, and who is told when a seat changes hands.
part of burn_case

fn Case.desk_of(self, satellite: Satellite, name: Str) -> Desk {
  claim if succeeds { @may_act(satellite, result, name) }
  claim every desk: Desk {
    if @may_act(satellite, desk, name) and sits_only_at(satellite, desk, name) {
      succeeds and result == desk
    }
  }

  for desk in Desk.all {
    seat = satellite.seat(desk)
    if seat.primary == name { return desk }
    if seat.deputy == name {
      if not @deputies_called.has(desk) { fail Refusal.not_called_in }
      return desk
    }
  }

  fail Refusal.not_at_a_desk
}

fn Case.call_deputies(edit self, situation: Situation) -> List<Event> {
  claim every desk: Desk {
    @deputies_called.has(desk)
      == ((old @deputies_called).has(desk) or @is_late(desk, situation.now))
  }

  claim every desk: Desk {
    calls_deputy(result, situation.satellite, desk)
      == (@deputies_called.has(desk) and not (old @deputies_called).has(desk))
  }

  overdue = Desk.all.filter(desk => @running_deadline(desk) is some(due) and situation.now > due)
  @deputies_called += overdue
  overdue.map(desk => call_to(situation.satellite, desk))
}

// Returns none unless the case is waiting for this desk, and has yet to call in its deputy.
fn Case.running_deadline(self, desk: Desk) -> Moment? {
  if @status is not :in_review or @has_signed(desk) or @deputies_called.has(desk) { return none }

  (try @plan).deadlines.of(desk)
}

// A call is to a seat, so if the case is still waiting, whoever takes that seat has to be told.
pub fn Case.calls_to_new_deputies(self, earlier: Satellite, satellite: Satellite) -> List<Event> {
  claim every desk: Desk {
    calls_deputy(result, satellite, desk)
      == (@is_waiting_for(desk)
        and @deputies_called.has(desk)
        and satellite.seat(desk).deputy != earlier.seat(desk).deputy)
  }

  desks = @reseated(@deputies_called, earlier, satellite, seat => seat.deputy)
  desks.map(desk => call_to(satellite, desk))
}

// Whoever becomes a desk's primary has to be told if the case is waiting for that desk.
pub fn Case.seatings(self, earlier: Satellite, satellite: Satellite) -> List<Event> {
  claim every desk: Desk {
    seats_primary(result, satellite, desk)
      == (@is_waiting_for(desk) and satellite.seat(desk).primary != earlier.seat(desk).primary)
  }

  desks = @reseated(Desk.all, earlier, satellite, seat => seat.primary)
  desks.map(desk => Event.seated(Seating { desk, primary: satellite.seat(desk).primary }))
}

// Returns those of these desks that the case is waiting for, and whose `holder` has changed.
fn Case.reseated(
  self,
  desks: [Desk],
  earlier: Satellite,
  satellite: Satellite,
  holder: pure fn(Seat) -> Str,
) -> List<Desk> {
  if @status is not :in_review { return [] }
  desks.filter(desk => {
    not @has_signed(desk) and holder(satellite.seat(desk)) != holder(earlier.seat(desk))
  })
}

fn call_to(satellite: Satellite, desk: Desk) -> Event {
  :deputy_called(DeputyCall { desk, deputy: satellite.seat(desk).deputy })
}

spec fn Case.may_act(self, satellite: Satellite, desk: Desk, name: Str) -> Bool {
  name == satellite.seat(desk).primary
    or (name == satellite.seat(desk).deputy and @deputies_called.has(desk))
}

spec fn sits_only_at(satellite: Satellite, desk: Desk, name: Str) -> Bool {
  satellite.seat(desk).primary != satellite.seat(desk).deputy and every other: Desk {
    other == desk
      or (name != satellite.seat(other).primary and name != satellite.seat(other).deputy)
  }
}

spec fn Case.is_late(self, desk: Desk, now: Moment) -> Bool {
  @is_waiting_for(desk) and @plan is some(plan) and plan.deadlines.of(desk) < now
}

spec fn Case.is_waiting_for(self, desk: Desk) -> Bool {
  @status is :in_review and every signature in @signatures { signature.desk != desk }
}

// A deputy who was called in for one round isn't carried into the next.
spec fn Case.keeps_deputy(self, earlier: Case, desk: Desk) -> Bool {
  @round == earlier.round and earlier.deputies_called.has(desk)
}

spec fn calls_deputy(events: [Event], satellite: Satellite, desk: Desk) -> Bool {
  any event in events {
    event is :deputy_called(call)
      and call.desk == desk
      and call.deputy == satellite.seat(desk).deputy
  }
}

spec fn seats_primary(events: [Event], satellite: Satellite, desk: Desk) -> Bool {
  any event in events {
    event is :seated(seating)
      and seating.desk == desk
      and seating.primary == satellite.seat(desk).primary
  }
}
