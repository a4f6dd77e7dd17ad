// The rules that catch a change which leaves out a step of `changes.follow_up`. They call none of
// those steps, and find for themselves who should have been told, so that one slip can't be in
// both.
part of state

fn check_follow_up(before: State, after: State, edit tx: Tx) {
  up_to_date = after.keeps_cases_up_to_date(before, tx.now)
  tx.guard_rule("an authorized burn reflects the latest warnings and contacts", up_to_date)

  announces_all = after.announces_all_threats(before, tx.now)
  tx.guard_rule("every operator and analyst is told of a new threat", announces_all)

  touched = after.touched_since(before)
  is_watched = touched.all((name, ids) => after.is_watched(name, ids, tx.now))
  tx.guard_rule("each threat's standing reflects the latest news", is_watched)

  tells_all = touched.all((name, ids) => after.announces_stages(before, name, ids, tx.now))
  tx.guard_rule("people are told when an uncovered threat gets worse", tells_all)

  keeps_floors = touched.all((name, ids) => after.keeps_floors(before, name, ids))
  tx.guard_rule("no acceptance stands for a miss below its floor", keeps_floors)
}

fn State.keeps_cases_up_to_date(self, before: State, now: Moment) -> Bool {
  @satellites.all_changes(before.satellites, (name, _, _) => @is_up_to_date(name, now))
    and @warnings.all_changes(before.warnings, ((name, _), _, _) => @is_up_to_date(name, now))
    and @contacts.all_changes(before.contacts, ((name, _), _, _) => @is_up_to_date(name, now))
}

// Whether the satellite's authorized case, if it has one, reflects all that's stored.
fn State.is_up_to_date(self, name: Str, now: Moment) -> Bool {
  authorized = @cases.all_with_key(it => it.listed, (name, Status.authorized.name)).values()
  authorized.all(case => {
    situation = @situation(name, now) else return false
    burn = case.proposal.burn
    case.concerns == review.concerns(situation, burn)
      and case.plan == schedule.plan(situation.timetable(), burn.at)
  })
}

// Threats can be made by settings, a warning or a burn that has fired.
fn State.announces_all_threats(self, before: State, now: Moment) -> Bool {
  @satellites.all_changes(before.satellites, (name, _, _) => {
    @announces_threats(before, name, @warning_ids(name), now)
  })
    and @warnings.all_changes(before.warnings, ((name, id), _, _) => {
      @announces_threats(before, name, [id], now)
    })
    and @cases.all_changes(before.cases, (_, _, later) => {
      some(Case { status: :fired, satellite, .. }) = later else return true
      @announces_threats(before, satellite, @warning_ids(satellite), now)
    })
}

// Whether this change tells every operator and analyst of any new threats among these warnings.
fn State.announces_threats(self, before: State, name: Str, ids: [Text], now: Moment) -> Bool {
  count = @new_threats(before, name, ids, now).size
  count == 0 or @has_told(before, @operators_and_analysts(), event => {
    event is :threats(notice) and notice.satellite == name and notice.count >= count
  })
}

// Returns the satellites that this change touched, each with the ids of the warnings that it saved
// or gave another standing.
fn State.touched_since(self, before: State) -> Map<Text, List<Text>> {
  var touched = Map<Text, List<Text>>()
  _ = @satellites.all_changes(before.satellites, (name, _, _) => touch(edit touched, name, []))
  _ = @contacts.all_changes(before.contacts, ((name, _), _, _) => touch(edit touched, name, []))
  _ = @warnings.all_changes(before.warnings, ((name, id), _, _) => touch(edit touched, name, [id]))
  _ = @standings.all_changes(before.standings, ((name, id), _, later) => {
    later is none or touch(edit touched, name, [id])
  })

  _ = @cases.all_changes(before.cases, (_, _, later) => {
    case = later else return true
    touch(edit touched, case.satellite, [])
  })

  touched
}

// It returns true, so that `all_changes` goes on.
fn touch(edit touched: Map<Text, List<Text>>, name: Str, ids: [Text]) -> Bool {
  touched.get_or_insert(name, []).extend(ids)
  true
}

// Whether the satellite's standings reflect its limit, cases and contacts, and these warnings.
fn State.is_watched(self, name: Str, ids: [Text], now: Moment) -> Bool {
  watch = @watches.get(name) else return false
  timetable = @timetable(name, now)
  if watch.limit_m != timetable.satellite.limit_m or watch.burns != @open_burns(name) {
    return false
  }

  outlook = Outlook.of(timetable)
  for row in @standings.all().under(name) {
    if row.value().is_outdated(outlook, now) { return false }
  }

  stored = ids.filter_map(id => {
    threat = try @standings.get((name, id))
    Threat { warning: id, closest_at: threat.closest_at, distance_m: threat.distance_m }
  })

  stored == @threats(name, ids, now)
}

// Whether this change tells people of each of these threats that it leaves uncovered at a worse
// stage.
fn State.announces_stages(self, before: State, name: Str, ids: [Text], now: Moment) -> Bool {
  stages = Set.of(ids).keys().filter_map(id => {
    threat = try @standings.get((name, id))
    was = before.standings.get((name, id))
    earlier = if was is some(known) and now <= known.closest_at {
      known.stage
    } else {
      Stage.routine
    }

    if threat.cover is :uncovered and Int(threat.stage) > Int(earlier) {
      threat.stage
    } else {
      none
    }
  })

  if stages.is_empty() { return true }
  director = (@satellites.get(name) else return false).director
  var audience = @operators_and_analysts() + [director.primary]
  if stages.any(each => each is :late | :no_contact) { audience.push(director.deputy) }

  @has_told(before, audience, event => {
    event is :uncovered(notice) and notice.satellite == name and notice.count >= stages.size
  })
}

// Whether this change saved an event that `is_wanted`, for everyone in `audience`.
fn State.has_told(self, before: State, audience: [Text], is_wanted: fn(Event) -> Bool) -> Bool {
  var is_found = false
  _ = @history.all_changes(before.history, (_, _, later) => {
    if later is some(entry)
        and is_wanted(entry.event)
        and audience.all(name => entry.told.has(name)) {
      is_found = true
    }

    true
  })

  is_found
}

fn State.operators_and_analysts(self) -> List<Text> {
  people = @people.all().values().filter(person => person.role is :operator | :analyst)
  people.map(person => person.name)
}

data Floor { warning: Warning, floor_m: Int }

// Whether no acceptance stands for a miss below its floor. Only those of these warnings can have
// been broken, unless the burns have changed.
fn State.keeps_floors(self, before: State, name: Str, ids: [Text]) -> Bool {
  burns = @open_burns(name)
  suspects = if burns == before.open_burns(name) { copy ids } else { @warning_ids(name) }

  // The floors are gathered first, so that the fired burns are read once for all of them. Reading
  // those for each of 5,000 would take longer than a change may.
  var floors = List<Floor>()
  for id in suspects {
    acceptance = @standings.get((name, id))?.acceptance else continue
    warning = @warnings.get((name, id)) else return false
    floors.push(Floor { warning, floor_m: acceptance.floor_m })
  }

  oldest = floors.map(floor => floor.warning.tracked_at).min() else return true
  fired = @fired_since(name, oldest)
  with_sent = fired + burns.filter(open => open.cover is :sent).map(open => open.burn)
  floors.all(floor => {
    least_m = min(miss_distance_m(floor.warning, fired), miss_distance_m(floor.warning, with_sent))
    least_m >= floor.floor_m
  })
}
