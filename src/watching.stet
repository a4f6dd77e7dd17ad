// What has to be true of the threats' standings whenever a change is saved.
part of state

// Returns the satellites that this change touched, each with the ids of the warnings that it saved
// or gave another standing.
fn State.touched_since(self, before: State) -> Map<Text, List<Text>> {
  var touched = Map<Text, List<Text>>()
  _ = @satellites.all_changes(before.satellites, (name, _, _) => touch(edit touched, name, []))
  _ = @contacts.all_changes(before.contacts, ((name, _), _, _) => touch(edit touched, name, []))
  _ = @warnings.all_changes(before.warnings, ((name, id), _, _) => touch(edit touched, name, [id]))
  _ = @standings.all_changes(before.standings, ((name, id), _, later) => {
    later is none or touch(edit touched, name, [id])
  })

  _ = @cases.all_changes(before.cases, (_, _, later) => {
    case = later else return true
    touch(edit touched, case.satellite, [])
  })

  touched
}

// It returns true, so that `all_changes` goes on.
fn touch(edit touched: Map<Text, List<Text>>, name: Str, ids: [Text]) -> Bool {
  touched.get_or_insert(name, []).extend(ids)
  true
}

// Whether the satellite's standings reflect its limit, cases and contacts, and these warnings.
fn State.is_watched(self, name: Str, ids: [Text], now: Moment) -> Bool {
  watch = @watches.get(name) else return false
  bare = @bare_situation(name, now)
  if watch.limit_m != bare.satellite.limit_m or watch.burns != @open_burns(name) { return false }

  outlook = Outlook.of(bare)
  for row in @standings.all().under(name) {
    if row.value().is_outdated(outlook, now) { return false }
  }

  stored = ids.filter_map(id => {
    threat = try @standings.get((name, id))
    Threat { warning: id, closest_at: threat.closest_at, distance_m: threat.distance_m }
  })

  stored == @threats(name, ids, now)
}

// Whether no acceptance stands for a miss below its floor. Only those of these warnings can have
// been broken, unless the burns have changed.
fn State.keeps_floors(self, before: State, name: Str, ids: [Text], now: Moment) -> Bool {
  burns = @open_burns(name)
  suspects = if burns == before.open_burns(name) { copy ids } else { @warning_ids(name) }
  sent = burns.filter(open => open.cover is :sent).map(open => open.burn)
  var accepted = List<KnownWarning>(), floors = List<Int>()
  for id in suspects {
    acceptance = @standings.get((name, id))?.acceptance else continue
    accepted.push(KnownWarning { id, warning: @warnings.get((name, id)) else return false })
    floors.push(acceptance.floor_m)
  }

  fired = @fired_for(name, accepted, now)
  with_sent = fired + sent
  for at, known in accepted {
    least = min(miss_distance_m(known.warning, fired), miss_distance_m(known.warning, with_sent))
    if least < floors[at] { return false }
  }

  true
}

// Whether this change tells people of each of these threats that it leaves uncovered at a worse
// stage.
fn State.announces_stages(self, before: State, name: Str, ids: [Text], now: Moment) -> Bool {
  stages = Set.of(ids).keys().filter_map(id => {
    threat = try @standings.get((name, id))
    was = before.standings.get((name, id))
    earlier = if was is some(known) and now <= known.closest_at {
      known.stage
    } else {
      Stage.routine
    }

    if threat.cover is :uncovered and Int(threat.stage) > Int(earlier) {
      threat.stage
    } else {
      none
    }
  })

  if stages.is_empty() { return true }
  director = (@satellites.get(name) else return false).director
  handlers = @people.all().values().filter(person => person.role is :operator | :analyst)
  var audience = handlers.map(person => person.name) + [director.primary]
  if stages.any(each => each is :late | :no_contact) { audience.push(director.deputy) }

  is_silent = @history.all_changes(before.history, (_, _, later) => {
    some(Entry { event: :uncovered(notice), told, .. }) = later else return true
    notice.satellite != name
      or notice.count < stages.size
      or audience.any(each => not told.has(each))
  })

  not is_silent
}
