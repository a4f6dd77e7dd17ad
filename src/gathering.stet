// Gathers a satellite's Situation from the tables. The claims are about the rows, so they check
// the indexes too.
part of state

// Returns none if there's no such satellite.
pub fn State.situation(self, name: Str, now: Moment) -> Situation? {
  claim (result is none) == (@satellites.row(name) is none)
  claim if result is some(found) { found.now == now and @is_gathered_as(name, found) }

  satellite = try @satellites.get(name)
  warnings = @warnings_of(name)
  fired = @fired_for(name, warnings, now)
  Situation {
    now,
    satellite,
    warnings,
    contacts: Frozen.of(@contacts_of(name)),
    fired,
    has_pending_burn: @has_pending_burn(name),
  }
}

pub fn State.timetable(self, name: Str, now: Moment) -> Timetable {
  satellite = @satellites.get(name) else panic("a satellite is never removed")
  Timetable { now, satellite, contacts: Frozen.of(@contacts_of(name)) }
}

// Completes the satellite's timetable with just the warnings that have these ids.
pub fn State.situation_for(self, name: Str, timetable: Timetable, ids: [Text]) -> Situation {
  Timetable { now, satellite, contacts } = timetable
  (warnings, fired) = @warnings_and_fired(name, ids, now)
  Situation { now, satellite, warnings, contacts, fired, has_pending_burn: @has_pending_burn(name) }
}

// Returns the stored warnings with these ids, and the fired burns that they may have yet to show.
fn State.warnings_and_fired(
  self,
  name: Str,
  ids: [Text],
  now: Moment,
) -> (List<KnownWarning>, List<Burn>) {
  claim every id in ids {
    if @warnings.row((name, id)) is some(warning) { result.0.has(KnownWarning { id, warning }) }
  }

  claim every known in result.0 {
    ids.has(known.id)
      and @warnings.row((name, known.id)) == known.warning
      and moves_alike(known.warning, result.1, @burns_fired(name))
  }

  warnings = ids.filter_map(id => KnownWarning { id, warning: try @warnings.get((name, id)) })
  fired = @fired_for(name, warnings, now)
  (warnings, fired)
}

fn State.warnings_of(self, name: Str) -> List<KnownWarning> {
  claim @has_just_warnings(name, result)

  @warnings.all().under(name).to_list().map((((_, id), warning)) => KnownWarning { id, warning })
}

fn State.contacts_of(self, name: Str) -> List<KnownContact> {
  claim @has_just_contacts(name, result)

  // `to_list` would copy each of 5,000 contacts once more, in nearly every request.
  var found = List<KnownContact>()
  for row in @contacts.all().under(name) {
    invariant found.all_distinct(known => known.id)
    invariant every known in found {
      @contacts.row((name, known.id)) == known.contact
        and not _rest.rows_left().has((name, known.id))
    }

    invariant every id: Text {
      if @contacts.row((name, id)) is some(contact) {
        _rest.rows_left().has((name, id)) or found.has(KnownContact { id, contact })
      }
    }

    found.push(KnownContact { id: row.key().1, contact: row.value() })
  }

  found
}

fn State.has_pending_burn(self, name: Str) -> Bool {
  claim result == any id: Text { @is_pending_for(id, name) }

  @cases.count_by(it => it.pending, name) > 0
}

// Returns the burns that may cover the satellite's threats, with the oldest case's first.
pub fn State.open_burns(self, name: Str) -> List<OpenBurn> {
  // Each is a case's own burn and status, and no other burn keeps that case from being authorized.
  claim every open in result {
    @is_open_burn(open, name) and not @is_held_up(open.case, name)
  }

  // No other case that's sent, authorized or in review is left out.
  claim every id: Text {
    if @may_cover(id, name) {
      any open in result { open.case == id }
    }
  }

  has_pending_burn = @has_pending_burn(name)
  var burns = List<OpenBurn>()
  for row in @cases.all_with_key(it => it.watched, name) {
    invariant every id: Text {
      if @may_cover(id, name) {
        _rest.rows_left().has(id) or any open in burns { open.case == id }
      }
    }

    case = row.value()
    cover: Cover = match case.status {
      :sent => :sent
      :authorized => :authorized
      :in_review if not has_pending_burn => :in_review
      else => continue
    }

    burns.push(OpenBurn { case: row.key(), cover, burn: case.proposal.burn })
  }

  burns
}

// Returns the satellite's fired burns that any of these warnings may have yet to show.
fn State.fired_for(self, name: Str, warnings: [KnownWarning], now: Moment) -> List<Burn> {
  claim every known in warnings { moves_alike(known.warning, result, @burns_fired(name)) }

  // Every warning already shows the burns from before the oldest orbit data.
  oldest = warnings.map(known => known.warning.tracked_at).min() else now
  fired = @fired_since(name, oldest)
  prove every known in warnings { moves_alike(known.warning, fired, @burns_fired(name)) } by {
    drift.older_burns_add_nothing(known.warning, @burns_fired(name), oldest, fired)
  }

  fired
}

fn State.fired_since(self, name: Str, since: Moment) -> List<Burn> {
  claim is_permutation(result, @burns_fired(name).filter(burn => since <= burn.at))

  ids = @ids_fired_since(name, since)
  spec all = @cases.entries().map(row => row.0)
  spec wanted = all.filter(id => @has_fired(id, name)).filter(id => since <= @burn_of(id).at)
  prove all.all_distinct(id => id)
  prove all.filter(id => @has_fired(id, name)).all_distinct(id => id)
  prove wanted.all_distinct(id => id)
  prove every id in ids { all.has(id) }
  proof same_ids_once(ids, wanted)
  proof permutation_map(ids, wanted, id => @burn_of(id))
  prove wanted.map(id => @burn_of(id)) == @burns_fired(name).filter(burn => since <= burn.at)

  // `get` would copy each case, with its thousands of concerns.
  burns = ids.map(
    id => @cases.read(id, case => case.proposal.burn) else panic("an indexed case is there")
  )
  prove burns == ids.map(id => @burn_of(id))
  burns
}

fn State.ids_fired_since(self, name: Str, since: Moment) -> List<Text> {
  claim result.all_distinct(id => id)
  claim every id in result { @has_fired(id, name) and since <= @burn_of(id).at }
  claim every id: Text {
    if @has_fired(id, name) and since <= @burn_of(id).at { result.has(id) }
  }

  ids = @cases.all_by(it => it.fired).from((name, since)).through(name).keys()
  prove every id in ids {
    @cases.row(id) is some(case)
      and case.status is :fired
      and case.satellite == name
      and since <= case.proposal.burn.at
  }

  prove every id: Text {
    if @cases.row(id) is some(case)
        and case.status is :fired
        and case.satellite == name
        and since <= case.proposal.burn.at {
      ids.has(id)
    }
  }

  // A walk gives a row once for each key that it has, and a burn mustn't be counted twice.
  Set.of(ids).keys()
}

pub spec fn State.is_gathered_as(self, name: Str, found: Situation) -> Bool {
  @satellites.row(name) == found.satellite
    and @has_just_warnings(name, found.warnings)
    and @has_just_contacts(name, found.contacts)
    and found.has_pending_burn == (any id: Text { @is_pending_for(id, name) })
    and every known in found.warnings {
      moves_alike(known.warning, found.fired, @burns_fired(name))
    }
}

// Each of the satellite's stored warnings is there once, and there are no others.
spec fn State.has_just_warnings(self, name: Str, found: [KnownWarning]) -> Bool {
  found.all_distinct(known => known.id)
    and (every known in found { @warnings.row((name, known.id)) == known.warning })
    and every id: Text {
      if @warnings.row((name, id)) is some(warning) { found.has(KnownWarning { id, warning }) }
    }
}

spec fn State.has_just_contacts(self, name: Str, found: [KnownContact]) -> Bool {
  found.all_distinct(known => known.id)
    and (every known in found { @contacts.row((name, known.id)) == known.contact })
    and every id: Text {
      if @contacts.row((name, id)) is some(contact) { found.has(KnownContact { id, contact }) }
    }
}

// Every burn that the satellite has ever fired.
spec fn State.burns_fired(self, name: Str) -> [Burn] {
  @cases.entries().map(row => row.0).filter(id => @has_fired(id, name)).map(id => @burn_of(id))
}

spec fn State.has_fired(self, id: Text, name: Str) -> Bool {
  @cases.row(id) is some(case) and case.satellite == name and case.status is :fired
}

spec fn State.is_pending_for(self, id: Text, name: Str) -> Bool {
  @cases.row(id) is some(case) and case.satellite == name and case.status is :authorized | :sent
}

spec fn State.may_cover(self, id: Text, name: Str) -> Bool {
  @cases.row(id) is some(case)
    and case.satellite == name
    and case.status is :sent | :authorized | :in_review
    and not @is_held_up(id, name)
}

// Whether this case has yet to be authorized, while another has the satellite's one pending burn.
spec fn State.is_held_up(self, id: Text, name: Str) -> Bool {
  not @is_pending_for(id, name) and any other: Text { @is_pending_for(other, name) }
}

spec fn State.is_open_burn(self, open: OpenBurn, name: Str) -> Bool {
  @cases.row(open.case) is some(case)
    and case.satellite == name
    and case.proposal.burn == open.burn
    and (case.status, open.cover) is (:sent, :sent)
      | (:authorized, :authorized)
      | (:in_review, :in_review)
}

// The default is never used, since this is only asked of cases that are there.
spec fn State.burn_of(self, id: Text) -> Burn {
  @cases.row(id)?.proposal.burn else Burn { at: Moment.epoch(), delta_v_mm_s: [0, 0, 0] }
}

proof fn same_ids_once(a: [Text], b: [Text]) {
  require a.all_distinct(id => id), b.all_distinct(id => id)
  require every id in a { b.has(id) }, every id in b { a.has(id) }
  claim is_permutation(a, b)
}
