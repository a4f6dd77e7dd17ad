// Finds the threats that a change has made. A threat is a warning that's still ahead, isn't
// withdrawn, and is inside the limit with the burns that have fired.
part of state

// Returns the threats that weren't threats `before`, among the satellite's warnings with these ids.
pub fn State.new_threats(self, before: State, name: Str, ids: [Text], now: Moment) -> List<Threat> {
  // No approach that has really come inside the limit is overlooked.
  claim every id in ids {
    if @is_too_close(name, id, now)
        and not (any distance_m: Int { before.is_threat_at(name, id, distance_m, now) }) {
      any found in result { found.warning == id }
    }
  }

  claim every found in result {
    @is_threat_at(name, found.warning, found.distance_m, now)
      and not before.is_too_close(name, found.warning, now)
  }

  known = Set.of(before.threats(name, ids, now).map(each => each.warning))
  @threats(name, ids, now).filter(each => not known.has(each.warning))
}

fn State.threats(self, name: Str, ids: [Text], now: Moment) -> List<Threat> {
  claim every id in ids {
    if @is_too_close(name, id, now) {
      any found in result { found.warning == id }
    }
  }

  claim every found in result {
    ids.has(found.warning) and @is_threat_at(name, found.warning, found.distance_m, now)
  }

  satellite = @satellites.get(name) else return []
  (warnings, fired) = @warnings_and_fired(name, ids, now)
  warnings.filter_map(known => review.threat(known, satellite.limit_m, fired, now))
}

pub fn State.warning_ids(self, name: Str) -> List<Text> {
  claim every id: Text { result.has(id) == (@warnings.row((name, id)) is not none) }

  @warnings_of(name).map(known => known.id)
}

// By the exact drift model, with no rounding.
spec fn State.is_too_close(self, name: Str, id: Text, now: Moment) -> Bool {
  satellite = @satellites.row(name) else return false
  warning = @warnings.row((name, id)) else return false
  not warning.withdrawn
    and now <= warning.closest_at
    and true_square(warning, @burns_fired(name))
      < squared(satellite.limit_m * 1_000_000_000_000_000)
}

// By a distance that's rounded down to whole meters.
spec fn State.is_threat_at(self, name: Str, id: Text, distance_m: Int, now: Moment) -> Bool {
  satellite = @satellites.row(name) else return false
  warning = @warnings.row((name, id)) else return false
  not warning.withdrawn
    and now <= warning.closest_at
    and is_rounded_down(distance_m, true_square(warning, @burns_fired(name)))
    and distance_m < satellite.limit_m
}
