// Checks a burn against every known close approach.
import json { Json }
import ./drift { Burn, is_rounded_down, miss_distance_m, squared, true_square }
import ./satellite { LimitMeters }
import ./situation { KnownWarning, Situation }

pub type Effect = stays_clear | solved | brought_inside | stays_inside

table effect_of(was_inside: Bool, is_inside: Bool) -> Effect {
  false | false => :stays_clear
  true  | false => :solved
  false | true  => :brought_inside
  true  | true  => :stays_inside
}

// An approach's miss distance without the burn, and with it.
pub data Prediction {
  warning: Text,
  closest_at: Moment,
  before_m: Int,
  after_m: Int,
  effect: Effect,
}

pub Prediction is Json

pub fn Prediction.was_inside(self) -> Bool { @effect is :solved | :stays_inside }
pub fn Prediction.ends_inside(self) -> Bool { @effect is :brought_inside | :stays_inside }

// Returns a prediction for each approach that's still ahead.
pub fn predictions(situation: Situation, burn: Burn) -> List<Prediction> {
  spec ahead = situation.warnings.filter(known => is_ahead(situation, known))
  claim result.size == ahead.size
    and every i, found in result { describes(found, situation, burn, ahead[i]) }

  with_burn = situation.fired + [burn]
  situation.warnings
    .filter(known => not known.warning.withdrawn and known.warning.closest_at >= situation.now)
    .map(known => predict(known, situation.satellite.limit_m, situation.fired, with_burn))
}

fn predict(
  known: KnownWarning,
  limit_m: LimitMeters,
  without_burn: [Burn],
  with_burn: [Burn],
) -> Prediction {
  claim result.warning == known.id and result.closest_at == known.warning.closest_at
  claim is_rounded_down(result.before_m, true_square(known.warning, without_burn))
  claim is_rounded_down(result.after_m, true_square(known.warning, with_burn))
  claim result.was_inside() == (result.before_m < limit_m)
  claim result.ends_inside() == (result.after_m < limit_m)
  claim if true_square(known.warning, with_burn) < squared(limit_m * 1_000_000_000_000_000) {
    result.ends_inside()
  }

  claim if true_square(known.warning, without_burn) < squared(limit_m * 1_000_000_000_000_000) {
    result.was_inside()
  }

  before_m = miss_distance_m(known.warning, without_burn)
  after_m = miss_distance_m(known.warning, with_burn)
  effect = effect_of(before_m < limit_m, after_m < limit_m)
  Prediction { warning: known.id, closest_at: known.warning.closest_at, before_m, after_m, effect }
}

// Returns the predictions that are inside the limit with the burn or without it. They're what the
// desks sign for.
pub fn concerns(situation: Situation, burn: Burn) -> List<Prediction> {
  claim result == predictions(situation, burn).filter(each => {
    min(each.before_m, each.after_m) < situation.satellite.limit_m
  })

  claim every found in result { situation.now <= found.closest_at }
  claim shows_all_at_stake(result, situation, burn)

  // No approach that really ends up inside the limit is overlooked.
  claim every known in situation.warnings {
    if ends_too_close(situation, burn, known) {
      any found in result { found.warning == known.id and found.ends_inside() }
    }
  }

  predictions(situation, burn).filter(each => each.effect is not :stays_clear)
}

// An approach that's inside the limit if no further burn is made.
pub data Threat { warning: Text, closest_at: Moment, distance_m: Int }

// Returns none unless the warning is a threat. Its distance is a prediction's `before_m`.
pub fn threat(known: KnownWarning, limit_m: LimitMeters, fired: [Burn], now: Moment) -> Threat? {
  spec warning = known.warning
  spec square = true_square(warning, fired)
  spec is_coming = not warning.withdrawn and now <= warning.closest_at
  claim if is_coming and square < squared(limit_m * 1_000_000_000_000_000) { result is not none }
  claim if result is some(found) {
    is_coming
      and found.warning == known.id
      and found.closest_at == warning.closest_at
      and is_rounded_down(found.distance_m, square)
      and found.distance_m < limit_m
  }

  if known.warning.withdrawn or known.warning.closest_at < now { return none }
  distance_m = miss_distance_m(known.warning, fired)
  if distance_m >= limit_m { return none }
  Threat { warning: known.id, closest_at: known.warning.closest_at, distance_m }
}

pub type Verdict = no_threat | no_help | creates_risk | leaves_risk | clear
pub Verdict is Json

pub fn verdict(found: [Prediction]) -> Verdict {
  // Normal review passes exactly the burns that move a threat away and leave nothing inside.
  claim passes(result, false) == (helps(found) and every each in found { not each.ends_inside() })
  claim passes(result, true) == helps(found)
  claim (result is :no_threat) == every each in found { not each.was_inside() }

  if not found.any(each => each.was_inside()) { return :no_threat }
  if not found.any(each => each.was_inside() and each.after_m > each.before_m) { return :no_help }
  if found.any(each => each.effect is :brought_inside) { return :creates_risk }
  if found.any(each => each.effect is :stays_inside) { :leaves_risk } else { :clear }
}

pub table passes(verdict: Verdict, is_emergency: Bool) -> Bool {
  :clear                        | _     => true
  :creates_risk or :leaves_risk | true  => true
  :creates_risk or :leaves_risk | false => false
  :no_threat or :no_help        | _     => false
}

spec fn helps(found: [Prediction]) -> Bool {
  any each in found { each.was_inside() and each.before_m < each.after_m }
}

// The harm that review is there to prevent, with no rounding.
pub spec fn ends_too_close(situation: Situation, burn: Burn, known: KnownWarning) -> Bool {
  is_too_close(situation, situation.fired + [burn], known)
}

// Whether these figures show each approach that's really inside the limit, with the burn or
// without it, at its true time and distances.
pub spec fn shows_all_at_stake(figures: [Prediction], situation: Situation, burn: Burn) -> Bool {
  every known in situation.warnings {
    if is_too_close(situation, situation.fired, known) or ends_too_close(situation, burn, known) {
      any found in figures { describes(found, situation, burn, known) }
    }
  }
}

pub spec fn is_too_close(situation: Situation, burns: [Burn], known: KnownWarning) -> Bool {
  is_ahead(situation, known)
    and true_square(known.warning, burns)
      < squared(situation.satellite.limit_m * 1_000_000_000_000_000)
}

spec fn is_ahead(situation: Situation, known: KnownWarning) -> Bool {
  not known.warning.withdrawn and situation.now <= known.warning.closest_at
}

spec fn describes(
  found: Prediction,
  situation: Situation,
  burn: Burn,
  known: KnownWarning,
) -> Bool {
  found.warning == known.id
    and found.closest_at == known.warning.closest_at
    and is_rounded_down(found.before_m, true_square(known.warning, situation.fired))
    and is_rounded_down(found.after_m, true_square(known.warning, situation.fired + [burn]))
    and found.was_inside() == (found.before_m < situation.satellite.limit_m)
    and found.ends_inside() == (found.after_m < situation.satellite.limit_m)
}
