// The straight-line drift model. A burn moves a warning's miss vector by
//
//     drift matrix × delta-v × time from the burn to the closest approach
//
// It's all done in whole numbers, so a distance right at the limit is never rounded outside it.
import json { Json }
import ./satellite { Label }

// Every vector is radial, along-track and cross-track, in that order.
pub type Axis = Int where 0 <= it < 3

pub type Meters = Int where -10_000_000 <= it <= 10_000_000
pub type MillimetersPerSecond = Int where -100_000 <= it <= 100_000
pub type Millionths = Decimal(6)
pub type Coefficient = Millionths where -100 <= it <= 100
pub type Revision = Int where it >= 0

pub data Burn { at: Moment, delta_v_mm_s: [MillimetersPerSecond; 3] }
pub Burn is Json

pub data Warning {
  object: Label,
  revision: Revision,
  tracked_at: Moment,  // The time of the orbit data, which already shows any earlier burn.
  closest_at: Moment,
  miss_m: [Meters; 3],
  // A row for each axis of the miss, and a column for each of the burn.
  drift: [[Coefficient; 3]; 3],
  withdrawn: Bool = false,
}
  where 0s <= closest_at - tracked_at <= 8784h,
    "closest_at must be within 366 days after tracked_at"

pub Warning is Json

// The model is exact in femtometers: millionths × millimeters per second × microseconds.
const femtometers_per_meter = 1_000_000_000_000_000
const femtometers_per_millimeter = 1_000_000_000_000

// Returns the miss distance in whole meters, if these burns are made.
pub fn miss_distance_m(warning: Warning, burns: [Burn]) -> Int {
  claim is_rounded_down(result, true_square(warning, burns))

  length_m(miss_fm(warning, burns, 0), miss_fm(warning, burns, 1), miss_fm(warning, burns, 2))
}

fn miss_fm(warning: Warning, burns: [Burn], axis: Axis) -> i128 {
  claim result == true_miss(warning, burns, axis)

  var miss = i128(warning.miss_m[axis]) * femtometers_per_meter
  for burn in burns { miss += shift_fm(warning, burn, axis) }

  miss
}

fn shift_fm(warning: Warning, burn: Burn, axis: Axis) -> i128 {
  claim result == true_shift(warning, burn, axis)

  if burn.at < warning.tracked_at or burn.at >= warning.closest_at { return 0 }
  (row, push) = (warning.drift[axis], burn.delta_v_mm_s)
  rate = row[0].units * push[0] + row[1].units * push[1] + row[2].units * push[2]
  i128(rate) * (warning.closest_at - burn.at).micros()
}

// Each axis is first rounded down to a millimeter, so that its square fits.
fn length_m(x_fm: i128, y_fm: i128, z_fm: i128) -> Int {
  claim is_rounded_down(result, squared(x_fm) + squared(y_fm) + squared(z_fm))

  (x, y, z) = (size_mm(x_fm), size_mm(y_fm), size_mm(z_fm))
  length_mm = square_root(x * x + y * y + z * z)
  meters = length_mm / 1000
  proof a_step_on_each_axis(x, y, z, meters * 1000 + 1000)
  meters
}

fn size_mm(fm: i128) -> i128 {
  claim result >= 0
  claim squared(result) * squared(femtometers_per_millimeter)
    <= squared(fm)
    < squared(result + 1) * squared(femtometers_per_millimeter)

  mm = fm.abs() / femtometers_per_millimeter
  proof squares_rise(fm.abs(), (mm + 1) * femtometers_per_millimeter)
  mm
}

// Rounds down. The library's only takes an Int.
fn square_root(square: i128) -> Int {
  require 0 <= square < 1 << 124
  claim 0 <= result and result * result <= square < (result + 1) * (result + 1)

  var low = 0, high = 1 << 62
  while high - low > 1 {
    // The root is always at least `low`, and less than `high`.
    invariant 0 <= low < high <= 1 << 62 and low * low <= square < high * high

    middle = low + (high - low) / 2
    if i128(middle) * middle <= square { low = middle } else { high = middle }
  }

  low
}

// The model as the claims see it, in femtometers and with no rounding.
pub spec fn true_square(warning: Warning, burns: [Burn]) -> Int {
  squared(true_miss(warning, burns, 0))
    + squared(true_miss(warning, burns, 1))
    + squared(true_miss(warning, burns, 2))
}

// The distance is never overstated, and its rounding loses less than a meter and 3 mm.
pub spec fn is_rounded_down(meters: Int, square_fm: Int) -> Bool {
  meters >= 0
    and squared(meters * 1_000_000_000_000_000)
      <= square_fm
      < squared((meters * 1000 + 1003) * 1_000_000_000_000)
}

// Both lists of burns give the same miss, by themselves and with any one more.
pub spec fn moves_alike(warning: Warning, these: [Burn], those: [Burn]) -> Bool {
  true_square(warning, these) == true_square(warning, those) and every burn: Burn {
    true_square(warning, these + [burn]) == true_square(warning, those + [burn])
  }
}

pub spec fn squared(n: Int) -> Int { n * n }

spec fn true_miss(warning: Warning, burns: [Burn], axis: Axis) -> Int {
  warning.miss_m[axis] * 1_000_000_000_000_000 + burns.sum(burn => true_shift(warning, burn, axis))
}

spec fn true_shift(warning: Warning, burn: Burn, axis: Axis) -> Int {
  (row, push) = (warning.drift[axis], burn.delta_v_mm_s)
  lead = warning.closest_at.micros() - burn.at.micros()
  if warning.tracked_at <= burn.at <= warning.closest_at {
    (row[0].units * push[0] + row[1].units * push[1] + row[2].units * push[2]) * lead
  } else {
    0
  }
}

// Neither the order of the burns matters, nor those that the orbit data already shows.
pub proof fn older_burns_add_nothing(warning: Warning, all: [Burn], since: Moment, recent: [Burn]) {
  require since <= warning.tracked_at, is_permutation(recent, all.filter(burn => since <= burn.at))
  claim moves_alike(warning, recent, all)

  same_shift(warning, all, since, recent, 0)
  same_shift(warning, all, since, recent, 1)
  same_shift(warning, all, since, recent, 2)
}

proof fn same_shift(warning: Warning, all: [Burn], since: Moment, recent: [Burn], axis: Axis) {
  require since <= warning.tracked_at, is_permutation(recent, all.filter(burn => since <= burn.at))
  claim true_miss(warning, recent, axis) == true_miss(warning, all, axis)
  claim every burn: Burn {
    true_miss(warning, recent + [burn], axis) == true_miss(warning, all + [burn], axis)
  }
}

pub proof fn squares_rise(low: Int, high: Int) {
  require 0 <= low <= high
  claim squared(low) <= squared(high)
  claim if low < high { squared(low) < squared(high) }
}

proof fn a_step_on_each_axis(x: Int, y: Int, z: Int, bound: Int) {
  require 0 <= x, 0 <= y, 0 <= z, 0 <= bound
  require squared(x) + squared(y) + squared(z) < squared(bound)
  claim squared(x + 1) + squared(y + 1) + squared(z + 1) < squared(bound + 3)
}
