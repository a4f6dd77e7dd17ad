// Sample values for the tests.
import ./drift { Burn, Meters, MillimetersPerSecond, Warning }
import ./satellite { Satellite, Seat }
import ./situation { KnownWarning, Situation }

// A command takes 2 minutes to send, and has to be on board 10 minutes before its burn.
pub fn kestrel() -> Satellite {
  Satellite {
    limit_m: 1000,
    send_s: 120,
    arm_s: 600,
    navigation: Seat { primary: "nina", deputy: "ned", reserve_s: 3600 },
    payload: Seat { primary: "pia", deputy: "paul", reserve_s: 2400 },
    director: Seat { primary: "dora", deputy: "dan", reserve_s: 1200 },
  }
}

// Counts from 2027-03-01 at 09:00 UTC, when a scene starts.
pub fn after(elapsed: Duration) -> Moment { Moment.from_seconds(1_803_891_600) + elapsed }

// 10 mm/s along the track, ten hours into a scene.
pub fn nudge(along_mm_s: MillimetersPerSecond = 10) -> Burn {
  Burn { at: after(10h), delta_v_mm_s: [0, along_mm_s, 0] }
}

// An approach 50,000 s after `nudge`, which moves it by -1,500 m along the track.
pub fn approach(along_m: Meters, revision: Size = 1) -> Warning {
  Warning {
    object: "debris",
    revision,
    tracked_at: after(-2h),
    closest_at: after(10h + 50_000s),
    miss_m: [0, along_m, 0],
    drift: [[0, 0, 0], [0, -3, 0], [0, 0, 0]],
  }
}

// Kestrel at the start of a scene. Its warnings are named w0, w1 and so on.
pub fn facing(warnings: [Warning]) -> Situation {
  known = List.filled_by(warnings.size, i => KnownWarning { id: "w{i}", warning: warnings[i] })
  Situation { now: after(0s), satellite: kestrel(), warnings: known, fired: [] }
}
