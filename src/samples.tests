// Sample values for the tests.
import ./drift { Burn, Meters, MillimetersPerSecond, Warning }
import ./satellite { PositiveSeconds, Satellite, Seat }
import ./situation { Contact, KnownContact, KnownWarning, Situation }

// Those of navigation, payload and the director.
pub type Reserves = [PositiveSeconds; 3]

// A command takes 2 minutes to send, and has to be on board 10 minutes before its burn.
pub fn kestrel(reserves_s: Reserves = [3600, 2400, 1200]) -> Satellite {
  Satellite {
    limit_m: 1000,
    send_s: 120,
    arm_s: 600,
    navigation: Seat { primary: "nina", deputy: "ned", reserve_s: reserves_s[0] },
    payload: Seat { primary: "pia", deputy: "paul", reserve_s: reserves_s[1] },
    director: Seat { primary: "dora", deputy: "dan", reserve_s: reserves_s[2] },
  }
}

// A command takes a second to send, and its burn can follow at once.
pub fn quick_kestrel(reserves_s: Reserves = [1, 1, 1]) -> Satellite {
  Satellite { ..kestrel(reserves_s), send_s: 1, arm_s: 0 }
}

// Counts from 2027-03-01 at 09:00 UTC, when a scene starts.
pub fn after(elapsed: Duration) -> Moment { Moment.from_seconds(1_803_891_600) + elapsed }

// 10 mm/s along the track, ten hours into a scene.
pub fn nudge(along_mm_s: MillimetersPerSecond = 10) -> Burn {
  Burn { at: after(10h), delta_v_mm_s: [0, along_mm_s, 0] }
}

// An approach 50,000 s after `nudge`, which moves it by -1,500 m along the track.
pub fn approach(along_m: Meters, revision: Size = 1) -> Warning {
  Warning {
    object: "debris",
    revision,
    tracked_at: after(-2h),
    closest_at: after(10h + 50_000s),
    miss_m: [0, along_m, 0],
    drift: [[0, 0, 0], [0, -3, 0], [0, 0, 0]],
  }
}

pub fn pass(start: Duration, length: Duration = 10m) -> Contact {
  Contact { station: "Svalbard", starts_at: after(start), ends_at: after(start + length) }
}

// With these, a command for `nudge` has to start by 8h 8m. Navigation's deadline is then 6h 8m,
// payload's is 7h 8m, and the director's is 7h 48m.
pub fn usual_passes() -> List<Contact> { [pass(2h), pass(5h), pass(8h), pass(11h)] }

// Kestrel at the start of a scene. Its warnings are named w0, w1 and so on, and its contacts c0,
// c1.
pub fn facing(warnings: [Warning], contacts: [Contact] = usual_passes()) -> Situation {
  known = List.filled_by(contacts.size, i => KnownContact { id: "c{i}", contact: contacts[i] })
  Situation {
    now: after(0s),
    satellite: kestrel(),
    warnings: List.filled_by(warnings.size, i => KnownWarning { id: "w{i}", warning: warnings[i] }),
    contacts: Frozen.of(known),
    fired: [],
    has_pending_burn: false,
  }
}

// README.md's warning, with any miss. It's closest a day into a scene.
pub fn passing(miss_m: [Meters; 3], revision: Size = 1) -> Warning {
  Warning { ..approach(0, revision), closest_at: after(24h), miss_m }
}
