// Sample values for the tests.
import ./satellite { Satellite, Seat }

// A command takes 2 minutes to send, and has to be on board 10 minutes before its burn.
pub fn kestrel() -> Satellite {
  Satellite {
    limit_m: 1000,
    send_s: 120,
    arm_s: 600,
    navigation: Seat { primary: "nina", deputy: "ned", reserve_s: 3600 },
    payload: Seat { primary: "pia", deputy: "paul", reserve_s: 2400 },
    director: Seat { primary: "dora", deputy: "dan", reserve_s: 1200 },
  }
}
