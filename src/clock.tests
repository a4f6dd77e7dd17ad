// A tracked_at that has passed isn't in the future, even within the same millisecond.
import json
import sim
import server/scenarios { wait }
import ./samples { after, passing }
import ./scenes { Crew, refused, with_crew }

with scenarios

type Micros = Int where 0 <= it < 1_000_000
type Decimals = Int where 1 <= it <= 30

// Puts a warning whose tracked_at is written with that many decimals, cut off or padded.
fn warn(crew: Crew, id: Str, tracked_at: Moment, decimals: Decimals) -> scenarios.Reply {
  fraction = (tracked_at.micros() % 1_000_000).zero_pad(6).pad_end(30, '0').first_bytes(decimals)
  written = "\"{"{tracked_at}".cut('.').0}.{fraction}Z\""
  body = json.encode(passing([40, -200, 0])).replace(json.encode(after(-2h)), written)
  crew.otto.put("/satellites/kestrel/warnings/{id}", body)
}

test "a tracked_at that has passed is taken, and one that's a second ahead isn't" (
  tries: [(Micros, Decimals); 20],
) {
  set_time_limit(2m)
  sim.set_max_delay(0ms)  // So a request can arrive in the millisecond in which it was made.
  with_crew(crew => {
    for i, (pause, decimals) in tries {
      wait(pause * 1us)
      expect warn(crew, "w{i}", Clock.now(), decimals).status() == 201

      // Cutting off its decimals would make it earlier.
      early = warn(crew, "early", Clock.now() + 1s, max(decimals, 6))
      expect refused(early) == "400 tracked_in_future"
    }
  })
}
