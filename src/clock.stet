// The time by which a caller's own times are judged.
import server/saved_state { Tx }

// The latest time that has come. `tx.now` is rounded down to a millisecond, but unlike the clock,
// it doesn't follow a small step back.
pub fn present(tx: Tx) -> Moment { max(tx.now, Clock.now()) }
