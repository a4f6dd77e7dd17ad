// All that's known about one satellite at one moment, which is what every decision is made from.
import json { Json }
import ./drift { Burn, Warning }
import ./satellite { Label, Satellite }

// A pass over a ground station, during which commands can be sent.
pub data Contact { station: Label, starts_at: Moment, ends_at: Moment }
  where starts_at < ends_at, "ends_at must be after starts_at"

pub Contact is Json

pub data KnownWarning { id: Text, warning: Warning }
pub data KnownContact { id: Text, contact: Contact }

pub data Situation {
  now: Moment,
  satellite: Satellite,
  warnings: List<KnownWarning>,  // in order of id, if it has them all
  contacts: List<KnownContact>,
  fired: List<Burn>,  // the burns that it has already made
  has_pending_burn: Bool,
} where now >= Moment.epoch()  // so that working back from a time can't run off the calendar
