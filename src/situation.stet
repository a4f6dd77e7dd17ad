// All that's known about one satellite at one moment, which is what every decision is made from.
import ./drift { Burn, Warning }
import ./satellite { Satellite }

pub data KnownWarning { id: Text, warning: Warning }

pub data Situation {
  now: Moment,
  satellite: Satellite,
  warnings: List<KnownWarning>,  // in order of id
  fired: List<Burn>,             // the burns that it has already made
}
