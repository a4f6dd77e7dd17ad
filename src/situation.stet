// All that's known about one satellite at one moment, which is what every decision is made from.
import json { Json }
import ./drift { Burn, Warning }
import ./satellite { Label, Satellite }

// A pass over a ground station, during which commands can be sent.
pub data Contact { station: Label, starts_at: Moment, ends_at: Moment }
  where starts_at < ends_at, "ends_at must be after starts_at"

pub Contact is Json

pub data KnownWarning { id: Text, warning: Warning }
pub data KnownContact { id: Text, contact: Contact }

// What a plan or a stage is worked out from. It's much quicker to gather than a whole situation.
pub data Timetable { now: Moment, satellite: Satellite, contacts: Frozen<List<KnownContact>> }
  where now >= Moment.epoch()  // so that working back from a time can't run off the calendar

pub data Situation {
  now: Moment,
  satellite: Satellite,
  warnings: List<KnownWarning>,  // all of them in order of id, or just those that were asked for
  contacts: Frozen<List<KnownContact>>,  // so that its timetable can share them
  fired: List<Burn>,  // the burns that it has made, and that those warnings may have yet to show
  has_pending_burn: Bool,
} where now >= Moment.epoch()

pub fn Situation.timetable(self) -> Timetable {
  claim result.now == @now and result.satellite == @satellite and result.contacts == @contacts

  Timetable { now: @now, satellite: @satellite, contacts: @contacts }
}
