// What's set up for each satellite: its limit, how long a command takes, and who approves a burn.
import json { Json }

// The name of a satellite, a warning, a contact, a ground station or a piece of debris.
pub type Label = Text where 1 <= it.size <= 80

pub type LimitMeters = Int where 1 <= it <= 1_000_000

// Up to a week.
pub type Seconds = Int where 0 <= it <= 604_800
pub type PositiveSeconds = Int where 1 <= it <= 604_800

// Their deadlines come in this order, but they may sign in any.
pub type Desk = navigation | payload | director
pub Desk is Json

// `reserve_s` is how long this desk's deadline comes before the next desk's, or for the director,
// before the last moment at which the command can start to go out.
pub data Seat { primary: Text, deputy: Text, reserve_s: PositiveSeconds }

pub data Satellite {
  limit_m: LimitMeters,     // An approach that's closer than this is inside the limit.
  send_s: PositiveSeconds,  // How long it takes to send a command.
  arm_s: Seconds,           // How long before its burn a command has to be on board.
  lead_s: Seconds = 3600,   // How long before a threat's approach its last chance to burn is.
  navigation: Seat,
  payload: Seat,
  director: Seat,
}

pub Satellite is Json

pub fn Satellite.seat(self, desk: Desk) -> Seat {
  claim result == [@navigation, @payload, @director][Int(desk)]

  match desk {
    :navigation => @navigation
    :payload => @payload
    :director => @director
  }
}

// Every desk's primary and deputy.
pub fn Satellite.approvers(self) -> List<Text> {
  [
    @navigation.primary,
    @navigation.deputy,
    @payload.primary,
    @payload.deputy,
    @director.primary,
    @director.deputy,
  ]
}
