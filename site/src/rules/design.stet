// The choices that make up one ventilation design.
import json { Json }
import ./school { Room, room_count }

pub const smallest_fan = 1000
pub const largest_fan = 5000
pub const fan_step = 100
pub const widest_share = 60
pub const highest_minimum = 600
pub const minimum_step = 10
pub const lowest_opening = 800
pub const highest_opening = 2500

// What the fan delivers at full speed, in liters a second.
pub type FanSize = Int where smallest_fan <= it <= largest_fan

// A room's part of the fan's air. Only the proportions between the rooms matter.
pub type Share = Int where 0 <= it <= widest_share

// The least air that a room is to get from the fan, in liters a second.
pub type Minimum = Int where 0 <= it <= highest_minimum and it % minimum_step == 0

// The reading at which teachers open windows, in ppm.
pub type OpeningLevel = Int where lowest_opening <= it <= highest_opening

pub data Design {
  fan_size: FanSize,
  shares: [Share; room_count] = [10, 10, 10, 12, 10, 10, 10, 36, 12],
  minimums: [Minimum; room_count] = [0; room_count],
  has_sensors: Bool = false,
  has_flush: Bool = false,
  has_heat_recovery: Bool = false,

  // Without a fan, the settings above are kept but do nothing.
  has_fan: Bool = true,

  opens_windows: Bool = false,
  opening_level: OpeningLevel = 1200,
  locks: [Bool; room_count] = [false; room_count],
}

pub Design is Json

pub fn Design.share(self, room: Room) -> Share { @shares[Int(room)] }

pub fn Design.minimum(self, room: Room) -> Minimum { @minimums[Int(room)] }

pub fn Design.is_locked(self, room: Room) -> Bool { room.has_windows() and @locks[Int(room)] }

// What one control does to a design.
pub type Setting =
  | fan_size(FanSize)
  | share(Room, Share)
  | minimum(Room, Minimum)
  | sensors(Bool)
  | flush(Bool)
  | heat_recovery(Bool)
  | fan(Bool)
  | windows(Bool)
  | opening_level(OpeningLevel)
  | lock(Room, Bool)

pub fn Design.with_setting(self, setting: Setting) -> Design {
  match setting {
    :fan_size(fan_size) => Design { ..self, fan_size }
    :share(room, share) => @with_share(room, share)
    :minimum(room, minimum) => @with_minimum(room, minimum)
    :sensors(has_sensors) => Design { ..self, has_sensors }
    :flush(has_flush) => Design { ..self, has_flush }
    :heat_recovery(has_heat_recovery) => Design { ..self, has_heat_recovery }
    :fan(has_fan) => Design { ..self, has_fan }
    :windows(opens_windows) => Design { ..self, opens_windows }
    :opening_level(opening_level) => Design { ..self, opening_level }
    :lock(room, is_locked) => @with_lock(room, is_locked)
  }
}

pub fn Design.with_share(self, room: Room, share: Share) -> Design {
  var changed = self
  changed.shares[Int(room)] = share
  changed
}

pub fn Design.with_minimum(self, room: Room, minimum: Minimum) -> Design {
  var changed = self
  changed.minimums[Int(room)] = minimum
  changed
}

pub fn Design.with_lock(self, room: Room, is_locked: Bool) -> Design {
  var changed = self
  changed.locks[Int(room)] = is_locked
  changed
}
