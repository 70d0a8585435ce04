// When teachers open a room's windows, and how much outdoor air that lets in.
import ./bells { Minute }
import ./days { Day }
import ./design { Design }
import ./school { Class, Room, Slot }

// Open windows are shut once the reading is this many ppm under the opening level.
pub const closing_gap = 300

pub const ajar_below_celsius = 5

pub type Opening = shut | ajar | wide_open

// In liters a second.
pub fn Opening.flow(self, room: Room) -> Int {
  spec most = if room == :corridor { 0 } else if room == :hall { 600 } else { 150 }
  claim match self {
    :shut => result == 0
    :ajar => result * 3 == most
    :wide_open => result == most
  }

  match self {
    :shut => 0
    :ajar => room.window_flow / 3
    :wide_open => room.window_flow
  }
}

// How a room's windows stand during a minute, given its reading as that minute begins and how they
// stood in the one before.
pub fn decide(
  day: Day,
  design: Design,
  room: Room,
  minute: Minute,
  ppm: Int,
  before: Opening,
) -> Opening {
  claim follows_rule(day, design, room, minute, ppm, before, result)

  if not design.opens_windows or not room.has_windows() or design.is_locked(room) { return :shut }
  if before == :shut and ppm < design.opening_level { return :shut }
  if ppm <= design.opening_level - closing_gap { return :shut }
  if not day.has_class_in(room, minute) or day.has_exam_in(room, minute) { return :shut }
  if day.is_raining(minute) or day.celsius < ajar_below_celsius { :ajar } else { :wide_open }
}

// The rule on the Assumptions tab, for claims to use.
pub spec fn follows_rule(
  day: Day,
  design: Design,
  room: Room,
  minute: Minute,
  ppm: Int,
  before: Opening,
  now: Opening,
) -> Bool {
  is_wanted = if before == :shut {
    ppm >= design.opening_level
  } else {
    design.opening_level - ppm < 300
  }

  is_open = is_wanted and may_open(day, design, room, minute)
  is_mild = day.celsius >= 5 and not day.is_raining(minute)
  (now != :shut) == is_open and (now == :wide_open) == (is_open and is_mild)
}

pub spec fn may_open(day: Day, design: Design, room: Room, minute: Minute) -> Bool {
  exam = Slot { place: :inside(room), activity: :exam }
  has_class = any class: Class { day.slot_at(class, minute).place == :inside(room) }
  has_exam = any class: Class { day.slot_at(class, minute) == exam }
  is_unlocked = room != :corridor and not design.locks[Int(room)]
  design.opens_windows and is_unlocked and has_class and not has_exam
}
