// What the meeting is looking at. No result depends on anything here.
import ./playback
import ./rules/bells { Minute }
import ./rules/comparison { Side }
import ./rules/school { Class, Room }

pub table Topic | label: Str {
  follow        | "Follow a class"
  peaks         | "Find the peaks"
  designs       | "Change the designs"
  days          | "Compare all days"
  assumptions   | "Assumptions"
}

// A reading that someone has asked to have explained.
pub data Selection { side: Side, room: Room, minute: Minute }

pub var selected: Selection? = none
pub var topic = Topic.follow
pub var followed = Class.whales

pub fn open(chosen: Topic) { @topic = chosen }
pub fn follow(class: Class) { @followed = class }

pub fn select(reading: Selection) {
  playback.pause_at(reading.minute)
  @selected = reading
}

pub fn deselect() { @selected = none }
