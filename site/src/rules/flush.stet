// When the fan flushes, and which rooms. How it divides the extra air among them is in fan.stet.
import ./bells { Minute }
import ./days { Day }
import ./design { Design }
import ./school { Class, Room }

// A flush lasts for a changeover, and clears the rooms that were in use just before it. It's
// too loud to teach over, and one fan serves every room, so teaching anywhere rules it out.
pub fn rooms_due(day: Day, design: Design, minute: Minute) -> List<Room> {
  claim every room: Room { result.has(room) == is_due(day, design, room, minute) }

  if not design.has_fan or not design.has_flush { return [] }
  if bells.changing_to(minute) is none or day.is_teaching(minute) { return [] }
  ended = bells.session_at(minute)
  Room.all.filter(room => design.share(room) > 0 and day.crowd(room, ended.start).people() > 0)
}

// The same rule for one room, for claims to use.
pub spec fn is_due(day: Day, design: Design, room: Room, minute: Minute) -> Bool {
  design.has_fan
    and design.has_flush
    and bells.changing_to(minute) is not none
    and every class: Class {
      day.slot_at(class, minute).activity is not :lesson | :exam | :singing | :sport
    }
    and design.share(room) > 0
    and day.crowd(room, bells.session_at(minute).start).people() > 0
}
