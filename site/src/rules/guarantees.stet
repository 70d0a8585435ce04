// What's proved of the fan and the windows, in every minute of every replay. Nothing here runs.
// It's a part of replay.stet, since these proofs rest on what a Replay claims of its frames.
part of replay

import ./bells { Session, changeover_length }
import ./school { Class }

// Adding up the figures at the nine vents gives the fan's own, which is within its size.
pub proof fn vents_never_exceed_fan(replay: Replay, minute: Minute) {
  spec vents = Room.all.sum(room => replay.airflow(minute).supply(room))
  claim vents == replay.airflow(minute).delivered and vents <= replay.design.fan_size
}

pub proof fn no_fan_gives_no_air(replay: Replay, room: Room, minute: Minute) {
  require not replay.design.has_fan
  claim replay.airflow(minute).delivered == 0 and replay.airflow(minute).supply(room) == 0
}

// Only a fan that's missing, or too small for the minimums, can leave a room short of its own.
pub proof fn minimums_hold_all_day(replay: Replay, room: Room, minute: Minute) {
  require replay.design.has_fan
  require Room.all.sum(other => Int(replay.design.minimum(other))) * 100
    <= replay.design.fan_size * 60
  claim replay.airflow(minute).supply(room) >= replay.design.minimums[Int(room)]

  prove fan.meets_minimums(replay.design)
  prove replay.frames[minute].keeps_minimums_of(replay.design)
}

// This goes by the timetable. The fan is quiet through any session that a class spends indoors,
// even if that's lunch or wet play. So it is in the changeover before, if the class is already
// there and doing the same thing, as in a double exam.
pub proof fn indoor_sessions_are_quiet(
  replay: Replay,
  class: Class,
  session: Session,
  minute: Minute,
) {
  require session.start - changeover_length <= minute < session.end
  require replay.day.slot_in(class, session).place is :inside(_)
  require replay.day.slot_at(class, minute) == replay.day.slot_in(class, session)
  claim replay.airflow(minute).delivered <= fan.quiet_flow(replay.design)
}

// This goes by what a class is shown doing. So it also covers teaching that runs on through a
// changeover into something else, as the Frogs' sport does until their lunch.
pub proof fn teaching_is_quiet(replay: Replay, class: Class, minute: Minute) {
  require replay.day.slot_at(class, minute).activity is :lesson | :exam | :singing | :sport
  claim replay.airflow(minute).delivered <= fan.quiet_flow(replay.design)
  claim replay.flushed_rooms(minute).is_empty()
}

// Windows start the day shut, and then follow the readings that the page shows.
pub proof fn windows_follow_readings(replay: Replay, room: Room, minute: Minute) {
  spec before = if minute == 0 { Opening.shut } else { replay.opening(room, minute - 1) }
  spec ppm = mixing.nearest_ppm(replay.excess(room, minute))
  spec now = replay.opening(room, minute)
  claim windows.follows_rule(replay.day, replay.design, room, minute, ppm, before, now)
}

// No lock is forced, no empty room is chilled and no exam is disturbed.
pub proof fn windows_do_no_harm(replay: Replay, room: Room, minute: Minute) {
  require replay.opening(room, minute) != :shut or replay.window_flow(room, minute) != 0
  claim replay.design.opens_windows and room != :corridor and not replay.design.locks[Int(room)]
  claim any class: Class { replay.day.slot_at(class, minute).place == :inside(room) }
  claim every class: Class {
    slot = replay.day.slot_at(class, minute)
    slot.place != :inside(room) or slot.activity != :exam
  }

  windows_follow_readings(replay, room, minute)
}
