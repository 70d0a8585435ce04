// Traces a reading back to the events behind it.
import ./bells { Minute }
import ./days { Crowd }
import ./fan
import ./mixing { outdoor_ppm }
import ./replay { Replay }
import ./school { Room }
import ./shortfall { Shortfall }
import ./spells { spells }

// A stretch in which one crowd, or nobody, was in the room. `ppm` is its part of the reading.
pub data Event { key start: Minute, end: Minute, crowd: Crowd, ppm: Int }

// Everything that has happened in a room before `minute`, in order.
pub fn events_behind(replay: Replay, room: Room, minute: Minute) -> List<Event> {
  claim outdoor_ppm + result.sum(event => event.ppm) == replay.ppm(room, minute)

  // An event names those who were in the room, in each of its minutes.
  claim every event in result {
    every during in event.start..event.end { replay.day.crowd(room, during) == event.crowd }
  }

  crowds = spells(List.filled_by(minute, earlier => replay.day.crowd(room, earlier)))
  var events = List<Event>(), explained = outdoor_ppm
  for spell in crowds {
    invariant explained == outdoor_ppm + events.sum(event => event.ppm)

    reading = readings_if_emptied(replay, room, spell.end)[minute]
    events.push(Event {
      start: spell.start,
      end: spell.end,
      crowd: spell.value,
      ppm: reading - explained,
    })

    explained = reading
  }

  events
}

// What the room would read all day, with the same airflow, if nobody breathed in it after
// `emptied`.
pub fn readings_if_emptied(replay: Replay, room: Room, emptied: Minute) -> List<Int> {
  claim result.size == bells.day_length + 1 and result[emptied] == replay.ppm(room, emptied)

  var readings = List.filled_by(emptied + 1, minute => replay.ppm(room, minute))
  var left = replay.excess(room, emptied)
  for minute in emptied..bells.day_length {
    left = replay.dilute(room, left, minute)
    readings.push(mixing.to_ppm(left))
  }

  readings
}

// What the fan did for a room during an event. A minute in a flush is blamed on nothing.
pub data Service {
  average_supply: F64 = 0.0,
  flushed_minutes: Int = 0,
  fan_limited_minutes: Int = 0,
  share_limited_minutes: Int = 0,
  minimum_limited_minutes: Int = 0,
}

pub fn service(replay: Replay, room: Room, event: Event) -> Service {
  // If a room has a share and is scheduled no air, the fan is to blame whenever it isn't flushed.
  spec is_airless = replay.design.has_fan
    and replay.design.share(room) > 0
    and fan.schedule(replay.design)[Int(room)] == 0
  claim if is_airless { result.share_limited_minutes == 0 }
  claim if is_airless and event.start <= event.end {
    result.fan_limited_minutes + result.flushed_minutes == event.end - event.start
  }

  scheduled = fan.schedule(replay.design)[Int(room)]
  is_short = Shortfall(replay.design).has(room)
  var given = Service {}, supplied = 0
  for minute in event.start..event.end {
    invariant if is_airless {
      given.share_limited_minutes == 0
        and given.fan_limited_minutes + given.flushed_minutes == minute - event.start
    }

    supplied += replay.airflow(minute).supply(room)
    if replay.flushed_rooms(minute).has(room) {
      given.flushed_minutes += 1
      continue
    }

    match blame(replay, room, minute, scheduled, is_short) {
      :fan => given.fan_limited_minutes += 1
      :share => given.share_limited_minutes += 1
      :minimum => given.minimum_limited_minutes += 1
      :nothing => {}
    }
  }

  Service { ..given, average_supply: F64(supplied) / F64(event.end - event.start) }
}

type Blame = fan | share | minimum | nothing

// What held a room back in one minute. A room that the fan leaves short in the schedule is held
// back all day, with or without sensors. Any other is only held back if its sensor wants more.
fn blame(replay: Replay, room: Room, minute: Minute, scheduled: Int, is_short: Bool) -> Blame {
  if is_short { return :fan }
  if not replay.design.has_fan or not replay.design.has_sensors { return :nothing }

  (supply, minimum) = (replay.airflow(minute).supply(room), replay.design.minimum(room))
  if supply < fan.demand(scheduled, minimum, replay.ppm(room, minute)) { return :fan }
  if supply != fan.demand(scheduled, minimum, fan.sensor_full.ppm) { return :nothing }

  // The sensor has all that it could ever ask for, so the limit is whatever set the schedule.
  is_scheduled_its_minimum = minimum > 0 and scheduled == minimum
  if is_scheduled_its_minimum { :minimum } else { :share }
}

// What a room's windows did during an event. Their flow is averaged over the whole event.
pub type Airing =
  | unused
  | locked
  | exam
  | allowed(wide_minutes: Int, ajar_minutes: Int, average_flow: F64)

pub fn airing(replay: Replay, room: Room, event: Event) -> Airing {
  if not replay.design.opens_windows or not room.has_windows() { return :unused }
  if replay.design.is_locked(room) { return :locked }
  if replay.day.has_exam_in(room, event.start) { return :exam }

  openings = List.filled_by(event.end - event.start, i => replay.opening(room, event.start + i))
  :allowed(
    wide_minutes: openings.count(opening => opening == :wide_open),
    ajar_minutes: openings.count(opening => opening == :ajar),
    average_flow: F64(openings.sum(opening => opening.flow(room))) / F64(openings.size),
  )
}

pub fn Airing.flow(self) -> F64 {
  if self is :allowed(_, _, flow) { flow } else { 0.0 }
}
