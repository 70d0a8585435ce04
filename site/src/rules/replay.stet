// A whole day under a design, worked out before anything is played. The page only looks things up
// in a Replay, so how it's played back can't change a result.
import ./bells { Minute, day_length }
import ./days { Day }
import ./design { Design }
import ./fan { Airflow }
import ./flush
import ./mixing { Excess }
import ./school { Room, room_count }
import ./windows { Opening }

part guarantees

// The air in each room as a minute begins, and the breath and fresh air that the minute adds.
data Frame { excess: List<Excess>, breath: List<Size>, airflow: Airflow, openings: List<Opening> }
  where excess.size == room_count and breath.size == room_count and openings.size == room_count

pub type Replay { pub readonly day: Day, pub readonly design: Design, frames: List<Frame> }
  claim @frames.size == day_length + 1
  claim every excess in @frames[0].excess { excess == 0 }
  claim every frame in @frames { frame.airflow.delivered <= @design.fan_size }
  claim every minute in 0..=day_length { @frames[minute].has_breath_of(@day, minute) }
  claim every minute in 0..=day_length { @frames[minute].runs_fan_of(@day, @design, minute) }
  claim every minute in 0..=day_length { @frames[minute].keeps_schedule_of(@day, @design, minute) }
  claim every minute in 0..=day_length { @frames[minute].keeps_minimums_of(@design) }
  claim every minute in 0..day_length { @frames[minute].leads_to(@frames[minute + 1].excess) }
  claim @frames[0].moves_windows_of(@day, @design, 0, all_shut)
  claim every minute in 1..=day_length {
    @frames[minute].moves_windows_of(@day, @design, minute, @frames[minute - 1].openings)
  }

const all_shut = List.filled(room_count, Opening.shut)

spec fn Frame.has_breath_of(self, day: Day, minute: Minute) -> Bool {
  opaque

  every room: Room { @breath[Int(room)] == day.breathed_into(room, minute) }
}

// The fan is flat out during a flush and quiet otherwise, and a room that's shut off gets nothing.
spec fn Frame.runs_fan_of(self, day: Day, design: Design, minute: Minute) -> Bool {
  opaque

  is_flushing = any room: Room { flush.is_due(day, design, room, minute) }
  is_right_speed = if is_flushing {
    @airflow.delivered == design.fan_size
  } else {
    @airflow.delivered <= fan.quiet_flow(design)
  }

  is_right_speed and every room: Room {
    design.share(room) > 0 or design.minimum(room) > 0 or @airflow.supply(room) == 0
  }
}

// Without sensors, no room is ever short of its scheduled air, and only a flushed one gets more.
spec fn Frame.keeps_schedule_of(self, day: Day, design: Design, minute: Minute) -> Bool {
  opaque

  if design.has_sensors { return true }
  schedule = fan.schedule(design)
  schedule.size == room_count and every room: Room {
    extra = @airflow.supply(room) - schedule[Int(room)]
    extra == 0 or (extra > 0 and flush.is_due(day, design, room, minute))
  }
}

spec fn Frame.keeps_minimums_of(self, design: Design) -> Bool {
  opaque

  not fan.meets_minimums(design)
    or every room: Room { @airflow.supply(room) >= design.minimum(room) }
}

spec fn Frame.moves_windows_of(
  self,
  day: Day,
  design: Design,
  minute: Minute,
  before: [Opening],
) -> Bool {
  opaque

  before.size == room_count and every room: Room {
    ppm = mixing.nearest_ppm(@excess[Int(room)])
    windows.follows_rule(day, design, room, minute, ppm, before[Int(room)], @openings[Int(room)])
  }
}

spec fn Frame.leads_to(self, next: [Excess]) -> Bool {
  opaque

  next.size == room_count and every room: Room {
    fresh_air = @airflow.supply(room) + @openings[Int(room)].flow(room)
    next[Int(room)] == mixing.mixed(room, @excess[Int(room)], fresh_air, @breath[Int(room)])
  }
}

pub fn Replay.new(day: Day, design: Design) -> Replay {
  claim result.day == day and result.design == design

  var frames = List<Frame>()
  var excess: List<Excess> = List.filled(room_count, 0)
  var openings = all_shut
  for minute in 0..=day_length {
    invariant every level in (if minute == 0 { excess } else { frames[0].excess }) { level == 0 }
    invariant if minute > 0 { frames[minute - 1].leads_to(excess) }
    invariant openings == if minute == 0 { all_shut } else { frames[minute - 1].openings }

    frame = Frame(day, design, minute, excess, openings)
    excess = frame.next_excess()
    openings = frame.openings
    frames.push(frame)
  }

  Replay { day, design, frames }
}

fn Frame.new(
  day: Day,
  design: Design,
  minute: Minute,
  take excess: List<Excess>,
  before: [Opening],
) -> Frame {
  require before.size == room_count
  claim result.excess == old excess and result.airflow.delivered <= design.fan_size
  claim result.has_breath_of(day, minute) and result.runs_fan_of(day, design, minute)
  claim result.keeps_schedule_of(day, design, minute) and result.keeps_minimums_of(design)
  claim result.moves_windows_of(day, design, minute, before)

  flushed = flush.rooms_due(day, design, minute)
  prove if flushed.size > 0 { flush.is_due(day, design, flushed[0], minute) }
  readings = excess.map(level => mixing.to_ppm(level))
  airflow = fan.airflow(design, readings, flushed)
  openings: List<Opening> = Room.all.map(
    room => windows.decide(day, design, room, minute, readings[Int(room)], before[Int(room)])
  )
  Frame { excess, breath: Room.all.map(room => day.breath(room, minute)), airflow, openings }
}

fn Frame.next_excess(self) -> List<Excess> {
  claim @leads_to(result)

  Room.all.map(room => @stir(room, @excess[Int(room)]))
}

fn Frame.fresh_air(self, room: Room) -> Int {
  @airflow.supply(room) + @openings[Int(room)].flow(room)
}

fn Frame.stir(self, room: Room, level: Excess) -> Excess {
  claim result == mixing.mixed(room, level, @fresh_air(room), @breath[Int(room)])

  mixing.mix(room, level, @fresh_air(room), @breath[Int(room)])
}

pub fn Replay.airflow(self, minute: Minute) -> read Airflow {
  claim result.supplies.sum() == result.delivered and result.delivered <= @design.fan_size

  @frames[minute].airflow
}

pub fn Replay.opening(self, room: Room, minute: Minute) -> Opening {
  @frames[minute].openings[Int(room)]
}

pub fn Replay.window_flow(self, room: Room, minute: Minute) -> Int {
  @opening(room, minute).flow(room)
}

pub fn Replay.excess(self, room: Room, minute: Minute) -> Excess {
  @frames[minute].excess[Int(room)]
}

pub fn Replay.ppm(self, room: Room, minute: Minute) -> Int { mixing.to_ppm(@excess(room, minute)) }

// Where a minute's breath and fresh air would take a room, had it begun that minute at `level`.
pub fn Replay.stir(self, room: Room, level: Excess, minute: Minute) -> Excess {
  claim result == @stirred(room, level, minute)

  prove @frames[minute].breath[Int(room)] == @day.breathed_into(room, minute)
  @frames[minute].stir(room, level)
}

// A room is mixed with the air that's shown at its vent and its windows, and the breath of whoever
// is there.
pub spec fn Replay.stirred(self, room: Room, level: Int, minute: Minute) -> Int {
  opaque

  require level >= 0
  claim result >= 0

  fresh_air = @airflow(minute).supply(room) + @window_flow(room, minute)
  mixing.mixed(room, level, fresh_air, @day.breathed_into(room, minute))
}

pub proof fn mixing_uses_vents_and_windows(replay: Replay, room: Room, minute: Minute) {
  require minute < day_length
  claim replay.excess(room, minute + 1) == replay.stirred(room, replay.excess(room, minute), minute)

  prove replay.frames[minute].leads_to(replay.frames[minute + 1].excess)
}

// What's left of some part of a room's carbon dioxide, after one minute's fresh air. Every part is
// diluted alike, which is what lets a reading be traced back to those who breathed it out.
pub fn Replay.dilute(self, room: Room, part: Excess, minute: Minute) -> Excess {
  mixing.mix(room, part, @frames[minute].fresh_air(room), 0)
}

// A room's ppm at every minute of the day.
pub fn Replay.readings(self, room: Room) -> List<Int> {
  claim result.size == day_length + 1
  claim every minute in 0..=day_length { result[minute] == @ppm(room, minute) }

  @frames.map(frame => mixing.to_ppm(frame.excess[Int(room)]))
}

pub fn Replay.flushed_rooms(self, minute: Minute) -> List<Room> {
  // The page never reports a flush that isn't running, or one in a room that has no share.
  claim result.is_empty() == (@airflow(minute).delivered < @design.fan_size)
  claim every room in result { @design.share(room) > 0 }

  flushed = flush.rooms_due(@day, @design, minute)
  prove if flushed.is_empty() {
    every room: Room { not flush.is_due(@day, @design, room, minute) }
  }

  prove if flushed.size > 0 { flush.is_due(@day, @design, flushed[0], minute) }
  flushed
}
