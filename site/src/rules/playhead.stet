// A position in the day, fine enough for smooth animation.
import ./bells { Minute, Session, day_length }

const ticks_per_minute = 1000
const last_tick = day_length * ticks_per_minute

type Tick = Int where 0 <= it <= last_tick

pub table Speed | minutes_per_second: u8 {
  slow          | 1
  normal        | 3
  fast          | 10
  fastest       | 30
}

pub type Playhead { tick: Tick }

pub fn Playhead.at(minute: Minute) -> Playhead {
  claim result.minute() == minute

  Playhead { tick: minute * ticks_per_minute }
}

pub fn Playhead.minute(self) -> Minute { @tick / ticks_per_minute }

// The minute with its fraction, which is only for drawing things on the move.
pub fn Playhead.time(self) -> F64 { F64(@tick) / F64(ticks_per_minute) }

pub fn Playhead.is_at_end(self) -> Bool { @tick == last_tick }

pub fn Playhead.after(self, milliseconds: u16, speed: Speed) -> Playhead {
  // At a minute a second, a millisecond is exactly one tick.
  Playhead { tick: min(@tick + Int(milliseconds) * speed.minutes_per_second, last_tick) }
}

// A slow screen and a fast one reach the same moment at the same time.
pub proof fn frames_add_up(start: Playhead, first: u8, second: u8, speed: Speed) {
  claim start.after(first, speed).after(second, speed) == start.after(u16(first) + second, speed)
}

const bell_times: List<Minute> = Session.all.flat_map(session => [session.start, session.end])

pub fn Playhead.next_bell(self) -> Minute {
  bell_times.first_where(bell => bell * ticks_per_minute > @tick) else day_length
}

pub fn Playhead.previous_bell(self) -> Minute {
  bell_times.last_where(bell => bell * ticks_per_minute < @tick) else 0
}

test "skipping by bells stops at each end of the day" {
  expect [0, 25, 84, 85, 420].map(minute => Playhead.at(minute).next_bell())
    == [25, 30, 85, 90, 420]
  expect [0, 25, 86, 420].map(minute => Playhead.at(minute).previous_bell()) == [0, 0, 85, 410]
}
