// The rules give exactly what the plain model does, in every minute of the day.
import random
import ./bells { Minute, day_length }
import ./causes
import ./days { Day }
import ./design { Design }
import ./energy
import ./exposure { Exposure, Tally, tally }
import ./limits { Limits }
import ./model { Minutes, Model }
import ./replay { Replay }
import ./school { Class, Room }

// The two starting designs, the variations whose figures other tests quote, and some extremes.
const samples = [
  Design { fan_size: 2000 },
  Design { fan_size: 2400, has_sensors: true },
  Design { fan_size: 3000 },
  Design { fan_size: 2000, has_flush: true },
  Design { fan_size: 2000, has_sensors: true },
  Design { fan_size: 2000, has_heat_recovery: true },
  Design { fan_size: 2000, shares: [10, 10, 10, 12, 10, 40, 10, 36, 12] },
  Design { fan_size: 2000, has_sensors: true, has_flush: true, has_fan: false },
  Design { fan_size: 5000, shares: [0; 9], has_sensors: true, has_flush: true },
  Design {
    fan_size: 1000,
    shares: [1, 60, 0, 60, 60, 7, 60, 0, 60],
    has_sensors: true,
    has_flush: true,
  },
  Design { fan_size: 2000, opens_windows: true, has_heat_recovery: true },
  Design {
    fan_size: 2400,
    opens_windows: true,
    opening_level: 800,
    has_sensors: true,
    has_flush: true,
  },
  Design { fan_size: 2000, opens_windows: true, opening_level: 2500, has_fan: false }.with_lock(
    :music, true,
  ),
  Design {
    fan_size: 1700,
    shares: [10, 7, 10, 12, 10, 0, 3, 36, 12],
    minimums: [0, 70, 10, 140, 80, 100, 120, 0, 50],
    has_sensors: true,
    has_flush: true,
    opens_windows: true,
  },
  Design { fan_size: 1100, minimums: [0, 0, 10, 600, 0, 70, 600, 0, 0], has_flush: true },
  Design { fan_size: 1000, minimums: [0, 0, 0, 300, 0, 0, 300, 0, 0], has_sensors: true },
]

fn expect_same_rooms(replay: Replay, plain: Model) {
  for minute in 0..=day_length {
    expect replay.airflow(minute).supplies == plain.supplies[minute]
    expect Room.all.map(room => replay.window_flow(room, minute)) == plain.window_air[minute]
    expect replay.flushed_rooms(minute) == Room.all.filter(room => plain.is_flushed(room, minute))
    for room in Room.all { expect replay.ppm(room, minute) == plain.ppm(room, minute) }
  }
}

fn expect_same_classes(replay: Replay, plain: Model, limits: Limits, until: Minute) {
  breathed = Exposure(replay)
  child = breathed.average_child(until, limits)
  expect child.stale == plain.stale_per_child(limits, until: until)
  expect child.draft == plain.draft_per_child(until: until)
  for class in Class.all {
    for minute, breath in breathed.of_class(class) {
      expect breath.ppm == plain.air(class, minute)
      expect breath.ppm - breath.inherited == plain.air_from_fresh(class, minute)
    }

    Minutes { fresh, stuffy, stale, inherited, draft } = plain.minutes(class, limits)
    expect tally(breathed.of_class(class), limits)
      == Tally { fresh, stuffy, stale, inherited, draft }
  }
}

fn expect_same(day: Day, design: Design, limits: Limits, until: Minute) {
  (replay, plain) = (Replay(day, design), Model(day, design))
  expect_same_rooms(replay, plain)
  expect_same_classes(replay, plain, limits, until)

  used = energy.used_until(replay, until)
  expect used.fan_watt_hours == plain.fan_watt_hours(until: until)
  expect used.heat_watt_hours == plain.heat_watt_hours(until: until)
  expect used.window_watt_hours == plain.window_watt_hours(until: until)
}

test "the sample designs agree with the plain model, on every day" {
  set_time_limit(120s)
  expect_same(each(Day.all), each(samples), Limits {}, day_length)
}

test "any design agrees with the plain model" (
  day: Day,
  design: Design,
  limits: Limits,
  until: Minute,
) {
  set_time_limit(120s)
  expect_same(day, design, limits, until)
}

// Nine generated minimums are often too much for the fan, which leaves the shares nothing to do.
test "any design whose minimums fit its fan agrees with the plain model" (
  day: Day,
  design: Design,
) {
  set_time_limit(120s)
  var fitted = copy design
  while fitted.minimums.sum(minimum => Int(minimum)) > fitted.fan_size * 3 / 5 {
    for edit minimum in fitted.minimums { minimum = minimum / 20 * 10 }
  }

  expect_same_rooms(Replay(day, fitted), Model(day, fitted))
}

test "a reading is divided among its events as the plain model divides it" (
  day: Day,
  design: Design,
  room: Room,
  minute: Minute,
) {
  plain = Model(day, design)
  for event in causes.events_behind(Replay(day, design), room, minute) {
    expect event.ppm
      == plain.ppm_if_emptied(room, event.end, minute)
        - plain.ppm_if_emptied(room, event.start, minute)
  }
}

// The fan is blamed just when a room got less than it wanted, or its share was left no air.
// Otherwise the room's share or minimum is, just when no reading could have won it more.
fn expect_fair_blame(day: Day, design: Design) {
  (replay, plain) = (Replay(day, design), Model(day, design))
  for room in Room.all {
    minimum = design.minimums[Int(room)]
    is_left_out = plain.schedule[Int(room)] == 0 and design.shares[Int(room)] > 0
    for event in causes.events_behind(replay, room, day_length) {
      var due = causes.Service {}
      for minute in event.start..event.end {
        got = plain.supplies[minute][Int(room)]
        if plain.is_flushed(room, minute) {
          due.flushed_minutes += 1
          continue
        }

        if not design.has_fan { continue }
        if is_left_out or got < max(plain.wanted(room, plain.ppm(room, minute)), minimum) {
          due.fan_limited_minutes += 1
        }

        if design.has_sensors and not is_left_out and got >= plain.wanted(room, 1_000_000) {
          if minimum > 0 and got * 100 == minimum * 260 {
            due.minimum_limited_minutes += 1
          } else {
            due.share_limited_minutes += 1
          }
        }
      }

      supplies = plain.supplies[event.start..event.end].map(rooms => rooms[Int(room)])
      due.average_supply = F64(supplies.sum()) / F64(supplies.size)
      expect causes.service(replay, room, event) == due
    }
  }
}

test "under the sample designs, every event blames what held its room back" {
  set_time_limit(120s)
  expect_fair_blame(each(Day.all), each(samples))
}

test "under any design, every event blames what held its room back" (day: Day, design: Design) {
  set_time_limit(120s)
  expect_fair_blame(day, design)
}

// A design whose minimums leave no more than 30 L/s of the fan's quiet speed for the shares.
pub fn tight_design(seed: u64) -> Design {
  var rng = random.new(seed)
  var design = Design {
    fan_size: 1000 + 100 * rng.below(41),
    has_sensors: rng.below(2) == 0,
    has_flush: rng.below(2) == 0,
  }

  for edit share in design.shares { share = [0, 1, 10, 60][rng.below(4)] }

  var rooms: List<Room> = Room.all, left = design.fan_size * 3 / 5 - 10 * rng.below(4)
  rng.shuffle(edit rooms)
  for room in rooms {
    design.minimums[Int(room)] = min(left, 600)
    left -= min(left, 600)
  }

  design
}

test "when the minimums only just fit, every event blames what held its room back" (
  day: Day,
  seed: u64,
) {
  set_time_limit(120s)
  expect_fair_blame(day, tight_design(seed))
}

test "under any design, every event reports its windows as they were" (day: Day, design: Design) {
  set_time_limit(120s)
  (replay, plain) = (Replay(day, design), Model(day, design))
  for room in Room.all {
    for event in causes.events_behind(replay, room, day_length) {
      flows = plain.window_air[event.start..event.end].map(rooms => rooms[Int(room)])
      due: causes.Airing = if room == :corridor or not design.opens_windows {
        :unused
      } else if design.locks[Int(room)] {
        :locked
      } else if model.activities_in(day, room, event.end - 1).has(:exam) {
        :exam
      } else {
        :allowed(
          wide_minutes: flows.count(flow => flow is 150 | 600),
          ajar_minutes: flows.count(flow => flow is 50 | 200),
          average_flow: F64(flows.sum()) / F64(flows.size),
        )
      }

      expect causes.airing(replay, room, event) == due
    }
  }
}
