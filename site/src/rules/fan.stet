// How much air the fan delivers in a minute, and which rooms get it. Flows are in liters a second,
// and a list of them is in the order of `Room.all`.
import ./design { Design }
import ./school { Room, room_count }

// Any faster than this and the fan would be too loud to teach over.
pub const quiet_percent = 60

// A sensor asks for a percentage of its room's scheduled air, which rises between these two points.
pub const sensor_idle = SensorPoint { ppm: 600, percent: 20 }
pub const sensor_full = SensorPoint { ppm: 1400, percent: 260 }

pub data SensorPoint { ppm: Int, percent: Int }

pub type Airflow { pub readonly delivered: Int, pub readonly supplies: List<Int> }
  claim @supplies.size == room_count
  claim @supplies.sum() == @delivered
  claim every supply in @supplies { supply >= 0 }

pub fn Airflow.supply(self, room: Room) -> Int { @supplies[Int(room)] }

fn full_flow(design: Design) -> Int {
  if design.has_fan { design.fan_size } else { 0 }
}

pub fn quiet_flow(design: Design) -> Int { full_flow(design) * quiet_percent / 100 }

// Divides a flow in proportion to some weights. What's lost to rounding one part goes to the next.
fn divide(flow: Int, weights: [Int]) -> List<Int> {
  proved require flow >= 0 and every weight in weights { weight >= 0 }
  claim result.size == weights.size
  claim result.sum() == if weights.sum() == 0 { 0 } else { flow }
  claim every part in result { part >= 0 }
  claim every i in 0..weights.size { weights[i] > 0 or result[i] == 0 }

  // No part is a whole liter away from its exact proportion.
  claim every i in 0..weights.size {
    weights.sum() == 0 or (result[i] * weights.sum() - flow * weights[i]).abs() < weights.sum()
  }

  whole = weights.sum()
  if whole == 0 { return List.filled(weights.size, 0) }

  var parts = List<Int>(), remainder = 0
  for at, weight in weights {
    invariant 0 <= remainder < whole
    invariant parts.sum() * whole + remainder == flow * weights[..at].sum()

    owed = flow * weight + remainder
    parts.push(owed / whole)
    remainder = owed % whole
  }

  parts
}

// Divides a flow in the same way, except that a part which would fall short of its floor gets
// exactly that. The others then divide the rest.
fn divide_above(flow: Int, weights: [Int], floors: [Int]) -> List<Int> {
  proved require weights.size == floors.size and floors.sum() <= flow
  proved require every weight in weights { weight >= 0 }
  proved require every floor in floors { floor >= 0 }
  claim result.size == weights.size
  claim result.sum() == if weights.sum() == 0 { floors.sum() } else { flow }
  claim every i in 0..weights.size { result[i] >= floors[i] }
  claim every i in 0..weights.size { weights[i] > 0 or result[i] == floors[i] }
  claim if floors.sum() == 0 { result == divide(flow, weights) }

  // Only its floor can lift a part a whole liter above its exact proportion.
  claim every i in 0..weights.size {
    result[i] == floors[i] or (result[i] - 1) * weights.sum() < flow * weights[i]
  }

  // A part that's above its floor is favored over no other, except by rounding.
  claim every i in 0..weights.size {
    every j in 0..weights.size {
      result[i] == floors[i] or (result[i] - 1) * weights[j] <= (result[j] + 1) * weights[i]
    }
  }

  claim terminates
  decreases floors.sum()

  whole = weights.sum()
  for at, floor in floors {
    if floor > 0 and (whole == 0 or flow * weights[at] < floor * whole) {
      var parts = divide_above(flow - floor, zeroed(copy weights, at), zeroed(copy floors, at))
      prove every i in 0..weights.size {
        i == at or parts[i] == floors[i] or (parts[i] - 1) * whole < flow * weights[i]
      } by {
        if i != at and parts[i] != floors[i] {
          a_floor_thins_the_rest(flow, whole, floor, weights[at], parts[i] - 1, weights[i])
        }
      }

      parts[at] = floor
      return parts
    }
  }

  divide(flow, weights)
}

// Once a floor has taken more than its weight would, every other weight is worth less.
proof fn a_floor_thins_the_rest(
  flow: Int,
  whole: Int,
  floor: Int,
  held: Int,
  part: Int,
  weight: Int,
) {
  require 0 <= held < whole and weight >= 0 and flow * held < floor * whole
  require part * (whole - held) < (flow - floor) * weight
  claim part * whole < flow * weight
}

fn zeroed(take numbers: List<Int>, at: Int) -> List<Int> {
  claim result.sum() == old numbers.sum() - old numbers[at]

  numbers[at] = 0
  numbers
}

pub fn minimum_flows(design: Design) -> List<Int> { design.minimums.map(minimum => Int(minimum)) }

// A missing fan has no flow, so it meets no minimum. What to tell someone is in shortfall.stet.
pub fn meets_minimums(design: Design) -> Bool { minimum_flows(design).sum() <= quiet_flow(design) }

// What each room is sure to get. That's its minimum, unless the minimums add up to more than the
// fan can quietly give. Then they're all cut back alike.
fn assured_flows(design: Design) -> List<Int> {
  claim result.size == room_count and result.sum() <= quiet_flow(design)
  claim every flow in result { flow >= 0 }
  claim every i in 0..room_count { design.minimums[i] > 0 or result[i] == 0 }
  claim if meets_minimums(design) {
    every i in 0..room_count { result[i] == design.minimums[i] }
  }

  minimums = minimum_flows(design)
  if meets_minimums(design) { minimums } else { divide(quiet_flow(design), minimums) }
}

// The designer's schedule: what each room gets at quiet speed, before sensors or a flush.
pub fn schedule(design: Design) -> List<Int> {
  claim result.size == room_count
  claim if design.shares.any(share => share > 0) { result.sum() == quiet_flow(design) }
  claim if minimum_flows(design).sum() == 0 {
    result == divide(quiet_flow(design), design.shares.map(share => Int(share)))
  }

  divide_above(quiet_flow(design), design.shares.map(share => Int(share)), assured_flows(design))
}

pub proof fn short_share_gets_exactly_its_minimum(design: Design, room: Room) {
  spec shares = design.shares.map(share => Int(share)).sum()

  require meets_minimums(design)
  require quiet_flow(design) * design.share(room) <= design.minimum(room) * shares

  claim schedule(design)[Int(room)] == design.minimum(room)
}

fn sensor_percent(ppm: Int) -> Int {
  rise = ppm.clamp(sensor_idle.ppm, sensor_full.ppm) - sensor_idle.ppm
  sensor_idle.percent
    + rise * (sensor_full.percent - sensor_idle.percent) / (sensor_full.ppm - sensor_idle.ppm)
}

// What a sensor asks for at some reading, given its room's scheduled air and its minimum.
pub fn demand(scheduled: Int, minimum: Int, ppm: Int) -> Int {
  max(scheduled * sensor_percent(ppm) / 100, minimum)
}

// If the sensors ask for more than the fan can quietly give, every room is cut back alike, but
// stops at its minimum.
fn quiet_supplies(design: Design, readings: [Int]) -> List<Int> {
  require readings.size == room_count
  claim result.size == room_count and result.sum() <= quiet_flow(design)
  claim every supply in result { supply >= 0 }
  claim design.has_sensors or result == schedule(design)
  claim every i in 0..room_count { result[i] >= assured_flows(design)[i] }
  claim if meets_minimums(design) {
    every i in 0..room_count { result[i] >= design.minimums[i] }
  }

  claim every i in 0..room_count {
    design.shares[i] > 0 or design.minimums[i] > 0 or result[i] == 0
  }

  scheduled = schedule(design)
  if not design.has_sensors { return scheduled }

  asked = List.filled_by(room_count, i => demand(scheduled[i], design.minimums[i], readings[i]))
  if asked.sum() <= quiet_flow(design) { return asked }
  divide_above(quiet_flow(design), asked, assured_flows(design))
}

// `readings` has each room's ppm. A flush runs the fan flat out, and the extra air is divided
// among the `flushed` rooms.
pub fn airflow(design: Design, readings: [Int], flushed: [Room]) -> Airflow {
  require readings.size == room_count
  claim result.delivered <= design.fan_size
  claim design.has_fan or result.delivered == 0
  claim if flushed.is_empty() { result.delivered <= quiet_flow(design) }

  // A fan with no sensors holds nothing back, as long as some room can take its air.
  claim if not design.has_sensors { result.delivered >= schedule(design).sum() }

  // Flushing one room never takes air away from another.
  claim every i in 0..room_count { result.supplies[i] >= quiet_supplies(design, readings)[i] }

  // It runs the fan flat out, and the extra goes to the flushed rooms alone.
  claim every room in flushed {
    design.share(room) == 0 or result.delivered == full_flow(design)
  }

  claim every room: Room {
    flushed.has(room) or result.supply(room) == quiet_supplies(design, readings)[Int(room)]
  }

  claim if meets_minimums(design) {
    every room: Room { result.supply(room) >= design.minimum(room) }
  }

  // A room that's shut off gets nothing.
  claim every room: Room {
    design.share(room) > 0 or design.minimum(room) > 0 or result.supply(room) == 0
  }

  usual = quiet_supplies(design, readings)
  weights: List<Int> =
    Room.all.map(room => if flushed.has(room) { Int(design.share(room)) } else { 0 })
  extra = divide(full_flow(design) - usual.sum(), weights)
  Airflow { delivered: usual.sum() + extra.sum(), supplies: add_flows(usual, extra) }
}

// Minimums that are too much for the fan all fall short alike, whatever the shares or sensors say.
pub proof fn small_fan_is_fair(design: Design, readings: [Int], flushed: [Room], room: Room) {
  require readings.size == room_count and not meets_minimums(design)
  claim (airflow(design, readings, flushed).supply(room) + 1) * minimum_flows(design).sum()
    > quiet_flow(design) * design.minimum(room)
}

fn add_flows(first: [Int], second: [Int]) -> List<Int> {
  proved require first.size == second.size
  claim result.size == first.size and result.sum() == first.sum() + second.sum()
  claim every i in 0..first.size { result[i] == first[i] + second[i] }

  var sums = List<Int>()
  for i in 0..first.size { sums.push(first[i] + second[i]) }

  sums
}
