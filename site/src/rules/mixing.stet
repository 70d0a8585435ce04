// The mixing model. Each room is one well-stirred box of air, worked out a minute at a time in
// whole numbers, so that every machine gets exactly the same answers.
import ./school { Room }

pub const outdoor_ppm = 420

// Carbon dioxide above the outdoor level, in parts per billion.
pub type Excess = Int where it >= 0

pub fn to_ppm(excess: Excess) -> Int {
  claim result == nearest_ppm(excess)

  outdoor_ppm + (excess + 500) / 1000
}

pub spec fn nearest_ppm(excess: Int) -> Int {
  require excess >= 0
  claim ((result - outdoor_ppm) * 1000 - excess).abs() <= 500

  outdoor_ppm + (excess + 500) / 1000
}

// Stirs in a minute's breath and fresh air, and lets as much of the mixture out again. `fresh_air`
// is the fan's supply and the windows' air, in liters a second, and `breath` is in milliliters.
pub fn mix(room: Room, excess: Excess, fresh_air: Int, breath: Int) -> Excess {
  require fresh_air >= 0 and breath >= 0

  claim result == mixed(room, excess, fresh_air, breath)

  // An empty room never gets worse.
  claim if breath == 0 { result <= excess }

  room_liters = room.cubic_meters * 1000
  fresh_liters = (fresh_air + room.leak) * 60
  (excess * room_liters + breath * 1_000_000) / (room_liters + fresh_liters)
}

// The formula on the Assumptions tab, in exact numbers, for claims to use.
pub spec fn mixed(room: Room, excess: Int, fresh_air: Int, breath: Int) -> Int {
  require excess >= 0 and fresh_air >= 0 and breath >= 0
  claim result >= 0

  (1000 * room.cubic_meters * excess + 1_000_000 * breath)
    / (1000 * room.cubic_meters + 60 * fresh_air + 60 * room.leak)
}

// All the carbon dioxide is either still there or was carried out, but for less than one part per
// billion that's lost to rounding.
pub proof fn nothing_vanishes(room: Room, before: Excess, fresh_air: Size, breath: Size) {
  spec after = mixed(room, before, fresh_air, breath)
  spec liters = room.cubic_meters * 1000
  spec liters_out = (fresh_air + room.leak) * 60
  claim 0
    <= before * liters + breath * 1_000_000 - after * (liters + liters_out)
    < liters + liters_out
}

// Of two starting levels, the lower stays lower, and they only draw closer.
pub proof fn a_gap_never_grows(room: Room, low: Int, high: Int, fresh_air: Int, breath: Int) {
  require 0 <= low <= high and fresh_air >= 0 and breath >= 0
  claim 0
    <= mixed(room, high, fresh_air, breath) - mixed(room, low, fresh_air, breath)
    <= high - low
}

pub proof fn more_air_never_hurts(
  room: Room,
  excess: Excess,
  less: Size,
  more: Size,
  breath: Size,
) {
  require less <= more
  claim mixed(room, excess, more, breath) <= mixed(room, excess, less, breath)
}

test "a lesson stays within 15 ppm of the textbook curve, and settles where it does" {
  // 8.4 liters a minute into 110 liters a second of fresh air levels off 1273 ppm above outdoors.
  var excess: Excess = 0
  for minute in 1..=400 {
    excess = mix(:english, excess, 100, 8400)
    exact = 420.0 + 1272.7 * (1.0 - (-F64(minute) * 6600.0 / 170_000.0).exp())
    expect (F64(to_ppm(excess)) - exact).abs() < 15.0
  }

  expect to_ppm(excess) == 1693
}

test "with no fan or windows, a room clears only by its leaks" {
  // 600 liters leak into 170,000.
  expect mix(:english, 1_706_000, 0, 0) == 1_700_000
}
