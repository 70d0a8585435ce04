// Whether a design's fan leaves any room short, and what size of fan its minimums need. Every
// warning on the page, and every explanation, gets its answer here.
import ./design { Design, FanSize, fan_step, largest_fan, smallest_fan }
import ./fan
import ./school { Room }

// The rooms that are scheduled less than their minimums, and those that have a share but are
// scheduled no air. A share of the last few liters can round to nothing, so a room can be airless
// even when the minimums leave some to spare.
pub data Shortfall { under_minimum: List<Room>, airless: List<Room> }

// With no fan nothing is short, since the fan's settings are only being kept for later.
pub fn Shortfall.new(design: Design) -> Shortfall {
  claim result.is_fan_too_small() == (design.has_fan and not fan.meets_minimums(design))
  claim design.has_fan or result.is_empty()

  if not design.has_fan { return Shortfall { under_minimum: [], airless: [] } }
  scheduled = fan.schedule(design)
  Shortfall {
    under_minimum: Room.all.filter(room => scheduled[Int(room)] < design.minimum(room)),
    airless: Room.all.filter(room => design.share(room) > 0 and scheduled[Int(room)] == 0),
  }
}

pub fn Shortfall.is_fan_too_small(self) -> Bool { not @under_minimum.is_empty() }

pub fn Shortfall.is_empty(self) -> Bool { @under_minimum.is_empty() and @airless.is_empty() }

pub fn Shortfall.has(self, room: Room) -> Bool { @under_minimum.has(room) or @airless.has(room) }

// The smallest size on the slider whose quiet speed covers the minimums, if any does.
pub fn fan_size_needed(design: Design) -> FanSize? {
  for fan_size in smallest_fan..=largest_fan by fan_step {
    if fan.meets_minimums(Design { ..design, fan_size, has_fan: true }) { return fan_size }
  }

  none
}

test "a room can be under its minimum or airless, but not while there's no fan" {
  design = Design { fan_size: 1000, shares: [10, 10, 0, 0, 0, 0, 0, 0, 0] }.with_minimum(:art, 600)
  expect Shortfall(design) == Shortfall { under_minimum: [], airless: [:english, :math] }

  greedy = design.with_minimum(:math, 100)
  expect Shortfall(greedy) == Shortfall { under_minimum: [:math, :art], airless: [:english] }
  expect Shortfall(Design { ..greedy, has_fan: false }).is_empty()
}

test "the size that's needed is the first whose quiet speed covers the minimums, fan or no fan" {
  unset = Design { fan_size: 2000, has_fan: each(true, false) }
  expect fan_size_needed(unset) == 1000
  expect fan_size_needed(unset.with_minimum(:art, 600)) == 1000
  expect fan_size_needed(unset.with_minimum(:art, 600).with_minimum(:math, 10)) == 1100

  most = Design { ..unset, minimums: [600, 600, 600, 600, 600, 0, 0, 0, 0] }
  expect fan_size_needed(most) == 5000
  expect fan_size_needed(most.with_minimum(:art, 10)) is none
}
