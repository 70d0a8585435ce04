import ./design { Design }

const steady = Design { fan_size: 2000 }

test "the first class in a room inherits nothing, and the next inherits what it left" {
  replay = Replay(:fine, steady)
  expect breaths(replay, :foxes)[84] == Breath { ppm: 1539, inherited: 0 }

  // The Frogs walk into 925 ppm above outdoors, of which 170 / 176.6 remains after each minute.
  frogs = breaths(replay, :frogs)
  expect frogs[90].inherited == 890 and frogs[144].inherited == 114
  expect frogs[150] == Breath { ppm: 420, inherited: 0 }
}

test "a double exam is one stay, so its second half inherits nothing from its first" {
  expect stays(:exams, :foxes)[2] is Spell { start: 30, end: 145, .. }
  expect breaths(Replay(:exams, steady), :foxes)[100].inherited == 0
}

test "a stale minute is inherited only if it would otherwise have been under the threshold" {
  taken = [(999, 500), (1499, 900), (1500, 1), (1600, 100), (1600, 101)].map(
    ((ppm, inherited)) => Breath { ppm, inherited }
  )
  expect tally(taken, Limits {}) == Tally { fresh: 1, stuffy: 1, stale: 3, inherited: 2 }
}

test "the average child is weighted by the size of each class" {
  exposure = Exposure(Replay(:trip, steady))
  expect Class.all.map(class => tally(exposure.of_class(class), Limits {}).stale)
    == [49, 0, 10, 0, 26, 0]

  // That's (30 * 49 + 26 * 10 + 27 * 26) / 83, or 29.3, since the other 87 are at the museum.
  expect exposure.average_child(day_length, Limits {}).stale == 29

  // On the wet day it's 84.4, where a plain average of the classes would be 83.3.
  expect Exposure(Replay(:wet, steady)).average_child(day_length, Limits {}).stale == 84
}

test "those on the trip aren't counted, even for the stale air that they leave through" {
  exposure = Exposure(Replay(:trip, Design { ..steady, has_fan: false }))
  strict = Limits { stuffy: 600, stale: 600 }
  expect Class.all.map(class => tally(exposure.of_class(class), strict).stale)
    == [338, 4, 328, 4, 331, 4]

  // That's (30 * 338 + 26 * 328 + 27 * 331) / 83, or 332.6.
  expect exposure.average_child(day_length, strict).stale == 333
}

test "a class never inherits more than is in the air" (day: Day, design: Design, class: Class) {
  for breath in breaths(Replay(day, design), class) {
    expect 0 <= breath.inherited <= breath.ppm - 420
  }
}

test "one class's first stale minute doesn't round away to nothing" {
  exposure = Exposure(Replay(:fine, steady))
  first =
    exposure.of_class(:bees).find_where(breath => breath.ppm >= 1500) else panic("none is stale")
  expect exposure.average_child(first, Limits {}).stale == 0
  expect exposure.average_child(first + 1, Limits {}).stale == 1
}

test "rounding doesn't decide whether a minute is inherited" {
  // From outdoor air, the Bees' wet play would have reached 1,449 ppm by the end of this minute.
  wet_play = breaths(Replay(:wet, steady), :bees)[251..252]
  expect tally(wet_play, Limits { stale: 1450 }) is Tally { stale: 1, inherited: 1, .. }

  // The rehearsal would have reached 2,000 ppm by itself.
  rehearsal = breaths(Replay(:concert, steady), :foxes)[328..329]
  expect tally(rehearsal, Limits { stale: 2000 }) is Tally { stale: 1, inherited: 0, .. }
}
