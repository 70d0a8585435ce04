const steady = Design { fan_size: 2000 }

test "a room fills during a lesson, and clears when the class leaves" {
  replay = Replay(:fine, steady)
  expect replay.ppm(:english, 30) == 420

  // The Foxes breathe 8.42 liters a minute, which would level off 1275.8 ppm above outdoors. Each
  // minute closes 6.6 / 176.6 of the gap, so 55 minutes close 87.7% of it.
  expect replay.ppm(:english, 85) == 1539
  expect replay.ppm(:english, 90) == 1345
  expect replay.ppm(:library, 170) == 420
}

test "a flush runs only between sessions, for the rooms that were just used" {
  replay = Replay(:fine, Design { ..steady, has_flush: true })
  expect [84, 85, 89, 90].map(minute => replay.airflow(minute).delivered)
    == [1200, 2000, 2000, 1200]
  expect replay.flushed_rooms(85) == [:english, :math, :history, :science, :music, :art]
  expect replay.flushed_rooms(255) == [:hall]

  // Everyone was outside at break, so there's nothing to flush after it.
  expect replay.flushed_rooms(165).is_empty() and replay.airflow(165).delivered == 1200
}

test "rain changes nothing until it keeps someone in" {
  (wet, fine) = (Replay(:wet, steady), Replay(:fine, steady))
  expect wet.readings(:music)[..=230] == fine.readings(:music)[..=230]
  expect wet.ppm(:music, 255) > fine.ppm(:music, 255) + 500
}

test "on a steady fan, a flush makes no room worse, except by its windows" (
  day: Day,
  design: Design,
) {
  plain = Design { ..design, has_sensors: false, has_flush: false }
  (before, after) = (Replay(day, plain), Replay(day, Design { ..plain, has_flush: true }))
  for room in Room.all {
    for minute in 0..=day_length {
      expect after.ppm(room, minute) <= before.ppm(room, minute)
      if after.window_flow(room, minute) < before.window_flow(room, minute) { break }
    }
  }
}

test "a flush can put off opening the windows, and so leave a room worse for a while" {
  aired = Design { ..steady, opens_windows: true }
  both = [aired, Design { ..aired, has_flush: true }].map(design => Replay(:fine, design))
  expect both.map(replay => replay.opening(:english, 110)) == [:wide_open, :shut]
  expect both.map(replay => replay.ppm(:english, 110)) == [1153, 1186]
}

test "all the breath in a room is either still there or was carried out" (
  day: Day,
  design: Design,
  room: Room,
) {
  replay = Replay(day, design)
  room_liters = room.cubic_meters * 1000
  for minute in 0..day_length {
    before = replay.frames[minute].excess[Int(room)]
    after = replay.frames[minute + 1].excess[Int(room)]
    breathed = day.crowd(room, minute).breath() * 1_000_000
    fresh_air = replay.airflow(minute).supply(room) + replay.window_flow(room, minute)
    liters_out = (fresh_air + room.leak) * 60

    // Rounding loses less than one part per billion of the mixture.
    lost = before * room_liters + breathed - after * room_liters - after * liters_out
    expect 0 <= lost < room_liters + liters_out
  }
}

test "a room that's shut off isn't flushed, and the fan doesn't speed up for it" {
  replay = Replay(:fine, Design { ..steady, has_flush: true }.with_share(:hall, 0))
  expect replay.flushed_rooms(145) == [:english, :math, :history, :science, :music]
  expect replay.airflow(145).supply(:hall) == 0 and replay.airflow(145).delivered == 2000

  // Only the hall was used at lunch.
  expect replay.flushed_rooms(255).is_empty() and replay.airflow(255).delivered == 1200
}

test "a flushed room gets extra air, even with the smallest share of the smallest fan" {
  room = each(Room.all.filter(other => other != :corridor))
  design = Design { fan_size: 1000, shares: [60; room_count], has_flush: true }.with_share(room, 1)
  replay = Replay(:fine, design)
  flushes = List
    .filled_by(day_length, minute => minute)
    .filter(minute => replay.flushed_rooms(minute).has(room))
  expect not flushes.is_empty()
  for minute in flushes {
    expect replay.airflow(minute).supply(room) > replay.airflow(0).supply(room)
  }
}

test "there's no flush midway through a double exam, or while the school sings on" {
  (day, midway, afterward) = each((Day.exams, 87, 147), (Day.concert, 347, 407))
  replay = Replay(day, Design { ..steady, has_flush: true })
  expect replay.flushed_rooms(midway) == [] and replay.airflow(midway).delivered == 1200
  expect replay.flushed_rooms(afterward).has(:hall)
}
