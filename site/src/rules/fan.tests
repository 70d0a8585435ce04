const fresh = [420; room_count]

test "a steady fan divides its quiet flow by the shares" {
  air = airflow(Design { fan_size: 2000 }, fresh, [])
  expect air.delivered == 1200
  expect air.supplies == [100, 100, 100, 120, 100, 100, 100, 360, 120]
}

test "raising one share takes air from the other rooms" {
  design = Design { fan_size: 2000, shares: [10, 10, 10, 12, 10, 40, 10, 36, 12] }
  expect schedule(design) == [80, 80, 80, 96, 80, 320, 80, 288, 96]
}

test "with every share at 0, the fan delivers nothing, even in a flush" {
  design = Design { fan_size: 2000, shares: [0; room_count], has_sensors: each(false, true) }
  expect airflow(design, [3000; room_count], [:hall]).delivered == 0
}

test "a flush gives the rest of the fan to the flushed rooms" {
  air = airflow(Design { fan_size: 2000 }, fresh, [:english, :music])
  expect air.supplies == [500, 100, 100, 120, 100, 500, 100, 360, 120]
}

test "sensors turn fresh rooms down and stuffy rooms up" {
  design = Design { fan_size: 2000, has_sensors: true }
  air = airflow(design, [420, 600, 1000, 420, 1400, 3000, 420, 420, 420], [])
  expect air.supplies == [20, 20, 140, 24, 260, 260, 20, 72, 24]
}

test "sensors that ask for too much are all cut back" {
  design = Design { fan_size: 2000, shares: [10, 10, 10, 0, 0, 0, 0, 0, 0], has_sensors: true }

  // They ask for 1040, 560 and 400, and the fan has three fifths of that.
  air = airflow(design, [1400, 1000, 867, 420, 420, 420, 420, 420, 420], [])
  expect air.supplies == [624, 336, 240, 0, 0, 0, 0, 0, 0]
}

test "a room is scheduled its minimum only while its share would give it less" {
  design = Design { fan_size: 2000 }.with_minimum(:music, 210)
  expect schedule(design) == [90, 90, 90, 108, 90, 210, 90, 324, 108]
  expect schedule(Design { ..design, fan_size: 5000 })[Int(Room.music)] == 250
}

test "one room's minimum can bring another down to its own" {
  design = Design { fan_size: 2000 }.with_minimum(:library, 100).with_minimum(:music, 300)
  expect schedule(design) == [80, 80, 80, 96, 100, 300, 80, 288, 96]
}

test "a sensor that's cut back stops at its minimum, and the others are cut back alike" {
  design = Design { fan_size: 2000, shares: [10, 10, 10, 0, 0, 0, 0, 0, 0], has_sensors: true }

  // They ask for 1040, 560 and 400. History would get 240, and then Math 308.
  air = airflow(
    design.with_minimum(:history, 320).with_minimum(:math, each(0, 300)),
    [1400, 1000, 867, 420, 420, 420, 420, 420, 420],
    [],
  )
  expect air.supplies == [572, 308, 320, 0, 0, 0, 0, 0, 0]
}

test "a flush goes on top of a minimum, by shares" {
  air = airflow(Design { fan_size: 2000 }.with_minimum(:music, 210), fresh, [:english, :music])
  expect air.supplies == [490, 90, 90, 108, 90, 610, 90, 324, 108]
}

test "a room with no share gets its minimum, and its sensor can ask for more" {
  design = Design { fan_size: 2000, shares: [0; room_count] }.with_minimum(:art, 100)
  expect airflow(design, [1400; room_count], [:art]).supplies == [0, 0, 0, 0, 0, 0, 100, 0, 0]

  sensed = Design { ..design, has_sensors: true }
  expect airflow(sensed, fresh, []).supply(:art) == 100
  expect airflow(sensed, [1400; room_count], []).supply(:art) == 260
}

test "minimums that are too much for the fan divide its quiet flow, whatever else is set" {
  design = Design {
    fan_size: 1000,
    shares: [each(0, 10); room_count],
    minimums: [0, 0, 0, 200, 0, 0, 400, 600, 0],
    has_sensors: each(false, true),
  }

  readings = [3000, 420, 420, 3000, 420, 420, 420, 420, 420]
  expect airflow(design, readings, []).supplies == [0, 0, 0, 100, 0, 0, 200, 300, 0]

  // This fan is just big enough.
  expect airflow(Design { ..design, fan_size: 2000 }, readings, []).supplies
    == [0, 0, 0, 200, 0, 0, 400, 600, 0]
}

test "with no fan, a minimum brings no air" {
  design = Design { fan_size: 2000, has_fan: false, has_sensors: each(false, true) }
  expect airflow(design.with_minimum(:art, 100), fresh, []).delivered == 0
}
