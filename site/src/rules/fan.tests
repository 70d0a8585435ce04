const fresh = [420; room_count]

test "a steady fan divides its quiet flow by the dampers" {
  air = airflow(Design { fan_size: 2000 }, fresh, [])
  expect air.delivered == 1200
  expect air.supplies == [100, 100, 100, 120, 100, 100, 100, 360, 120]
}

test "opening one damper takes air from the other rooms" {
  design = Design { fan_size: 2000, shares: [10, 10, 10, 12, 10, 40, 10, 36, 12] }
  expect schedule(design) == [80, 80, 80, 96, 80, 320, 80, 288, 96]
}

test "with every damper shut, the fan delivers nothing, even in a flush" {
  design = Design { fan_size: 2000, shares: [0; room_count], has_sensors: each(false, true) }
  expect airflow(design, [3000; room_count], [:hall]).delivered == 0
}

test "a flush gives the rest of the fan to the flushed rooms" {
  air = airflow(Design { fan_size: 2000 }, fresh, [:english, :music])
  expect air.supplies == [500, 100, 100, 120, 100, 500, 100, 360, 120]
}

test "sensors turn fresh rooms down and stuffy rooms up" {
  design = Design { fan_size: 2000, has_sensors: true }
  air = airflow(design, [420, 600, 1000, 420, 1400, 3000, 420, 420, 420], [])
  expect air.supplies == [20, 20, 140, 24, 260, 260, 20, 72, 24]
}

test "sensors that ask for too much are all cut back" {
  design = Design { fan_size: 2000, shares: [10, 10, 10, 0, 0, 0, 0, 0, 0], has_sensors: true }

  // They ask for 1040, 560 and 400, and the fan has three fifths of that.
  air = airflow(design, [1400, 1000, 867, 420, 420, 420, 420, 420, 420], [])
  expect air.supplies == [624, 336, 240, 0, 0, 0, 0, 0, 0]
}
