// A rise or a dip of fewer ppm than this is a wobble, such as a sensor settling.
const least_swing = 20

// The positions of the readings that stand above the dips on each side. A rise that's still going
// at the end counts too, and a level top peaks at its last reading.
pub fn peaks(readings: [Int]) -> List<Size> {
  var found = List<Size>()
  var lowest = readings.first() else return found

  // While the readings are climbing, this is where the highest so far is.
  var summit: Size? = none
  for at, reading in readings {
    match summit {
      some(top) if reading >= readings[top] => summit = at
      some(top) if reading <= readings[top] - least_swing => {
        found.push(top)
        (summit, lowest) = (none, reading)
      }
      none if reading >= lowest + least_swing => summit = at
      else => lowest = min(lowest, reading)
    }
  }

  if summit is some(top) { found.push(top) }
  found
}

expect peaks([]).is_empty() and peaks([420, 420, 420]).is_empty()
expect peaks([420, 900, 700, 1200, 500]) == [1, 3]
expect peaks([420, 900, 899, 900, 900, 500, 510, 500]) == [4]
expect peaks([420, 500, 600]) == [2]

test "each peak tops its neighbors, and the day's worst air is never missed" (rises: List<u8>) {
  readings: List<Int> = [420] + rises.map(rise => 420 + Int(rise))
  found = peaks(readings)
  for at in found {
    expect readings[at - 1] <= readings[at] and (readings.get(at + 1) else 0) < readings[at]
  }

  worst = readings.max() else 0
  expect found.any(at => readings[at] == worst) == (worst >= 440)
}
