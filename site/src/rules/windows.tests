import ./bells { clock_text, day_length }
import ./energy
import ./exposure { Exposure }
import ./replay { Replay }
import ./spells { spells }

const aired = Design { fan_size: 2000, opens_windows: true }

// Each time that a room's windows move, as in "09:25 wide_open, 150 L/s, 1203 ppm".
fn moves(replay: Replay, room: Room) -> List<Text> {
  spells(List.filled_by(day_length, minute => replay.opening(room, minute)))[1..].map(spell => {
    (flow, ppm) = (replay.window_flow(room, spell.start), replay.ppm(room, spell.start))
    "{clock_text(spell.start)} {spell.value.name}, {flow} L/s, {ppm} ppm"
  })
}

test "windows open at the level, shut as the class leaves, and are ajar in the rain" {
  english = moves(Replay(:wet, aired), :english)
  expect english[..2] == ["09:25 wide_open, 150 L/s, 1203 ppm", "09:55 shut, 0 L/s, 977 ppm"]
  for later in ["11:44 wide_open", "12:00 ajar, 50 L/s", "13:20 ajar", "13:35 wide_open"] {
    expect english.any(move => move.starts_with(later))
  }
}

test "windows open exactly on the level, and shut exactly 300 ppm below it" {
  english = moves(Replay(:fine, Design { ..aired, opening_level: 1400 }), :english)
  expect english.join("; ")
    .contains("13:57 wide_open, 150 L/s, 1400 ppm; 14:10 shut, 0 L/s, 1100 ppm")
}

test "a locked room's windows never open, and the corridor has none" {
  replay = Replay(:wet, Design { ..aired, opening_level: each(800, 1200) }.with_lock(:music, true))
  expect moves(replay, :music) == [] and moves(replay, :corridor) == []
  expect moves(replay, :art) != []
}

test "the hall stays shut through a double exam, and in a frost it only opens ajar" {
  replay = Replay(:exams, Design { ..aired, has_fan: false })
  expect replay.ppm(:hall, 145) == 3456
  expect moves(replay, :hall)[0] == "11:20 ajar, 200 L/s, 3213 ppm"
}

test "at exactly 5 °C windows open wide, and they stay so from the rehearsal into the concert" {
  hall = moves(Replay(:concert, Design { ..aired, fan_size: 2400, has_sensors: true }), :hall)
  expect hall[hall.size - 2].starts_with("13:27 wide_open, 600 L/s")
  expect hall[hall.size - 1].starts_with("15:15 shut")
}

test "windows that are off, or all locked, change no figure" (day: Day, design: Design) {
  set_time_limit(120s)
  plain =
    Replay(day, Design { ..design, opens_windows: false, opening_level: 1200, locks: [false; 9] })
  for shut in [
    Design { ..design, opens_windows: false },
    Design { ..design, opens_windows: true, locks: [true; 9] },
  ] {
    replay = Replay(day, shut)
    for room in Room.all { expect replay.readings(room) == plain.readings(room) }
    expect Exposure(replay) == Exposure(plain)
    expect energy.used_until(replay, day_length) == energy.used_until(plain, day_length)
  }
}
