// To work these figures out again, see rules/model.tests.
import test_tabs { BrowserTab, css, role, wait }
import ../helpers {
  fan_flow, go_to, is_warned, numbers, open_designs, reading, schedule, schedule_note, so_far,
  summaries, summary, vent,
}
import ../rules/agreement { tight_design }
import ../rules/model { Model }
import ../rules/outcome { Measure }
import ./scene { Scene, open_scene, set_design, unusual }

with test_tabs

const stale_and_energy = [Measure.stale, :fan, :heat]

test "a bigger fan clears the air, costs more, and leaves the other design alone" {
  tab = open_designs(time: "15:30")
  other = tab.texts(css(".side-b"))
  tab.type("Fan size in Design A", "3000")
  expect so_far(tab, :a, stale_and_energy) == ["4 min a child", "13.1 kWh", "181.4 kWh"]
  expect tab.is_visible("The rooms share 1,800 L/s, the fan’s quiet speed.")
  expect tab.texts(css(".side-b")) == other
}

test "giving one room more takes it from the others" {
  tab = open_designs(time: "15:30")
  expect tab.count(css(".side-a .per-room.room-music .stale")) > 0
  expect tab.count(css(".side-b .per-room.room-music .stale")) == 0
  expect tab.count(role(:img, "Music is stale for 270 min")) == 1
  tab.type("Share for Music in Design A", "40")
  flows = [80, 80, 80, 96, 80, 320, 80, 288, 96].map(flow => "{flow} L/s")
  expect tab.texts(css(".side-a .per-room .readout")) == flows
  expect tab.texts(css(".side-a .supply")) == flows
  expect tab.count(css(".side-a .per-room.room-music .stale")) == 0
  expect so_far(tab, :a, stale_and_energy) == ["103 min a child", "8.7 kWh", "121.0 kWh"]
}

test "each switch has its own effect, and switching it back undoes that" {
  tab = open_designs(time: "15:30")
  for (name, [stale, fan_energy, heat]) in [
    ("Flush between lessons", ["66 min a child", "10.1 kWh", "126.7 kWh"]),
    ("CO₂ sensors", ["0 min a child", "7.8 kWh", "110.9 kWh"]),
    ("Heat recovery", ["84 min a child", "11.4 kWh", "30.2 kWh"]),
  ] {
    tab.click("{name} in Design A")
    expect so_far(tab, :a, stale_and_energy) == [stale, fan_energy, heat]
    tab.click("{name} in Design A")
    expect so_far(tab, :a, stale_and_energy) == ["84 min a child", "8.7 kWh", "121.0 kWh"]
  }
}

test "a sensor can give a fresh room more than its schedule, and pays no heed to the thresholds" {
  tab = open_designs()
  go_to(tab, "09:19")
  for (stuffy, stale, word) in [("1000", "1500", "fresh"), ("600", "900", "stale")] {
    tab.type("Stuffy threshold", stuffy)
    tab.type("Stale threshold", stale)
    expect tab.count(css(".side-b .room-math .face.{word}")) == 1
    expect reading(tab, :b, :math) == 999 and vent(tab, :b, :math) == 166
    expect schedule(tab, :b)[Int(Room.math)] == 120
  }
}

test "a flush shows on the plan, and among the events behind a reading" {
  tab = open_designs()
  tab.click("Flush between lessons in Design B")
  go_to(tab, "09:57")
  expect tab.texts(css(".flushing dd")) == ["2,400 L/s"]
  tab.click("Next bell")
  expect tab.count(css(".flushing")) == 0
  tab.click("Explain English under Design B")
  expect tab.has_text(css(".gap"), "Flushed for 5 min.")
}

test "a class that's doing sport stops a flush, but one that's eating doesn't" {
  tab = open_designs()
  tab.click("Flush between lessons in Design A")
  go_to(tab, "12:17")
  expect tab.has_text(css(".news"), "1 class doing sport in the hall")
  expect tab.count(css(".flushing")) == 0 and vent(tab, :a, :hall) == 360

  for (day, time, flow) in [
    ("Wet lunch", "12:17", 1200),
    ("Wet lunch", "09:57", 2000),
    ("Wet lunch", "15:17", 2000),
    ("Concert", "12:17", 1200),
    ("Concert", "13:17", 2000),
  ] {
    tab.click(day)
    go_to(tab, time)
    expect fan_flow(tab, :a) == flow
  }

  expect tab.has_text(css(".news"), "3 classes eating in the hall")
}

test "a change that's made in mid-play applies to the whole day" {
  tab = open_designs()
  tab.set_frame_rate(4)
  go_to(tab, "15:24")
  tab.click("Play")
  wait(1s)
  tab.type("Fan size in Design A", "3000")
  wait(2s)
  expect so_far(tab, :a, stale_and_energy) == ["4 min a child", "13.1 kWh", "181.4 kWh"]
}

test "shutting off every room stops the fan" {
  tab = open_designs(time: "15:30")
  for room in Room.all { tab.type("Share for {room.label} in Design A", "0") }
  expect tab.is_visible("Every room is shut off, so the fan delivers nothing.")
  expect so_far(tab, :a, [:fan, :heat]) == ["0.0 kWh", "0.0 kWh"]
}

test "no flush is reported for a room that's shut off" {
  (share, is_flushed) = each(("1", true), ("0", false))
  tab = open_designs()
  tab.click("Fine day")
  tab.click("Flush between lessons in Design A")
  tab.type("Share for Hall in Design A", share)
  go_to(tab, "12:48")
  expect tab.is_visible("Flushing now") == is_flushed
  tab.press_in("Explain Hall under Design A", "enter")
  expect tab.has_text(css("dialog"), "Flushed for") == is_flushed
}

test "with no fan nothing is supplied or spent, and the fan comes back as it was" {
  tab = open_designs(time: "15:30")
  tab.click("Fine day")
  tab.click("No fan in Design A")
  expect so_far(tab, :a, stale_and_energy) == ["281 min a child", "0.0 kWh", "0.0 kWh"]
  expect numbers(tab, ".side-a .supply") == [0; 9]
  expect tab.count(css(".plan.side-a .fan")) == 0 and tab.count(css(".plan.side-b .fan")) == 1
  expect tab.is_disabled("Fan size in Design A") and tab.is_disabled("Share for Art in Design A")

  tab.click("No fan in Design A")
  expect summary(tab, :a) == "2,000 L/s fan · steady flow"
  expect so_far(tab, :a, stale_and_energy) == ["61 min a child", "8.7 kWh", "50.4 kWh"]
}

test "nothing credits or blames the settings of a fan that isn't there" {
  tab = open_designs()
  for name in ["Flush between lessons", "Heat recovery"] { tab.click("{name} in Design B") }
  tab.type("Share for English in Design B", each("0", "60"))
  for side in Side.all { tab.click("No fan in {side.label}") }

  // This would be in a flush.
  go_to(tab, "09:58")
  expect summaries(tab) == ["No fan", "No fan"]
  expect tab.is_visible("There’s no fan. Its settings are kept for when it returns.")
  for part in [".totals", ".supply", ".reading", ".per-room", ".amount"] {
    expect tab.texts(css(".side-a {part}")) == tab.texts(css(".side-b {part}"))
  }

  tab.press_in("Explain English under Design A", "enter")
  events = tab.texts(css("dialog li"))
  tab.click(css("dialog .side-b"))
  expect tab.texts(css("dialog li")) == events
  expect tab.is_visible("From 09:00: 31 people for 55 min, with 0.0 L/s of fresh air each.")
}

test "the summary line says when windows open, how many are locked, and that there's no fan" {
  tab = open_designs()
  tab.click("Teachers open windows in Design A")
  expect summary(tab, :a) == "2,000 L/s fan · steady flow · windows open at 1,200 ppm"
  tab.click("No fan in Design A")
  for room in Room.all[..7] { tab.click("Lock {room.label} windows in Design A") }
  expect summary(tab, :a) == "No fan · windows open at 1,200 ppm · 7 rooms locked"
  tab.click("Lock Hall windows in Design A")
  expect summary(tab, :a) == "No fan · windows all locked"
  expect tab.count(css(".side-a .locks input")) == 8
}

test "the opening level runs from 800 to 2,500 ppm in steps of 50" {
  tab = open_designs()
  for (name, number) in [("min", "800"), ("max", "2500"), ("step", "50")] {
    expect tab.attribute("Windows open at, in Design B", name) == number
  }
}

// The note warns just when the minimums don't fit or a room's share gets no air. If they fit, it
// names those rooms and no others.
fn expect_honest_note(tab: BrowserTab, side: Side, plain: Model) {
  design = plain.design
  is_over = design.minimums.sum(minimum => Int(minimum)) > design.fan_size * 3 / 5
  airless = Room.all.filter(room => design.shares[Int(room)] > 0 and plain.schedule[Int(room)] == 0)
  expect is_warned(tab, side) == (design.has_fan and (is_over or airless.size > 0))
  if design.has_fan and not is_over {
    words = schedule_note(tab, side)
    expect Room.all.filter(room => words.contains(room.label)) == airless
  }
}

test "when the minimums only just fit, the note names every room that they leave with no air" {
  set_time_limit(240s)
  design = tight_design(u64(each(0..12)))
  tab = open_designs()
  set_design(tab, :b, design)
  expect_honest_note(tab, :b, Model(:wet, design))
  tab.click("No fan in Design B")
  expect_honest_note(tab, :b, Model(:wet, Design { ..design, has_fan: false }))
}

pub fn expect_designers(tab: BrowserTab, scene: Scene) {
  for side in Side.all {
    (panel, plain) = (".designer.side-{side.name}", scene.model(side))
    scheduled = Model(scene.day, Design { ..plain.design, has_sensors: false }).supplies[0]
    expect schedule(tab, side) == scheduled
    expect_honest_note(tab, side, plain)
    for room in Room.all {
      stale = plain.readings(room)[1..].count(ppm => ppm >= scene.limits.stale)
      expect tab.attribute(css("{panel} .room-{room.name} svg"), "aria-label")
        == "{room.label} is stale for {stale} min"
    }
  }
}

test "the schedules and the strips beside them follow the chosen day, designs and thresholds" {
  set_time_limit(120s)
  scene = unusual(:concert)
  tab = open_scene(scene, :designs)
  expect_designers(tab, scene)

  strip = ".designer.side-b .room-hall rect"
  var drawn = List<Text>()
  for number in 1..=tab.count(css(strip)) {
    piece = css("{strip}:nth-of-type({number})")
    expect tab.attribute(piece, "x") == "{drawn.size}"
    classes = tab.attribute(piece, "class") else ""
    word = ["fresh", "stuffy", "stale"].first_where(name => classes.contains(name)) else "no color"
    drawn.grow_by(tab.attribute(piece, "width")?.to_int() else panic("no width"), word)
  }

  expect drawn == scene.model(:b).readings(:hall)[1..].map(ppm => model.word(ppm, scene.limits))
}
