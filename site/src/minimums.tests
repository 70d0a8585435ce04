// A room's minimum, from its control to the plans. The figures are the owner's own.
import test_tabs { css }
import ./helpers {
  all_day, fan_flow, go_to, is_warned, latest_event, numbers, open_designs, reading, schedule,
  schedule_note, set_minimum, summary, vent,
}
import ./rules/school { Room }

with test_tabs

test "a minimum runs from 0 to 600 L/s in steps of 10" {
  tab = open_designs()
  expect numbers(tab, ".side-b .room-corridor option") == List.filled_by(61, i => i * 10)
}

test "a minimum takes its air from the other rooms, until the room's share gives it more" {
  tab = open_designs()
  go_to(tab, "09:55")
  expect reading(tab, :a, :music) == 1764 and reading(tab, :a, :english) == 1539
  set_minimum(tab, :a, :music, 210)
  expect schedule(tab, :a) == [90, 90, 90, 108, 90, 210, 90, 324, 108]
  expect reading(tab, :a, :music) == 1141 and reading(tab, :a, :english) == 1615
  expect all_day(tab, :a, [:stale, :fan, :heat]) == ["76 min", "8.7 kWh", "121.0 kWh"]

  tab.type("Fan size in Design A", "5000")
  expect vent(tab, :a, :music) == 250
}

test "a minimum that's already met changes nothing, until another room takes more" {
  tab = open_designs()
  figures = css(".reading, .supply, .totals, .amount, .readout")
  before = tab.texts(figures)
  set_minimum(tab, :a, :library, 100)
  expect tab.texts(figures) == before

  set_minimum(tab, :a, :music, 300)
  expect schedule(tab, :a) == [80, 80, 80, 96, 100, 300, 80, 288, 96]
  expect all_day(tab, :a, [:stale]) == ["103 min"]
}

test "a room with no share gets its minimum all day, and isn't flushed" {
  tab = open_designs()
  tab.click("Flush between lessons in Design A")
  tab.type("Share for Music in Design A", "0")
  set_minimum(tab, :a, :music, 100)
  for time in ["08:30", "12:47", "15:30", "09:55"] {
    go_to(tab, time)
    expect vent(tab, :a, :music) == 100
  }

  expect fan_flow(tab, :a) == 2000
  scheduled = schedule(tab, :a)
  expect Room.all.filter(room => vent(tab, :a, room) > scheduled[Int(room)])
    == [:english, :math, :history, :science, :art]
}

test "sensors don't turn an empty room down below its minimum" {
  tab = open_designs(day: :trip)
  go_to(tab, "08:30")
  before = schedule(tab, :b)
  expect [vent(tab, :b, :science), vent(tab, :b, :art), fan_flow(tab, :b)] == [28, 24, 286]
  expect all_day(tab, :b, [:fan]) == ["3.5 kWh"]

  set_minimum(tab, :b, :science, 100)
  set_minimum(tab, :b, :art, 100)
  expect schedule(tab, :b) == before
  expect [vent(tab, :b, :science), vent(tab, :b, :art), fan_flow(tab, :b)] == [100, 100, 434]
  expect all_day(tab, :b, [:fan]) == ["4.3 kWh"]
  expect summary(tab, :b) == "2,400 L/s fan · CO₂ sensors · 2 rooms have a minimum"
  expect summary(tab, :a) == "2,000 L/s fan · steady flow"
}

test "a sensor asks for its percentage of the schedule that a minimum has raised" {
  tab = open_designs()
  set_minimum(tab, :b, :music, 230)
  expect schedule(tab, :b)[Int(Room.english)] == 110
  go_to(tab, "08:30")
  expect [vent(tab, :b, :music), vent(tab, :b, :english), fan_flow(tab, :b)] == [230, 22, 471]
  go_to(tab, "09:50")
  expect reading(tab, :b, :music) == 954 and vent(tab, :b, :music) == 289
}

test "empty rooms keep their minimums while the concert's sensor is cut back" {
  tab = open_designs(day: :concert)
  go_to(tab, "15:10")
  expect vent(tab, :b, :hall) == 1123
  set_minimum(tab, :b, :science, 140)
  set_minimum(tab, :b, :art, 120)
  expect [vent(tab, :b, :science), vent(tab, :b, :art), fan_flow(tab, :b)] == [140, 120, 1440]
  expect vent(tab, :b, :hall) == 1043
}

test "window air doesn't count toward a minimum" {
  tab = open_designs()
  set_minimum(tab, :a, :music, 210)
  tab.click("Teachers open windows in Design A")
  tab.type("Windows open at, in Design A", "1000")
  go_to(tab, "09:30")
  expect numbers(tab, ".side-a .window.room-music .flow-tag") == [150]
  expect vent(tab, :a, :music) == 210
}

test "a fan that's too small for the minimums stays quiet, and the page says what size would do" {
  tab = open_designs()
  for (room, minimum) in [(Room.science, 600), (:art, 600), (:hall, 400)] {
    set_minimum(tab, :a, room, minimum)
  }

  expect numbers(tab, ".side-a .supply") == [0, 0, 0, 450, 0, 0, 450, 300, 0]
  expect numbers(tab, ".readout.danger") == [450, 450, 300]
  expect summary(tab, :a).ends_with("3 rooms have a minimum · fan too small for them")
  expect schedule_note(tab, :a)
    == "The minimums add up to 1,600 L/s, but the fan’s quiet speed is 1,200. So they’re all cut "
      + "back alike, and the shares get nothing. They need a fan of at least 2,700 L/s. "
      + "That size covers only the minimums."

  tab.type("Fan size in Design A", "2700")
  expect [Room.science, :art, :hall].map(room => vent(tab, :a, room)) == [600, 600, 400]
  expect summary(tab, :a).ends_with("3 rooms have a minimum") and tab.count(css(".danger")) == 0

  for room in [Room.english, :math, :history] { set_minimum(tab, :a, room, 600) }
  expect schedule_note(tab, :a).ends_with("Even the largest fan is too small for them.")
  set_minimum(tab, :a, :hall, 0)
  expect schedule_note(tab, :a).ends_with("at least 5,000 L/s. That size covers only the minimums.")
}

test "a fan that covers only the minimums gets a warning, which names the rooms with no air" {
  tab = open_designs()
  for room in [Room.science, :art, :music] { set_minimum(tab, :a, room, 600) }
  expect schedule_note(tab, :a).ends_with("at least 3,000 L/s. That size covers only the minimums.")

  tab.type("Fan size in Design A", "3000")
  expect is_warned(tab, :a) and all_day(tab, :a, [:stale]) == ["196 min"]
  expect schedule_note(tab, :a)
    == "The minimums add up to 1,800 L/s, and the fan’s quiet speed is 1,800. That leaves no air "
      + "in the schedule for English, Math, History, Library, Hall and Corridor."

  tab.type("Fan size in Design A", "3100")
  expect schedule(tab, :a).all(flow => flow > 0) and not is_warned(tab, :a)
}

test "a room that the minimums leave no air is still flushed, and its lesson blames the fan" {
  tab = open_designs()
  tab.type("Fan size in Design A", "3000")
  tab.click("Flush between lessons in Design A")
  for room in [Room.science, :music, :art] { set_minimum(tab, :a, room, 600) }
  expect is_warned(tab, :a)
  expect schedule_note(tab, :a).ends_with("for English, Math, History, Library, Hall and Corridor.")

  go_to(tab, "09:57")
  expect numbers(tab, ".side-a .supply") == [193, 194, 193, 832, 0, 794, 794, 0, 0]

  go_to(tab, "10:00")
  tab.press_in("Explain English under Design A", "enter")
  expect tab.texts(css(".gap"))
    == ["Empty for 5 min, going from 2,892 to 2,169 ppm. Flushed for 5 min."]
  expect tab.texts(css(".cause p"))[0]
    .ends_with("each. The fan’s quiet limit held the room back for 55 min.")
}

test "a room whose share of what's left rounds to nothing is named, and blames the fan" {
  tab = open_designs()
  tab.type("Fan size in Design B", "1000")
  set_minimum(tab, :b, :art, 590)
  expect latest_event(tab, :b, :english, "09:55")
    .ends_with("0.0 L/s of fresh air each. The fan’s quiet limit held the room back for 55 min.")
  expect reading(tab, :b, :english) == 2892
  expect is_warned(tab, :b)
    and schedule_note(tab, :b).ends_with("no air in the schedule for English.")
}

test "a room that's shut off gets no warning, and blames its share" {
  tab = open_designs()
  tab.type("Share for English in Design B", "0")
  expect not is_warned(tab, :b)
  expect latest_event(tab, :b, :english, "09:55")
    .ends_with("0.0 L/s of fresh air each. The room had all that its share allows for 55 min.")
}

test "with no shares, the minimums aren't called the fan's quiet speed" {
  tab = open_designs()
  for room in Room.all { tab.type("Share for {room.label} in Design A", "0") }
  set_minimum(tab, :a, :art, 100)
  expect schedule_note(tab, :a)
    == "No room has a share, so the schedule is just the minimums, 100 L/s."
  expect fan_flow(tab, :a) == 100
}

test "with no fan a minimum does nothing, and is kept for when the fan returns" {
  tab = open_designs()
  set_minimum(tab, :a, :art, 150)
  tab.click("No fan in Design A")
  expect tab.is_disabled("Minimum for Art in Design A") and vent(tab, :a, :art) == 0
  expect summary(tab, :a) == "No fan" and tab.count(css(".danger")) == 0

  tab.click("No fan in Design A")
  expect vent(tab, :a, :art) == 150
  expect summary(tab, :a) == "2,000 L/s fan · steady flow · 1 room has a minimum"
}

test "with no fan, minimums that were too much for it bring no warning and no blame" {
  tab = open_designs()
  for room in [Room.science, :music, :art] { set_minimum(tab, :a, room, 600) }
  expect tab.count(css(":is(.room-science, .room-music, .room-art) .danger")) == 3
  expect is_warned(tab, :a) and tab.count(css(".danger")) == 4

  tab.click("No fan in Design A")
  expect tab.count(css(".danger")) == 0 and summary(tab, :a) == "No fan"
  go_to(tab, "09:55")
  expect reading(tab, :a, :science) == 2344
  tab.press_in("Explain Science under Design A", "enter")
  expect tab.texts(css(".cause p"))
    == ["From 09:00: 31 people for 55 min, with 0.0 L/s of fresh air each."]
}

test "on a phone, a room's minimum is beside its share, and both are big enough to touch" {
  set_time_limit(120s)
  tab = open_designs()
  tab.resize(360, 740)
  share = tab.bounding_box("Share for Art in Design A")
  minimum = tab.bounding_box("Minimum for Art in Design A")
  expect share.width >= 100.0 and minimum.width >= 100.0 and minimum.height >= 44.0
  expect share.x + share.width < minimum.x and minimum.y < share.y < minimum.y + minimum.height
}
