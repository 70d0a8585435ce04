import test_tabs { css, open_tab, wait }
import ../helpers {
  go_to, height_at, heights, latest_event, minute_at, numbers, open_designs, set_minimum,
}
import ../rules/school { Room }
import ./scene { open_scene, unusual }

with test_tabs

test "selecting a room lists the events behind its reading, latest first" {
  tab = open_tab("/")
  go_to(tab, "10:55")
  tab.click("Explain English under Design A")
  expect tab.texts(css("dialog h2")) == ["English at 10:55"]
  expect tab.texts(css(".cause b")) == ["Lesson: Frogs", "Lesson: Foxes", "Already in outdoor air"]
  expect tab.texts(css(".cause .part")) == ["+975", "+114", "420"]
  expect tab.texts(css("dialog .side-a .pill")) == ["1,509 ppm"]
  expect tab.texts(css(".gap")) == ["Empty for 5 min, going from 1,539 to 1,345 ppm."]
  expect tab.is_visible("From 10:00: 27 people for 55 min, with 3.7 L/s of fresh air each.")
  expect height_at(tab, "path.layer-0", "10:55") == 1509
  expect height_at(tab, "path.layer-1", "10:55") == 534
}

test "the same moment can be seen under the other design" {
  tab = open_tab("/")
  go_to(tab, "09:55")
  tab.press_in("Explain English under Design B", "enter")
  expect tab.texts(css(".cause .part")) == ["+670", "420"]
  tab.click(css("dialog .side-a"))
  expect tab.texts(css(".cause .part")) == ["+1,119", "420"]
}

test "the rain and the parents are named" {
  tab = open_tab("/")
  tab.click("Explain Math under Design A")
  expect tab.texts(css(".cause b"))[0] == "Wet play: Owls, kept in by the rain"

  tab.click("Close")
  tab.click("Concert")
  go_to(tab, "14:30")
  tab.click("Explain Hall under Design A")
  expect tab.texts(css(".cause b"))[..3] == [
    "Singing: the whole school and 120 parents",
    "Singing: the whole school",
    "Lunch: Whales, Bees and Rabbits",
  ]
}

test "the concert's parents don't leave by the corridor" {
  tab = open_tab("/")
  tab.click("Concert")
  go_to(tab, "15:20")
  tab.press_in("Explain Corridor under Design A", "enter")
  expect tab.texts(css("dialog .side-a .pill")) == ["1,087 ppm"]
  expect tab.texts(css(".cause b"))[0] == "Walking: the whole school"
  expect tab.texts(css(".cause p"))[0]
    == "From 15:15: 176 people for 5 min, with 0.7 L/s of fresh air each."
}

test "selecting pauses the day, and an unused room has only outdoor air to show" {
  tab = open_tab("/")
  tab.click("From the start")
  tab.click("Explain Library under Design A")
  wait(2s)
  expect tab.texts(css(".cause .part")) == ["420"]
  tab.press("escape")
  expect tab.count(css("dialog")) == 0 and tab.texts(css("time")) == ["08:30"]
}

test "old events are lumped together, and the parts still add up to the reading" {
  tab = open_tab("/")
  tab.click("Peak in English at 14:15 under Design A")
  expect tab.texts(css(".cause b"))[2] == "Traces from earlier"
  expect tab.texts(css(".cause .part")) == ["+1,119", "+111", "+11", "420"]
  expect tab.texts(css("dialog .side-a .pill")) == ["1,661 ppm"]
}

test "an explanation says what held the sensors back" {
  tab = open_designs(day: :concert)
  tab.type("Fan size in Design B", "1000")
  for (time, room, reason) in [
    ("10:55", Room.english, "The fan’s quiet limit held the room back for 55 min."),
    ("15:15", :hall, "The room had all that its share allows for 55 min."),
  ] {
    expect latest_event(tab, :b, room, time).ends_with(reason)
  }
}

test "an explanation follows the chosen day, design and thresholds" {
  set_time_limit(120s)
  scene = unusual(:exams)
  (a, b, now) = (scene.model(:a), scene.model(:b), scene.minute)
  tab = open_scene(scene, :assumptions)
  tab.press_in("Explain Math under Design B", "enter")
  expect numbers(tab, "dialog .pill") == [a.ppm(:math, now), b.ppm(:math, now)]
  expect numbers(tab, ".cause .part").sum() == b.ppm(:math, now)

  // The layer under the Frogs' is what was there before they came in.
  (emptied, came_in) = (minute_at("14:15"), minute_at("14:20"))
  before = List.filled_by(421, minute => b.ppm_if_emptied(:math, came_in, minute))
  expect numbers(tab, ".cause .part")[0] == b.ppm(:math, now) - before[now]
  expect heights(tab, "dialog .curve") == b.readings(:math)
  expect heights(tab, "path.layer-1") == before
  expect tab.texts(css(".gap"))[0]
    == "Empty for 5 min, going from {b.ppm(:math, emptied).with_commas()} to "
      + "{b.ppm(:math, came_in).with_commas()} ppm. Flushed for 5 min."

  each_person = F64(b.supplies[came_in..now].sum(rooms => rooms[1])) / 22.0 / 27.0
  expect tab.texts(css(".cause p"))[0]
    .starts_with("From 14:20: 27 people for 22 min, with {each_person.to_fixed(1)} L/s")

  // This reading would only be stuffy by the default thresholds.
  expect 1250 <= a.ppm(:math, now) < 1500 and tab.count(css("dialog .side-a .pill.stale")) == 1
}

test "an event says how long its windows were open, and counts their air" {
  tab = open_designs()
  tab.click("Teachers open windows in Design A")
  expect latest_event(tab, :a, :english, "09:55")
    == "From 09:00: 31 people for 55 min, with 5.9 L/s of fresh air each. "
      + "The windows were wide open for 30 min."

  // They open at 09:25, which is too late to have changed that reading.
  expect latest_event(tab, :a, :english, "09:25")
    .ends_with("3.2 L/s of fresh air each. The windows stayed shut.")
  expect latest_event(tab, :a, :english, "12:15")
    .ends_with("wide open for 16 min and ajar for 15 min.")
  expect latest_event(tab, :a, :english, "13:30").ends_with("The windows were ajar for 10 min.")
  expect latest_event(tab, :a, :corridor, "10:00").ends_with("of fresh air each.")
}

test "a lock or an exam is blamed, but only if teachers open windows" {
  tab = open_designs(day: :exams)
  tab.click("Lock Music windows in Design A")
  for room in [Room.music, :hall] {
    expect latest_event(tab, :a, room, "09:55").ends_with("of fresh air each.")
  }

  tab.click("Teachers open windows in Design A")
  expect latest_event(tab, :a, :music, "09:55").ends_with("each. A lock kept the windows shut.")
  expect latest_event(tab, :a, :hall, "10:55").ends_with("each. The exam kept the windows shut.")
}

test "a share isn't blamed for what a minimum or a small fan did" {
  tab = open_designs(day: :concert)
  tab.click("CO₂ sensors in Design A")
  tab.type("Share for Hall in Design A", "0")
  set_minimum(tab, :a, :hall, 200)
  expect latest_event(tab, :a, :hall, "15:15")
    .ends_with("each. Its sensor was at its limit, 260% of the room’s minimum, for 55 min.")

  tab.type("Fan size in Design A", "1000")
  set_minimum(tab, :a, :art, 600)
  for (room, time) in [(Room.hall, "15:15"), (:english, "09:55")] {
    expect latest_event(tab, :a, room, time)
      .ends_with("each. The fan’s quiet limit held the room back for 55 min.")
  }
}
