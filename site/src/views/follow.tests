// To work these figures out again, see rules/model.tests.
import test_tabs { BrowserTab, css, open_tab }
import ../helpers { go_to, height_at, heights, open_designs }
import ../rules/days { Day }
import ../rules/model
import ./movement { is_in }
import ./plan { mascot_at }
import ./scene { Scene, open_scene, unusual, with_windows }

with test_tabs

test "a class's stale minutes add up as the day goes on, and come off again on rewinding" {
  tab = open_tab("/")
  for (time, stale, said) in [
    ("12:15", "20 min", "in stale air by 12:15, 14 of them inherited"),
    ("15:30", "132 min", "in stale air by 15:30, 89 of them inherited"),
    ("10:55", "0 min", "in stale air by 10:55"),
  ] {
    go_to(tab, time)
    expect tab.texts(css(".count strong")) == [stale, "0 min"]
    expect tab.texts(css(".side-a .count p"))[0] == said
  }
}

test "the timetable shows what each lesson walked into, and what it inherited" {
  tab = open_tab("/")
  expect tab.texts(css(".timetable td:nth-child(2)")) == [
    "Science · Lesson", "Hall · Sport", "Math · Lesson", "Science · Wet play", "Hall · Lunch",
    "English · Lesson", "Music · Singing",
  ]
  expect tab.texts(css(".timetable td"))[48..] == [
    "14:20–15:15",
    "Music · Singing",
    "1,627 ppm",
    "55 min, 24 inherited",
    "None",
    "922 ppm",
    "None",
    "None",
  ]
  expect tab.texts(css(".timetable .now")) == ["12:50–13:15"]
  expect tab.has_text(css(".timetable"), "The corridor adds 1 min under A and 0 min under B.")
}

test "the chart draws the chosen class's air, and the part that it inherited" {
  tab = open_tab("/")
  tab.click("Foxes")
  expect height_at(tab, ".side-a .curve", "09:55") == 1539
  expect height_at(tab, ".side-b .curve", "09:55") == 1090
  expect tab.count(css(".class-foxes .spotlight")) == 2 == tab.count(css(".spotlight"))

  // The Frogs follow the Foxes into English, and 114 ppm of the Foxes' breath outlasts the lesson.
  tab.click("Frogs")
  expect height_at(tab, ".side-a .inherited", "10:55") == 534
  expect tab.has_text(css(".side-a .whole-day"), "day: 22 min stale (22 inherited),")
}

test "both charts have the same scale" {
  tab = open_tab("/")
  scale = tab.attribute(css(".side-a .plot svg"), "viewBox")
  expect scale is not none and tab.attribute(css(".side-b .plot svg"), "viewBox") == scale
}

test "a class that's on the trip has nothing to list" {
  tab = open_tab("/")
  tab.click("Museum trip")
  expect tab.is_visible("The Whales have no lessons in school today.")
  expect tab.texts(css(".side-a .route span")) == ["Out", "Away"]
  expect tab.texts(css(".count strong")) == ["0 min", "0 min"]
}

test "the route, the small plans and the whole day's minutes are the followed class's" {
  tab = open_tab("/")
  expect tab.texts(css(".side-a .route span"))
    == ["Out", "Science", "Hall", "Out", "Math", "Science", "Hall", "English", "Music"]
  expect tab.texts(css(".side-a .whole-day")) == [
    "Over the whole day: 132 min stale (89 inherited), 162 min stuffy and 126 min fresh, "
      + "with 0 min in a cold draft.",
  ]
  for side in ["a", "b"] {
    expect tab.attribute(css(".journey.side-{side} .room-math"), "fill")
      == tab.attribute(css(".plan.side-{side} .floor.room-math"), "fill")
  }
}

test "the chart's bands and the timetable follow the thresholds" {
  tab = open_tab("/")
  tab.type("Stale threshold", "1200")
  expect tab.attribute(css(".side-a .threshold"), "d") == "M 0,1200 H 420"
  for (band, height) in [("fresh", 1000), ("stuffy", 1200), ("stale", 2009)] {
    expect height_at(tab, ".side-a .band.{band}", "15:15") == height
  }

  expect tab.texts(css(".timetable td:nth-child(7)")).last() == "40 min, 11 inherited"
}

test "a class's stale, inherited and draft minutes take the windows as they were" {
  tab = open_designs()
  tab.click("Teachers open windows in Design A")
  tab.click("Follow a class")
  expect tab.has_text(css(".side-a .whole-day"), "day: 1 min stale (1 inherited)")
  expect tab.has_text(css(".side-a .whole-day"), "with 182 min in a cold draft.")

  tab.click("Change the designs")
  tab.click("No fan in Design A")
  for control in ["Frosty exams", "Follow a class", "Foxes"] { tab.click(control) }
  expect tab.has_text(css(".side-a .whole-day"), "day: 277 min stale (117 inherited)")
}

fn expect_counts(tab: BrowserTab, scene: Scene, side: Side) {
  (panel, plain, class) = (".journey.side-{side.name}", scene.model(side), scene.followed)
  so_far = plain.minutes(class, scene.limits, until: scene.minute)
  blame = if so_far.stale == 0 { "" } else { ", {so_far.inherited} of them inherited" }
  expect tab.texts(css("{panel} .count > *"))
    == ["{so_far.stale} min", "in stale air by {clock_text(scene.minute)}{blame}"]
  expect tab.texts(css("{panel} .draft")) == ["{so_far.draft} min in a cold draft"]

  all = plain.minutes(class, scene.limits)
  expect tab.texts(css("{panel} .whole-day")) == [
    "Over the whole day: {all.stale} min stale ({all.inherited} inherited), "
      + "{all.stuffy} min stuffy and {all.fresh} min fresh, with {all.draft} min in a cold draft.",
  ]

  var in_corridor = 0
  for minute in 0..420 {
    is_there = model.whereabouts(scene.day, class, minute).place == :inside(:corridor)
    if is_there and plain.air(class, minute) >= scene.limits.stale { in_corridor += 1 }
  }

  expect tab.has_text(css(".timetable"), " {in_corridor} min under {side.letter}")
}

fn expect_chart(tab: BrowserTab, scene: Scene, side: Side) {
  (panel, plain, class) = (".journey.side-{side.name}", scene.model(side), scene.followed)
  air = List.filled_by(420, minute => plain.air(class, minute))
  expect heights(tab, "{panel} .curve")[1..] == air
  expect heights(tab, "{panel} .inherited")[1..]
    == List.filled_by(420, minute => 420 + air[minute] - plain.air_from_fresh(class, minute))

  expect tab.count(css("{panel} .peak")) == peaks([420] + air).size
  for minute in peaks([420] + air) {
    place = model.whereabouts(scene.day, class, minute - 1).place
    expect tab.count("Peak in {place.label()} at {clock_text(minute)} under {side.label}") == 1
  }
}

fn expect_small_plan(tab: BrowserTab, scene: Scene, side: Side) {
  panel = ".journey.side-{side.name}"
  slot = model.whereabouts(scene.day, scene.followed, scene.minute)
  expect slot.activity == :walking or is_in(slot.place, mascot_at(tab, "{panel} .small-plan text"))
  for room in Room.all {
    expect tab.attribute(css("{panel} .room-{room.name}"), "fill")
      == tab.attribute(css(".plan.side-{side.name} .floor.room-{room.name}"), "fill")
  }
}

fn timetable_cells(scene: Scene) -> List<Text> {
  both = [scene.model(:a), scene.model(:b)]
  var cells = List<Text>(), start = 0
  for end in 1..=420 {
    slot = model.whereabouts(scene.day, scene.followed, start)
    if model.whereabouts(scene.day, scene.followed, end) == slot { continue }
    if slot.place is :inside(room) and room != :corridor {
      cells.push("{clock_text(start)}–{clock_text(end)}")
      cells.push("{room.label} · {slot.activity.label}")
      for plain in both {
        minutes = plain.minutes(scene.followed, scene.limits, from: start, until: end)
        cells.push("{plain.ppm(room, start).with_commas()} ppm")
        cells.push(
          if minutes.stale == 0 {
            "None"
          } else {
            "{minutes.stale} min, {minutes.inherited} inherited"
          }
        )
        cells.push(if minutes.draft == 0 { "None" } else { "{minutes.draft} min" })
      }
    }

    start = end
  }

  cells
}

pub fn expect_followed_class(tab: BrowserTab, scene: Scene) {
  for side in Side.all {
    expect_counts(tab, scene, side)
    expect_chart(tab, scene, side)
    expect_small_plan(tab, scene, side)
  }

  expect tab.texts(css(".timetable tr:has(.pill) td")) == timetable_cells(scene)
}

test "on every day, a class's counts, charts and timetable are the model's" {
  set_time_limit(240s)
  day = each(Day.all)
  scene = each(unusual(day), with_windows(day))
  expect_followed_class(open_scene(scene, :follow), scene)
}

test "clicking a lesson's peak explains the lesson, and not the corridor's peak beside it" {
  tab = open_tab("/")
  plot = css(".journey.side-b .plot")
  tab.hover(plot)
  dot = tab.bounding_box("Peak in Music at 15:15 under Design B")
  area = tab.bounding_box(plot)
  tab.point_at(plot, dot.x + dot.width / 2.0 - area.x, dot.y + dot.height / 2.0 - area.y)
  tab.pointer_down()
  tab.pointer_up()
  expect tab.texts(css("dialog h2")) == ["Music at 15:15"]
}
