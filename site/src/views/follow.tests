// To work these figures out again, see rules/model.tests.
import test_tabs { css, open_tab }

with test_tabs

test "a class's stale minutes add up as the day goes on, and come off again on rewinding" {
  tab = open_tab("/")
  for (minute, stale, said) in [
    ("225", "20 min", "in stale air by 12:15, 14 of them inherited"),
    ("420", "132 min", "in stale air by 15:30, 89 of them inherited"),
    ("145", "0 min", "in stale air by 10:55"),
  ] {
    tab.type("Time of day", minute)
    expect tab.texts(css(".count strong")) == [stale, "0 min"]
    expect tab.texts(css(".side-a .count p"))[0] == said
  }
}

test "the timetable shows what each lesson walked into, and what it inherited" {
  tab = open_tab("/")
  expect tab.texts(css(".timetable td:nth-child(2)")) == [
    "Science · Lesson", "Hall · Sport", "Math · Lesson", "Science · Wet play", "Hall · Lunch",
    "English · Lesson", "Music · Singing",
  ]
  expect tab.texts(css(".timetable td"))[36..]
    == ["14:20–15:15", "Music · Singing", "1,627 ppm", "55 min, 24 inherited", "922 ppm", "None"]
  expect tab.texts(css(".timetable .now")) == ["12:50–13:15"]
  expect tab.has_text(css(".timetable"), "The corridor adds 1 min under A and 0 min under B.")
}

test "the chart draws the chosen class's air, and the part that it inherited" {
  tab = open_tab("/")
  tab.click("Foxes")
  expect (tab.attribute(css(".side-a .curve"), "d") else "").contains(" 85,1539 ")
  expect (tab.attribute(css(".side-b .curve"), "d") else "").contains(" 85,1090 ")
  expect tab.count(css(".class-foxes .spotlight")) == 2 == tab.count(css(".spotlight"))

  // The Frogs follow the Foxes into English, and 114 ppm of the Foxes' breath outlasts the lesson.
  tab.click("Frogs")
  expect (tab.attribute(css(".side-a .inherited"), "d") else "").contains(" 145,534 ")
  expect tab.has_text(css(".side-a .whole-day"), "day: 22 min stale (22 inherited),")
}

test "both charts have the same scale" {
  tab = open_tab("/")
  scale = tab.attribute(css(".side-a .plot svg"), "viewBox")
  expect scale is not none and tab.attribute(css(".side-b .plot svg"), "viewBox") == scale
}

test "a class that's on the trip has nothing to list" {
  tab = open_tab("/")
  tab.click("Museum trip")
  expect tab.is_visible("The Whales have no lessons in school today.")
  expect tab.texts(css(".count strong")) == ["0 min", "0 min"]
}

test "the route, the small plans and the whole day's minutes are the followed class's" {
  tab = open_tab("/")
  expect tab.texts(css(".side-a .route span"))
    == ["Out", "Science", "Hall", "Out", "Math", "Science", "Hall", "English", "Music"]
  expect tab.texts(css(".side-a .whole-day"))
    == ["Over the whole day: 132 min stale (89 inherited), 162 min stuffy and 126 min fresh."]
  for side in ["a", "b"] {
    expect tab.attribute(css(".journey.side-{side} .room-math"), "fill")
      == tab.attribute(css(".plan.side-{side} .floor.room-math"), "fill")
  }
}

test "the chart's bands and the timetable follow the thresholds" {
  tab = open_tab("/")
  tab.type("Stale threshold", "1200")
  expect tab.attribute(css(".side-a .threshold"), "d") == "M 0,1200 H 420"
  for (band, height) in [("fresh", 1000), ("stuffy", 1200), ("stale", 2009)] {
    expect (tab.attribute(css(".side-a .band.{band}"), "d") else "").contains(" 405,{height} ")
  }

  expect tab.texts(css(".timetable td")).last() == "40 min, 11 inherited"
}
