import test_tabs { css, open_tab }
import ./helpers { all_day, go_to }

with test_tabs

test "the example in README.md leads to the figures that it gives" {
  tab = open_tab("/")
  expect tab.has_text(css(".side-a .whole-day"), "day: 132 min stale (89 inherited)")
  expect tab.has_text(css(".side-b .whole-day"), "day: 0 min stale")

  go_to(tab, "10:55")
  tab.click("Explain English under Design A")
  expect tab.texts(css("dialog .side-a .pill")) == ["1,509 ppm"]
  expect tab.texts(css(".cause b"))[..2] == ["Lesson: Frogs", "Lesson: Foxes"]
  expect tab.texts(css(".cause .part")) == ["+975", "+114", "420"]
  tab.click("Close")

  tab.click("Change the designs")
  expect all_day(tab, :a, [:stale, :fan, :heat]) == ["84 min", "8.7 kWh", "121.0 kWh"]
  expect all_day(tab, :b, [:stale, :fan, :heat]) == ["0 min", "9.0 kWh", "129.8 kWh"]
  tab.click("Flush between lessons in Design A")
  expect all_day(tab, :a, [:stale, :fan, :heat]) == ["66 min", "10.1 kWh", "126.7 kWh"]
}

test "choosing a day changes both plans" {
  tab = open_tab("/")
  go_to(tab, "09:55")
  expect tab.texts(css(".room-math .reading")).all(text => text != "420 ppm")

  // The Owls are at the museum, so nobody has used the math room.
  tab.click("Museum trip")
  expect tab.texts(css(".room-math .reading")) == ["420 ppm", "420 ppm"]
  expect tab.has_text(css(".story"), "It’s 10 °C.")
}

test "the assumptions show the model's figures, and the thresholds can be reset there" {
  tab = open_tab("/")
  tab.click("Assumptions")
  expect tab.texts(css(".breath li"))[1] == "Lesson 270 mL"
  expect tab.texts(css(".volumes li"))[7] == "Hall 900 m³, 50 L/s"

  tab.type("Stale threshold", "2000")
  tab.type("Stuffy threshold", "1800")
  expect tab.has_text(css(".assumptions"), "at 1,800 ppm or more, and stale at 2,000 ppm or more")
  tab.click("Reset the thresholds")
  expect tab.value("Stuffy threshold") == "1000" and tab.value("Stale threshold") == "1500"
}

test "the assumptions that are shown are those that the plain model follows" {
  tab = open_tab("/")
  tab.click("Assumptions")
  for words in [
    "on top of the 420 ppm outdoors",
    "There are 170 children in 6 classes.",
    "Any adult 320 mL",
    "no more than 60%",
    "asks for 20% of its room’s schedule at 600 ppm, rising to 260% at 1,400 ppm",
    "none in any room while any class is in a lesson, an exam, singing or sport",
    "draws 0.5 W for each L/s at a crawl. That rises with the square of its speed, to 2 W.",
    "warm the fan’s air to 20 °C, and the windows’ too.",
    "saves 75% of the heat for the fan’s air, and adds 30%",
    "open ones shut at 300 ppm or more below it",
    "let in 150 L/s of outdoor air, or 600 in the hall",
    "colder than 5 °C, they’re only ajar and let in a third",
    "On a day colder than 12 °C",
    "The average child is one who is in school that day",
    "With no fan there are no supplies",
    "less than its minimum is scheduled exactly its minimum",
    "more than the fan can quietly give, they’re all cut back alike",
  ] {
    expect tab.texts(css(".assumptions"))[0].contains(words)
  }
}

test "every topic fits a phone" {
  set_time_limit(120s)
  tab = open_tab("/")
  tab.resize(360, 740)
  for topic in Topic.all {
    tab.click(topic.label)
    expect not tab.overflows_horizontally(css("html"))
  }
}

test "every column of both tables is in sight on a tablet" {
  set_time_limit(120s)
  tab = open_tab("/")
  tab.resize(each(780, 1024, 1201), 800)
  for topic in ["Follow a class", "Compare all days"] {
    tab.click(topic)
    panel = tab.bounding_box(css(".panel:has(table)"))
    last = tab.bounding_box(css("th:last-child"))
    expect last.x + last.width <= panel.x + panel.width
  }
}

test "the page survives being used at random" {
  set_time_limit(240s)
  tab = open_tab("/")
  tab.set_frame_rate(1)
  tab.click(each("Follow a class", "Change the designs"))
  tab.run_random_steps(30)
}
