import test_tabs { css, open_tab, wait }

with test_tabs

test "a room shows its own reading, face and color under each design" {
  tab = open_tab("/")
  tab.type("Time of day", "0")
  expect tab.count(css(".face.fresh")) == 18

  tab.type("Time of day", "85")
  expect tab.texts(css(".room-english .reading")) == ["1,539 ppm", "1,090 ppm"]
  expect tab.count(css(".side-a .room-english .face.stale")) == 1
  expect tab.count(css(".side-b .room-english .face.stuffy")) == 1
  expect tab.attribute(css(".plan.side-a .floor.room-english"), "fill") == "hsl(12 96% 76%)"
  expect tab.attribute(css(".plan.side-b .floor.room-english"), "fill") == "hsl(50 96% 79%)"
}

test "each vent shows what its room is getting" {
  tab = open_tab("/")
  tab.type("Time of day", "0")
  expect tab.texts(css(".side-a .supply"))
    == [100, 100, 100, 120, 100, 100, 100, 360, 120].map(flow => "{flow} L/s")

  // Design B's schedule is a fifth larger, and its idle sensors ask for a fifth of that.
  expect tab.texts(css(".side-b .supply"))
    == [24, 24, 24, 28, 24, 24, 24, 86, 28].map(flow => "{flow} L/s")
}

test "both plans draw every child once, in the same spot" {
  tab = open_tab("/")
  for minute in ["10", "87", "240"] {
    tab.type("Time of day", minute)
    for (class, children) in [("foxes", 30), ("frogs", 26), ("rabbits", 29)] {
      dots = tab.attribute(css(".side-a .class-{class} .bodies"), "d") else ""
      expect dots.bytes.count(byte => byte == 'M') == children
      expect tab.attribute(css(".side-b .class-{class} .bodies"), "d") == dots
    }
  }
}

test "it rains on both plans from noon, on the wet day alone" {
  tab = open_tab("/")
  tab.type("Time of day", "209")
  expect tab.count(css(".rain")) == 0
  tab.type("Time of day", "210")
  expect tab.count(css(".rain")) == 2
  tab.click("Fine day")
  expect tab.count(css(".rain")) == 0
}

test "the plans zoom together, and a room can still be selected" {
  set_time_limit(120s)
  tab = open_tab("/")
  before = tab.bounding_box(css(".plan.side-b .floor.room-history")).width
  tab.click(css(".plan.side-a [aria-label='Zoom in']"))
  wait(1s)
  expect tab.bounding_box(css(".plan.side-b .floor.room-history")).width > before * 1.9

  // A drag that starts on a room only pans.
  corridor = "Explain Corridor under Design B"
  tab.point_at(corridor, 400.0, 20.0)
  tab.pointer_down()
  tab.point_at(corridor, 460.0, 40.0)
  tab.pointer_up()
  wait(2s)
  expect tab.count(css("dialog")) == 0

  tab.point_at(corridor, 400.0, 20.0)
  tab.pointer_down()
  tab.pointer_up()
  expect tab.texts(css("dialog h2")) == ["Corridor at 13:14"]
}

test "the parents are drawn while the concert lasts" {
  tab = open_tab("/")
  tab.click("Concert")
  tab.type("Time of day", "360")
  dots = tab.attribute(css(".side-a .visitors .bodies"), "d") else ""
  expect dots.bytes.count(byte => byte == 'M') == 120
}
