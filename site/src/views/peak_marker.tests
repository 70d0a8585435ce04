import test_tabs { BrowserTab, css, open_tab }
import ../rules/comparison { Side }
import ../rules/days { Day }
import ../rules/school { Class, Room }

with test_tabs

fn point_at_every_dot(tab: BrowserTab, plot: Str) {
  boxes = tab.bounding_boxes(css("{plot} .peak"))
  for i, box in boxes {
    dot = "{plot} .peak:nth-of-type({i + 1})"
    tab.point_at(css(dot), box.width / 2.0, box.height / 2.0)
    expect tab.count(css("{dot}:hover")) == 1
  }
}

test "the middle of every dot on a class's chart is its own, on a laptop and on a phone" {
  set_time_limit(240s)
  tab = open_tab("/")
  tab.resize(each(1280, 360), 800)
  class = each(Class.all)
  tab.click(Day.all[Int(class) % Day.all.size].label)
  tab.click(class.label)
  for side in Side.all { point_at_every_dot(tab, ".journey.side-{side.name}") }
}

test "so is the middle of every dot on the rooms' charts" {
  set_time_limit(240s)
  tab = open_tab("/")
  tab.resize(360, 800)
  tab.click("Find the peaks")
  for room in Room.all { point_at_every_dot(tab, ".rooms.side-b .room-{room.name}") }
}

test "windows make more peaks, and each can still be selected" {
  set_time_limit(240s)
  tab = open_tab("/")
  tab.resize(each(1280, 360), 800)
  for control in ["Change the designs", "Teachers open windows in Design A", "Follow a class"] {
    tab.click(control)
  }

  point_at_every_dot(tab, ".journey.side-a")
}
