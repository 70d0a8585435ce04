import test_tabs { BrowserTab, css, open_tab, wait }
import ../helpers { attribute, go_to, minute_at, numbers }
import ../rules/days { Day }
import ../rules/design { Design }
import ../rules/model
import ../rules/school { Class }
import ./commentary { commentary }
import ./movement { is_in }
import ./scene { Scene, open_scene, unusual, with_windows }

with test_tabs

test "a room shows its own reading, face and color under each design" {
  tab = open_tab("/")
  go_to(tab, "08:30")
  expect tab.count(css(".face.fresh")) == 18

  go_to(tab, "09:55")
  expect tab.texts(css(".room-english .reading")) == ["1,539 ppm", "1,090 ppm"]
  expect tab.count(css(".side-a .room-english .face.stale")) == 1
  expect tab.count(css(".side-b .room-english .face.stuffy")) == 1
  expect tab.attribute(css(".plan.side-a .floor.room-english"), "fill") == "hsl(12 96% 76%)"
  expect tab.attribute(css(".plan.side-b .floor.room-english"), "fill") == "hsl(50 96% 79%)"
}

test "each vent shows what its room is getting" {
  tab = open_tab("/")
  go_to(tab, "08:30")
  expect tab.texts(css(".side-a .supply"))
    == [100, 100, 100, 120, 100, 100, 100, 360, 120].map(flow => "{flow} L/s")

  // Design B's schedule is a fifth larger, and its idle sensors ask for a fifth of that.
  expect tab.texts(css(".side-b .supply"))
    == [24, 24, 24, 28, 24, 24, 24, 86, 28].map(flow => "{flow} L/s")
}

test "both plans draw every child once, in the same spot" {
  tab = open_tab("/")
  for time in ["08:40", "09:57", "12:30"] {
    go_to(tab, time)
    for (class, children) in [("foxes", 30), ("frogs", 26), ("rabbits", 29)] {
      dots = tab.attribute(css(".side-a .class-{class} .bodies"), "d") else ""
      expect dots.bytes.count(byte => byte == 'M') == children
      expect tab.attribute(css(".side-b .class-{class} .bodies"), "d") == dots
    }
  }
}

test "it rains on both plans from noon, on the wet day alone" {
  tab = open_tab("/")
  go_to(tab, "11:59")
  expect tab.count(css(".rain")) == 0
  go_to(tab, "12:00")
  expect tab.count(css(".rain")) == 2
  tab.click("Fine day")
  expect tab.count(css(".rain")) == 0
}

test "the plans zoom together, and a room can still be selected" {
  set_time_limit(120s)
  tab = open_tab("/")
  before = tab.bounding_box(css(".plan.side-b .floor.room-history")).width
  tab.click(css(".plan.side-a [aria-label='Zoom in']"))
  wait(1s)
  expect tab.bounding_box(css(".plan.side-b .floor.room-history")).width > before * 1.9

  // A drag that starts on a room only pans.
  corridor = "Explain Corridor under Design B"
  tab.point_at(corridor, 400.0, 20.0)
  tab.pointer_down()
  tab.point_at(corridor, 460.0, 40.0)
  tab.pointer_up()
  wait(2s)
  expect tab.count(css("dialog")) == 0

  tab.point_at(corridor, 400.0, 20.0)
  tab.pointer_down()
  tab.pointer_up()
  expect tab.texts(css("dialog h2")) == ["Corridor at 13:14"]
}

test "the parents are drawn while the concert lasts" {
  tab = open_tab("/")
  tab.click("Concert")
  go_to(tab, "14:30")
  dots = tab.attribute(css(".side-a .visitors .bodies"), "d") else ""
  expect dots.bytes.count(byte => byte == 'M') == 120
}

fn expect_air(tab: BrowserTab, scene: Scene, side: Side) {
  (plan, plain, now) = (".plan.side-{side.name}", scene.model(side), scene.minute)
  expect numbers(tab, "{plan} .reading") == Room.all.map(room => plain.ppm(room, now))
  for room in Room.all {
    word = model.word(plain.ppm(room, now), scene.limits)
    expect tab.count(css("{plan} .room-{room.name} .face.{word}")) == 1
    expect color_word(attribute(tab, "{plan} .floor.room-{room.name}", "fill")) == word
  }

  vents = numbers(tab, "{plan} .supply")
  expect vents == plain.supplies[now] and vents.sum() <= plain.design.fan_size
  expect tab.texts(css("{plan} .totals dd")) == [
    "{plain.stale_per_child(scene.limits, until: now)} min a child",
    "{plain.draft_per_child(until: now)} min a child",
    model.kwh(plain.fan_watt_hours(until: now)),
    model.kwh(plain.heat_watt_hours(until: now)),
    "{vents.sum().with_commas()} L/s",
  ]
  expect tab.has_text(css("{plan} .totals"), "Flushing now")
    == Room.all.any(room => plain.is_flushed(room, now))
}

fn expect_windows(tab: BrowserTab, scene: Scene, side: Side) {
  (plan, plain) = (".plan.side-{side.name}", scene.model(side))
  flows = plain.window_air[scene.minute][..8]
  expect tab.texts(css("{plan} .window"))
    == flows.map(flow => if flow == 0 { "" } else { "{flow} L/s" })

  looks: List<Text> = Room.all[..8].map(room => {
    look = match flows[Int(room)] {
      0 => if plain.design.locks[Int(room)] { "locked" } else { "shut" }
      50 | 200 => "ajar"
      else => "wide_open"
    }

    "{plan} .room-{room.name} .casement.{look}"
  })

  expect tab.count(css(looks.join(", "))) == 8
}

fn color_word(fill: Str) -> Text {
  hue = fill.replace("hsl(", "").cut(' ').0.to_int() else panic("no hue in {fill}")
  if hue >= 120 { "fresh" } else if hue >= 35 { "stuffy" } else { "stale" }
}

fn point_of(x: Str, y: Str) -> layout.Point {
  layout.point(x.to_float() else panic("no x"), y.to_float() else panic("no y"))
}

pub fn mascot_at(tab: BrowserTab, selector: Str) -> layout.Point {
  point_of(attribute(tab, selector, "x"), attribute(tab, selector, "y"))
}

// Each dot is written as "M12.5 40.0h0".
fn dots_at(tab: BrowserTab, selector: Str) -> List<layout.Point> {
  var points = List<layout.Point>()
  for dot in attribute(tab, selector, "d").replace("h0", "").split('M') {
    if dot.cut(' ') is (x, some(y)) { points.push(point_of(x, y)) }
  }

  points
}

fn expect_people(tab: BrowserTab, scene: Scene, side: Side) {
  plan = ".plan.side-{side.name}"
  expect tab.count(css("{plan} .flock")) == Class.all.size
  for class in Class.all {
    children = dots_at(tab, "{plan} .class-{class.name} .bodies")
    expect children.size == class.children

    slot = model.whereabouts(scene.day, class, scene.minute)
    if slot.activity == :walking {
      // movement.tests checks the way that they go.
      for child, at in children {
        due = movement.position(scene.day, class, child, F64(scene.minute))
        expect (at.x - due.x).hypot(at.y - due.y) < 0.1
      }
    } else {
      expect children.all(at => is_in(slot.place, at))
      expect is_in(slot.place, mascot_at(tab, "{plan} .class-{class.name} .mascot"))
    }
  }

  parents = dots_at(tab, "{plan} .visitors .bodies")
  expect parents.size == scene.day.visitors(:hall, scene.minute)
  expect parents.all(at => is_in(:inside(:hall), at))
}

pub fn expect_plans(tab: BrowserTab, scene: Scene) {
  expect tab.texts(css(".news"))[0].ends_with(": {commentary(scene.day, scene.minute)}")
  expect tab.count(css(".grass.frosty")) == if scene.day == :exams { 2 } else { 0 }
  for side in Side.all {
    expect_air(tab, scene, side)
    expect_windows(tab, scene, side)
    expect_people(tab, scene, side)
  }
}

test "on every day, the plans show the model's air, vents, windows, totals and people" {
  set_time_limit(240s)
  day = each(Day.all)
  scene = each(unusual(day), with_windows(day))
  tab = open_scene(scene, :assumptions)

  // These go back and forth among lessons, flushes, break, lunch and both ends of the day.
  for time in ["14:42", "09:30", "09:57", "15:30", "11:05", "12:30", "12:47", "08:30"] {
    go_to(tab, time)
    expect_plans(tab, Scene { ..scene, minute: minute_at(time) })
  }
}

test "children walk on between one minute and the next, each with one head" {
  tab = open_tab("/")
  tab.set_frame_rate(4)
  tab.type("Speed", "slow")
  go_to(tab, "09:57")
  before = dots_at(tab, ".side-a .class-owls .bodies")
  tab.click("Play")
  wait(600ms)
  tab.click("Pause")

  bodies = dots_at(tab, ".side-a .class-owls .bodies")
  expect tab.value("Time of day") == "{minute_at("09:57")}" and bodies != before
  heads = [0, 1, 2].flat_map(tone => dots_at(tab, ".side-a .class-owls .tone-{tone}"))
  expect heads.size == 28 and bodies.all(body => heads.has(body))
}

test "in a changeover, the writing is above the children, and is clear on a phone too" {
  set_time_limit(120s)

  // This is in a flush, when the vents' figures are long.
  design = Design { fan_size: 5000, has_flush: true }.with_share(:music, 60)
  tab = open_scene(Scene { designs: [design, design], minute: minute_at("09:57") }, :assumptions)
  expect tab.count(css(".plan :is(.sign, .supply, .window) ~ :is(.flock, .visitors)")) == 0
  expect tab.count(css(".side-a .flock ~ :is(.sign.room-corridor, .supply) .plate")) == 10
  for width in [1280, 801, 360] {
    tab.resize(width, 800)
    expect_clear_writing(tab)
  }
}

// No figure is tiny, cut off or under another.
pub fn expect_clear_writing(tab: BrowserTab) {
  writing = ".plan.side-a :is(.flow-tag, .sign.room-corridor) text"
  for text in tab.bounding_boxes(css(writing)) { expect text.height >= 9.0 }

  frame = tab.bounding_box(css(".plan.side-a .grass"))
  boxes = tab.bounding_boxes(css(".plan.side-a :is(.plate, .sign:not(.room-corridor))"))
  for i, box in boxes {
    expect frame.x <= box.x and box.x + box.width <= frame.x + frame.width and frame.y <= box.y
    for other in boxes[..i] {
      expect box.x >= other.x + other.width
        or other.x >= box.x + box.width
        or box.y >= other.y + other.height
        or other.y >= box.y + box.height
    }
  }
}
