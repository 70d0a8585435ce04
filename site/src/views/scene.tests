// A scene is all that someone has chosen on the page. A test sets one up by the page's controls,
// and then compares what's shown with what the plain model says of that scene.
import test_tabs { BrowserTab, css, open_tab }
import ../focus { Topic }
import ../helpers { minute_at, open_designs }
import ../rules/bells { Minute }
import ../rules/comparison { Side }
import ../rules/days { Day }
import ../rules/design { Design }
import ../rules/limits { Limits }
import ../rules/model { Model }
import ../rules/school { Class, Room }

// The defaults are how the page opens.
pub data Scene {
  day: Day = :wet,
  designs: [Design; 2] = [Design { fan_size: 2000 }, Design { fan_size: 2400, has_sensors: true }],
  limits: Limits = Limits {},
  followed: Class = :whales,
  minute: Minute = minute_at("13:14"),
}

pub fn Scene.model(self, side: Side) -> Model { Model(@day, @designs[Int(side)]) }

// Nothing here is as the page opens, and the designs differ in every room. So a view that reads a
// default, or the wrong side, shows a different figure.
pub fn unusual(day: Day) -> Scene {
  Scene {
    day,
    designs: [
      Design {
        fan_size: 2600,
        shares: [14, 7, 0, 12, 5, 18, 9, 30, 3],
        has_flush: true,
        has_heat_recovery: true,
      },
      Design {
        fan_size: 1500,
        shares: [6, 16, 11, 9, 13, 4, 20, 45, 1],
        has_flush: true,
        has_sensors: true,
      },
    ],
    limits: Limits { stuffy: 800, stale: 1250 },
    followed: :frogs,
    minute: minute_at("14:42"),
  }
}

// The same with windows, which open at different levels and have different locks. A has no fan.
pub fn with_windows(day: Day) -> Scene {
  scene = unusual(day)
  a = Design { ..scene.designs[0], opens_windows: true, opening_level: 1650, has_fan: false }
  b = Design { ..scene.designs[1], opens_windows: true, opening_level: 1050 }
  Scene { ..scene, designs: [a.with_lock(:art, true), b.with_lock(:english, true)] }
}

// The day, thresholds and time are set once the topic is open, so its views have to follow them.
pub fn open_scene(scene: Scene, topic: Topic) -> BrowserTab {
  tab = open_designs()
  for side in Side.all { set_design(tab, side, scene.designs[Int(side)]) }

  tab.click(Topic.follow.label)
  tab.click(scene.followed.label)
  tab.click(topic.label)
  tab.click(scene.day.label)
  tab.type("Stuffy threshold", "{scene.limits.stuffy}")
  tab.type("Stale threshold", "{scene.limits.stale}")
  tab.type("Time of day", "{scene.minute}")
  tab
}

pub fn set_design(tab: BrowserTab, side: Side, design: Design) {
  // The fan's settings can only be changed while it's there.
  set_switch(tab, "No fan in {side.label}", false)
  tab.type("Fan size in {side.label}", "{design.fan_size}")
  tab.type("Windows open at, in {side.label}", "{design.opening_level}")
  for room in Room.all {
    tab.type("Share for {room.label} in {side.label}", "{design.shares[Int(room)]}")
    pick(tab, "Minimum for {room.label} in {side.label}", design.minimums[Int(room)])
    if room != :corridor {
      set_switch(tab, "Lock {room.label} windows in {side.label}", design.locks[Int(room)])
    }
  }

  for (name, is_on) in [
    ("Flush between lessons", design.has_flush),
    ("CO₂ sensors", design.has_sensors),
    ("Heat recovery", design.has_heat_recovery),
    ("Teachers open windows", design.opens_windows),
    ("No fan", not design.has_fan),
  ] {
    set_switch(tab, "{name} in {side.label}", is_on)
  }
}

fn pick(tab: BrowserTab, list: Str, number: Int) {
  if tab.value(list) != "{number}" { tab.type(list, "{number}") }
}

fn set_switch(tab: BrowserTab, switch: Str, is_on: Bool) {
  if tab.is_checked(switch) != is_on { tab.click(switch) }
}
