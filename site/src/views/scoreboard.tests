// To work these figures out again, see rules/model.tests.
import test_tabs { BrowserTab, css, open_tab }
import ../helpers { all_day, go_to, open_designs, so_far }
import ../rules/days { Day }
import ../rules/design { Design }
import ../rules/model
import ./scene { Scene, open_scene, unusual, with_windows }

with test_tabs

test "the scoreboard covers the whole day, wherever the playhead is" {
  tab = open_designs()
  go_to(tab, "08:30")
  expect tab.texts(css(".amount")) == [
    "84 min", "0 min", "0 min", "0 min", "8.7 kWh", "9.0 kWh", "121.0 kWh", "129.8 kWh", "0.0 kWh",
    "0.0 kWh",
  ]
  expect tab.texts(css(".verdict")) == [
    "Wet lunch, all day: compared with A, design B gives a child 84 min less stale air, "
      + "takes 0.3 kWh more fan energy and loses 8.8 kWh more heat.",
  ]
  expect (tab.attribute(css(".measure-heat .side-a .bar"), "style") else "").contains("93%")
}

test "two designs that are the same come out the same, on every day" {
  tab = open_designs()
  tab.type("Fan size in Design A", "2400")
  tab.click("CO₂ sensors in Design A")
  for day in ["Wet lunch", "Fine day", "Frosty exams", "Concert", "Museum trip"] {
    tab.click(day)
    expect tab.has_text(
      css(".verdict"),
      "the same stale air, takes the same fan energy and loses the same heat.",
    )
    expect tab.texts(css(".side-a .reading")) == tab.texts(css(".side-b .reading"))
  }
}

test "every day is compared, and any of them can be shown" {
  tab = open_tab("/")
  tab.click("Compare all days")
  expect tab.texts(css(".all-days td:nth-child(2)"))
    == ["84 min", "61 min", "45 min", "151 min", "29 min"]
  expect tab.texts(css(".all-days td"))[27..36] == [
    "Concert", "151 min", "50 min", "0 min", "0 min", "8.7 kWh", "7.8 kWh", "151.2 kWh",
    "150.7 kWh",
  ]
  expect tab.texts(css(".lower"))[..3] == ["0 min", "8.7 kWh", "121.0 kWh"]

  tab.click("Show Concert")
  expect tab.has_text(css(".story"), "120 parents")
  expect tab.texts(css(".measure-stale .amount")) == ["151 min", "50 min"]
}

test "a heading sorts the days by its figures, and selecting it again reverses them" {
  tab = open_tab("/")
  tab.click("Compare all days")
  cells = css(".all-days td:nth-child(-n + 2)")
  rising: List<List<Text>> = [
    ["Museum trip", "29 min"],
    ["Frosty exams", "45 min"],
    ["Fine day", "61 min"],
    ["Wet lunch", "84 min"],
    ["Concert", "151 min"],
  ]
  for rows in [rising, rising.reversed()] {
    tab.click("A: stale air a child")
    expect tab.texts(cells) == rows.flat_map(row => row)
  }
}

test "on the trip day, the average child is one of those in school" {
  tab = open_tab("/")
  tab.click("Museum trip")
  expect so_far(tab, :a, [:stale]) == ["16 min a child"]
  tab.click("Foxes")
  expect tab.has_text(css(".side-a .whole-day"), "Over the whole day: 49 min stale")

  tab.click("Change the designs")
  expect tab.texts(css(".measure-stale .amount")) == ["29 min", "0 min"]
  expect tab.has_text(css(".verdict"), "gives a child 29 min less stale air")

  tab.click("Teachers open windows in Design A")
  expect all_day(tab, :a, [:stale, :draft]) == ["0 min", "122 min"]
}

const aired = Design { fan_size: 2000, opens_windows: true }

fn open_as_a(day: Day, design: Design) -> BrowserTab {
  open_scene(Scene { day, designs: [design, Scene {}.designs[1]] }, :designs)
}

test "on the wet day, windows trade stale air for drafts, and for heat that isn't recovered" {
  set_time_limit(120s)
  (design, due) = each(
    (aired, "1 min, 174 min, 8.7 kWh, 152.5 kWh, 31.5 kWh"),
    (Design { ..aired, has_heat_recovery: true }, "1 min, 174 min, 11.4 kWh, 61.8 kWh, 31.5 kWh"),
    (aired.with_lock(:music, true), "41 min, 134 min, 8.7 kWh, 144.8 kWh, 23.8 kWh"),
  )
  expect all_day(open_as_a(:wet, design), :a).join(", ") == due
}

test "with no fan, the windows lose all the heat that's lost" {
  set_time_limit(120s)
  (day, due) = each(
    (Day.exams, "254 min, 203 min, 0.0 kWh, 35.5 kWh, 35.5 kWh"),
    (Day.fine, "33 min, 0 min, 0.0 kWh, 29.5 kWh, 29.5 kWh"),
  )
  is_on = each(false, true)
  design = Design {
    ..aired,
    has_fan: false,
    has_flush: is_on,
    has_sensors: is_on,
    has_heat_recovery: is_on,
  }

  expect all_day(open_as_a(day, design), :a).join(", ") == due
}

test "sensors ask for less when windows open, and the other design is left alone" {
  tab = open_designs(day: :concert)
  other = tab.texts(css(".side-a"))
  tab.click("Teachers open windows in Design B")
  expect all_day(tab, :b)[..4] == ["0 min", "117 min", "7.3 kWh", "166.1 kWh"]
  expect tab.texts(css(".side-a")) == other
  expect tab.has_text(css(".verdict"), "151 min less stale air and 117 min more cold draft, takes")
}

test "the running totals end at the whole day's results, and at that day's row among all days" {
  set_time_limit(120s)
  design = Design {
    ..aired,
    has_flush: true,
    has_heat_recovery: true,
    opening_level: 1400,
  }.with_lock(:music, true).with_minimum(:hall, 500)

  tab = open_as_a(:trip, design)
  tab.click("Compare all days")
  go_to(tab, "12:00")
  expect so_far(tab, :a) == ["10 min a child", "20 min a child", "6.3 kWh", "14.8 kWh"]
  go_to(tab, "15:30")
  expect so_far(tab, :a) == ["22 min a child", "44 min a child", "13.1 kWh", "30.3 kWh"]

  expect all_day(tab, :a) == ["22 min", "44 min", "13.1 kWh", "30.3 kWh", "3.9 kWh"]
  expect tab.texts(css(".all-days tr:has(.chosen) td:nth-child(even)"))
    == ["22 min", "44 min", "13.1 kWh", "30.3 kWh"]
}

// The same five, each under A and then B.
fn results(scene: Scene) -> List<Text> {
  both = [scene.model(:a), scene.model(:b)]
  both.map(plain => "{plain.stale_per_child(scene.limits)} min")
    + both.map(plain => "{plain.draft_per_child()} min")
    + both.map(plain => model.kwh(plain.fan_watt_hours()))
    + both.map(plain => model.kwh(plain.heat_watt_hours()))
    + both.map(plain => model.kwh(plain.window_watt_hours()))
}

pub fn expect_scoreboard(tab: BrowserTab, scene: Scene) {
  expect tab.texts(css(".scoreboard .amount")) == results(scene)
  expect tab.has_text(css(".verdict"), "{scene.day.label}, all day")
}

pub fn expect_all_days(tab: BrowserTab, scene: Scene) {
  var cells = List<Text>(), in_bold = List<Text>()
  for day in Day.all {
    cells.push(day.label)

    // The table leaves out the windows' part of the heat.
    for pair in results(Scene { ..scene, day })[..8].chunks(2) {
      cells.extend(pair)

      // Of two figures with the same unit, the shorter is the lower.
      if pair[0] != pair[1] {
        in_bold.push(pair.sorted_by(text => (text.size, text[..]))[0])
      }
    }
  }

  expect tab.texts(css(".all-days td")) == cells
  expect tab.texts(css(".all-days .lower")) == in_bold
}

test "the scoreboard and every day's results follow the chosen designs and thresholds" {
  set_time_limit(120s)
  scene = each(unusual(:exams), with_windows(:wet))
  tab = open_scene(scene, :days)
  expect_scoreboard(tab, scene)
  expect_all_days(tab, scene)
}
