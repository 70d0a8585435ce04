// To work these figures out again, see rules/model.tests.
import test_tabs { BrowserTab, css, open_tab }
import ../rules/days { Day }
import ../rules/model
import ./scene { Scene, open_scene, unusual }

with test_tabs

test "the scoreboard covers the whole day, wherever the playhead is" {
  tab = open_tab("/")
  tab.click("Change the designs")
  tab.type("Time of day", "0")
  expect tab.texts(css(".amount"))
    == ["84 min", "0 min", "8.7 kWh", "9.0 kWh", "121.0 kWh", "129.8 kWh"]
  expect tab.texts(css(".verdict")) == [
    "Wet lunch, all day: compared with A, design B gives a child 84 min less stale air, "
      + "takes 0.3 kWh more fan energy and loses 8.8 kWh more heat.",
  ]
  expect (tab.attribute(css(".measure-heat .side-a .bar"), "style") else "").contains("93%")
}

test "two designs that are the same come out the same, on every day" {
  tab = open_tab("/")
  tab.click("Change the designs")
  tab.type("Fan size in Design A", "2400")
  tab.click("CO₂ sensors in Design A")
  for day in ["Wet lunch", "Fine day", "Frosty exams", "Concert", "Museum trip"] {
    tab.click(day)
    expect tab.has_text(
      css(".verdict"),
      "the same stale air, takes the same fan energy and loses the same heat.",
    )
    expect tab.texts(css(".side-a .reading")) == tab.texts(css(".side-b .reading"))
  }
}

test "every day is compared, and any of them can be shown" {
  tab = open_tab("/")
  tab.click("Compare all days")
  expect tab.texts(css(".all-days td:nth-child(2)"))
    == ["84 min", "61 min", "45 min", "151 min", "14 min"]
  expect tab.texts(css(".all-days td"))[21..28]
    == ["Concert", "151 min", "50 min", "8.7 kWh", "7.8 kWh", "151.2 kWh", "150.7 kWh"]
  expect tab.texts(css(".lower"))[..3] == ["0 min", "8.7 kWh", "121.0 kWh"]

  tab.click("Show Concert")
  expect tab.has_text(css(".story"), "120 parents")
  expect tab.texts(css(".measure-stale .amount")) == ["151 min", "50 min"]
}

// Stale air, fan energy and heat lost, each under A and then B.
fn results(scene: Scene) -> List<Text> {
  both = [scene.model(:a), scene.model(:b)]
  both.map(plain => "{plain.stale_per_child(scene.limits)} min")
    + both.map(plain => model.kwh(plain.fan_watt_hours()))
    + both.map(plain => model.kwh(plain.heat_watt_hours()))
}

pub fn expect_scoreboard(tab: BrowserTab, scene: Scene) {
  expect tab.texts(css(".scoreboard .amount")) == results(scene)
  expect tab.has_text(css(".verdict"), "{scene.day.label}, all day")
}

pub fn expect_all_days(tab: BrowserTab, scene: Scene) {
  var cells = List<Text>(), in_bold = List<Text>()
  for day in Day.all {
    cells.push(day.label)
    for pair in results(Scene { ..scene, day }).chunks(2) {
      cells.extend(pair)

      // Of two figures with the same unit, the shorter is the lower.
      if pair[0] != pair[1] {
        in_bold.push(pair.sorted_by(text => (text.size, text[..]))[0])
      }
    }
  }

  expect tab.texts(css(".all-days td")) == cells
  expect tab.texts(css(".all-days .lower")) == in_bold
}

test "the scoreboard and every day's results follow the chosen designs and thresholds" {
  set_time_limit(120s)
  scene = unusual(:exams)
  tab = open_scene(scene, :days)
  expect_scoreboard(tab, scene)
  expect_all_days(tab, scene)
}
