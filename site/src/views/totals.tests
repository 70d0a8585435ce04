// To work these figures out again, see rules/model.tests.
import test_tabs { css, open_tab, wait }
import ../helpers { go_to, so_far }

with test_tabs

const wet_day_under_a: List<Text> = [
  "84 min a child", "0 min a child", "8.7 kWh", "121.0 kWh", "1,200 L/s",
]

test "the totals start from nothing, and count up through the day" {
  tab = open_tab("/")
  go_to(tab, "08:30")
  expect tab.texts(css(".side-b .totals dd"))
    == ["0 min a child", "0 min a child", "0.0 kWh", "0.0 kWh", "286 L/s"]
  go_to(tab, "09:00")
  expect tab.texts(css(".side-a .totals dd"))
    == ["0 min a child", "0 min a child", "0.6 kWh", "8.6 kWh", "1,200 L/s"]
  go_to(tab, "15:30")
  expect tab.texts(css(".side-a .totals dd")) == wet_day_under_a
  expect so_far(tab, :b) == ["0 min a child", "0 min a child", "9.0 kWh", "129.8 kWh"]
}

test "no speed, rewinding or change of day along the way alters a result" {
  set_time_limit(120s)
  tab = open_tab("/")
  tab.set_frame_rate(4)
  go_to(tab, "15:30")
  readings = tab.texts(css(".reading, .supply, .totals dd"))

  tab.type("Speed", each("slow", "normal", "fast", "fastest"))
  tab.click("From the start")
  wait(3s)
  tab.click("Concert")
  wait(1s)
  tab.click("Previous bell")
  tab.click("Wet lunch")
  go_to(tab, "15:10")
  tab.click("Play")
  wait(22s)
  expect tab.texts(css("time")) == ["15:30"]
  expect tab.texts(css(".side-a .totals dd")) == wet_day_under_a
  expect tab.texts(css(".reading, .supply, .totals dd")) == readings
}

test "a lower threshold counts more air as stale, and leaves the readings alone" {
  tab = open_tab("/")
  readings = tab.texts(css(".reading"))
  expect tab.count(css(".side-b .face.stale")) == 0

  tab.type("Stale threshold", "1200")
  expect tab.texts(css(".legend li")) == ["Fresh", "Stuffy from 1,000", "Stale from 1,200"]
  expect tab.texts(css(".reading")) == readings and tab.count(css(".side-b .face.stale")) == 3
  go_to(tab, "15:30")
  expect tab.texts(css(".totals .some-stale")) == ["229 min a child", "38 min a child"]
}

test "the thresholds can meet, but can't cross" {
  tab = open_tab("/")
  tab.type("Stuffy threshold", "1500")
  tab.press_in("Stuffy threshold", "right")
  expect tab.texts(css(".legend li")) == ["Fresh", "Stuffy from 1,500", "Stale from 1,500"]
}
