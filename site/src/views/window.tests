import test_tabs { BrowserTab, css }
import ../helpers { attribute, go_to, open_designs, so_far }
import ./plan { expect_clear_writing }

with test_tabs

fn english_at(tab: BrowserTab, time: Str) -> Text {
  go_to(tab, time)
  attribute(tab, ".side-a .window.room-english", "aria-label").replace("English windows: ", "")
}

test "a window shows its own air, which is no part of the vent's or the fan's" {
  tab = open_designs()
  tab.click("Teachers open windows in Design A")
  expect english_at(tab, "09:24") == "shut"
  expect english_at(tab, "09:25") == "wide open, 150 liters a second"
  expect tab.texts(css(".side-a :is(.supply, .window).room-english")) == ["100 L/s", "150 L/s"]
  expect tab.texts(css(".side-a .room-english .reading")) == ["1,203 ppm"]
  expect tab.texts(css(".side-a .totals dd")).last() == "1,200 L/s"
  expect english_at(tab, "09:55") == "shut"
  expect english_at(tab, "12:00") == "ajar, 50 liters a second"

  tab.click("Lock English windows in Design A")
  expect english_at(tab, "09:25") == "locked"
}

test "the thresholds never move a window, and a fine day has no draft" {
  tab = open_designs()
  tab.click("Teachers open windows in Design A")
  tab.click("Fine day")
  tab.type("Windows open at, in Design A", "1400")
  for (threshold, ppm) in [
    ("Stuffy", "600"), ("Stale", "900"), ("Stale", "2500"), ("Stuffy", "2000"),
  ] {
    tab.type("{threshold} threshold", ppm)
    for (time, is_shut) in [
      ("13:56", true), ("13:57", false), ("14:09", false), ("14:10", true), ("15:30", true),
    ] {
      expect (english_at(tab, time) == "shut") == is_shut
    }

    expect so_far(tab, :a, [:draft]) == ["0 min a child"]
  }
}

test "the windows' figures are clear in every room, on a phone too" {
  set_time_limit(120s)
  tab = open_designs()
  tab.click("Teachers open windows in Design A")
  tab.type("Windows open at, in Design A", "800")
  for width in [1280, 801, 360] {
    tab.resize(width, 800)
    for time in ["09:50", "12:10", "14:10"] {
      go_to(tab, time)
      expect tab.count(css(".side-a .window .flow-tag")) == 6
      expect_clear_writing(tab)
    }
  }
}
