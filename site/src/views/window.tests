import test_tabs { BrowserTab, css, open_tab }
import ./plan { expect_clear_writing }
import ./scene { attribute }

with test_tabs

fn open_with_windows() -> BrowserTab {
  tab = open_tab("/")
  tab.click("Change the designs")
  tab.click("Teachers open windows in Design A")
  tab
}

fn english_at(tab: BrowserTab, minute: Int) -> Text {
  tab.type("Time of day", "{minute}")
  attribute(tab, ".side-a .window.room-english", "aria-label").replace("English windows: ", "")
}

test "a window shows its own air, which is no part of the vent's or the fan's" {
  tab = open_with_windows()
  expect english_at(tab, 54) == "shut"
  expect english_at(tab, 55) == "wide open, 150 liters a second"
  expect tab.texts(css(".side-a :is(.supply, .window).room-english")) == ["100 L/s", "150 L/s"]
  expect tab.texts(css(".side-a .room-english .reading")) == ["1,203 ppm"]
  expect tab.texts(css(".side-a .totals dd")).last() == "1,200 L/s"
  expect english_at(tab, 85) == "shut"
  expect english_at(tab, 210) == "ajar, 50 liters a second"

  tab.click("Lock English windows in Design A")
  expect english_at(tab, 55) == "locked"
}

test "the thresholds never move a window, and a fine day has no draft" {
  tab = open_with_windows()
  tab.click("Fine day")
  tab.type("Windows open at, in Design A", "1400")
  for (threshold, ppm) in [
    ("Stuffy", "600"), ("Stale", "900"), ("Stale", "2500"), ("Stuffy", "2000"),
  ] {
    tab.type("{threshold} threshold", ppm)
    for (minute, is_shut) in [(326, true), (327, false), (339, false), (340, true), (420, true)] {
      expect (english_at(tab, minute) == "shut") == is_shut
    }

    expect tab.texts(css(".side-a .totals dd"))[1] == "0 min a child"
  }
}

test "the windows' figures are clear in every room, on a phone too" {
  set_time_limit(120s)
  tab = open_with_windows()
  tab.type("Windows open at, in Design A", "800")
  for width in [1280, 801, 360] {
    tab.resize(width, 800)
    for minute in ["80", "220", "340"] {
      tab.type("Time of day", minute)
      expect tab.count(css(".side-a .window .flow-tag")) == 6
      expect_clear_writing(tab)
    }
  }
}
