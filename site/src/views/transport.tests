import test_tabs { css, open_tab, wait }
import ../helpers { go_to }

with test_tabs

test "the day plays at the chosen speed, and holds still while it's paused" {
  tab = open_tab("/")
  tab.click("From the start")
  wait(2200ms)
  expect tab.texts(css("time")) == ["08:36"]

  tab.click("Pause")
  wait(5s)
  expect tab.texts(css("time")) == ["08:36"]

  tab.type("Speed", "slow")
  tab.click("Play")
  wait(2s)
  expect tab.texts(css("time")) == ["08:38"]
}

test "the day stops at its end, and Play then starts it again" {
  tab = open_tab("/")
  go_to(tab, "15:28")
  tab.click("Play")
  wait(2s)
  expect tab.texts(css("time")) == ["15:30"]

  tab.click("Play")
  wait(500ms)
  expect tab.texts(css("time")) == ["08:31"]
}

test "dragging the timeline pauses the day where it's dropped" {
  tab = open_tab("/")
  tab.click("Play")
  go_to(tab, "10:10")
  wait(2s)
  expect tab.texts(css("time")) == ["10:10"] and tab.is_visible("Play")
}

test "the skip buttons go from bell to bell, and the commentary follows" {
  tab = open_tab("/")
  go_to(tab, "09:30")
  tab.click("Next bell")
  expect tab.texts(css("time")) == ["09:55"]
  expect tab.texts(css(".news.ringing")) == ["The bell rings: 6 classes in the corridor"]

  tab.click("Previous bell")
  expect tab.texts(css("time")) == ["09:00"] and tab.count(css(".ringing")) == 0
  expect tab.texts(css(".news")) == ["Lesson 1: 5 classes at their desks, 1 class singing"]
}

test "the keys skip, play and pause, and the day plays on through a bell that sounds" {
  tab = open_tab("/")
  tab.click("Bell sound")
  tab.press("j")
  expect tab.texts(css("time")) == ["12:50"]
  tab.press("l")
  expect tab.texts(css("time")) == ["13:15"]
  tab.press("k")
  wait(2200ms)
  tab.press("k")
  wait(1s)
  expect tab.texts(css("time")) == ["13:21"]
}
