// What the page's tests share: ways to work its controls, and to read back what it shows.
//
// These tests give times by the clock, as the page does. Those in rules/ give minutes since 08:30,
// as the rules do.
import test_tabs { BrowserTab, css }
import ./rules/bells { Minute }

pub fn minute_at(time: Str) -> Minute {
  [some(hours), some(minutes)] = time.split(':').list().map(part => part.to_int()) else {
    panic("{time} isn't a time")
  }

  (hours - 8) * 60 + minutes - 30
}

expect ["08:30", "09:05", "15:30"].map(time => minute_at(time)) == [0, 35, 420]

pub fn go_to(tab: BrowserTab, time: Str) { tab.type("Time of day", "{minute_at(time)}") }

pub fn attribute(tab: BrowserTab, selector: Str, name: Str) -> Text {
  tab.attribute(css(selector), name) else panic("{selector} has no {name}")
}

// The number that each element's text starts with, as in "1,200 L/s".
pub fn numbers(tab: BrowserTab, selector: Str) -> List<Int> {
  tab.texts(css(selector))
    .map(text => text.cut(' ').0.replace(",", "").to_int() else panic("no number in {text}"))
}

// The heights along a chart's path, whose points are written as "85,1539".
pub fn heights(tab: BrowserTab, selector: Str) -> List<Int> {
  var found = List<Int>()
  for word in attribute(tab, selector, "d").words() {
    (minute, some(ppm)) = word.cut(',') else continue
    expect minute.to_int() == found.size
    found.push(ppm.to_int() else panic("no height in {word}"))
  }

  found
}

pub fn height_at(tab: BrowserTab, selector: Str, time: Str) -> Int {
  heights(tab, selector)[minute_at(time)]
}
