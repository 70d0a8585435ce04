// What the page's tests share: ways to work its controls, and to read back what it shows.
//
// These tests give times by the clock, as the page does. Those in rules/ give minutes since 08:30,
// as the rules do.
import test_tabs { BrowserTab, css, open_tab }
import ./rules/bells { Minute }
import ./rules/comparison { Side }
import ./rules/days { Day }
import ./rules/outcome { Measure }
import ./rules/school { Room }

pub fn minute_at(time: Str) -> Minute {
  [some(hours), some(minutes)] = time.split(':').list().map(part => part.to_int()) else {
    panic("{time} isn't a time")
  }

  (hours - 8) * 60 + minutes - 30
}

expect ["08:30", "09:05", "15:30"].map(time => minute_at(time)) == [0, 35, 420]

pub fn go_to(tab: BrowserTab, time: Str) { tab.type("Time of day", "{minute_at(time)}") }

// The page, on the tab for changing the designs. The defaults are how it opens.
pub fn open_designs(day: Day = :wet, time: Str = "13:14") -> BrowserTab {
  tab = open_tab("/")
  tab.click(day.label)
  tab.click("Change the designs")
  go_to(tab, time)
  tab
}

pub fn set_minimum(tab: BrowserTab, side: Side, room: Room, minimum: Int) {
  tab.type("Minimum for {room.label} in {side.label}", "{minimum}")
}

// A design's results for the whole day, from the scoreboard.
pub fn all_day(tab: BrowserTab, side: Side, measures: [Measure] = Measure.all) -> List<Text> {
  measures.map(measure => text_of(tab, ".measure-{measure.name} .side-{side.name} .amount"))
}

// The running totals under a plan, in their order there.
const totaled = [Measure.stale, :draft, :fan, :heat]

// A design's results up to the moment that's on show, from those totals.
pub fn so_far(tab: BrowserTab, side: Side, measures: [Measure] = totaled) -> List<Text> {
  shown = tab.texts(css(".side-{side.name} .totals dd"))
  measures.map(measure => shown[totaled.find(measure) else panic("{measure.name} has no total")])
}

// The line that sums up a design, above its plan.
pub fn summary(tab: BrowserTab, side: Side) -> Text {
  text_of(tab, ".plan.side-{side.name} .design-title p")
}

pub fn summaries(tab: BrowserTab) -> List<Text> { Side.all.map(side => summary(tab, side)) }

pub fn schedule(tab: BrowserTab, side: Side) -> List<Int> {
  numbers(tab, ".side-{side.name} .per-room .readout")
}

pub fn schedule_note(tab: BrowserTab, side: Side) -> Text {
  text_of(tab, ".side-{side.name} .schedule-note")
}

pub fn is_warned(tab: BrowserTab, side: Side) -> Bool {
  tab.count(css(".side-{side.name} .schedule-note.danger")) == 1
}

pub fn reading(tab: BrowserTab, side: Side, room: Room) -> Int {
  number_in(text_of(tab, ".side-{side.name} .room-{room.name} .reading"))
}

pub fn vent(tab: BrowserTab, side: Side, room: Room) -> Int {
  number_in(text_of(tab, ".side-{side.name} .supply.room-{room.name}"))
}

pub fn fan_flow(tab: BrowserTab, side: Side) -> Int {
  number_in(text_of(tab, ".side-{side.name} .totals div:last-child dd"))
}

// What a room's explanation says of the last crowd that was there by some time.
pub fn latest_event(tab: BrowserTab, side: Side, room: Room, time: Str) -> Text {
  go_to(tab, time)
  tab.press_in("Explain {room.label} under {side.label}", "enter")
  words = tab.texts(css("dialog .cause p"))[0]
  tab.click("Close")
  words
}

fn text_of(tab: BrowserTab, selector: Str) -> Text {
  [text] = tab.texts(css(selector)) else panic("there isn't just one {selector}")
  text
}

pub fn attribute(tab: BrowserTab, selector: Str, name: Str) -> Text {
  tab.attribute(css(selector), name) else panic("{selector} has no {name}")
}

// The number that a text starts with, as in "1,200 L/s".
fn number_in(text: Str) -> Int {
  text.cut(' ').0.replace(",", "").to_int() else panic("no number in {text}")
}

pub fn numbers(tab: BrowserTab, selector: Str) -> List<Int> {
  tab.texts(css(selector)).map(text => number_in(text))
}

// The heights along a chart's path, whose points are written as "85,1539".
pub fn heights(tab: BrowserTab, selector: Str) -> List<Int> {
  var found = List<Int>()
  for word in attribute(tab, selector, "d").words() {
    (minute, some(ppm)) = word.cut(',') else continue
    expect minute.to_int() == found.size
    found.push(ppm.to_int() else panic("no height in {word}"))
  }

  found
}

pub fn height_at(tab: BrowserTab, selector: Str, time: Str) -> Int {
  heights(tab, selector)[minute_at(time)]
}
