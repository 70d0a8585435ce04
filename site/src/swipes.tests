// On a touch screen, a swipe up or down scrolls the page and changes nothing.
import test_tabs { BrowserTab, css, open_blank_tab, wait }
import ./helpers { all_day, minute_at, schedule, summary }
import ./rules/bells { clock_text }
import ./rules/school { Room }

with test_tabs

const math_share = "Share for Math in Design A"

fn open_on_phone() -> BrowserTab {
  tab = open_blank_tab()
  tab.add_touch_screen()
  tab.resize(360, 740)
  tab.visit("/")
  tab.click("Change the designs")
  tab
}

fn scrolled(tab: BrowserTab) -> F64 { -tab.bounding_box(css("main")).y }

// Scrolls a point of the page to where a finger has room to move every way.
fn scroll_to(tab: BrowserTab, y: F64) {
  tab.scroll_by(css("h1"), 0.0, -100.0)
  tab.scroll_by(css("h1"), 0.0, y - 200.0 - scrolled(tab))
}

// Puts a finger `along` a control, from 0 to 1, and moves it by some pixels. Returns how far the
// page scrolled.
fn swipe(tab: BrowserTab, control: Str, along: F64, right: F64, down: F64) -> F64 {
  box = tab.bounding_box(control)
  scroll_to(tab, box.y + scrolled(tab))
  (x, y, before) = (box.width * along, box.height / 2.0, scrolled(tab))
  tab.finger_down(control, x, y)
  tab.finger_move(control, x + right, y + down)
  tab.finger_up()
  scrolled(tab) - before
}

test "a swipe up from a share scrolls the page, and a drag sideways moves its handle" {
  set_time_limit(120s)
  tab = open_on_phone()
  expect swipe(tab, math_share, 0.8, 0.0, -120.0) > 0.0
  expect schedule(tab, :a)[Int(Room.math)] == 100 and all_day(tab, :a, [:stale]) == ["84 min"]
  expect tab.value(math_share) == "10"

  tab.reload()
  tab.click("Change the designs")
  expect schedule(tab, :a)[Int(Room.math)] == 100 and all_day(tab, :a, [:stale]) == ["84 min"]

  expect swipe(tab, math_share, 0.2, 120.0, 0.0) == 0.0
  expect schedule(tab, :a)[Int(Room.math)] == 424
}

test "a swipe up leaves the fan's size, the opening level and the thresholds alone" {
  set_time_limit(120s)
  tab = open_on_phone()
  for (slider, value) in [
    ("Fan size in Design A", "2000"),
    ("Windows open at, in Design A", "1200"),
    ("Stuffy threshold", "1000"),
    ("Stale threshold", "1500"),
  ] {
    expect swipe(tab, slider, 0.8, 0.0, -120.0) > 0.0
    expect tab.value(slider) == value
  }

  expect tab.texts(css(".legend li")) == ["Fresh", "Stuffy from 1,000", "Stale from 1,500"]
  expect summary(tab, :a) == "2,000 L/s fan · steady flow"
}

// One of each kind.
const sliders = [
  "Time of day", "Stuffy threshold", "Stale threshold", "Fan size in Design A",
  "Share for Hall in Design A", "Windows open at, in Design A",
]

// Straight up and down, slanted, and barely far enough to scroll.
const swipes = [(0.0, -80.0), (0.0, 80.0), (30.0, 36.0), (0.0, -19.0)]

test "no swipe up or down moves a slider, from its handle or from anywhere along it" {
  set_time_limit(240s)
  (right, down) = each(swipes)
  tab = open_on_phone()
  shown = tab.screen()
  for slider in sliders {
    value = tab.value(slider)
    for along in [0.05, 0.3, 0.65, 0.95] {
      expect swipe(tab, slider, along, right, down) * down < 0.0
      expect tab.value(slider) == value
    }
  }

  expect tab.screen() == shown and tab.stored_keys(:local).is_empty()
}

// These are found on the page, so one that's added later is tried too. B's are the same as A's.
test "a swipe from any field or plan scrolls, and changes nothing that's shown or saved" {
  set_time_limit(240s)
  tab = open_on_phone()
  (shown, top) = (tab.screen(), scrolled(tab))
  for box in tab.bounding_boxes(css(":is(input, select, .picture):not(.side-b *)")) {
    (x, y) = (box.x + box.width * 0.8, top + box.y + box.height / 2.0)
    scroll_to(tab, y)
    before = scrolled(tab)
    tab.finger_down(css("main"), x, y)
    tab.finger_move(css("main"), x, y + if before > 0.0 { 40.0 } else { -40.0 })
    tab.finger_up()
    expect scrolled(tab) != before
    expect tab.screen() == shown and tab.stored_keys(:local).is_empty()
  }
}

type Ending = turn | interruption | brake

test "a touch that turns upward, is interrupted or stops a gliding page moves nothing" {
  set_time_limit(120s)
  tab = open_on_phone()
  shown = tab.screen()
  tab.finger_down(math_share, 70.0, 12.0)
  match each(Ending.all) {
    :turn => {
      tab.finger_move(math_share, 86.0, 12.0)
      tab.finger_move(math_share, 86.0, -60.0)
      tab.finger_up()
    }
    :interruption => tab.cancel_touch()
    :brake => {
      // A test's page never glides, so the wheel has it come to rest under the finger.
      tab.scroll_by(math_share, 0.0, 5.0)
      tab.finger_up()
    }
  }

  expect tab.screen() == shown and tab.stored_keys(:local).is_empty()
}

test "a finger that strays from the handle and comes back leaves the slider as it was" {
  set_time_limit(120s)
  tab = open_on_phone()
  tab.type(math_share, "30")
  box = tab.bounding_box(math_share)
  (x, y, comes_back) = (box.width / 2.0, box.height / 2.0, each(true, false))
  tab.finger_down(math_share, x, y)
  tab.finger_move(math_share, x + 18.0, y)
  if comes_back { tab.finger_move(math_share, x, y) }
  tab.finger_up()
  expect (tab.value(math_share) == "30") == comes_back
}

test "the day plays on through a swipe from the timeline, and the timeline follows it" {
  set_time_limit(120s)
  tab = open_on_phone()
  tab.set_frame_rate(4)
  tab.click("Play")
  expect swipe(tab, "Time of day", 0.1, 0.0, -80.0) > 0.0
  wait(2s)
  tab.click("Pause")
  minute = setting(tab, "Time of day")
  expect minute > minute_at("13:14") and tab.texts(css("time")) == [clock_text(minute)]
}

fn setting(tab: BrowserTab, slider: Str) -> Int {
  tab.value(slider).to_int() else panic("{slider} has no value")
}

type Means = drag | tap | key | mouse

test "after a swipe, a slider still follows a drag sideways, a tap, the keys and the mouse" {
  set_time_limit(240s)
  means = each(Means.all)
  tab = open_on_phone()
  for slider in sliders {
    _ = swipe(tab, slider, 0.5, 0.0, -80.0)
    (before, shown, box) = (setting(tab, slider), tab.texts(css("main")), tab.bounding_box(slider))
    match means {
      :drag => expect swipe(tab, slider, 0.3, box.width * 0.6, 10.0) == 0.0
      :tap => {
        tab.finger_down(slider, box.width * 0.9, box.height / 2.0)
        tab.finger_up()
      }
      :key => tab.press_in(slider, "right")
      :mouse => {
        tab.point_at(slider, box.width * 0.9, box.height / 2.0)
        tab.pointer_down()
        tab.pointer_up()
      }
    }

    expect setting(tab, slider) > before and tab.texts(css("main")) != shown
  }

  tab.click("Reset Design A")
  expect sliders[3..].map(slider => setting(tab, slider)) == [2000, 36, 1200]
}
