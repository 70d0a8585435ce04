// On a touch screen, a swipe up or down scrolls the page and changes nothing.
import test_tabs { BrowserTab, css, open_blank_tab }

with test_tabs

const math_share = "Share for Math in Design A"

fn open_on_phone() -> BrowserTab {
  tab = open_blank_tab()
  tab.add_touch_screen()
  tab.resize(360, 740)
  tab.visit("/")
  tab.click("Change the designs")
  tab
}

// Puts a finger `along` a control, from 0 to 1, and moves it by some pixels. Returns how far the
// page scrolled.
fn swipe(tab: BrowserTab, control: Str, along: F64, right: F64, down: F64) -> F64 {
  box = tab.bounding_box(control)
  (x, y) = (box.width * along, box.height / 2.0)
  tab.finger_down(control, x, y)
  top = tab.bounding_box(css("h1")).y
  tab.finger_move(control, x + right, y + down)
  tab.finger_up()
  top - tab.bounding_box(css("h1")).y
}

// Math's schedule and the whole day's stale air.
fn figures_of_a(tab: BrowserTab) -> List<Text> {
  tab.texts(css(".side-a .room-math .flow-rate")) + tab.texts(css(".measure-stale .side-a .amount"))
}

test "a swipe up from a share scrolls the page, and a drag sideways moves its handle" {
  set_time_limit(120s)
  tab = open_on_phone()
  expect swipe(tab, math_share, 0.8, 0.0, -120.0) > 0.0
  expect figures_of_a(tab) == ["100 L/s", "84 min"] and tab.value(math_share) == "10"

  tab.reload()
  tab.click("Change the designs")
  expect figures_of_a(tab) == ["100 L/s", "84 min"]

  expect swipe(tab, math_share, 0.2, 120.0, 0.0) == 0.0
  expect figures_of_a(tab)[0] == "424 L/s"
}

test "a swipe up leaves the fan's size, the opening level and the thresholds alone" {
  set_time_limit(120s)
  tab = open_on_phone()
  for (slider, value) in [
    ("Fan size in Design A", "2000"),
    ("Windows open at, in Design A", "1200"),
    ("Stuffy threshold", "1000"),
    ("Stale threshold", "1500"),
  ] {
    expect swipe(tab, slider, 0.8, 0.0, -120.0) > 0.0
    expect tab.value(slider) == value
  }

  expect tab.texts(css(".legend li")) == ["Fresh", "Stuffy from 1,000", "Stale from 1,500"]
  expect tab.texts(css(".plan.side-a .design-title p")) == ["2,000 L/s fan · steady flow"]
}
