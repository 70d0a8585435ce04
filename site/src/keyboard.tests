// Someone with only a keyboard can find out all that someone with a mouse can.
import test_tabs { BrowserTab, css, open_tab, role, wait }
import ./focus { Topic }
import ./helpers { open_designs }

with test_tabs

test "a switch shows its hint when it's reached by Tab" {
  tab = open_designs()
  tab.press_in("CO₂ sensors in Design A", "tab")
  wait(1s)
  expect tab.texts(role(:tooltip))
    == ["Warm the fresh air with the stale air, which makes the fan work harder"]
}

test "every hint is on something that takes the focus" {
  set_time_limit(120s)
  tab = open_tab("/")
  control = `:is(button, input, select, a[href], [tabindex="0"])[data-tip]`
  for topic in Topic.all {
    tab.click(topic.label)
    expect tab.count(css("[data-tip]"))
      == tab.count(css("{control}, [data-tip]:has({control})"))
      > 0
  }
}

// Scrolls the control before the focused one to under the playback bar, and then goes back to it.
fn expect_previous_control_shows(tab: BrowserTab) {
  tab.press("shift+tab")
  above_topics = tab.bounding_box(css(".topics")).y - tab.bounding_box(css(":focus")).y
  tab.press("tab")
  tab.scroll_by(css("time"), 0.0, tab.bounding_box(css(".topics")).y - above_topics - 20.0)
  tab.press("shift+tab")

  (control, bar) = (tab.bounding_box(css(":focus")), tab.bounding_box(css(".transport")))
  expect control.y + control.height / 2.0 > bar.y + bar.height
}

test "the playback bar doesn't hide a threshold that has the focus" {
  tab = open_tab("/")
  tab.focus("Follow a class")
  expect_previous_control_shows(tab)
  expect tab.is_focused("Stale threshold")
}

test "the playback bar hides no control on the way back up the page" {
  set_time_limit(240s)
  tab = open_tab("/")

  // The bar is tallest in the narrowest window where it stays on the screen.
  tab.resize(each(1280, 801), 600)
  tab.focus("When")
  while not tab.is_focused("Floor plan of Design A") { expect_previous_control_shows(tab) }
}
