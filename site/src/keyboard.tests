// Someone with only a keyboard can find out all that someone with a mouse can.
import test_tabs { css, open_tab, role, wait }
import ./focus { Topic }

with test_tabs

test "a switch shows its hint when it's reached by Tab" {
  tab = open_tab("/")
  tab.click("Change the designs")
  tab.press_in("CO₂ sensors in Design A", "tab")
  wait(1s)
  expect tab.texts(role(:tooltip))
    == ["Warm the fresh air with the stale air, which makes the fan work harder"]
}

test "every hint is on something that takes the focus" {
  set_time_limit(120s)
  tab = open_tab("/")
  control = `:is(button, input, select, a[href], [tabindex="0"])[data-tip]`
  for topic in Topic.all {
    tab.click(topic.label)
    expect tab.count(css("[data-tip]"))
      == tab.count(css("{control}, [data-tip]:has({control})"))
      > 0
  }
}
