// Someone with only a keyboard can find out all that someone with a mouse can.
import test_tabs { open_tab, role, wait }

with test_tabs

test "a switch shows its hint when it's reached by Tab" {
  tab = open_tab("/")
  tab.click("Change the designs")
  tab.press_in("CO₂ sensors in Design A", "tab")
  wait(1s)
  expect tab.texts(role(:tooltip))
    == ["Warm the fresh air with the stale air, which makes the fan work harder"]
}
