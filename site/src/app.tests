import test_tabs { css, open_tab }

with test_tabs

test "choosing a day changes both plans" {
  tab = open_tab("/")
  tab.type("Time of day", "85")
  expect tab.texts(css(".room-math .reading")).all(text => text != "420 ppm")

  // The Owls are at the museum, so nobody has used the math room.
  tab.click("Museum trip")
  expect tab.texts(css(".room-math .reading")) == ["420 ppm", "420 ppm"]
  expect tab.has_text(css(".story"), "It’s 10 °C.")
}
