import test_tabs { css, open_tab }

with test_tabs

test "a room has a peak for each time it's used, and selecting one goes to that moment" {
  tab = open_tab("/")
  tab.click("Find the peaks")
  expect tab.count(css(".side-a .room-english .peak")) == 6
  expect (tab.attribute(css(".side-b .room-english .curve"), "d") else "").contains(" 85,1090 ")
  tab.click("Fine day")
  expect tab.count(css(".side-a .room-english .peak")) == 5
  expect tab.texts(css(".side-a .room-music .peak span")) == ["2,008"]

  // The dot is 85 minutes into the 420.
  peak = "Peak in English at 09:55 under Design A"
  expect (tab.attribute(peak, "style") else "").contains("20.238")
  tab.click(peak)
  expect tab.texts(css(".cause .part")) == ["+1,119", "420"]
  tab.click("Close")
  expect tab.texts(css("time")) == ["09:55"]
}

test "a peak in a class's day is explained in the room that the class was in" {
  tab = open_tab("/")
  tab.click("Frogs")
  tab.click("Peak in English at 10:55 under Design A")
  expect tab.texts(css(".cause .part")) == ["+975", "+114", "420"]

  tab.click("Close")
  tab.click("Peak in Corridor at 11:20 under Design B")
  expect tab.texts(css(".cause b"))[0] == "Walking: the whole school"
}
