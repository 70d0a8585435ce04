import test_tabs { BrowserTab, css, open_tab }
import ../helpers { attribute, height_at, heights }
import ../rules/model
import ./scene { Scene, open_scene, unusual }

with test_tabs

test "a room has a peak for each time it's used, and selecting one goes to that moment" {
  tab = open_tab("/")
  tab.click("Find the peaks")
  expect tab.count(css(".side-a .room-english .peak")) == 6
  expect height_at(tab, ".side-b .room-english .curve", "09:55") == 1090
  tab.click("Fine day")
  expect tab.count(css(".side-a .room-english .peak")) == 5
  expect tab.texts(css(".side-a .room-music .peak span")) == ["2,008"]

  // The dot is 85 minutes into the 420.
  peak = "Peak in English at 09:55 under Design A"
  expect (tab.attribute(peak, "style") else "").contains("20.238")

  // It's at 1,539 ppm, on a chart that starts at 360.
  span = attribute(tab, ".side-a .room-english .plot svg", "viewBox").cut_last(' ').1?.to_int()
  percent = (1539 - 360) * 100 / (span else panic("the chart has no height"))
  expect (tab.attribute(peak, "style") else "").contains("bottom: {percent}.")
  tab.click(peak)
  expect tab.texts(css(".cause .part")) == ["+1,119", "420"]
  tab.click("Close")
  expect tab.texts(css("time")) == ["09:55"]
}

test "a peak in a class's day is explained in the room that the class was in" {
  tab = open_tab("/")
  tab.click("Frogs")
  tab.click("Peak in English at 10:55 under Design A")
  expect tab.texts(css(".cause .part")) == ["+975", "+114", "420"]

  tab.click("Close")
  tab.click("Peak in Corridor at 11:20 under Design B")
  expect tab.texts(css(".cause b"))[0] == "Walking: the whole school"
}

pub fn expect_room_charts(tab: BrowserTab, scene: Scene) {
  for side in Side.all {
    plain = scene.model(side)
    for room in Room.all {
      (line, readings) = (".rooms.side-{side.name} .room-{room.name}", plain.readings(room))
      expect heights(tab, "{line} .curve") == readings

      words = peaks(readings).map(minute => model.word(readings[minute], scene.limits))
      expect tab.count(css("{line} .peak")) == words.size
      expect tab.count(css("{line} .peak.stale")) == words.count(word => word == "stale")
    }
  }
}

test "each room's chart is the model's, with a dot of the right color on every peak" {
  set_time_limit(120s)
  scene = unusual(:exams)
  tab = open_scene(scene, :peaks)
  expect_room_charts(tab, scene)
  expect heights(tab, ".side-b .room-music .band.fresh").max() == scene.limits.stuffy

  scale = attribute(tab, ".side-a .room-music .plot svg", "viewBox")
  expect attribute(tab, ".side-b .room-music .plot svg", "viewBox") == scale
}
