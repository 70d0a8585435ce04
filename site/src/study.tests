import test_tabs { BrowserTab, css, open_blank_tab, open_tab }
import ./helpers { open_designs, set_minimum, summaries, summary }
import ./rules/school { Room }
import ./views/scene { set_design }

with test_tabs

test "the designs and the thresholds outlast a reload" {
  tab = open_designs()
  tab.click("Flush between lessons in Design A")
  tab.type("Fan size in Design B", "3100")
  tab.type("Stale threshold", "1750")
  tab.reload()
  expect summaries(tab) == ["2,000 L/s fan · steady flow · flush", "3,100 L/s fan · CO₂ sensors"]
  expect tab.value("Stale threshold") == "1750"
}

test "copying a design can be undone, and a design can be reset" {
  tab = open_designs()
  tab.click("Heat recovery in Design B")
  tab.click("Copy from A")
  expect summaries(tab) == ["2,000 L/s fan · steady flow", "2,000 L/s fan · steady flow"]
  expect tab.is_disabled("Copy from A")

  tab.click("Undo")
  expect summary(tab, :b) == "2,400 L/s fan · CO₂ sensors · heat recovery"
  tab.click("Reset Design B")
  expect summary(tab, :b) == "2,400 L/s fan · CO₂ sensors"
}

test "Undo goes back only one Copy or Reset of a design" {
  tab = open_designs()
  set_minimum(tab, :a, :art, 150)
  tab.click("Copy from B")
  tab.click("Reset Design A")
  expect tab.count("Undo") == 1
  tab.click("Undo")
  expect summary(tab, :a) == "2,400 L/s fan · CO₂ sensors"
  expect tab.value("Minimum for Art in Design A") == "0" and tab.count("Undo") == 0
}

test "Undo is withdrawn once it would lose a later change, from this tab or another" {
  tabs = [open_designs(), open_designs()]
  tabs[0].click("Copy from A")
  expect tabs[0].is_visible("Undo")
  tabs[each(0, 1)].type("Fan size in Design B", "3100")
  expect not tabs[0].is_visible("Undo")
}

test "two tabs keep each other's changes" {
  (first, second) = (open_designs(), open_designs())
  first.type("Stale threshold", "1750")
  second.type("Stuffy threshold", "800")
  second.click("Heat recovery in Design A")
  first.type("Fan size in Design A", "1500")
  for tab in [first, second] {
    expect tab.texts(css(".legend li")) == ["Fresh", "Stuffy from 800", "Stale from 1,750"]
    expect summary(tab, :a) == "1,500 L/s fan · steady flow · heat recovery"
  }
}

fn open_with_save(saved: Str) -> BrowserTab {
  tab = open_blank_tab()
  tab.store(:local, "study", saved)
  tab.visit("/")
  tab
}

test "a saved fan that's out of range isn't loaded" {
  (size, shown) = each(("1500", "1,500"), ("0", "2,000"))
  saved = `{"designs":[{"fan_size":?},{"fan_size":3000}],"limits":{}}`
  tab = open_with_save(saved.replace("?", size))
  expect summary(tab, :a) == "{shown} L/s fan · steady flow"
}

test "a save with a minimum that no control can give is set aside, whole and without a word" {
  saved = `{"designs":[{"fan_size":3100,"minimums":[0,0,0,0,0,0,?,0,0]},{"fan_size":3000}],`
    + `"limits":{"stuffy":900,"stale":1400}}`
  tab = open_with_save(saved.replace("?", "5"))
  expect summaries(tab) == ["2,000 L/s fan · steady flow", "2,400 L/s fan · CO₂ sensors"]
  expect tab.value("Stuffy threshold") == "1000" and tab.value("Stale threshold") == "1500"
  expect tab.screen() == open_tab("/", browser: "unused").screen()

  // Nothing else is wrong with it.
  tab.store(:local, "study", saved.replace("?", "10"))
  tab.reload()
  expect summary(tab, :a) == "3,100 L/s fan · steady flow · 1 room has a minimum"
}

// These two are as the page wrote them before it had windows, and before it had minimums.
const before_windows = `{"designs":[{"fan_size":3100,"shares":[10,10,10,12,10,10,10,36,12],`
  + `"has_sensors":false,"has_flush":true,"has_heat_recovery":false},`
  + `{"fan_size":2400,"shares":[10,10,10,12,10,10,10,36,12],`
  + `"has_sensors":true,"has_flush":false,"has_heat_recovery":false}],`
  + `"limits":{"stuffy":1000,"stale":1400}}`

const before_minimums = `{"designs":[?,?],"limits":{"stuffy":1000,"stale":1500}}`.replace(
  "?",
  `{"fan_size":3100,"shares":[10,10,10,12,10,10,10,36,12],"has_sensors":false,`
    + `"has_flush":true,"has_heat_recovery":false,"has_fan":true,"opens_windows":true,`
    + `"opening_level":1000,"locks":[false,false,false,false,false,false,true,false,false]}`,
)

fn minimums(tab: BrowserTab, side: Side) -> Text {
  Room.all.map(room => tab.value("Minimum for {room.label} in {side.label}")).join(" ")
}

const no_minimums = "0 0 0 0 0 0 0 0 0"

test "a design from before windows loads, with its windows off" {
  tab = open_with_save(before_windows)
  tab.click("Change the designs")
  expect summary(tab, :a) == "3,100 L/s fan · steady flow · flush"
  expect tab.value("Stale threshold") == "1400"
  expect tab.value("Windows open at, in Design A") == "1200"
  expect not tab.is_checked("Teachers open windows in Design A")
}

test "a design from before minimums loads, with its windows and no minimums" {
  tab = open_with_save(before_minimums)
  tab.click("Change the designs")
  expect summary(tab, :a)
    == "3,100 L/s fan · steady flow · flush · windows open at 1,000 ppm · 1 room locked"
  expect tab.is_checked("Lock Art windows in Design A") and minimums(tab, :a) == no_minimums
}

// A design with windows, a lock and a minimum.
const equipped = Design {
  fan_size: 3100,
  has_flush: true,
  opens_windows: true,
  opening_level: 1000,
}.with_lock(:art, true).with_minimum(:science, 150)

fn expect_equipped(tab: BrowserTab, side: Side) {
  expect summary(tab, side)
    == "3,100 L/s fan · steady flow · flush · 1 room has a minimum · "
      + "windows open at 1,000 ppm · 1 room locked"
  expect tab.is_checked("Lock Art windows in {side.label}")
  expect minimums(tab, side) == "0 0 0 150 0 0 0 0 0"
}

test "windows and a minimum that are added to an old save outlast a reload" {
  set_time_limit(120s)
  tab = open_with_save(each(before_windows, before_minimums))
  tab.click("Change the designs")
  other = summary(tab, :b)
  set_design(tab, :a, equipped)
  tab.reload()
  tab.click("Change the designs")
  expect_equipped(tab, :a)
  expect summary(tab, :b) == other and minimums(tab, :b) == no_minimums
}

test "a design's windows and minimums are copied, reset and undone with it" {
  set_time_limit(120s)
  tab = open_designs()
  set_design(tab, :a, equipped)
  tab.click("Copy from A")
  expect_equipped(tab, :b)

  tab.click("Reset Design A")
  expect saved_in(tab).designs == [first_designs[0], equipped] and minimums(tab, :a) == no_minimums
  undo_newest(tab)
  expect_equipped(tab, :a)
}

fn undo_newest(tab: BrowserTab) {
  tab.press_in(css(".toast:first-child button", text: "Undo"), "enter")
}

fn undo_oldest(tab: BrowserTab) {
  tab.press_in(css(".toast:last-child button", text: "Undo"), "enter")
}

test "resetting both designs leaves a way back to each" {
  tab = open_designs()
  tab.type("Fan size in Design A", "3100")
  tab.type("Fan size in Design B", "3300")
  made = summaries(tab)
  tab.click("Reset Design A")
  tab.click("Reset Design B")
  expect tab.count("Undo") == 2
  undo_oldest(tab)
  undo_oldest(tab)
  expect summaries(tab) == made
}

type Interruption = resize_it | copy_over_it | resize_other | copy_over_other | move_threshold

test "Undo lasts until its own design changes, and brings back that design alone" {
  set_time_limit(240s)
  tabs = [open_designs(), open_designs()]
  tabs[0].type("Fan size in Design A", "3100")
  tabs[0].type("Fan size in Design B", "3300")
  made = summaries(tabs[0])
  (side, actor) = each((Side.a, 0), (Side.b, 1))
  tabs[0].click("Reset {side.label}")

  was_reset = summaries(tabs[0])
  match each(Interruption.all) {
    :resize_it => tabs[actor].type("Fan size in {side.label}", "4000")
    :copy_over_it => tabs[actor].click("Copy from {side.other().letter}")
    :resize_other => tabs[actor].type("Fan size in {side.other().label}", "4000")
    :copy_over_other => tabs[actor].click("Copy from {side.letter}")
    :move_threshold => tabs[actor].type("Stale threshold", "1750")
  }

  var due = summaries(tabs[0])
  is_untouched = due[Int(side)] == was_reset[Int(side)]
  expect tabs[0].screen().contains("{side.label} has been reset.") == is_untouched
  if is_untouched {
    undo_oldest(tabs[0])
    due[Int(side)] = made[Int(side)]
  }

  for tab in tabs { expect summaries(tab) == due }
}

// A tab that the browser has frozen in the background doesn't hear of other tabs' saves.
fn save_unheard(tab: BrowserTab, work: Saved) {
  tab.store(:local, "study", json.encode(work), is_heard: false)
}

const prepared = Saved {
  designs: [
    Design {
      fan_size: 3300,
      shares: [7; 9],
      minimums: [30; 9],
      has_sensors: true,
      has_flush: true,
      opening_level: 900,
    }.with_lock(:math, true),
    Design {
      fan_size: 1700,
      shares: [9; 9],
      minimums: [50; 9],
      has_flush: true,
      has_heat_recovery: true,
      opening_level: 2000,
    }.with_lock(:hall, true),
  ],
  limits: Limits { stuffy: 900, stale: 2000 },
}

test "flipping a switch in a tab that slept keeps the design that another tab made" {
  tab = open_designs()
  save_unheard(tab, prepared)
  tab.click("Heat recovery in Design A")
  expect summary(tab, :a)
    == "3,300 L/s fan · CO₂ sensors · flush · heat recovery · 9 rooms have a minimum"
}

fn saved_in(tab: BrowserTab) -> Saved {
  json.decode<Saved>(tab.stored(:local, "study") else panic("nothing is saved"))
}

type Control =
  | fan
  | share
  | minimum
  | flush
  | sensors
  | recovery
  | no_fan
  | windows
  | opening_level
  | lock
  | stuffy
  | stale
  | reset_and_undo
  | late_undo

test "in a tab that slept, each control changes its own setting and no other" {
  set_time_limit(240s)
  (tab, side) = (open_designs(), each(Side.all))
  tab.press_in("Copy from {side.other().letter}", "enter")
  tab.type("Fan size in {side.label}", "1000")
  control = each(Control.all)
  if control == :late_undo { tab.press_in("Reset {side.label}", "enter") }
  save_unheard(tab, prepared)

  var due = copy prepared
  edit design = due.designs[Int(side)]
  match control {
    :fan => design.fan_size = slide(tab, "Fan size in {side.label}", 4000)
    :share => design.shares[7] = slide(tab, "Share for Hall in {side.label}", 50)
    :minimum => design.minimums[3] = slide(tab, "Minimum for Science in {side.label}", 150)
    :flush => design.has_flush = flip(tab, "Flush between lessons in {side.label}")
    :sensors => design.has_sensors = flip(tab, "CO₂ sensors in {side.label}")
    :recovery => design.has_heat_recovery = flip(tab, "Heat recovery in {side.label}")
    :no_fan => design.has_fan = not flip(tab, "No fan in {side.label}")
    :windows => design.opens_windows = flip(tab, "Teachers open windows in {side.label}")
    :opening_level => design.opening_level = slide(tab, "Windows open at, in {side.label}", 1450)
    :lock => design.locks[6] = flip(tab, "Lock Art windows in {side.label}")
    :stuffy => due.limits = Limits { stuffy: slide(tab, "Stuffy threshold", 800), stale: 2000 }
    :stale => due.limits = Limits { stuffy: 900, stale: slide(tab, "Stale threshold", 1750) }
    :reset_and_undo => {
      tab.press_in("Reset {side.label}", "enter")
      undo_oldest(tab)
    }
    :late_undo => undo_oldest(tab)
  }

  expect saved_in(tab) == due
}

// These two return what the control was set to.
fn slide(tab: BrowserTab, slider: Str, to: Int) -> Int {
  tab.type(slider, "{to}")
  to
}

fn flip(tab: BrowserTab, switch: Str) -> Bool {
  was_on = tab.is_checked(switch)
  tab.click(switch)
  not was_on
}

test "a threshold that's moved past one from another tab pushes it along" {
  (unheard, slider, moved) = each((700, "Stuffy threshold", 1200), (2200, "Stale threshold", 1750))
  tab = open_designs()
  save_unheard(tab, Saved { ..prepared, limits: Limits { stuffy: unheard, stale: unheard } })
  tab.type(slider, "{moved}")
  expect saved_in(tab).limits == Limits { stuffy: moved, stale: moved }
  expect tab.value("Stuffy threshold") == "{moved}" == tab.value("Stale threshold")
}
