// What a design costs to run: the fan's electricity, and the heat that leaves with the stale air.
import ./bells { Minute }
import ./design { Design }
import ./replay { Replay }
import ./days { Day }
import ./school { Room }

pub const indoor_celsius = 20
pub const recovered_percent = 75

// A heat exchanger is harder to blow through.
pub const recovery_drag_percent = 30

// A fan draws this much for each liter a second, which rises with the square of its speed.
pub const crawl_milliwatts = 500
pub const flat_out_milliwatts = 2000

// It takes 1.2 joules to warm a liter of air by one degree.
const warming_decijoules = 12

fn fan_watts(design: Design, flow: Int) -> Int {
  rise = flat_out_milliwatts - crawl_milliwatts
  milliwatts_each = crawl_milliwatts + rise * flow * flow / (design.fan_size * design.fan_size)
  percent = if design.has_heat_recovery { 100 + recovery_drag_percent } else { 100 }
  flow * milliwatts_each * percent / 100_000
}

fn heat_watts(design: Design, flow: Int, outdoor_celsius: Int) -> Int {
  percent = if design.has_heat_recovery { 100 - recovered_percent } else { 100 }
  flow * warming_decijoules * (indoor_celsius - outdoor_celsius) * percent / 1000
}

// Window air never passes the heat exchanger.
fn window_watts(replay: Replay, minute: Minute) -> Int {
  claim result * 60 * 10 == window_liters(replay, minute) * 12 * (20 - replay.day.celsius)
  claim result >= 0 and result % 60 == 0

  flow = Room.all.sum(room => replay.window_flow(room, minute))

  // Window air comes in fifties, so the division loses nothing.
  prove every room: Room { replay.window_flow(room, minute) % 50 == 0 }
  prove flow >= 0 and flow % 50 == 0
  flow * warming_decijoules * (indoor_celsius - replay.day.celsius) / 10
}

// What all the windows let in during one minute.
spec fn window_liters(replay: Replay, minute: Minute) -> Int {
  60 * Room.all.sum(room => replay.window_flow(room, minute))
}

spec fn window_liters_until(replay: Replay, until: Minute) -> Int {
  if until == 0 {
    0
  } else {
    window_liters_until(replay, until - 1) + window_liters(replay, until - 1)
  }
}

// Moving more air never looks cheaper, and a fan that's stopped costs nothing.
pub proof fn more_air_costs_more(design: Design, day: Day, less: u16, more: u16) {
  require less <= more
  claim 0 == fan_watts(design, 0) <= fan_watts(design, less) <= fan_watts(design, more)
  claim 0
    == heat_watts(design, 0, day.celsius)
    <= heat_watts(design, less, day.celsius)
    <= heat_watts(design, more, day.celsius)
}

// The heat that the fan's air has cost, in watt-minutes.
spec fn vent_heat_until(replay: Replay, until: Minute) -> Int {
  if until == 0 { return 0 }
  vent_heat_until(replay, until - 1)
    + heat_watts(replay.design, replay.airflow(until - 1).delivered, replay.day.celsius)
}

// `window_watt_hours` is the windows' part of `heat_watt_hours`.
pub data Energy { fan_watt_hours: Int, heat_watt_hours: Int, window_watt_hours: Int = 0 }

pub fn tenths_of_kwh(watt_hours: Int) -> Int { (watt_hours + 50) / 100 }

pub fn used_until(replay: Replay, until: Minute) -> Energy {
  // Every liter from a window costs 1.2 joules a degree. None of that is recovered or rounded away.
  claim result.window_watt_hours * 3600 * 10
    == window_liters_until(replay, until) * 12 * (20 - replay.day.celsius)
  claim result.heat_watt_hours == vent_heat_until(replay, until) / 60 + result.window_watt_hours

  var fan = 0, heat = 0, windows = 0
  for minute in 0..until {
    invariant heat == vent_heat_until(replay, minute) and heat >= 0
    invariant windows >= 0 and windows % 60 == 0
    invariant windows * 60 * 10
      == window_liters_until(replay, minute) * 12 * (20 - replay.day.celsius)

    flow = replay.airflow(minute).delivered
    fan += fan_watts(replay.design, flow)
    heat += heat_watts(replay.design, flow, replay.day.celsius)
    windows += window_watts(replay, minute)
  }

  Energy {
    fan_watt_hours: fan / 60,
    heat_watt_hours: (heat + windows) / 60,
    window_watt_hours: windows / 60,
  }
}

test "a steady fan uses the same energy every hour" {
  // 1200 L/s at 1.04 W each is 1248 W, and warming it by 12 degrees takes 17,280 W.
  replay = Replay(:wet, Design { fan_size: 2000 })
  expect used_until(replay, 0) == Energy { fan_watt_hours: 0, heat_watt_hours: 0 }
  expect used_until(replay, 60) == Energy { fan_watt_hours: 1248, heat_watt_hours: 17_280 }
  expect used_until(replay, 420) == Energy { fan_watt_hours: 8736, heat_watt_hours: 120_960 }
}

test "heat recovery saves heat and costs fan energy" {
  replay = Replay(:exams, Design { fan_size: 2000, has_heat_recovery: true })
  expect used_until(replay, 60) == Energy { fan_watt_hours: 1622, heat_watt_hours: 7920 }
}

test "a flush is paid for at full speed" {
  // There are 85 quiet minutes, and then five at 4000 W that lose heat at 28,800 W.
  replay = Replay(:wet, Design { fan_size: 2000, has_flush: true })
  expect used_until(replay, 90) == Energy { fan_watt_hours: 2101, heat_watt_hours: 26_880 }
}
