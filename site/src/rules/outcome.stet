// How a day has turned out under one design, by some minute or as a whole.
import ./bells { Minute }
import ./energy { Energy }
import ./exposure { AverageChild, Exposure }
import ./limits { Limits }
import ./replay { Replay }

pub data Outcome { child: AverageChild, used: Energy }

// `breathed` is this replay's Exposure, which is too slow to work out again as each minute plays.
pub fn outcome(replay: Replay, breathed: Exposure, limits: Limits, until: Minute) -> Outcome {
  Outcome { child: breathed.average_child(until, limits), used: energy.used_until(replay, until) }
}

pub table Measure | label: Str                         | unit: Str {
  stale           | "Stale air for the average child"  | "min"
  draft           | "Cold draft for the average child" | "min"
  fan             | "Fan energy"                       | "kWh"
  heat            | "Heat lost"                        | "kWh"
  window_heat     | "The windows’ part of heat lost"   | "kWh"
}

// An amount is in the smallest unit that's shown, which is a minute or a tenth of a kilowatt-hour.
// So a difference between two of them always matches the figures on the page.
pub fn Outcome.amount(self, measure: Measure) -> Int {
  match measure {
    :stale => @child.stale
    :draft => @child.draft
    :fan => energy.tenths_of_kwh(@used.fan_watt_hours)
    :heat => energy.tenths_of_kwh(@used.heat_watt_hours)
    :window_heat => energy.tenths_of_kwh(@used.window_watt_hours)
  }
}
