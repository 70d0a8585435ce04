// How a whole day turned out under one design.
import ./bells { day_length }
import ./energy { Energy }
import ./exposure { Exposure }
import ./limits { Limits }
import ./replay { Replay }

pub data Outcome { stale_per_child: Int, draft_per_child: Int, used: Energy }

pub fn outcome(replay: Replay, limits: Limits) -> Outcome {
  breathed = Exposure(replay)
  Outcome {
    stale_per_child: breathed.stale_per_child(day_length, limits),
    draft_per_child: breathed.draft_per_child(day_length),
    used: energy.used_until(replay, day_length),
  }
}

pub table Measure | label: Str {
  stale           | "Stale air for the average child"
  draft           | "Cold draft for the average child"
  fan             | "Fan energy"
  heat            | "Heat lost"
  window_heat     | "The windows’ part of heat lost"
}

// An amount is in the smallest unit that's shown, which is a minute or a tenth of a kilowatt-hour.
// So a difference between two of them always matches the figures on the page.
pub fn Outcome.amount(self, measure: Measure) -> Int {
  match measure {
    :stale => @stale_per_child
    :draft => @draft_per_child
    :fan => energy.tenths_of_kwh(@used.fan_watt_hours)
    :heat => energy.tenths_of_kwh(@used.heat_watt_hours)
    :window_heat => energy.tenths_of_kwh(@used.window_watt_hours)
  }
}
