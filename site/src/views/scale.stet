// Where a time falls on a timeline or a chart.
import ../rules/bells

pub fn percent_of_day(minutes: Int) -> F64 { F64(minutes * 100) / F64(bells.day_length) }
