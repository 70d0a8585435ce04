// A day of readings. The drawing's units are minutes across and ppm upward.
import ../playback
import ../rules/bells { clock_text, day_length }
import ../rules/mixing { outdoor_ppm }
import ../rules/school { Room }
import ../study
import ./scale { percent_of_day }

// This is a little under the outdoor level, so that outdoor air still shows as a strip of green.
const bottom = outdoor_ppm - 60

// The top of a chart that has room for the stale threshold, these readings and labels above them.
pub fn top_for(readings: [Int]) -> Int {
  highest = max(readings.max() else 0, study.limits.stale)
  highest + (highest - bottom) / 5
}

// A room has the same scale under both designs.
pub fn top_for_room(room: Room) -> Int {
  top_for(study.comparison.side(:a).readings(room) + study.comparison.side(:b).readings(room))
}

pub fn percent_up(ppm: Int, top: Int) -> F64 { F64((ppm - bottom) * 100) / F64(top - bottom) }

fn line(readings: [Int]) -> Text {
  var path = "M"
  for minute, ppm in readings { path += " {minute},{ppm}" }
  path
}

pub fn area(readings: [Int], base: Int = bottom) -> Text { "{line(readings)} V {base} H 0 Z" }

// `children` are drawn in the chart's units, under the line of the readings.
pub view Chart(readings: [Int], top: Int, label: Str, children: view()) {
  <svg
    viewBox="0 {-top} {day_length} {top - bottom}"
    preserveAspectRatio="none"
    role="img"
    aria-label={label}
  >
    <g transform="scale(1 -1)">
      children()
      <path class="threshold" d="M 0,{study.limits.stale} H {day_length}"/>
      <path class="curve" d={line(readings)}/>
    </g>
  </svg>
}

// The area under the readings, in a band of color for each kind of air.
pub view Bands(readings: [Int]) {
  <path class="band stale" d={area(readings)}/>
  <path class="band stuffy" d={area(readings.map(ppm => min(ppm, study.limits.stale)))}/>
  <path class="band fresh" d={area(readings.map(ppm => min(ppm, study.limits.stuffy)))}/>
}

pub view StaleLabel(top: Int) {
  <small class="limit" style.bottom="{percent_up(study.limits.stale, top)}%">
    "Stale" <span class="wide-only">" from {study.limits.stale.with_commas()} ppm"</span>
  </small>
}

// A veil over the part of the day that hasn't been played.
pub view Future() {
  <div class="future" style.left="{percent_of_day(playback.minute)}%"></div>
}

pub view Hours() {
  <div class="hours" aria-hidden="true">
    for minute in 30..day_length by 60 {
      <span style.left="{percent_of_day(minute)}%">{clock_text(minute)}</span>
    }
  </div>
}
