// A button on a chart's peak, which opens the events behind it.
import ../focus { Selection }
import ../rules/bells { clock_text }
import ../study
import ./chart
import ./scale { percent_of_day }

// Only a chart's highest peak has its number written out, since neighbors' numbers would collide.
pub view PeakMarker(peak: Selection, top: Int, is_highest: Bool) {
  live ppm = study.comparison.side(peak.side).ppm(peak.room, peak.minute)
  live name = "{peak.room.label} at {clock_text(peak.minute)}"

  <button
    class="plain peak {study.limits.judge(@ppm).name}"
    aria-label="Peak in {@name} under {peak.side.label}"
    data-tip="{@name}: {@ppm.with_commas()} ppm"
    data-tip-side="top"
    style.left="{percent_of_day(peak.minute)}%"
    style.bottom="{chart.percent_up(@ppm, top)}%"
    on.click={focus.select(peak)}
  >
    if is_highest { <span>{@ppm.with_commas()}</span> }
  </button>
}
