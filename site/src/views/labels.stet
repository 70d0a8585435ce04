// Small pieces of wording that several views share.
import ../rules/design { Design }
import ../rules/replay { Side }
import ../study

pub fn kilowatt_hours(watt_hours: Int) -> Text { (F64(watt_hours) / 1000.0).to_fixed(1) }

fn describe(design: Design) -> Text {
  var parts: List<Text> = ["{design.fan_size.with_commas()} L/s fan"]
  parts.push(if design.has_sensors { "CO₂ sensors" } else { "steady flow" })
  if design.has_flush { parts.push("flush") }
  if design.has_heat_recovery { parts.push("heat recovery") }
  parts.join(" · ")
}

pub view DesignTitle(side: Side) {
  <div class="design-title">
    <h2>{side.label}</h2>
    <p class="muted">{describe(study.comparison.side(side).design)}</p>
  </div>
}

pub view Reading(ppm: Int) {
  <span class="pill {study.limits.judge(ppm).name}">"{ppm.with_commas()} ppm"</span>
}
