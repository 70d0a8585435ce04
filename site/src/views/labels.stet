// Small pieces of wording that several views share.
import ../rules/comparison { Side }
import ../rules/design { Design }
import ../rules/outcome { Measure }
import ../rules/school { Room }
import ../rules/shortfall { Shortfall }
import ../study

pub fn list_in_words(items: [Text]) -> Text {
  last = items.last() else return ""
  if items.size == 1 { last } else { "{items[..items.size - 1].join(", ")} and {last}" }
}

// An amount without its unit. Energy comes in tenths.
pub fn amount_figure(measure: Measure, amount: Int) -> Text {
  if measure is :stale | :draft { "{amount}" } else { "{amount / 10}.{amount % 10}" }
}

pub fn amount_text(measure: Measure, amount: Int) -> Text {
  "{amount_figure(measure, amount)} {measure.unit}"
}

fn describe_fan(design: Design) -> Text {
  if not design.has_fan { return "No fan" }
  var parts: List<Text> = ["{design.fan_size.with_commas()} L/s fan"]
  parts.push(if design.has_sensors { "CO₂ sensors" } else { "steady flow" })
  if design.has_flush { parts.push("flush") }
  if design.has_heat_recovery { parts.push("heat recovery") }

  rooms = Room.all.count(room => design.minimum(room) > 0)
  if rooms > 0 {
    parts.push("{rooms.with_noun("room has", "rooms have")} a minimum")
  }

  if Shortfall(design).is_fan_too_small() { parts.push("fan too small for them") }
  parts.join(" · ")
}

fn describe_windows(design: Design) -> Text {
  locked = Room.all.count(room => design.is_locked(room))
  if locked == Room.all.count(room => room.has_windows()) { return "windows all locked" }
  opening = "windows open at {design.opening_level.with_commas()} ppm"
  if locked == 0 { opening } else { "{opening} · {locked.with_noun("room", "rooms")} locked" }
}

fn describe(design: Design) -> Text {
  fan = describe_fan(design)
  if design.opens_windows { "{fan} · {describe_windows(design)}" } else { fan }
}

pub view DesignTitle(side: Side) {
  <div class="design-title">
    <h2>{side.label}</h2>
    <p class="muted">{describe(study.comparison.side(side).design)}</p>
  </div>
}

pub view Reading(ppm: Int) {
  <span class="pill {study.limits.judge(ppm).name}">"{ppm.with_commas()} ppm"</span>
}
