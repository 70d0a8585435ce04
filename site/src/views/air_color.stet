import ../rules/limits { Limits }
import ../rules/mixing

pub data Color { hue: Int, saturation: Int, lightness: Int }

// Stale air stops getting redder this far above its threshold.
const stale_span = 1500

// A room's color deepens as its reading climbs, and jumps at each threshold, so that it never looks
// like one word while it counts as another.
pub fn air_color(ppm: Int, limits: Limits) -> Color {
  match limits.judge(ppm) {
    :fresh => blend(
      color(172, 62, 90),
      color(135, 52, 76),
      ppm - mixing.outdoor_ppm,
      limits.stuffy - mixing.outdoor_ppm,
    )
    :stuffy =>
      blend(color(52, 96, 80), color(38, 96, 70), ppm - limits.stuffy, limits.stale - limits.stuffy)
    :stale =>
      blend(color(12, 96, 76), color(0, 82, 66), min(ppm - limits.stale, stale_span), stale_span)
  }
}

fn color(hue: Int, saturation: Int, lightness: Int) -> Color {
  Color { hue, saturation, lightness }
}

fn blend(from: Color, to: Color, part: Int, whole: Int) -> Color {
  color(
    from.hue + (to.hue - from.hue) * part / whole,
    from.saturation + (to.saturation - from.saturation) * part / whole,
    from.lightness + (to.lightness - from.lightness) * part / whole,
  )
}

test "fresh air is green, stuffy air is yellow and stale air is red" (excess: u16, limits: Limits) {
  ppm = mixing.outdoor_ppm + Int(excess)
  hue = air_color(ppm, limits).hue
  expect match limits.judge(ppm) {
    :fresh => 120 <= hue <= 180
    :stuffy => 35 <= hue <= 60
    :stale => 0 <= hue <= 15
  }
}
