// The rain, which falls on the grounds behind the building.
import ./layout

fn streaks(time: F64) -> Text {
  var path = ""
  for drop in 0..260 {
    fallen = (drop * drop * 37 + (time * 60.0).to_int_clamped(0, 99_999)) % 430
    path += "M{drop * 61 % 740 - fallen / 10} {fallen - 22}l-1.5 9"
  }

  path
}

pub view Rain(time: F64) {
  <g class="rain">
    <rect y={layout.grounds.y} width={layout.width} height={layout.grounds.height}/>
    <ellipse cx="190" cy="378" rx="34" ry="8"/>
    <ellipse cx="372" cy="346" rx="22" ry="6"/>
    <ellipse cx="530" cy="372" rx="40" ry="10"/>
    <path d={streaks(time)}/>
  </g>
}
