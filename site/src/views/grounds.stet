// What's outside the building.
import ./layout { playground }

const trees = [(26.0, 44.0), (24.0, 268.0), (38.0, 362.0), (78.0, 382.0), (664.0, 344.0)]

pub view Grounds(is_frosty: Bool) {
  live exit = layout.door(:corridor)

  <rect
    class="grass"
    class.frosty={is_frosty}
    y={layout.grounds.y}
    width={layout.width}
    height={layout.grounds.height}
  />
  <path class="footpath" d="M {@exit.x} {@exit.y} V 384 H {layout.width}"/>
  <rect
    class="playground"
    x={playground.x}
    y={playground.y}
    width={playground.width}
    height={playground.height}
    rx="16"
  />
  <g class="markings" transform="translate({playground.x} {playground.y})">
    <rect x="20" y="9" width="220" height="52" rx="3"/>
    <path d="M 130 9 v 52 M 20 22 h 18 v 26 h -18 M 240 22 h -18 v 26 h 18"/>
    <circle cx="130" cy="35" r="13"/>
    <path d="M 290 28 h 28 v 14 h -28 z M 304 28 v 14 M 318 21 h 14 v 28 h -14 z M 318 35 h 14"/>
    <path d="M 332 28 h 14 v 14 h -14 z M 346 21 h 14 v 28 h -14 z M 346 35 h 14"/>
  </g>
  for i, (x, y) in trees key i {
    <g class="tree" class.frosty={is_frosty} transform="translate({x} {y})">
      <circle cx="-7" cy="4" r="12"/>
      <circle cx="7" cy="5" r="11"/>
      <circle class="top" cy="-5" r="13"/>
    </g>
  }
}
