// The school building: its rooms, colored by their air, and the ducts that feed them.
import ../rules/fan { Airflow }
import ../rules/limits { Limits, Quality }
import ../rules/school { Room }
import ./air_color { air_color }
import ./flow_tag { FlowTag }
import ./layout

pub view Floor(room: Room, ppm: Int, limits: Limits) {
  live color = air_color(ppm, limits)
  live walls = layout.floor(room)

  <rect
    class="floor room-{room.name}"
    x={@walls.x}
    y={@walls.y}
    width={@walls.width}
    height={@walls.height}
    fill="hsl({@color.hue} {@color.saturation}% {@color.lightness}%)"
  />
}

pub view Doors() {
  for room in Room.all {
    door = layout.door(room)
    if room == :hall {
      <path class="door" d="M {door.x} {door.y - 18.0} v 36"/>
    } else {
      <path class="door" d="M {door.x - 11.0} {door.y} h 22"/>
    }
  }
}

pub view Sign(room: Room, ppm: Int, limits: Limits) {
  live sign = layout.sign(room)

  <g class="sign room-{room.name}">
    // Only the corridor's sign is where children walk.
    if room == :corridor {
      <rect
        class="plate"
        x={@sign.x - 4.0}
        y={@sign.y - 4.0}
        width={@sign.width + 8.0}
        height={@sign.height + 6.0}
        rx="6"
      />
    }
    <text class="name" x={@sign.x} y={@sign.y + 13.0}>{room.label}</text>
    <text class="reading" x={@sign.x} y={@sign.bottom() - 3.0}>
      {ppm.with_commas()}<tspan>" ppm"</tspan>
    </text>
    <g transform="translate({@sign.right() - 10.0} {@sign.y + 11.0})">
      <Face quality={limits.judge(ppm)}/>
    </g>
  </g>
}

table mouth(quality: Quality) -> Literal {
  :fresh  => "M -4.5 2 q 4.5 5 9 0"
  :stuffy => "M -4 3.5 h 8"
  :stale  => "M -4.5 5 q 4.5 -5 9 0"
}

// A face says what the color does, for those who can't tell red from green.
view Face(quality: Quality) {
  <g class="face {quality.name}">
    <circle r="9.5"/>
    <path d="M -3.2 -3.5 v 1.2 M 3.2 -3.5 v 1.2"/>
    <path d={mouth(quality)}/>
  </g>
}

fn duct_width(flow: Int) -> F64 { 1.0 + F64(flow).sqrt() / 5.0 }

pub view Ducts(airflow: Airflow) {
  <g class="ducts">
    <path
      d="M {layout.fan_center.x} {layout.fan_center.y} H {layout.vent(:hall).x}"
      stroke-width={duct_width(airflow.delivered)}
    />
    for room in Room.all {
      vent = layout.vent(room)
      thickness = duct_width(airflow.supply(room))
      <path d="M {vent.x} {layout.fan_center.y} V {vent.y}" stroke-width={thickness}/>
      <circle cx={vent.x} cy={vent.y} r={2.0 + thickness * 0.7}/>
    }
  </g>
}

pub view Supplies(airflow: Airflow) {
  for room in Room.all {
    vent = layout.vent(room)
    <g class="supply room-{room.name}">
      <FlowTag
        flow={airflow.supply(room)}
        at={layout.point(vent.x + if room == :hall { 10.0 } else { -7.0 }, vent.y)}
        runs_right={room == :hall}
      />
    </g>
  }
}

pub view Fan(size: Int, degrees: F64) {
  live scale = 0.7 + F64(size) / 9000.0

  <g class="fan" transform="translate({layout.fan_center.x} {layout.fan_center.y}) scale({@scale})">
    <circle r="21"/>
    for blade in 0..4 {
      <path
        transform="rotate({degrees + F64(blade * 90)})"
        d="M 0 0 C -9 -7 -6 -18 2 -17 C 9 -15 4 -6 0 0"
      />
    }
    <circle r="3"/>
  </g>
}
