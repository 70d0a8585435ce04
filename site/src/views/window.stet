// The windows on a plan, seen from above, and the key to them.
import ../playback
import ../rules/comparison { Side }
import ../rules/school { Room }
import ../study
import ./flow_tag { FlowTag }
import ./layout

// Two leaves are hinged on the wall, and swing up from it.
table Look  | label: Str  | leaves: Literal {
  shut      | "shut"      | "M -18 0 h 17 M 18 0 h -17"
  ajar      | "ajar"      | "M -18 0 l 14.5 -8 M 18 0 l -14.5 -8"
  wide_open | "wide open" | "M -18 0 v -17 M 18 0 v -17"
  locked    | "locked"    | "M -18 0 h 36"
}

fn look_of(side: Side, room: Room) -> Look {
  if study.design_of(side).is_locked(room) { return :locked }
  match study.comparison.side(side).opening(room, playback.minute) {
    :shut => :shut
    :ajar => :ajar
    :wide_open => :wide_open
  }
}

pub view RoomWindow(side: Side, room: Room) {
  live look = look_of(side, room)
  live flow = study.comparison.side(side).window_flow(room, playback.minute)
  live at = layout.window(room)
  live outward = if layout.is_below_corridor(room) { 1.0 } else { -1.0 }
  live spoken_flow = if @flow > 0 { ", {@flow} liters a second" } else { "" }

  <g
    class="window room-{room.name}"
    role="img"
    aria-label="{room.label} windows: {@look.label}{@spoken_flow}"
    transform="translate({@at.x} {@at.y})"
  >
    <Casement look={@look} outward={@outward}/>
    if @flow > 0 {
      <FlowTag flow={@flow} at={layout.point(18.0, @outward * 13.0)} runs_right={true}/>
    }
  </g>
}

view Casement(look: Look, outward: F64) {
  <g class="casement {look.name}" transform="scale(0.85)">
    <path class="sill" d="M -18 0 h 36"/>
    <g transform="scale(1 {-outward})">
      <path class="frame" d={look.leaves}/>
      <path class="glass" d={look.leaves}/>
    </g>
    if look == :locked {
      <g class="padlock" transform="translate(0 {outward * 9.0})">
        <path d="M -5 -2 v -4 a 5 5 0 0 1 10 0 v 4"/>
        <rect x="-8" y="-2" width="16" height="12" rx="2"/>
      </g>
    }
  </g>
}

pub view WindowKey() {
  <div class="window-key">
    <span class="muted">"Windows"</span>
    for look in Look.all {
      <span>
        <svg viewBox="-20 -20 40 26" aria-hidden="true"><Casement look={look} outward={-1.0}/></svg>
        {look.label}
      </span>
    }
  </div>
}
