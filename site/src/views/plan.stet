// One design's floor plan, at the moment that's on show.
import extra/zoomable { Zoomable }
import ../focus { Selection }
import ../playback
import ../rules/comparison { Side }
import ../rules/school { Room }
import ../study
import ./building
import ./grounds
import ./labels { DesignTitle }
import ./layout
import ./people { People }
import ./totals { RunningTotals }
import ./weather { Rain }
import ./window { RoomWindow }

// The plans zoom together, so that they always show the same rooms.
var zoom = zoomable.Zoom.new()

pub view Plan(side: Side) {
  <section class="panel plan side-{side.name}">
    <DesignTitle side={side}/>
    <Zoomable class="picture" label="Floor plan of {side.label}" most={4.0} zoom={edit @zoom}>
      <Drawing side={side}/>
    </Zoomable>
    <RunningTotals side={side}/>
  </section>
}

view Drawing(side: Side) {
  live replay = study.comparison.side(side)
  live airflow = @replay.airflow(playback.minute)

  <svg viewBox="0 {layout.grounds.y} {layout.width} {layout.grounds.height}">
    <grounds.Grounds is_frosty={study.day.celsius < 0}/>
    if study.day.is_raining(playback.minute) { <Rain time={playback.time}/> }
    for room in Room.all {
      <Selectable side={side} room={room}>
        <building.Floor room={room} ppm={@replay.ppm(room, playback.minute)} limits={study.limits}/>
      </Selectable>
    }
    <building.Doors/>
    <building.Ducts airflow={@airflow}/>
    if @replay.design.has_fan {
      <building.Fan size={@replay.design.fan_size} degrees={playback.time * 70.0}/>
    }
    <People/>

    // The writing goes last, so that nobody covers it.
    <building.Supplies airflow={@airflow}/>
    for room in Room.all {
      <building.Sign room={room} ppm={@replay.ppm(room, playback.minute)} limits={study.limits}/>
      if room.has_windows() { <RoomWindow side={side} room={room}/> }
    }
  </svg>
}

view Selectable(side: Side, room: Room, children: view()) {
  fn explain() {
    focus.select(Selection { side, room, minute: playback.minute })
  }

  <g
    role="button"
    tabindex="0"
    aria-label="Explain {room.label} under {side.label}"
    on.click={explain()}
    on.keydown.enter.prevent={explain()}
    on.keydown.space.prevent={explain()}
  >
    children()
  </g>
}
