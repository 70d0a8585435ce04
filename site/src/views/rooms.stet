// Every room's whole day, with its peaks marked.
import ../focus { Selection }
import ../rules/comparison { Side }
import ../rules/peaks { peaks }
import ../rules/school { Room }
import ../study
import ./chart { Chart }
import ./labels { DesignTitle }
import ./peak_marker { PeakMarker }

pub view RoomPeaks() {
  <p class="muted">
    "Select any dot to see the events behind that peak. The dashed line is where air turns stale."
  </p>
  <div class="pair">
    for side in Side.all {
      <section class="panel rooms side-{side.name}">
        <DesignTitle side={side}/>
        for room in Room.all { <RoomChart side={side} room={room}/> }
        <div class="line"><span></span><chart.Hours/></div>
      </section>
    }
  </div>
}

view RoomChart(side: Side, room: Room) {
  live readings = study.comparison.side(side).readings(room)
  live top = chart.top_for_room(room)
  live minutes = peaks(@readings)
  live highest = @minutes.max_by(minute => @readings[minute])

  <div class="line room-{room.name}">
    <h3>{room.label}</h3>
    <div class="plot">
      <Chart readings={@readings} top={@top} label="The air in {room.label} under {side.label}">
        <chart.Bands readings={@readings}/>
      </Chart>
      <chart.Future/>
      for minute in @minutes {
        <PeakMarker
          peak={Selection { side, room, minute }}
          top={@top}
          is_highest={@highest == minute}
        />
      }
    </div>
  </div>
}
