// One class's day under each design: the air it breathes, and how much of that it inherits.
import ../focus { Selection }
import ../playback
import ../rules/bells { clock_text }
import ../rules/comparison { Side }
import ../rules/exposure { stays, tally }
import ../rules/mixing { outdoor_ppm }
import ../rules/peaks { peaks }
import ../rules/school { Class, Room }
import ../study
import ./building
import ./chart { Chart }
import ./labels { DesignTitle }
import ./layout
import ./movement
import ./peak_marker { PeakMarker }
import ./scale { percent_of_day }
import ./timetable { Timetable }

const middle_child = 12

// A chart has a point for 08:30, and then one for the end of each minute.
fn readings(side: Side) -> List<Int> {
  [outdoor_ppm] + study.breaths(side, focus.followed).map(breath => breath.ppm)
}

fn inherited_readings(side: Side) -> List<Int> {
  [outdoor_ppm] + study.breaths(side, focus.followed).map(breath => outdoor_ppm + breath.inherited)
}

pub view FollowAClass() {
  live top = chart.top_for(readings(:a) + readings(:b))

  <div class="classes">
    <div class="choices" role="group" aria-label="Class">
      for class in Class.all {
        <button aria-pressed={class == focus.followed} on.click={focus.follow(class)}>
          <span aria-hidden="true">{class.mascot}</span> {class.label}
        </button>
      }
    </div>
    <p class="key muted">
      "Inherited: breathed out before the lesson began. Select a dot to explain a peak."
    </p>
  </div>
  <div class="pair">
    for side in Side.all {
      <section class="panel journey side-{side.name}">
        <div class="summary">
          <div><DesignTitle side={side}/> <Count side={side}/></div>
          <SmallPlan side={side}/>
        </div>
        <Journey side={side} top={@top}/>
        <WholeDay side={side}/>
      </section>
    }
  </div>
  <Timetable/>
}

view Count(side: Side) {
  live breaths = study.breaths(side, focus.followed)
  live so_far = tally(@breaths[..playback.minute], study.limits)

  <div class="count">
    <strong class.some-stale={@so_far.stale > 0}>"{@so_far.stale} min"</strong>
    <p>
      "in stale air by {clock_text(playback.minute)}"
      if @so_far.stale > 0 { ", " <b>"{@so_far.inherited} of them inherited"</b> }
    </p>
  </div>
  <p class="draft">
    <b class.some-draft={@so_far.draft > 0}>"{@so_far.draft} min"</b> " in a cold draft"
  </p>
}

view WholeDay(side: Side) {
  live minutes = tally(study.breaths(side, focus.followed), study.limits)

  <p class="whole-day muted">
    "Over the whole day: {@minutes.stale} min stale ({@minutes.inherited} inherited), "
    "{@minutes.stuffy} min stuffy and {@minutes.fresh} min fresh, "
    "with {@minutes.draft} min in a cold draft."
  </p>
}

// This keeps the class in sight once the large plans have scrolled away.
view SmallPlan(side: Side) {
  live at = movement.position(study.day, focus.followed, middle_child, playback.time)

  <svg class="small-plan" viewBox="0 0 {layout.width} {layout.height}" aria-hidden="true">
    for room in Room.all {
      <building.Floor
        room={room}
        ppm={study.comparison.side(side).ppm(room, playback.minute)}
        limits={study.limits}
      />
    }
    <text x={@at.x} y={@at.y}>{focus.followed.mascot}</text>
  </svg>
}

view Journey(side: Side, top: Int) {
  live breathed = readings(side)
  live minutes = peaks(@breathed)
  live highest = @minutes.max_by(minute => @breathed[minute])

  <div class="plot">
    <Chart
      readings={@breathed}
      top={top}
      label="The air that the {focus.followed.label} breathe under {side.label}"
    >
      <chart.Bands readings={@breathed}/>
      <path class="inherited" d={chart.area(inherited_readings(side), base: outdoor_ppm)}/>
    </Chart>
    <chart.StaleLabel top={top}/>
    <chart.Future/>
    for minute in @minutes {
      // A peak is the reading at the end of a minute, by when the class may be moving on.
      :inside(room) = study.day.slot_at(focus.followed, minute - 1).place else continue
      <PeakMarker
        peak={Selection { side, room, minute }}
        top={top}
        is_highest={@highest == minute}
      />
    }
    <span
      class="rider"
      aria-hidden="true"
      style.left="{percent_of_day(playback.minute)}%"
      style.bottom="{chart.percent_up(@breathed[playback.minute], top)}%"
    >
      {focus.followed.mascot}
    </span>
  </div>
  <Route/>
  <chart.Hours/>
}

view Route() {
  <div class="route">
    for stay in stays(study.day, focus.followed) {
      if stay.value.activity is :walking | :home { continue }
      <span
        style.left="{percent_of_day(stay.start)}%"
        style.width="{percent_of_day(stay.end - stay.start)}%"
      >
        if stay.value.place == :playground { "Out" } else { {stay.value.place.label()} }
      </span>
    }
  </div>
}
