// The children, their teachers and any visitors. A group of people is drawn as a few paths of round
// dots, since hundreds of separate shapes would be slow to move.
import ../focus
import ../playback
import ../rules/school { Class }
import ../study
import ./layout { Point }
import ./movement

const skin_tones = 3

data Flock { key class: Class, children: List<Point>, teacher: Point }

// Both plans draw these same positions.
live flocks = Class.all.map(class => Flock {
  class,
  children: List.filled_by(
    class.children,
    child => movement.position(study.day, class, child, playback.time),
  ),
  teacher: movement.position(study.day, class, movement.teacher, playback.time),
})

live visitors = List.filled_by(study.day.visitors(:hall, playback.minute), movement.visitor_seat)

pub view People() {
  <g class="visitors"><Figures spots={@visitors}/></g>
  for flock in @flocks {
    <g class="flock class-{flock.class.name}">
      <Figures spots={flock.children}/>
      if focus.topic == :follow and flock.class == focus.followed {
        <circle class="spotlight" cx={flock.teacher.x} cy={flock.teacher.y - 1.0} r="13"/>
      }
      <text class="mascot" x={flock.teacher.x} y={flock.teacher.y + 4.0}>{flock.class.mascot}</text>
    </g>
  }
}

view Figures(spots: [Point]) {
  live bodies = dots(spots, 0, 1)

  <path class="outlines" d={@bodies}/>
  <path class="bodies" d={@bodies}/>
  for tone in 0..skin_tones {
    <path class="heads tone-{tone}" transform="translate(0 -5)" d={dots(spots, tone, skin_tones)}/>
  }
}

fn dots(spots: [Point], first: Int, step: Int) -> Text {
  var path = ""
  for i in first..spots.size by step {
    path += "M{spots[i].x.to_fixed(1)} {spots[i].y.to_fixed(1)}h0"
  }

  path
}
