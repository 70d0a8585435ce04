// Where each person is drawn. That depends only on the day and the time, so both plans show the
// same crowd, and rewinding retraces its steps.
import math { tau }
import ../rules/bells { Minute }
import ../rules/days { Day }
import ../rules/school { Activity, Class, Place, Slot }
import ./layout { Point, point }

// A class's children are numbered from 0, and its teacher has this number.
pub const teacher = 31

// A class leaves in single file, and the last to go waits for this much of the changeover.
const longest_wait = 0.35

pub fn position(day: Day, class: Class, person: Int, time: F64) -> Point {
  minute: Minute = time.floor().to_int_clamped(0, bells.day_length)
  session = bells.session_at(minute)
  from = day.slot_in(class, session)
  here = spot(from, class, person, time)
  next = bells.changing_to(minute) else return here

  to = day.slot_in(class, next)
  var route: List<Point> = [here]
  if to.place != from.place {
    lane = layout.corridor.y + 12.0 + F64(Int(class)) * 7.0 + scatter(person) * 4.0
    route += way_out(from.place, lane) + way_out(to.place, lane).reversed()
  }

  route.push(spot(to, class, person, time))
  progress = (time - F64(session.end)) / F64(next.start - session.end)
  wait = longest_wait * F64(person) / F64(teacher)
  along(route, ((progress - wait) / (1.0 - longest_wait)).clamp(0.0, 1.0))
}

// Parents sit in rows at the back of the hall.
pub fn visitor_seat(visitor: Int) -> Point {
  point(525.0 + F64(visitor % 20) * 8.0, 270.0 + F64(visitor / 20) * 7.4)
}

// A number from 0 to 1 that looks random, and is always the same for the same seed.
fn scatter(seed: Int) -> F64 { F64((seed * seed * 31 + seed * 67 + 13) % 101) / 101.0 }

// How far children stray from their seats.
table liveliness(activity: Activity) -> F64 {
  :play     => 11.0
  :wet_play => 3.5
  :singing  => 1.2
  else      => 0.0
}

fn spot(slot: Slot, class: Class, person: Int, time: F64) -> Point {
  phase = scatter(person) * tau
  if slot.activity == :sport { return lap_of_hall(phase + time * 0.5, scatter(person + 40)) }

  middle = seat(slot.place, class, person)
  reach = liveliness(slot.activity)
  point(
    middle.x + reach * (time * 0.9 + phase).sin(),
    middle.y + reach * (time * 0.7 + phase * 3.0).cos(),
  )
}

fn lap_of_hall(angle: F64, track: F64) -> Point {
  center = layout.floor(:hall).center()
  point(
    center.x + (40.0 + track * 30.0) * angle.cos(),
    center.y + 18.0 + (80.0 + track * 30.0) * angle.sin(),
  )
}

fn seat(place: Place, class: Class, person: Int) -> Point {
  match place {
    :inside(:hall) => {
      // Each class has two rows, and there's an aisle in front of the door.
      top = [66.0, 96.0, 126.0, 186.0, 214.0, 242.0][Int(class)]
      if person == teacher { return point(674.0, top + 6.0) }
      point(525.0 + F64(person % 15) * 9.6, top + F64(person / 15) * 13.0)
    }
    :inside(room) => {
      floor = layout.floor(room)
      top = floor.y + if layout.is_below_corridor(room) { 32.0 } else { 50.0 }
      point(floor.center().x + (F64(person % 8) - 3.5) * 12.0, top + F64(person / 8) * 14.0)
    }
    :playground => {
      seed = person + 37 * Int(class)
      across = F64(Int(class)) * 72.0 + scatter(seed) * 90.0
      point(
        layout.playground.x + 20.0 + across,
        layout.playground.y + 18.0 + scatter(seed * 7 + 5) * 36.0,
      )
    }
    :away => point(layout.width + 30.0, 384.0)
  }
}

// The corners between a place and a lane of the corridor.
fn way_out(place: Place, lane: F64) -> List<Point> {
  exit = layout.door(:corridor)
  match place {
    :inside(room) => [layout.door(room), point(min(layout.door(room).x, exit.x), lane)]
    :playground => [point(exit.x, layout.playground.y), point(exit.x, lane)]
    :away => [point(exit.x, 384.0), point(exit.x, lane)]
  }
}

// The point that's a fraction of the way along a route.
fn along(route: [Point], fraction: F64) -> Point {
  lengths = List.filled_by(route.size - 1, i => distance(route[i], route[i + 1]))
  var to_go = fraction * lengths.sum()
  for i, length in lengths {
    if to_go < length {
      (from, to, part) = (route[i], route[i + 1], to_go / length)
      return point(from.x + (to.x - from.x) * part, from.y + (to.y - from.y) * part)
    }

    to_go -= length
  }

  route[route.size - 1]
}

fn distance(from: Point, to: Point) -> F64 { (to.x - from.x).hypot(to.y - from.y) }
