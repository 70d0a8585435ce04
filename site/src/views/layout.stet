// Where things are on the floor plan, in the drawing's own units.
import ../rules/school { Room }

pub const width = 700.0
pub const height = 410.0

// The grass starts above 0, which leaves room for the top row's windows to open.
pub const grounds = area(0.0, -16.0, width, height + 16.0)

pub data Point { x: F64, y: F64 }
pub data Area { x: F64, y: F64, width: F64, height: F64 }

pub fn point(x: F64, y: F64) -> Point { Point { x, y } }

fn area(x: F64, y: F64, across: F64, down: F64) -> Area {
  Area { x, y, width: across, height: down }
}

pub fn Area.right(self) -> F64 { @x + @width }
pub fn Area.bottom(self) -> F64 { @y + @height }
pub fn Area.center(self) -> Point { point(@x + @width / 2.0, @y + @height / 2.0) }

pub table floor(room: Room) -> Area {
  :english  => area(56.0, 12.0, 112.0, 124.0)
  :math     => area(168.0, 12.0, 112.0, 124.0)
  :history  => area(280.0, 12.0, 112.0, 124.0)
  :science  => area(392.0, 12.0, 122.0, 124.0)
  :library  => area(56.0, 192.0, 156.0, 124.0)
  :music    => area(212.0, 192.0, 108.0, 124.0)
  :art      => area(320.0, 192.0, 146.0, 124.0)
  :hall     => area(514.0, 12.0, 174.0, 304.0)
  :corridor => area(56.0, 136.0, 458.0, 56.0)
}

pub const corridor = floor(:corridor)
pub const playground = area(110.0, 330.0, 490.0, 70.0)

// The main duct runs down the middle of the corridor, from the fan.
pub const fan_center = point(29.0, corridor.center().y)

pub fn is_below_corridor(room: Room) -> Bool { floor(room).y >= corridor.bottom() }

// Every room's door opens on the corridor, whose own door leads outside.
pub fn door(room: Room) -> Point {
  match room {
    :hall => point(corridor.right(), 164.0)
    :corridor => point(490.0, corridor.bottom())
    else => point(
      floor(room).x + 20.0,
      if is_below_corridor(room) { corridor.bottom() } else { corridor.y },
    )
  }
}

pub fn vent(room: Room) -> Point {
  match room {
    :hall => point(floor(room).x + 14.0, 164.0)
    :corridor => point(290.0, 177.0)
    else => point(
      floor(room).right() - 14.0,
      door(room).y + if is_below_corridor(room) { 9.0 } else { -9.0 },
    )
  }
}

// The middle of a room's windows, on its outside wall.
pub fn window(room: Room) -> Point {
  walls = floor(room)
  point(walls.x + 26.0, if is_below_corridor(room) { walls.bottom() } else { walls.y })
}

// A room's name and reading go against its outside wall, clear of its door and its vent.
pub fn sign(room: Room) -> Area {
  walls = floor(room)
  if room == :corridor { return area(walls.x + 40.0, walls.y + 12.0, 102.0, 34.0) }

  top = if is_below_corridor(room) { walls.bottom() - 39.0 } else { walls.y + 5.0 }
  area(walls.x + 8.0, top, walls.width - 16.0, 34.0)
}
