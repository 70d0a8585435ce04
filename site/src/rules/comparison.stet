// The two designs that are being compared, and each one's replay of the same day.
import ./days { Day }
import ./design { Design }
import ./replay { Replay }

pub table Side | label: Str | letter: Str {
  a            | "Design A" | "A"
  b            | "Design B" | "B"
}

pub fn Side.other(self) -> Side {
  if self == :a { :b } else { :a }
}

// Two designs that face one day. The page gets all of its figures from one of these.
pub type Comparison { pub readonly day: Day, a: Replay, b: Replay }
  claim @a.day == @day and @b.day == @day
  claim identical(@a, Replay.new(@day, @a.design))
  claim identical(@b, Replay.new(@day, @b.design))

pub fn Comparison.new(day: Day, a: Design, b: Design) -> Comparison {
  claim result.day == day and result.side(:a).design == a and result.side(:b).design == b

  Comparison { day, a: Replay(day, a), b: Replay(day, b) }
}

pub fn Comparison.side(self, side: Side) -> read Replay {
  claim result.day == @day

  if side == :a { @a } else { @b }
}
