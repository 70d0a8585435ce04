// The sums behind an inherited minute: what a room would hold after a fresh start. These are for
// claims and proofs. exposure.stet does the counting.
import ./bells { Minute }
import ./mixing
import ./replay { Replay, mixing_uses_vents_and_windows }
import ./school { Room }

// What a room would hold at `end`, with the same airflow and people, had it held outdoor air at
// `start`.
pub spec fn excess_since(replay: Replay, room: Room, start: Minute, end: Minute) -> Int {
  claim result >= 0

  if end <= start {
    0
  } else {
    replay.stirred(room, excess_since(replay, room, start, end - 1), end - 1)
  }
}

// A fresh start never hurts, and never saves more than was in the room.
pub proof fn fresh_start_helps(replay: Replay, room: Room, start: Minute, end: Minute) {
  require start <= end

  spec saved = replay.excess(room, end) - excess_since(replay, room, start, end)
  claim 0 <= saved <= replay.excess(room, start)

  if start < end {
    fresh_start_helps(replay, room, start, end - 1)
    mixing_uses_vents_and_windows(replay, room, end - 1)
    mixing.a_gap_never_grows(
      room,
      excess_since(replay, room, start, end - 1),
      replay.excess(room, end - 1),
      replay.airflow(end - 1).supply(room) + replay.window_flow(room, end - 1),
      replay.day.breathed_into(room, end - 1),
    )
  }
}
