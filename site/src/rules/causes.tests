import ./days { Day }
import ./design { Design }

test "the second lesson's peak is partly the first lesson's breath" {
  events = events_behind(Replay(:fine, Design { fan_size: 2000 }), :english, 145)

  // The Frogs breathe 7.34 liters a minute, and get 87.7% of the way to 1112 ppm above outdoors.
  expect events.map(event => (event.start, event.crowd.people(), event.ppm))
    == [(0, 0, 0), (30, 31, 114), (85, 0, 0), (90, 27, 975)]
}

test "only a crowd is ever blamed" (day: Day, design: Design, room: Room, minute: Minute) {
  for event in events_behind(Replay(day, design), room, minute) {
    expect if event.crowd.people() == 0 { event.ppm == 0 } else { event.ppm >= 0 }
  }
}

test "a flush is reported for the changeover that it ran in" {
  replay = Replay(:fine, Design { fan_size: 2000, has_flush: true })
  events = events_behind(replay, :english, 90)
  expect service(replay, :english, events[1])
    == Service { average_supply: 100.0, flushed_minutes: 0 }

  // English has 10 of the 62 shares among the flushed rooms, which divide another 800 L/s.
  expect service(replay, :english, events[2])
    == Service { average_supply: 229.0, flushed_minutes: 5 }
}

test "sensors run out of fan when every room is busy, and out of share when only one is" {
  replay = Replay(:concert, Design { fan_size: 1000, has_sensors: true })
  lesson = events_behind(replay, :english, 145)[3]
  expect service(replay, :english, lesson)
    is Service { fan_limited_minutes: 55, share_limited_minutes: 0, .. }

  concert = events_behind(replay, :hall, 405).last() else panic("nothing happened in the hall")
  expect service(replay, :hall, concert)
    == Service { average_supply: 468.0, share_limited_minutes: 55 }
}

test "a flush elsewhere doesn't shift the blame from the fan to a room's share" {
  replay = Replay(:wet, Design { fan_size: 1000, has_sensors: true, has_flush: true })
  walk = events_behind(replay, :corridor, 290).last() else panic("nobody used the corridor")

  // The corridor's share allows it 260% of 60 L/s, and it gets under half of that.
  given = service(replay, :corridor, walk)
  expect given.average_supply < 78.0
  expect given is Service { fan_limited_minutes: 5, share_limited_minutes: 0, .. }
}

test "the fan isn't blamed for a room that's shut off" {
  replay = Replay(:wet, Design { fan_size: 2400, has_sensors: true }.with_share(:music, 0))
  singing = events_behind(replay, :music, 145).last() else panic("nobody sang")
  expect service(replay, :music, singing) == Service { share_limited_minutes: 55 }
}
