pub fn is_in(place: Place, at: Point) -> Bool {
  area = match place {
    :inside(room) => layout.floor(room)
    :playground => layout.playground
    :away => return at.x > layout.width
  }

  area.x < at.x < area.right() and area.y < at.y < area.bottom()
}

test "outside a changeover, everyone is drawn where the model has them" {
  (day, class) = (each(Day.all), each(Class.all))
  for minute in 0..=bells.day_length {
    slot = day.slot_at(class, minute)
    if slot.activity == :walking { continue }
    for person in 0..=teacher {
      expect is_in(slot.place, position(day, class, person, F64(minute)))
    }
  }
}

test "nobody jumps when a bell rings" {
  (day, class, person) = (each(Day.all), each(Class.all), each(0, 17, teacher))
  for minute in 1..=bells.day_length {
    before = position(day, class, person, F64(minute) - 0.001)
    expect distance(before, position(day, class, person, F64(minute))) < 1.0
  }
}

test "in a changeover, nobody is drawn in a room that they aren't leaving or going to" {
  (day, class, person) = (each(Day.all), each(Class.all), each(0, 7, 17, 24, teacher))
  for minute in 0..bells.day_length {
    next = bells.changing_to(minute) else continue
    way = [
      day.slot_in(class, bells.session_at(minute)).place,
      :inside(:corridor),
      day.slot_in(class, next).place,
    ]
    for tenth in 0..10 {
      at = position(day, class, person, F64(minute) + F64(tenth) / 10.0)
      expect school.Room.all.all(room => way.has(:inside(room)) or not is_in(:inside(room), at))
    }
  }
}
