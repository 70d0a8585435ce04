test "a head count finds all 170 children, in every minute of every day" {
  day = each(Day.all)
  for minute in 0..=bells.day_length {
    inside = Room.all.sum(room => day.crowd(room, minute).children())
    elsewhere = day.classes_in(:playground, minute) + day.classes_in(:away, minute)
    expect inside + elsewhere.sum(class => class.children) == 170
  }
}

test "no classroom is double booked, and those who share a room do the same thing" {
  day = each(Day.all)
  for minute in 0..=bells.day_length {
    for room in Room.all {
      groups = day.crowd(room, minute).groups
      expect groups.size <= 1 or room is :hall | :corridor
      expect groups.all(group => group.activity == groups[0].activity)
    }
  }
}

test "nobody is left out in the rain" {
  for minute in 210..305 { expect Day.wet.classes_in(:playground, minute).is_empty() }
  expect Day.fine.classes_in(:playground, 240) == [:whales, :bees, :rabbits]
  expect Day.wet.slot_at(:bees, 240) == indoors(:music, :wet_play)
}

test "a class walks between lessons, but sits on through a double exam" {
  expect Day.fine.slot_at(:foxes, 84) == indoors(:english, :lesson)
  expect Day.fine.slot_at(:foxes, 85) == indoors(:corridor, :walking)
  expect Day.fine.slot_at(:foxes, 90) == indoors(:math, :lesson)
  expect Day.exams.slot_at(:foxes, 87) == indoors(:hall, :exam)
}

test "the concert's breath counts children, teachers and parents" {
  crowd = Day.concert.crowd(:hall, 360)
  expect crowd.people() == 170 + 6 + 120
  expect crowd.breath() == 170 * 340 + 126 * 320
  expect Day.concert.crowd(:hall, 349).visitors == 0
  expect Day.concert.crowd(:hall, 405).people() == 0
}
