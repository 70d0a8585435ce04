// The school's clock. The bells ring at the same times on every day.

pub const day_length = 420
pub const changeover_length = 5
const opening_time = 8 * 60 + 30

// The minutes since the gates opened at 08:30.
pub type Minute = Int where 0 <= it <= day_length

// A bell starts and ends each session. The minutes between two sessions are a changeover.
pub table Session | label: Str | start: Minute | end: Minute {
  arrival         | "Arrival"  | 0             | 25
  lesson_1        | "Lesson 1" | 30            | 85
  lesson_2        | "Lesson 2" | 90            | 145
  morning_break   | "Break"    | 150           | 165
  lesson_3        | "Lesson 3" | 170           | 225
  lunch_1         | "Lunch 1"  | 230           | 255
  lunch_2         | "Lunch 2"  | 260           | 285
  lesson_4        | "Lesson 4" | 290           | 345
  lesson_5        | "Lesson 5" | 350           | 405
  home            | "Home"     | 410           | 420
}

// The latest session to have started. In a changeover, that's the one that has just ended.
pub fn session_at(minute: Minute) -> Session {
  Session.all.last_where(session => session.start <= minute) else panic("the day starts at 0")
}

// The session that everyone is on their way to, or none if this minute isn't in a changeover.
pub fn changing_to(minute: Minute) -> Session? {
  if minute < session_at(minute).end { return none }
  Session.all.first_where(session => session.start > minute)
}

pub fn clock_text(minute: Int) -> Text {
  time = opening_time + minute
  "{(time / 60).zero_pad(2)}:{(time % 60).zero_pad(2)}"
}

expect clock_text(0) == "08:30" and clock_text(35) == "09:05" and clock_text(day_length) == "15:30"

test "every changeover is the same length" {
  for i in 1..Session.all.size {
    expect Session.all[i].start - Session.all[i - 1].end == changeover_length
  }
}

test "a changeover runs from one bell to the next" {
  expect session_at(84) == :lesson_1 and changing_to(84) is none
  expect session_at(85) == :lesson_1 and changing_to(85) == Session.lesson_2
  expect session_at(89) == :lesson_1 and changing_to(89) == Session.lesson_2
  expect session_at(90) == :lesson_2 and changing_to(90) is none
  expect session_at(day_length) == :home and changing_to(day_length) is none
}
