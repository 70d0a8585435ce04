// A line that says what the school is doing.
import ../rules/bells { Minute }
import ../rules/days { Day }
import ../rules/school { Activity, Class }

table phrase(activity: Activity) -> Str {
  :exam     => "sitting exams in the hall"
  :lesson   => "at their desks"
  :lunch    => "eating in the hall"
  :singing  => "singing"
  :wet_play => "kept in by the rain"
  :walking  => "in the corridor"
  :play     => "playing outside"
  :sport    => "doing sport in the hall"
  :trip     => "at the museum"
  :home     => "on the way home"
}

pub fn headline(minute: Minute) -> Text {
  if bells.changing_to(minute) is none { bells.session_at(minute).label } else { "The bell rings" }
}

pub fn commentary(day: Day, minute: Minute) -> Text {
  var parts = List<Text>()
  for activity in Activity.all {
    count = Class.all.count(class => day.slot_at(class, minute).activity == activity)
    if count > 0 {
      parts.push("{count.with_noun("class", "classes")} {phrase(activity)}")
    }
  }

  parents = day.visitors(:hall, minute)
  if parents > 0 { parts.push("{parents} parents listening") }
  parts.join(", ")
}

expect commentary(:wet, 240) == "3 classes eating in the hall, 3 classes kept in by the rain"
expect commentary(:fine, 40) == "5 classes at their desks, 1 class singing"
expect commentary(:concert, 360) == "6 classes singing, 120 parents listening"
