// The invented days, and where everyone is in each of their minutes. Nothing here knows about
// ventilation, so no design can change a day.
import ./bells { Minute, Session }
import ./school { Activity, Class, Place, Room, Slot }

pub table Day | label: Str     | celsius: Int | story: Str {
  wet         | "Wet lunch"    | 8            | "Rain sets in at noon, and keeps everyone indoors through lunch."
  fine        | "Fine day"     | 15           | "An ordinary spring day, with break and lunchtime play outside."
  exams       | "Frosty exams" | -2           | "Four classes sit exams in the hall, while it freezes outside."
  concert     | "Concert"      | 5            | "The whole school rehearses, and then sings to 120 parents."
  trip        | "Museum trip"  | 10           | "Half the school is away all day, and many rooms stand empty."
}

const concert_audience = 120

// When the rain starts and stops.
pub fn Day.rain(self) -> (Minute, Minute)? {
  if self == :wet { (210, 305) } else { none }
}

pub fn Day.is_raining(self, minute: Minute) -> Bool {
  @rain() is some((start, end)) and start <= minute < end
}

// The adults in a room, apart from the teachers.
pub fn Day.visitors(self, room: Room, minute: Minute) -> Int {
  is_concert = self == :concert and Session.lesson_5.start <= minute < Session.lesson_5.end
  if is_concert and room == :hall { concert_audience } else { 0 }
}

table timetable(class: Class) -> [Room; 5] {
  :foxes   => [:english, :math, :science, :music, :history]
  :owls    => [:math, :music, :english, :science, :hall]
  :frogs   => [:history, :english, :hall, :art, :math]
  :whales  => [:science, :hall, :math, :english, :music]
  :bees    => [:music, :science, :library, :math, :english]
  :rabbits => [:art, :history, :music, :library, :science]
}

fn lesson(class: Class, index: Int) -> Slot {
  room = timetable(class)[index]
  match room {
    :hall => indoors(room, :sport)
    :music => indoors(room, :singing)
    else => indoors(room, :lesson)
  }
}

fn indoors(room: Room, activity: Activity) -> Slot { Slot { place: :inside(room), activity } }

fn usual_slot(class: Class, session: Session) -> Slot {
  eats_first = class is :foxes | :owls | :frogs
  play = Slot { place: :playground, activity: :play }
  match session {
    :arrival | :morning_break => play
    :lesson_1 => lesson(class, 0)
    :lesson_2 => lesson(class, 1)
    :lesson_3 => lesson(class, 2)
    :lunch_1 => if eats_first { indoors(:hall, :lunch) } else { play }
    :lunch_2 => if eats_first { play } else { indoors(:hall, :lunch) }
    :lesson_4 => lesson(class, 3)
    :lesson_5 => lesson(class, 4)
    :home => Slot { place: :away, activity: :home }
  }
}

// What a day has in place of the usual timetable.
table special_slot(day: Day, class: Class, session: Session) -> Slot? {
  _        | _                                    | :arrival or :home      => none
  :exams   | :foxes or :owls or :frogs or :whales | :lesson_1 or :lesson_2 => indoors(:hall, :exam)
  :concert | _                                    | :lesson_4 or :lesson_5 => indoors(:hall, :singing)
  :trip    | :owls or :whales or :rabbits         | _                      => Slot { place: :away, activity: :trip }
  _        | _                                    | _                      => none
}

pub fn Day.slot_in(self, class: Class, session: Session) -> Slot {
  planned = special_slot(self, class, session) else usual_slot(class, session)
  is_rained_off = planned.place == :playground and @is_raining(session.start)
  if is_rained_off { indoors(class.base, :wet_play) } else { planned }
}

// A class on a trip isn't in school that day, though it sets off from there.
pub fn Day.children_in_school(self, class: Class) -> Int {
  is_on_trip = Session.all.any(session => @slot_in(class, session).activity == :trip)
  if is_on_trip { 0 } else { class.children }
}

// A class spends a changeover in the corridor, unless it has nowhere else to go.
pub fn Day.slot_at(self, class: Class, minute: Minute) -> Slot {
  slot = @slot_in(class, bells.session_at(minute))
  next = bells.changing_to(minute) else return slot
  if @slot_in(class, next).place == slot.place { slot } else { indoors(:corridor, :walking) }
}

// Whether any class is being taught. That can go on through a changeover, if the class stays put.
pub fn Day.is_teaching(self, minute: Minute) -> Bool {
  Class.all.any(class => @slot_at(class, minute).activity is :lesson | :exam | :singing | :sport)
}

pub fn Day.classes_in(self, place: Place, minute: Minute) -> List<Class> {
  claim every class: Class {
    result.has(class) == (@slot_at(class, minute).place == place)
  }

  Class.all.filter(class => @slot_at(class, minute).place == place)
}

pub fn Day.has_class_in(self, room: Room, minute: Minute) -> Bool {
  Class.all.any(class => @slot_at(class, minute).place == :inside(room))
}

pub fn Day.has_exam_in(self, room: Room, minute: Minute) -> Bool {
  Class.all.any(class => @slot_at(class, minute) == indoors(room, :exam))
}

// Children stay with their class, so no child is lost, in two places or counted twice.
pub proof fn one_place_at_a_time(day: Day, class: Class, minute: Minute, place: Place) {
  spec times_listed = day.classes_in(place, minute).count(other => other == class)
  claim times_listed == if place == day.slot_at(class, minute).place { 1 } else { 0 }
}

// Everyone who is in one room.
pub data Crowd { groups: List<Group>, visitors: Int }
pub data Group { class: Class, activity: Activity }

pub fn Day.crowd(self, room: Room, minute: Minute) -> Crowd {
  claim result.groups.map(group => group.class) == @classes_in(:inside(room), minute)
  claim every group in result.groups { group.activity == @slot_at(group.class, minute).activity }
  claim result.visitors == @visitors(room, minute)

  classes = @classes_in(:inside(room), minute)
  Crowd {
    groups: classes.map(class => Group { class, activity: @slot_at(class, minute).activity }),
    visitors: @visitors(room, minute),
  }
}

pub fn Crowd.children(self) -> Int { @groups.sum(group => group.class.children) }

pub fn Crowd.people(self) -> Int { @children() + @groups.size + @visitors }

// The carbon dioxide that they all breathe out, in milliliters a minute.
pub fn Crowd.breath(self) -> Int {
  @groups.sum(group => group.class.children * group.activity.child_breath)
    + (@groups.size + @visitors) * school.adult_breath
}

pub fn Day.breath(self, room: Room, minute: Minute) -> Size {
  claim result == @breathed_into(room, minute)

  crowd = @crowd(room, minute)

  // The crowd has a group for each listed class, in order, so the two sums match term by term.
  spec classes = @classes_in(:inside(room), minute)
  prove crowd.groups.size == classes.size
  prove every i in 0..classes.size {
    crowd.groups[i].class == classes[i]
      and crowd.groups[i].activity == @slot_at(classes[i], minute).activity
  }

  prove crowd.groups.sum(group => group.class.children * group.activity.child_breath)
      + classes.size * school.adult_breath
    == classes.sum(class => @breathed_by(class, minute))
  crowd.breath()
}

// A room gets the breath of its visitors and of the classes that are listed there, and no other.
pub spec fn Day.breathed_into(self, room: Room, minute: Minute) -> Int {
  claim result >= 0

  @visitors(room, minute) * school.adult_breath
    + Class.all
      .filter(class => @slot_at(class, minute).place == :inside(room))
      .sum(class => @breathed_by(class, minute))
}

spec fn Day.breathed_by(self, class: Class, minute: Minute) -> Int {
  claim result > 0

  class.children * @slot_at(class, minute).activity.child_breath + school.adult_breath
}
