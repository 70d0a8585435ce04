// The air that one class breathes as it follows its timetable.
import ./bells { Minute, Session, day_length }
import ./days { Day }
import ./inheriting { excess_since, fresh_start_helps }
import ./limits { Limits }
import ./mixing { Excess, outdoor_ppm }
import ./replay { Replay }
import ./school { Class, Room, Slot }
import ./spells { Spell, spells }

// On a day that's colder than this, an open window makes a cold draft.
pub const draft_below_celsius = 12

// The air in one minute. `inherited` is how many of its ppm were left by whatever happened in the
// room before the class's current stay began.
pub data Breath { ppm: Int, inherited: Int, is_in_draft: Bool = false }

// A stay lasts for as long as the class is doing one thing in one place.
pub fn stays(day: Day, class: Class) -> List<Spell<Slot>> {
  spells(List.filled_by(day_length, minute => day.slot_at(class, minute)))
}

// A minute is judged by the reading at its end, once its own breath has been stirred in.
pub fn breaths(replay: Replay, class: Class) -> List<Breath> {
  claim result.size == day_length
  claim every minute in 0..day_length { result[minute].ppm == air_around(replay, class, minute) }
  claim every minute in 0..day_length {
    result[minute].ppm - result[minute].inherited == air_after_fresh_start(replay, class, minute)
  }

  claim every minute in 0..day_length {
    result[minute].is_in_draft == has_draft(replay, class, minute)
  }

  var taken = List<Breath>()
  var last_slot: Slot? = none

  // What the room would hold if the stay had begun with outdoor air.
  var own: Excess = 0
  for minute in 0..day_length {
    invariant taken.size == minute
    invariant every earlier in 0..minute {
      taken[earlier].ppm == air_around(replay, class, earlier)
    }

    invariant every earlier in 0..minute {
      taken[earlier].ppm - taken[earlier].inherited == air_after_fresh_start(replay, class, earlier)
    }

    invariant every earlier in 0..minute {
      taken[earlier].is_in_draft == has_draft(replay, class, earlier)
    }

    invariant if minute == 0 {
      last_slot is none
    } else {
      last_slot == replay.day.slot_at(class, minute - 1)
    }

    // While the class is indoors, `own` is the room's air mixed again from the start of its stay.
    invariant if minute > 0 and replay.day.slot_at(class, minute - 1).place is :inside(room) {
      own == excess_since(replay, room, stay_start(replay.day, class, minute - 1), minute)
    }

    slot = replay.day.slot_at(class, minute)
    if slot.place is :inside(room) {
      own = replay.stir(room, if last_slot == slot { own } else { 0 }, minute)
      prove own == excess_since(replay, room, stay_start(replay.day, class, minute), minute + 1)
      ppm = replay.ppm(room, minute + 1)
      is_in_draft =
        replay.day.celsius < draft_below_celsius and replay.opening(room, minute) != :shut
      taken.push(Breath { ppm, inherited: ppm - mixing.to_ppm(own), is_in_draft })
    } else {
      taken.push(Breath { ppm: outdoor_ppm, inherited: 0 })
    }

    last_slot = slot
  }

  taken
}

spec fn air_around(replay: Replay, class: Class, minute: Minute) -> Int {
  require minute < day_length

  match replay.day.slot_at(class, minute).place {
    :inside(room) => mixing.nearest_ppm(replay.excess(room, minute + 1))
    :playground | :away => outdoor_ppm
  }
}

spec fn has_draft(replay: Replay, class: Class, minute: Minute) -> Bool {
  :inside(room) = replay.day.slot_at(class, minute).place else return false
  replay.day.celsius < 12 and replay.opening(room, minute) is :ajar | :wide_open
}

// When the class began what it's doing in this minute.
spec fn stay_start(day: Day, class: Class, minute: Minute) -> Minute {
  claim result <= minute
  claim every since in result..minute { day.slot_at(class, since) == day.slot_at(class, minute) }
  claim result == 0 or day.slot_at(class, result - 1) != day.slot_at(class, minute)

  if minute == 0 or day.slot_at(class, minute - 1) != day.slot_at(class, minute) { return minute }
  stay_start(day, class, minute - 1)
}

// What `air_around` would be, had the class's stay begun with outdoor air.
spec fn air_after_fresh_start(replay: Replay, class: Class, minute: Minute) -> Int {
  require minute < day_length

  :inside(room) = replay.day.slot_at(class, minute).place else return outdoor_ppm
  excess = excess_since(replay, room, stay_start(replay.day, class, minute), minute + 1)
  mixing.nearest_ppm(excess)
}

// The lesson before is never blamed for more than is in the air, or if it left only outdoor air.
pub proof fn no_false_blame(replay: Replay, class: Class, minute: Minute, room: Room) {
  require minute < day_length and replay.day.slot_at(class, minute).place == :inside(room)

  spec start = stay_start(replay.day, class, minute)
  spec ppm = air_around(replay, class, minute)
  spec inherited = ppm - air_after_fresh_start(replay, class, minute)
  claim 0 <= inherited <= ppm - outdoor_ppm
  claim if replay.excess(room, start) == 0 { inherited == 0 }

  fresh_start_helps(replay, room, start, minute + 1)
}

// Minutes in each kind of air. `inherited` counts the stale ones that wouldn't have been stale if
// the class had found the room full of outdoor air. `draft` counts those in a cold draft, whatever
// their air.
pub data Tally { fresh: Int, stuffy: Int, stale: Int, inherited: Int, draft: Int = 0 }

pub fn tally(taken: [Breath], limits: Limits) -> Tally {
  claim result.stale == taken.count(breath => breath.ppm >= limits.stale)
  claim result.fresh + result.stuffy + result.stale == taken.size
  claim result.fresh == taken.count(breath => breath.ppm < limits.stuffy)
  claim result.inherited
    == taken.count(breath => breath.ppm - breath.inherited < limits.stale <= breath.ppm)
  claim 0 <= result.inherited <= result.stale
  claim result.draft == taken.count(breath => breath.is_in_draft)

  var total = Tally { fresh: 0, stuffy: 0, stale: 0, inherited: 0 }
  for breath in taken {
    if breath.is_in_draft { total.draft += 1 }
    match limits.judge(breath.ppm) {
      :fresh => total.fresh += 1
      :stuffy => total.stuffy += 1
      :stale => {
        total.stale += 1
        if limits.judge(breath.ppm - breath.inherited) != :stale { total.inherited += 1 }
      }
    }
  }

  total
}

// What every class breathes, in the order of `Class.all`.
pub type Exposure { day: Day, by_class: List<List<Breath>> }
  claim @by_class.size == Class.all.size and every taken in @by_class { taken.size == day_length }

pub fn Exposure.new(replay: Replay) -> Exposure {
  claim result.day == replay.day
  claim every class: Class { result.of_class(class) == breaths(replay, class) }

  Exposure { day: replay.day, by_class: Class.all.map(class => breaths(replay, class)) }
}

pub fn Exposure.of_class(self, class: Class) -> [Breath] { @by_class[Int(class)] }

// The minutes of stale air, and of cold draft, that the average child in school has had.
pub data AverageChild { stale: Int, draft: Int }

pub fn Exposure.average_child(self, until: Minute, limits: Limits) -> AverageChild {
  claim is_average(
    result.stale,
    @day,
    Class.all.map(class => @of_class(class)[..until].count(breath => breath.ppm >= limits.stale)),
  )

  claim is_average(
    result.draft,
    @day,
    Class.all.map(class => @of_class(class)[..until].count(breath => breath.is_in_draft)),
  )

  tallies = Class.all.map(class => tally(@of_class(class)[..until], limits))
  AverageChild {
    stale: per_child(@day, tallies.map(minutes => minutes.stale)),
    draft: per_child(@day, tallies.map(minutes => minutes.draft)),
  }
}

// `minutes` has a figure for each class.
fn per_child(day: Day, minutes: [Int]) -> Int {
  proved require minutes.size == Class.all.size and every figure in minutes { figure >= 0 }
  claim is_average(result, day, minutes)

  // However many are away, a day never looks better or worse than it was for everyone in school.
  claim any class: Class {
    stays_in_school(day, class) and minutes[Int(class)] <= result
  }

  claim any class: Class {
    stays_in_school(day, class) and minutes[Int(class)] >= result
  }

  children = Class.all.sum(class => day.children_in_school(class))
  child_minutes = Class.all.sum(class => day.children_in_school(class) * minutes[Int(class)])
  prove every class: Class {
    day.children_in_school(class) == if stays_in_school(day, class) { class.children } else { 0 }
  }

  if child_minutes == 0 { 0 } else { max(1, (child_minutes + children / 2) / children) }
}

// An average is over the children in school. It's rounded, but is only 0 if none of them has had
// any.
spec fn is_average(average: Int, day: Day, minutes: [Int]) -> Bool {
  require minutes.size == Class.all.size

  children = Class.all.sum(class => if stays_in_school(day, class) { class.children } else { 0 })
  total = Class.all.sum(class => if stays_in_school(day, class) {
    class.children * minutes[Int(class)]
  } else {
    0
  })

  (average == 0) == (total == 0)
    and ((average * children - total).abs() * 2 <= children or (average == 1 and total < children))
}

spec fn stays_in_school(day: Day, class: Class) -> Bool {
  every session: Session {
    session == :home or day.slot_in(class, session).place != :away
  }
}
