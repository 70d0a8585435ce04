// A slow, plain version of the model, for the tests to compare with. It follows the Assumptions tab
// and README.md. From the rules it takes only the invented facts: the school's tables, the bells,
// and each day's timetable, visitors, rain and temperature. Keep it from calling anything else
// there, or one slip would change both.
//
// It also works out the figures that other tests quote. For the Whales' wet day under design A:
//
//     stet eval site/src/rules/model.tests \
//       'Model(:wet, Design { fan_size: 2000 }).minutes(:whales, Limits {})'
import ./bells { Session }
import ./days { Day }
import ./design { Design }
import ./limits { Limits }
import ./school { Activity, Class, Room, Slot }

// The schedule has a number for every room, and each other list has such a row for every minute
// from 08:30 to 15:30. A level is in parts per billion above outdoor air.
pub data Model {
  day: Day,
  design: Design,
  schedule: List<Int> = [],
  breathed: List<List<Int>> = [],
  levels: List<List<Int>> = [],
  supplies: List<List<Int>> = [],
  window_air: List<List<Int>> = [],
}

pub fn Model.new(day: Day, design: Design) -> Model {
  var model = Model { day, design }
  shares: List<Int> = design.shares.map(share => Int(share))
  model.schedule = cut_up_above(design.fan_size * 3 / 5, shares, model.minimums())
  for minute in 0..=420 {
    model.breathed.push(Room.all.map(room => breath_in(day, room, minute)))
    model.levels.push(Room.all.map(room => {
      if minute == 0 { 0 } else { model.stir(room, model.level(room, minute - 1), minute - 1) }
    }))

    model.supplies.push(model.share_out(minute))
    model.window_air.push(Room.all.map(room => model.let_in(room, minute)))
  }

  model
}

// The sessions on each side of a changeover, or none if this minute isn't in one.
fn changeover(minute: Int) -> (Session, Session)? {
  for i in 1..Session.all.size {
    (before, after) = (Session.all[i - 1], Session.all[i])
    if before.end <= minute < after.start { return (before, after) }
  }

  none
}

pub fn whereabouts(day: Day, class: Class, minute: Int) -> Slot {
  if changeover(minute) is some((before, after)) {
    (from, to) = (day.slot_in(class, before), day.slot_in(class, after))
    if from.place == to.place { return from }
    return Slot { place: :inside(:corridor), activity: :walking }
  }

  day.slot_in(class, Session.all.first_where(session => minute < session.end) else :home)
}

fn breath_in(day: Day, room: Room, minute: Int) -> Int {
  var milliliters = day.visitors(room, minute) * 320
  for class in Class.all {
    slot = whereabouts(day, class, minute)
    if slot.place == :inside(room) {
      milliliters += class.children * slot.activity.child_breath + 320
    }
  }

  milliliters
}

fn Model.level(self, room: Room, minute: Int) -> Int { @levels[minute][Int(room)] }

fn Model.stir(self, room: Room, level: Int, minute: Int, is_empty: Bool = false) -> Int {
  breath = if is_empty { 0 } else { @breathed[minute][Int(room)] }
  liters = room.cubic_meters * 1000
  fresh_air = 60 * (@supplies[minute][Int(room)] + @window_air[minute][Int(room)] + room.leak)
  (level * liters + breath * 1_000_000) / (liters + fresh_air)
}

fn rounded(amount: Int, divisor: Int) -> Int {
  amount / divisor + if amount % divisor * 2 >= divisor { 1 } else { 0 }
}

fn reading(level: Int) -> Int { 420 + rounded(level, 1000) }

pub fn Model.ppm(self, room: Room, minute: Int) -> Int { reading(@level(room, minute)) }

pub fn Model.readings(self, room: Room) -> List<Int> {
  List.filled_by(421, minute => @ppm(room, minute))
}

pub fn Model.is_flushed(self, room: Room, minute: Int) -> Bool {
  (ended, _) = changeover(minute) else return false
  for class in Class.all {
    if whereabouts(@day, class, minute).activity is :lesson | :exam | :singing | :sport {
      return false
    }
  }

  was_used = @breathed[ended.end - 1][Int(room)] > 0
  @design.has_fan and @design.has_flush and was_used and @design.shares[Int(room)] > 0
}

// Cuts a flow into whole liters, with each cut at the running total of the weights, rounded down.
fn cut_up(flow: Int, weights: [Int]) -> List<Int> {
  whole = max(weights.sum(), 1)
  cuts = List.filled_by(weights.size + 1, i => flow * weights[..i].sum() / whole)
  List.filled_by(weights.size, i => cuts[i + 1] - cuts[i])
}

// The same, in rounds. Each holds at their minimums all the rooms that it would leave short. If
// there isn't enough for the minimums, they alone say how the flow is cut.
fn cut_up_above(flow: Int, weights: [Int], minimums: [Int]) -> List<Int> {
  if minimums.sum() > flow { return cut_up(flow, minimums) }
  var held = List.filled(9, 0), free: List<Int> = copy weights
  for _ in 0..9 {
    (rest, whole) = (flow - held.sum(), max(free.sum(), 1))
    for i in 0..9 {
      if rest * free[i] / whole < minimums[i] {
        held[i] = minimums[i]
        free[i] = 0
      }
    }
  }

  parts = cut_up(flow - held.sum(), free)
  List.filled_by(9, i => held[i] + parts[i])
}

fn Model.minimums(self) -> List<Int> { @design.minimums.map(minimum => Int(minimum)) }

fn sensor_percent(ppm: Int) -> Int {
  if ppm <= 600 { 20 } else if ppm >= 1400 { 260 } else { 20 + (ppm - 600) * 3 / 10 }
}

// What a room would get at some reading, if the fan had no limit.
pub fn Model.wanted(self, room: Room, ppm: Int) -> Int {
  if not @design.has_fan { return 0 }
  scheduled = @schedule[Int(room)]
  if not @design.has_sensors { return scheduled }
  max(scheduled * sensor_percent(ppm) / 100, @design.minimums[Int(room)])
}

fn Model.share_out(self, minute: Int) -> List<Int> {
  quiet = @design.fan_size * 3 / 5
  shares: List<Int> = @design.shares.map(share => Int(share))
  var usual = Room.all.map(room => @wanted(room, @ppm(room, minute)))
  if usual.sum() > quiet { usual = cut_up_above(quiet, usual, @minimums()) }

  extra = cut_up(@design.fan_size - usual.sum(), Room.all.map(room => if @is_flushed(room, minute) {
    shares[Int(room)]
  } else {
    0
  }))

  Room.all.map(room => usual[Int(room)] + extra[Int(room)])
}

pub fn activities_in(day: Day, room: Room, minute: Int) -> List<Activity> {
  slots: List<Slot> = Class.all.map(class => whereabouts(day, class, minute))
  slots.filter(slot => slot.place == :inside(room)).map(slot => slot.activity)
}

fn Model.let_in(self, room: Room, minute: Int) -> Int {
  if not @design.opens_windows or room == :corridor or @design.locks[Int(room)] { return 0 }
  activities = activities_in(@day, room, minute)
  if activities.is_empty() or activities.has(:exam) { return 0 }

  var is_open = minute > 0 and @window_air[minute - 1][Int(room)] > 0
  over = @ppm(room, minute) - @design.opening_level
  if over >= 0 { is_open = true }
  if over <= -300 { is_open = false }
  if not is_open { return 0 }

  (rain_start, rain_end) = @day.rain() else (0, 0)
  thirds = if rain_start <= minute < rain_end or @day.celsius <= 4 { 1 } else { 3 }
  thirds * if room == :hall { 200 } else { 50 }
}

// What a room would read, with the same airflow, if nobody had breathed in it since `emptied`.
pub fn Model.ppm_if_emptied(self, room: Room, emptied: Int, minute: Int) -> Int {
  var level = 0
  for earlier in 0..minute {
    level = @stir(room, level, earlier, is_empty: earlier >= emptied)
  }

  reading(level)
}

// The reading around a class as a minute ends.
pub fn Model.air(self, class: Class, minute: Int) -> Int {
  :inside(room) = whereabouts(@day, class, minute).place else return 420
  @ppm(room, minute + 1)
}

// The same, had the class's lesson begun with outdoor air.
pub fn Model.air_from_fresh(self, class: Class, minute: Int) -> Int {
  slot = whereabouts(@day, class, minute)
  :inside(room) = slot.place else return 420
  var began = minute
  while began > 0 and whereabouts(@day, class, began - 1) == slot { began -= 1 }

  var level = 0
  for earlier in began..=minute { level = @stir(room, level, earlier) }
  reading(level)
}

pub fn word(ppm: Int, limits: Limits) -> Text {
  if ppm < limits.stuffy { "fresh" } else if ppm < limits.stale { "stuffy" } else { "stale" }
}

pub data Minutes {
  fresh: Int = 0,
  stuffy: Int = 0,
  stale: Int = 0,
  inherited: Int = 0,
  draft: Int = 0,
}

pub fn Model.minutes(
  self,
  class: Class,
  limits: Limits,
  from: Int = 0,
  until: Int = 420,
) -> Minutes {
  var counted = Minutes {}
  for minute in from..until {
    if @day.celsius <= 11 and whereabouts(@day, class, minute).place is :inside(room) {
      if @window_air[minute][Int(room)] > 0 { counted.draft += 1 }
    }

    match word(@air(class, minute), limits) {
      "fresh" => counted.fresh += 1
      "stuffy" => counted.stuffy += 1
      else => {
        counted.stale += 1
        if @air_from_fresh(class, minute) < limits.stale { counted.inherited += 1 }
      }
    }
  }

  counted
}

pub fn Model.stale_per_child(self, limits: Limits, until: Int = 420) -> Int {
  @average(class => @minutes(class, limits, until: until).stale)
}

pub fn Model.draft_per_child(self, until: Int = 420) -> Int {
  @average(class => @minutes(class, Limits {}, until: until).draft)
}

// Those who are away at noon aren't counted, even for their walk out of the building.
fn Model.average(self, minutes_of: fn(Class) -> Int) -> Int {
  var total = 0, children = 0
  for class in Class.all {
    if whereabouts(@day, class, 210).place == :away { continue }
    total += class.children * minutes_of(class)
    children += class.children
  }

  max(rounded(total, children), min(total, 1))
}

pub fn Model.fan_watt_hours(self, until: Int = 420) -> Int {
  drag = if @design.has_heat_recovery { 13 } else { 10 }
  watt_minutes = @supplies[..until].sum(rooms => {
    flow = rooms.sum()
    flow * (500 + 1500 * flow.pow(2) / Int(@design.fan_size).pow(2)) * drag / 10_000
  })

  watt_minutes / 60
}

pub fn Model.heat_watt_hours(self, until: Int = 420) -> Int {
  saving = if @design.has_heat_recovery { 4 } else { 1 }
  @supplies[..until].sum(rooms => rooms.sum() * (20 - @day.celsius) * 6 / (5 * saving)) / 60
    + @window_watt_hours(until: until)
}

pub fn Model.window_watt_hours(self, until: Int = 420) -> Int {
  liters = @window_air[..until].sum(rooms => rooms.sum() * 60)
  joules = liters * (20 - @day.celsius) * 6 / 5
  joules / 3600
}

pub fn kwh(watt_hours: Int) -> Text { "{(F64(rounded(watt_hours, 100)) / 10.0).to_fixed(1)} kWh" }
