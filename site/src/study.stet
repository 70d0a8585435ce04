// What's being studied: a day, two designs and the thresholds. Every result follows from these.
import ./rules/days { Day }
import ./rules/design { Design }
import ./rules/exposure { Breath, Exposure }
import ./rules/limits { Limits }
import ./rules/replay { Comparison, Side }
import ./rules/school { Class }

const first_designs = [Design { fan_size: 2000 }, Design { fan_size: 2400, has_sensors: true }]

var designs = first_designs
pub var day = Day.wet
pub var limits = Limits {}

pub live comparison = Comparison(@day, design_of(:a), design_of(:b))

pub live exposures = Side.all.map(side => Exposure(@comparison.side(side)))

pub fn design_of(side: Side) -> Design { @designs[Int(side)] }

pub fn breaths(side: Side, class: Class) -> List<Breath> { @exposures[Int(side)].of_class(class) }

pub fn choose_day(chosen: Day) { @day = chosen }
pub fn set_limits(chosen: Limits) { @limits = chosen }
pub fn set_design(side: Side, chosen: Design) { @designs[Int(side)] = chosen }
