// What's being studied: a day, two designs and the thresholds. Every result follows from these. The
// designs and the thresholds are saved in the browser, so that they can be set up before a meeting.
import json { Json }
import storage
import widgets/toasts
import ./rules/bells { Minute }
import ./rules/comparison { Comparison, Side }
import ./rules/days { Day }
import ./rules/design { Design, Setting }
import ./rules/exposure { Breath, Exposure }
import ./rules/limits { LimitChange, Limits }
import ./rules/outcome { Outcome, outcome }
import ./rules/school { Class }

pub const first_designs = [Design { fan_size: 2000 }, Design { fan_size: 2400, has_sensors: true }]

data Saved { designs: [Design; 2], limits: Limits }
Saved is Json

live store = storage.slot(
  "study",
  Saved { designs: first_designs, limits: Limits {} },
  on.outside_change: withdraw_outdated_undos(),
)

pub var day = Day.wet
pub live limits = @store.value.limits

// Going through this keeps a change of threshold from working out the day's air again.
live designs = @store.value.designs

pub live comparison = Comparison(@day, design_of(:a), design_of(:b))
live exposures = Side.all.map(side => Exposure(@comparison.side(side)))

pub fn design_of(side: Side) -> Design { @designs[Int(side)] }

pub fn breaths(side: Side, class: Class) -> List<Breath> { @exposures[Int(side)].of_class(class) }

pub fn outcome_of(side: Side, until: Minute) -> Outcome {
  outcome(@comparison.side(side), @exposures[Int(side)], @limits, until)
}

pub fn choose_day(chosen: Day) { @day = chosen }

// These two are told just what has changed, since this tab may have missed another's saves.
pub fn adjust_limits(change: LimitChange) {
  @store.change(saved => saved.limits = saved.limits.after(change))
}

pub fn adjust_design(side: Side, setting: Setting) {
  @store.change(saved => saved.designs[Int(side)] = saved.designs[Int(side)].with_setting(setting))
  withdraw_outdated_undos()
}

// What each design was last replaced with.
var replacements = Map<Side, Design>()

// Replaces a whole design, and offers to put it back.
pub action replace_design(side: Side, chosen: Design, notice: Text) {
  restart if running for side

  // Saving may turn up an earlier change from another tab, which mustn't withdraw this Undo.
  _ = @replacements.swap_remove(side)
  before = @store.change(saved => replace(edit saved.designs[Int(side)], chosen))
  @replacements[side] = chosen
  if await toasts.show_with_button(notice, "Undo") {
    @store.change(saved => {
      if saved.designs[Int(side)] == chosen { saved.designs[Int(side)] = before }
    })
  }
}

// Once a design has changed again, its Undo would throw that change away.
pub fn withdraw_outdated_undos() {
  for side, replacement in @replacements {
    if design_of(side) != replacement { replace_design.stop_for(side) }
  }
}
