// Whatever is done in a meeting, and in whatever order, the page shows what the plain model says of
// the choices that stand. The model knows nothing of speeds, rewinding or earlier choices.
import random
import test_tabs { BrowserTab, becomes_true, open_tab }
import ./focus { Topic }
import ./helpers { minute_at }
import ./rules/bells { Minute }
import ./rules/comparison { Side }
import ./rules/days { Day }
import ./rules/design { Design }
import ./rules/limits { Limit, Limits }
import ./rules/playhead { Speed }
import ./rules/school { Class }
import ./views/designer { expect_designers }
import ./views/follow { expect_followed_class }
import ./views/plan { expect_plans }
import ./views/rooms { expect_room_charts }
import ./views/scene { Scene, set_design }
import ./views/scoreboard { expect_all_days, expect_scoreboard }

with test_tabs

type Step =
  | choose(Day)
  | redesign(Side, Design)
  | judge_by(Limits)
  | follow(Class)
  | seek(Minute)
  | play(Speed)
  | previous_bell
  | next_bell

fn perform(tab: BrowserTab, edit scene: Scene, step: Step) {
  match step {
    :choose(day) => {
      scene.day = day
      tab.click(day.label)
    }
    :redesign(side, design) => {
      // The sliders move in steps of 100 L/s and 50 ppm.
      scene.designs[Int(side)] = Design {
        ..design,
        fan_size: design.fan_size / 100 * 100,
        opening_level: design.opening_level / 50 * 50,
      }

      tab.click(Topic.designs.label)
      set_design(tab, side, scene.designs[Int(side)])
    }
    :judge_by(limits) => {
      scene.limits = Limits { stuffy: limits.stuffy / 50 * 50, stale: limits.stale / 50 * 50 }
      tab.type("Stuffy threshold", "600")
      tab.type("Stale threshold", "{scene.limits.stale}")
      tab.type("Stuffy threshold", "{scene.limits.stuffy}")
    }
    :follow(class) => {
      scene.followed = class
      tab.click(Topic.follow.label)
      tab.click(class.label)
    }
    :seek(minute) => tab.type("Time of day", "{minute}")
    :play(speed) => {
      tab.type("Speed", speed.name)
      tab.click("Play")

      // A slow frame counts for a quarter of a second, so the fourth lands on a whole minute.
      target = min(scene.minute % 420 + speed.minutes_per_second, 420)
      expect becomes_true(6s, () => tab.value("Time of day") == "{target}")
      if target < 420 { tab.click("Pause") }
    }
    :previous_bell => tab.click("Previous bell")
    :next_bell => tab.click("Next bell")
  }

  scene.minute = tab.value("Time of day").to_int() else panic("the timeline has no value")
}

fn hold_meeting(steps: [Step], topics: [Topic]) {
  tab = open_tab("/")
  tab.set_frame_rate(1)
  var scene = Scene {}
  for step in steps { perform(tab, edit scene, step) }

  expect_plans(tab, scene)
  for topic in topics {
    tab.click(topic.label)
    match topic {
      :follow => expect_followed_class(tab, scene)
      :peaks => expect_room_charts(tab, scene)
      :designs => expect_designers(tab, scene)
      :days => expect_all_days(tab, scene)
      :assumptions =>
        expect tab.screen().contains("stale at {scene.limits.stale.with_commas()} ppm")
    }

    if topic is :designs | :days { expect_scoreboard(tab, scene) }
  }
}

test "playing and rewinding among changes leave no trace on any topic" {
  set_time_limit(240s)
  hold_meeting(
    [
      :play(:slow),
      :redesign(:b, Design { fan_size: 1200, has_sensors: true, has_flush: true }),
      :play(:fastest),
      :redesign(:a, Design { fan_size: 2000, opens_windows: true }),
      :choose(:concert),
      :seek(minute_at("09:10")),
      :judge_by(Limits { stuffy: 1700, stale: 2000 }),
      :play(:fast),
      :follow(:foxes),
      :seek(minute_at("13:19")),
      :previous_bell,
      // This stops in a flush, with three classes on the move.
      :play(:normal),
    ],
    Topic.all,
  )
}

// The seeds are listed, since a test with parameters would hold 200 meetings and take minutes.
test "a meeting with every kind of step, in a random order, ends with the model's figures" {
  set_time_limit(240s)
  seed = each(0..15)
  var rng = random.new(u64(seed))
  stuffy = 600 + 50 * rng.below(20)
  var steps: List<Step> = [
    :choose(Day.all[seed / 3]),
    :judge_by(Limits { stuffy, stale: stuffy + 50 * rng.below(20) }),
    :follow(Class.all[rng.below(6)]),
    :seek(rng.below(421)),
    :play(Speed.all[rng.below(4)]),
    :previous_bell,
    :next_bell,
  ]
  var design = Design {
    fan_size: 1000 + 100 * rng.below(41),
    has_sensors: rng.below(2) == 0,
    has_flush: rng.below(2) == 0,
    has_heat_recovery: rng.below(2) == 0,
  }

  for edit share in design.shares {
    share = if rng.below(5) == 0 { 0 } else { rng.below(61) }
  }

  for edit minimum in design.minimums {
    if rng.below(4) == 0 { minimum = 10 * rng.below(61) }
  }

  var aired = Design {
    ..design,
    has_fan: seed % 3 > 0,
    opens_windows: true,
    opening_level: 800 + 50 * rng.below(35),
  }

  for edit is_locked in aired.locks { is_locked = rng.below(4) == 0 }

  steps.push(:redesign(Side.all[seed % 2], design))
  steps.push(:redesign(Side.all[1 - seed % 2], aired))
  rng.shuffle(edit steps)
  hold_meeting(steps, [Topic.all[seed % 4]])
}
