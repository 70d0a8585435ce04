// The thresholds that turn a reading into a word. They judge the air, and never change it.
import json { Json }

pub const lowest_limit = 600
pub const highest_limit = 2500

pub type Limit = Int where lowest_limit <= it <= highest_limit
pub type Quality = fresh | stuffy | stale

pub data Limits { stuffy: Limit = 1000, stale: Limit = 1500 } where stuffy <= stale
pub Limits is Json

pub fn Limits.judge(self, ppm: Int) -> Quality {
  if ppm >= @stale { :stale } else if ppm >= @stuffy { :stuffy } else { :fresh }
}

pub type LimitChange = stuffy(Limit) | stale(Limit) | reset

// A threshold that's moved past the other one pushes it along.
pub fn Limits.after(self, change: LimitChange) -> Limits {
  match change {
    :stuffy(ppm) => Limits { stuffy: ppm, stale: max(@stale, ppm) }
    :stale(ppm) => Limits { stuffy: min(@stuffy, ppm), stale: ppm }
    :reset => Limits {}
  }
}

test "a reading that's exactly on a threshold takes the worse word" {
  expect [999, 1000, 1499, 1500].map(ppm => Limits {}.judge(ppm))
    == [:fresh, :stuffy, :stuffy, :stale]
}
