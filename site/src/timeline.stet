// The moments that a doodle has been through, which it can be wound back to.
import ./doodle { Doodle }

// This is 0.4 seconds, in which a running line gains less than 10 cm.
const ticks_between_moments = 24

// The whole doodle at one moment. Undo's steps share these with the present, and know them by their
// numbers, which rise as they're taken.
pub data Snapshot { number: Int, doodle: Frozen<Doodle> }

pub type Timeline {
  pub readonly moments: List<Snapshot> = [],  // From the first to the latest.
  ticks_to_wait: Size = 0,
}

pub fn Timeline.new() -> Timeline { Timeline {} }

pub fn Timeline.is_due(self) -> Bool { @ticks_to_wait == 0 }

pub fn Timeline.tick(edit self) {
  if @ticks_to_wait > 0 { @ticks_to_wait -= 1 }
}

pub fn Timeline.add(edit self, number: Int, take doodle: Doodle) {
  @moments.push(Snapshot { number, doodle: Frozen.of(doodle) })
  @ticks_to_wait = ticks_between_moments
}
