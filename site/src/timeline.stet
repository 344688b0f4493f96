// The moments that a doodle has been through, which it can be wound back to.
import ./doodle { Doodle }

// This counts the moments that Undo or Redo can bring back too, and each of them once.
const most_moments = 300

// This is 0.4 seconds, in which a running line gains less than 10 cm.
const ticks_between_moments = 24

// The whole doodle at one moment. Undo's steps share these with the present, and know them by their
// numbers, which rise as they're taken.
pub data Moment { number: Int, doodle: Frozen<Doodle> }

pub type Timeline {
  pub readonly moments: List<Moment> = [],  // From the first to the latest.
  ticks_to_wait: Size = 0,
}
  // A line never loses its first moment.
  claim every method {
    if old @moments.size > 0 {
      @moments.size > 0 and identical(@moments[0], old @moments[0])
    }
  }

pub fn Timeline.new() -> Timeline { Timeline {} }

pub spec fn Timeline.has(self, doodle: Doodle) -> Bool {
  any moment in @moments { identical(moment.doodle.value, doodle) }
}

// Whether this is the last of its moments that has a whole margin.
pub spec fn Timeline.is_last_whole(self, doodle: Doodle) -> Bool {
  any at in 0..@moments.size {
    identical(@moments[at].doodle.value, doodle)
      and not doodle.has_burst()
      and every later in at + 1..@moments.size { @moments[later].doodle.has_burst() }
  }
}

pub fn Timeline.is_due(self) -> Bool { @ticks_to_wait == 0 }

pub fn Timeline.tick(edit self) {
  if @ticks_to_wait > 0 { @ticks_to_wait -= 1 }
}

pub fn Timeline.add(edit self, number: Int, take doodle: Doodle) {
  @moments.push(Moment { number, doodle: Frozen.of(doodle) })
  @ticks_to_wait = ticks_between_moments
}

// Drops the moments that come after this one.
pub fn Timeline.end_at(edit self, at: Size) {
  require at < @moments.size

  @moments.truncate(at + 1)
  @ticks_to_wait = ticks_between_moments
}

// The position of the last moment that has a whole margin.
pub fn Timeline.last_whole(self) -> Size? {
  @moments.find_last_where(moment => not moment.doodle.has_burst())
}

// The numbers of the moments that are never thinned out.
fn Timeline.landmarks(self) -> List<Int> {
  first = @moments.first() else return []
  at = @last_whole() else return [first.number]
  [first.number, @moments[at].number]
}

// This does nothing if the moment is a landmark, or isn't here.
pub fn Timeline.forget(edit self, number: Int) {
  claim every moment in @moments { (old self).has(moment.doodle) }
  claim if (old self).last_whole() is some(at) { @is_last_whole(old @moments[at].doodle) }

  if @landmarks().has(number) { return }
  at = @moments.find_where(moment => moment.number == number) else return
  _ = @moments.remove(at)
}

// If there's no room for another moment, this gives the number of the one to forget. That's the one
// that leaves the smallest gap for its age, so the past thins out gradually.
pub fn least_missed(timelines: [Timeline]) -> Int? {
  var kept = Set<Int>(), landmarks = Set<Int>()
  for timeline in timelines {
    for moment in timeline.moments { kept.add(moment.number) }
    for number in timeline.landmarks() { landmarks.add(number) }
  }

  if kept.size < most_moments { return none }
  numbers = kept.keys().sorted()
  newest = numbers[numbers.size - 1]
  var chosen: Int? = none, least = F64.infinity()
  for at in 1..numbers.size - 1 {
    loss = F64(numbers[at + 1] - numbers[at - 1]) / F64(newest - numbers[at])
    if loss < least and not landmarks.has(numbers[at]) {
      chosen = numbers[at]
      least = loss
    }
  }

  chosen
}
