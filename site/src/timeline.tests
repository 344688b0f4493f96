// Which moments are kept, and which are thinned out.
import ./doodle { grown_to }
import ./flourish { Flourish }
import ./hand { Tool }
import ./samples { living, spot }
import ./scene { Scene }
import ./session { Command }
import ./sheet
import ./studio {
  Studio, count_moments, doodle_of, journal_of, line_of, linger, moments_of, picture_of,
  play_to_burst, studio_with, studio_with_dash,
}

type FirstTouch = flick | tail | pin

test "the first moment is the living line as it was written, and writing or waking keeps none" {
  var studio = studio_with_dash()
  writing: List<Command> = [:press(:stroke, spot(0, 900), 250.0), :drag(spot(900, 900))]
  _ = studio.play(writing, 60)
  _ = studio.play([:lift], 60)
  as_written = Flourish.of(doodle_of(studio).sketch) else panic("nothing was written")
  touch = each(FirstTouch.all)
  if touch == :pin {
    _ = studio.play([:wake, :press(:pin, spot(0, -2000), 250.0), :lift], 0)
  }

  expect moments_of(studio).is_empty()

  command: Command = match touch {
    :flick => :flick
    :tail => :press(:stroke, spot(880, 900), 250.0)
    :pin => :press(:pin, spot(400, 900), 250.0)
  }

  _ = studio.play([command], 5)
  expect moments_of(studio) == [as_written]
}

// Lets time pass, and returns how many moments that added.
fn moments_in(edit studio: Studio, commands: [Command], ticks: Int) -> Int {
  before = journal_of(studio).timeline.moments.size
  _ = studio.play(commands, ticks)
  journal_of(studio).timeline.moments.size - before
}

test "each half second of growing, combing or rebounding adds a moment, and resting adds none" {
  var studio = studio_with_dash()
  expect moments_in(edit studio, [:flick], 0) == 1
  for _ in 0..6 { expect moments_in(edit studio, [], 30) >= 1 }
  expect moments_in(edit studio, [:calm], 900) == 0

  _ = studio.play([:press(:comb, spot(0, 0), 250.0)], 0)
  for _ in 0..4 { expect moments_in(edit studio, [], 30) >= 1 }
  expect moments_in(edit studio, [:lift], 100) == 0

  // The rebound, and the growth that follows a stroke, both outlast the hand.
  for tool in [Tool.squash, Tool.stroke] {
    _ = studio.play([:press(tool, spot(-1000, 0), 250.0)], 20)
    expect moments_in(edit studio, [:lift], 30) >= 1 and moments_in(edit studio, [], 30) >= 1
    _ = studio.play([], 20)
    expect moments_in(edit studio, [], 300) == 0
  }
}

test "the last instant with a whole margin is kept once, whenever the last moment was" {
  set_time_limit(2m)
  var doodle = grown_to(170)
  for _ in 0..each(0..24) { doodle.tick() }
  var studio = studio_with(doodle)
  last_whole = living(play_to_burst(edit studio))
  _ = studio.play([], 60)
  whole = moments_of(studio).filter(moment => moment.tears.is_empty())
  expect whole.last() == last_whole and whole.count(moment => moment == last_whole) == 1
}

test "that instant is kept even if the line bursts as it settles" {
  var rehearsal = studio_with(grown_to(170))
  var studio = studio_with(play_to_burst(edit rehearsal))
  _ = studio.play([:calm], 0)
  last_whole = play_to_burst(edit studio)
  expect not last_whole.is_lively() and moments_of(studio) == [living(last_whole)]
}

test "each moment of the R's run is one that it had, in order and at most 10 cm apart" {
  set_time_limit(10m)
  var studio = Studio(sheet.landscape, 1)
  var run = [studio.play([], 0)].list()
  var scene = studio.play([:flick], 0)
  while scene.stage != :full_grown {
    scene = studio.play([], 1)
    run.push(scene)
  }

  var tick = 0, links = run[0].links
  for moments_back in reverse 0..=scene.moments {
    shown = studio.play([:wind(moments_back)], 1)
    while run[tick].links != shown.links or run[tick].pieces != shown.pieces { tick += 1 }
    expect picture_of(shown) == picture_of(run[tick])
    expect links <= shown.links <= links + 50 and (moments_back < scene.moments or tick == 0)
    links = shown.links
  }

  expect links == 4000
}

test "300 moments are all kept, not counting those that nothing can bring back" {
  set_time_limit(2m)
  var studio = studio_with_dash()
  _ = studio.play([:wake], 0)
  linger(edit studio, 99)
  linger(edit studio, 150)
  _ = studio.play([:undo], 0)
  linger(edit studio, 200)
  expect moments_of(studio).size == 300
  linger(edit studio, 1)
  expect moments_of(studio).size == 300 and count_moments(edit studio) == 300
}

test "beyond 300, the older moments of every line thin out, but not its first or its last whole" {
  set_time_limit(5m)
  var studio = studio_with(grown_to(170))
  first = line_of(studio)
  _ = studio.play([:flick], 0)
  last_whole = living(play_to_burst(edit studio))
  _ = studio.play([], 240)
  burst_moments = moments_of(studio).size

  _ = studio.play([:new_sheet(sheet.landscape), :press(:stroke, spot(0, 0), 250.0)], 0)
  _ = studio.play([:drag(spot(500, 0)), :lift, :wake], 0)
  for _ in 0..20 {
    linger(edit studio, 100)
    expect count_moments(edit studio) <= 300
  }

  // The last 20 seconds are all there, and no gap is more than a tenth of the whole time.
  numbers = journal_of(studio).timeline.moments.map(moment => moment.number)
  expect count_moments(edit studio) == 300
  expect numbers[numbers.size - 50] == journal_of(studio).moments_taken - 49
  expect every at in 1..numbers.size { numbers[at] - numbers[at - 1] < 200 }

  for _ in 0..23 { _ = studio.play([:undo], 0) }
  expect moments_of(studio).size < burst_moments and moments_of(studio)[0] == first
  expect moments_of(studio).last_where(moment => moment.tears.is_empty()) == last_whole
}

test "moments that only Redo can bring back count too, as when an undone line settles and bursts" {
  set_time_limit(2m)
  var rehearsal = studio_with(grown_to(170))
  var studio = studio_with(play_to_burst(edit rehearsal))
  _ = studio.play([:new_sheet(sheet.landscape), :press(:stroke, spot(0, 0), 250.0)], 0)
  _ = studio.play([:drag(spot(500, 0)), :lift, :wake], 0)
  linger(edit studio, 310)
  for _ in 0..4 { _ = studio.play([:undo], 0) }
  _ = play_to_burst(edit studio)
  expect moments_of(studio).size == 1

  for _ in 0..4 { _ = studio.play([:redo], 0) }
  expect moments_of(studio).size == 299 and not journal_of(studio).history.can_redo()
}

test "two minutes of combing the full grown R leave its first moment and its last whole one" {
  set_time_limit(15m)
  var studio = Studio(sheet.landscape, 1)
  first = studio.play([], 0)
  _ = studio.play([:flick], 0)
  last_whole = Scene.of(play_to_burst(edit studio))
  while studio.play([], 60).stage != :full_grown {}

  // These are more gestures than Undo can take back.
  for sweep in 0..40 {
    from = spot(F64(sweep) * 100.0 - 2000.0, -2000)
    _ = studio.play([:press(:comb, from, 250.0)], 0)
    for step in 1..=30 {
      _ = studio.play([:drag(from + spot(0, F64(step) * 130.0))], 6)
    }
  }

  combed = studio.play([:lift], 0)
  expect combed.moments == 300 and journal_of(studio).moments_taken > 400
  expect picture_of(studio.play([:wind(300)], 1)) == picture_of(first)
  expect picture_of(studio.play([:wind_to_burst], 1)) == picture_of(last_whole)
}
