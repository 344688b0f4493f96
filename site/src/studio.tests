// The helpers for any test that plays a studio come first, and then the tests of it as a whole.
import ./calligraphy { spots_on }
import ./doodle { grown_to, living, scrap_limit }
import ./flourish { Flourish }
import ./geometry { Point }
import ./growth { count_crossings }
import ./hand { Tool }
import ./journal { Journal }
import ./moves { Move, PlainMove, Spot, commands_for }
import ./sketch { Sketch, spot, written }
import ./vector { Vector }

pub fn studio_with(take doodle: Doodle) -> Studio { Studio { session: Session(doodle, 1) } }

// This is quicker than `play`, which also makes a scene.
pub fn pass_tick(edit studio: Studio) { studio.session.tick() }

pub fn journal_of(studio: Studio) -> read Journal { studio.session.journal }

// These are the present doodle and its line, even when it's wound back.
pub fn doodle_of(studio: Studio) -> read Doodle { studio.session.journal.doodle }
pub fn line_of(studio: Studio) -> Flourish { living(doodle_of(studio)) }

// A line of 50 links that hasn't come alive yet, and whose tail can be taken hold of.
pub fn studio_with_dash() -> Studio {
  var studio = studio_with(Doodle(written([[spot(-2000, 0), spot(2010, 0)]]), 1))
  _ = studio.play([], 60)
  studio
}

pub fn moments_of(studio: Studio) -> List<Flourish> {
  journal_of(studio).timeline.moments.map(moment => living(moment.doodle.value))
}

// All of a doodle that a doodler could tell apart, once it's calm.
pub fn likeness(doodle: Doodle) -> (Sketch, Flourish?) { (doodle.sketch, doodle.flourish) }

// What a scene shows of the doodle itself, which is all that's saved, and its pins and tears.
pub fn picture_of(scene: Scene) -> Scene {
  Scene {
    ..Scene.blank(scene.sheet),
    bounds: scene.bounds,
    panels: scene.panels,
    dry_paths: scene.dry_paths,
    pieces: scene.pieces,
    links: scene.links,
    halo_path: scene.halo_path,
    pins: scene.pins,
    tears: scene.tears,
  }
}

pub fn pins_in(flourish: Flourish) -> List<Point> {
  flourish.beads.filter(bead => bead.pin == :pushed_in).map(bead => bead.at.rounded())
}

// Plays until the margin tears, and returns the doodle from one tick earlier.
pub fn play_to_burst(edit studio: Studio) -> Doodle {
  for _ in 0..3000 {
    before = copy doodle_of(studio)
    if not studio.play([], 1).tears.is_empty() { return before }
  }

  panic("it never burst")
}

// Holds the comb still on the line, for as long as it takes to keep this many more moments.
pub fn linger(edit studio: Studio, moments: Int) {
  _ = studio.play([:press(:comb, spot(0, 0), 250.0)], 0)
  goal = journal_of(studio).moments_taken + moments
  while journal_of(studio).moments_taken < goal { pass_tick(edit studio) }
  _ = studio.play([:lift], 0)
}

// The numbers of the moments of each doodle that Undo can bring back, and then of the present one.
fn numbers_by_step(edit studio: Studio) -> List<List<Int>> {
  var steps = [journal_of(studio).timeline.moments.map(moment => moment.number)].list()
  while journal_of(studio).history.can_undo() {
    _ = studio.play([:undo], 0)
    steps.insert(0, journal_of(studio).timeline.moments.map(moment => moment.number))
  }

  for _ in 1..steps.size { _ = studio.play([:redo], 0) }
  steps
}

pub fn count_moments(edit studio: Studio) -> Int {
  Set.of(numbers_by_step(edit studio).flat_map(numbers => numbers)).size
}

test "whatever anyone does, the line that's shown is whole and gains no crossing" (
  moves: [PlainMove; 12],
) {
  scrap = Sketch(Sheet { half_width: 1600, half_height: 1200 })
  var studio = studio_with(Doodle(scrap, 1))
  var crossings: Int? = none
  _ = studio.play(commands_for(:gesture(:stroke, (-2, -1), (2, 1), true)), 1)
  for move in moves {
    scene = studio.play(commands_for(move), 12)
    flourish = doodle_of(studio).flourish else {
      crossings = none
      continue
    }

    expect count_crossings(flourish) == (crossings else count_crossings(flourish))
    crossings = count_crossings(flourish)
    shown = scene.pieces.flat_map(piece => spots_on(piece.path))
    expect every i in 1..shown.size { shown[i].distance(shown[i - 1]) < 245.0 }
    expect scene.links == flourish.beads.size - 1
  }
}

table Start      | size: Size {
  about_to_burst | 200
  nearly_full    | scrap_limit - 10
  full_grown     | scrap_limit
}

// Lets a third of a second pass, and looks at each tick of it.
fn watch(edit studio: Studio) {
  for _ in 0..20 {
    (before, writing) = (line_of(studio), Scene.of(doodle_of(studio)).dry_paths)
    scene = studio.play([], 1)
    after = line_of(studio)
    expect scene.dry_paths == writing
    expect after.beads.map(bead => bead.at.rounded()) == after.line.points
    expect pins_in(after) == pins_in(before) and pins_in(after).all(pin => scene.pins.has(pin))
    expect before.beads.size <= scene.links + 1 <= scrap_limit
    expect (scene.stage == :full_grown) == (scene.links + 1 == scrap_limit)
    expect scene.panels.size == after.line.margin.panels.size
    expect scene.tears.size == after.tears.size
    if scene.tears.is_empty() {
      expect after.line.points.all(point => point.x.abs() < 1200 and point.y.abs() < 800)
    }
  }
}

test "whatever anyone does around the burst and the limit, the rules hold and Undo goes back" (
  start: Start,
  turns: [(Tool, Spot, Spot, PlainMove); 5],
) {
  set_time_limit(5m)
  var studio = studio_with(grown_to(start.size)), earlier = List<Flourish>()

  // This is the line as it was at the last press, until that gesture has touched it.
  var at_press: Flourish? = none

  // Each turn holds a tool down for a while, and then does something else.
  moves =
    turns.flat_map(((tool, from, to, move)) => [Move.gesture(tool, from, to, false), move].list())
  for move in moves {
    before = line_of(studio)
    for command in commands_for(move) {
      scene = studio.play([command], 0)
      match command {
        :press(..) => at_press = before
        :flick => earlier.push(before)
        :undo => {
          expected = earlier.pop() else before
          expect line_of(studio).line == expected.line
          expect line_of(studio).tears == expected.tears
        }
        else => {}
      }

      if doodle_of(studio).hand is not none and at_press.take() is some(line) { earlier.push(line) }
      expect scene.can_undo == not earlier.is_empty()
    }

    watch(edit studio)
    if doodle_of(studio).hand is not none and at_press.take() is some(line) { earlier.push(line) }
    expect count_crossings(line_of(studio)) == 1
  }
}

type FirstTouch = flick | tail | pin

test "the first moment is the living line as it was written, and writing or waking keeps none" {
  var studio = studio_with_dash()
  writing: List<Command> = [:press(:stroke, spot(0, 900), 250.0), :drag(spot(900, 900))]
  _ = studio.play(writing, 60)
  _ = studio.play([:lift], 60)
  as_written = Flourish.of(doodle_of(studio).sketch) else panic("nothing was written")
  touch = each(FirstTouch.all)
  if touch == :pin {
    _ = studio.play([:wake, :press(:pin, spot(0, -2000), 250.0), :lift], 0)
  }

  expect moments_of(studio).is_empty()

  command: Command = match touch {
    :flick => :flick
    :tail => :press(:stroke, spot(880, 900), 250.0)
    :pin => :press(:pin, spot(400, 900), 250.0)
  }

  _ = studio.play([command], 5)
  expect moments_of(studio) == [as_written]
}

// Lets time pass, and returns how many moments that added.
fn moments_in(edit studio: Studio, commands: [Command], ticks: Int) -> Int {
  before = journal_of(studio).timeline.moments.size
  _ = studio.play(commands, ticks)
  journal_of(studio).timeline.moments.size - before
}

test "each half second of growing, combing or rebounding adds a moment, and resting adds none" {
  var studio = studio_with_dash()
  expect moments_in(edit studio, [:flick], 0) == 1
  for _ in 0..6 { expect moments_in(edit studio, [], 30) >= 1 }
  expect moments_in(edit studio, [:calm], 900) == 0

  _ = studio.play([:press(:comb, spot(0, 0), 250.0)], 0)
  for _ in 0..4 { expect moments_in(edit studio, [], 30) >= 1 }
  expect moments_in(edit studio, [:lift], 100) == 0

  // The rebound, and the growth that follows a stroke, both outlast the hand.
  for tool in [Tool.squash, Tool.stroke] {
    _ = studio.play([:press(tool, spot(-1000, 0), 250.0)], 20)
    expect moments_in(edit studio, [:lift], 30) >= 1 and moments_in(edit studio, [], 30) >= 1
    _ = studio.play([], 20)
    expect moments_in(edit studio, [], 300) == 0
  }
}

test "the last instant with a whole margin is kept once, whenever the last moment was" {
  set_time_limit(2m)
  var doodle = grown_to(170)
  for _ in 0..each(0..24) { doodle.tick() }
  var studio = studio_with(doodle)
  last_whole = living(play_to_burst(edit studio))
  _ = studio.play([], 60)
  whole = moments_of(studio).filter(moment => moment.tears.is_empty())
  expect whole.last() == last_whole and whole.count(moment => moment == last_whole) == 1
}

test "that instant is kept even if the line bursts as it settles" {
  var rehearsal = studio_with(grown_to(170))
  var studio = studio_with(play_to_burst(edit rehearsal))
  _ = studio.play([:calm], 0)
  last_whole = play_to_burst(edit studio)
  expect not last_whole.is_lively() and moments_of(studio) == [living(last_whole)]
}

test "300 moments are all kept, not counting those that nothing can bring back" {
  set_time_limit(2m)
  var studio = studio_with_dash()
  _ = studio.play([:wake], 0)
  linger(edit studio, 99)
  linger(edit studio, 150)
  _ = studio.play([:undo], 0)
  linger(edit studio, 200)
  expect moments_of(studio).size == 300
  linger(edit studio, 1)
  expect moments_of(studio).size == 300 and count_moments(edit studio) == 300
}

test "beyond 300, the older moments of every line thin out, but not its first or its last whole" {
  set_time_limit(5m)
  var studio = studio_with(grown_to(170))
  first = line_of(studio)
  _ = studio.play([:flick], 0)
  last_whole = living(play_to_burst(edit studio))
  _ = studio.play([], 240)
  burst_moments = moments_of(studio).size

  _ = studio.play([:new_sheet(sheet.landscape), :press(:stroke, spot(0, 0), 250.0)], 0)
  _ = studio.play([:drag(spot(500, 0)), :lift, :wake], 0)
  for _ in 0..20 {
    linger(edit studio, 100)
    expect count_moments(edit studio) <= 300
  }

  // The last 20 seconds are all there, and no gap is more than a tenth of the whole time.
  numbers = journal_of(studio).timeline.moments.map(moment => moment.number)
  expect count_moments(edit studio) == 300
  expect numbers[numbers.size - 50] == journal_of(studio).moments_taken - 49
  expect every at in 1..numbers.size { numbers[at] - numbers[at - 1] < 200 }

  for _ in 0..23 { _ = studio.play([:undo], 0) }
  expect moments_of(studio).size < burst_moments and moments_of(studio)[0] == first
  expect moments_of(studio).last_where(moment => moment.tears.is_empty()) == last_whole
}

test "moments that only Redo can bring back count too, as when an undone line settles and bursts" {
  set_time_limit(2m)
  var rehearsal = studio_with(grown_to(170))
  var studio = studio_with(play_to_burst(edit rehearsal))
  _ = studio.play([:new_sheet(sheet.landscape), :press(:stroke, spot(0, 0), 250.0)], 0)
  _ = studio.play([:drag(spot(500, 0)), :lift, :wake], 0)
  linger(edit studio, 310)
  for _ in 0..4 { _ = studio.play([:undo], 0) }
  _ = play_to_burst(edit studio)
  expect moments_of(studio).size == 1

  for _ in 0..4 { _ = studio.play([:redo], 0) }
  expect moments_of(studio).size == 299 and not journal_of(studio).history.can_redo()
}

test "each moment of the R's run is one that it had, in order and at most 10 cm apart" {
  set_time_limit(10m)
  var studio = Studio(sheet.landscape, 1)
  var run = [studio.play([], 0)].list()
  var scene = studio.play([:flick], 0)
  while scene.stage != :full_grown {
    scene = studio.play([], 1)
    run.push(scene)
  }

  var tick = 0, links = run[0].links
  for moments_back in reverse 0..=scene.moments {
    shown = studio.play([:wind(moments_back)], 1)
    while run[tick].links != shown.links or run[tick].pieces != shown.pieces { tick += 1 }
    expect picture_of(shown) == picture_of(run[tick])
    expect links <= shown.links <= links + 50 and (moments_back < scene.moments or tick == 0)
    links = shown.links
  }

  expect links == 4000
}

// These figures were taken when a gesture counted from its press.
test "a stroke or a comb that begins on bare paper moves the line exactly as it used to" {
  set_time_limit(2m)
  var studio = Studio(sheet.landscape, 1)
  _ = studio.play([:flick], 60)
  for tool in [Tool.stroke, Tool.comb] {
    _ = studio.play([:press(tool, spot(3600, -2400), 250.0)], 20)
    for step in 1..=40 {
      _ = studio.play([:drag(spot(3600, -2400).toward(spot(0, 900), F64(step) / 40.0))], 1)
    }

    _ = studio.play([:lift], 60)
  }

  points = line_of(studio).line.points
  expect (points.size, points.sum(point => Int(point.x)), points.sum(point => Int(point.y)))
    == (781, -3972, 465_982)
}

// These figures were taken before there was a Pen tool.
test "a doodle that Pen isn't used on grows exactly as it used to" {
  set_time_limit(5m)
  var studio = Studio(sheet.landscape, 1)
  _ = studio.play([:flick], 900)
  _ = studio.play([:press(:comb, Vector {}, 250.0), :drag(spot(900, 0))], 60)
  scene = studio.play([:lift], 2400)
  points = line_of(studio).line.points
  expect scene.links == 3821 and scene.tears.size == 4 and scene.tail == Point { x: 1305, y: 374 }
  expect points.sum(point => Int(point.x)) == 4_583_535
  expect points.sum(point => Int(point.y)) == -6_672_840
}

test "a moment that's shown stays still, with no tool, while the present waits" {
  var studio = studio_with(grown_to(120))
  tool = each(Tool.all)
  at = line_of(studio).beads[60].at
  _ = studio.play([:press(tool, at, 250.0), :drag(at + spot(300, 300))], 24)
  then = studio.play([], 0)
  present = studio.play([], 10)
  expect then.prop is not none and present.is_running() and present.pieces != then.pieces

  for commands in [[Command.wind(1)].list(), [], [:wake], [:calm], [:drag(at), :lift]] {
    shown = studio.play(commands, 200)
    expect picture_of(shown) == picture_of(then) and shown.stage == :resting
    expect shown.prop is none and shown.rulers.is_empty() and shown.moments_back == 1
  }

  back = studio.play([:wind(0)], 2)
  expect back.pieces == present.pieces and back.pins == present.pins
  expect back.prop is none and not back.is_running() and not back.is_wound_back()
  expect back.revision == present.revision and back.moments == present.moments
}

test "winding doesn't wake a line that's asleep, and leaves Undo and Redo alone" {
  var studio = studio_with_dash()
  _ = studio.play([:flick], 100)
  _ = studio.play([:flick, :undo], 600)
  asleep = studio.play([], 0)
  _ = studio.play([:wind(3)], 60)
  expect studio.play([:wind(0)], 2) == asleep and asleep.is_asleep and asleep.can_redo
  expect not studio.play([:undo], 0).can_undo
}

test "winding to the burst shows the tick before it, from anywhere, and only once there's been one" {
  var studio = studio_with(grown_to(170))
  expect not studio.play([:flick], 30).has_burst
  expect studio.play([:wind_to_burst], 0).is_running()
  last_whole = Scene.of(play_to_burst(edit studio))
  moments = studio.play([], 120).moments
  for moments_back in [0, 1, moments] {
    shown = studio.play([:wind(moments_back), :wind_to_burst], 60)
    expect picture_of(shown) == picture_of(last_whole) and shown.has_burst
  }
}

test "Undo, Redo and a new sheet end the winding, and act on the present" {
  var studio = studio_with_dash()
  earlier = studio.play([:flick], 100)
  present = studio.play([:flick], 100)
  later = studio.play([:flick], 100)
  _ = studio.play([:undo, :wind(2)], 0)
  (command, expected) = each(
    (Command.undo, earlier),
    (Command.redo, later),
    (Command.new_sheet(sheet.landscape), Scene.blank(sheet.landscape)),
  )

  scene = studio.play([command], 0)
  expect picture_of(scene) == picture_of(expected) and not scene.is_wound_back()
  back = studio.play([if command == :undo { :redo } else { :undo }], 0)
  expect picture_of(back) == picture_of(present) and back.moments == present.moments
}

test "a slider that's a frame out of date can't wind past the first moment" {
  var studio = studio_with_dash()
  _ = studio.play([:flick], 100)
  expect not studio.play([:undo, :wind(3)], 1).is_wound_back()
}

test "a flick carries on from the moment that's shown, as one step that Undo takes back" {
  set_time_limit(2m)
  var studio = studio_with(grown_to(100))
  grown = studio.play([:flick], 900)
  last_whole = studio.play([:wind_to_burst], 0)
  early = studio.play([:wind(grown.moments - 1)], 0)
  expect grown.stage == :full_grown and early.can_flick() and early.tears.is_empty()

  carried = studio.play([:flick], 0)
  expect picture_of(carried) == picture_of(early) and carried.stage == :running
  expect carried.moments == 2 and not carried.has_burst and carried.revision != grown.revision
  regrown = studio.play([], 900)
  expect regrown.stage == :full_grown and regrown.has_burst

  undone = studio.play([:undo], 0)
  expect picture_of(undone) == picture_of(grown) and undone.moments == grown.moments
  expect picture_of(studio.play([:wind_to_burst], 0)) == picture_of(last_whole)
  expect picture_of(studio.play([:redo], 0)) == picture_of(regrown)
}

test "a line that's carried on from just before the burst has a new last instant when it bursts" {
  var studio = studio_with(grown_to(170))
  _ = play_to_burst(edit studio)
  expect not studio.play([:wind_to_burst, :flick], 0).has_burst
  last_whole = Scene.of(play_to_burst(edit studio))
  expect picture_of(studio.play([:wind_to_burst], 0)) == picture_of(last_whole)
}

test "a moment's own gesture is cut off, so it neither flicks the tail nor takes a pin out" {
  var studio = studio_with_dash()
  _ = studio.play([:wake, :press(:pin, spot(0, 0), 250.0), :lift], 1)
  (tool, at) = each((Tool.pin, spot(0, 0)), (Tool.stroke, spot(2000, 0)))
  _ = studio.play([:press(tool, at, 250.0)], 30)
  _ = studio.play([:lift, :wind(1)], 0)

  missed = studio.play([:press(:pin, spot(0, 1200), 250.0), :lift], 30)
  expect missed.moments_back == 1 and missed.pins.size == 1
  combed = studio.play([:press(:comb, spot(0, 700), 250.0), :lift], 30)
  expect not combed.is_wound_back() and combed.stage == :resting and combed.links == 50
  expect pins_in(line_of(studio)) == [Point { x: 0, y: 0 }]
}

test "a moment from the middle of a stroke has just that much of it, and carries on without more" {
  var studio = studio_with_dash()
  half = studio.play([:wake, :press(:pen, spot(0, 900), 250.0), :drag(spot(400, 900))], 30)
  whole = studio.play([:drag(spot(800, 900)), :lift], 30)
  expect whole.dry_paths != half.dry_paths and whole.moments == 2
  expect studio.play([:wind(2)], 1).dry_paths.is_empty()
  expect studio.play([:wind(1)], 1).dry_paths == half.dry_paths

  carried = studio.play([:flick, :drag(spot(400, 2000)), :lift], 30)
  expect carried.dry_paths == half.dry_paths and carried.is_running()
  expect studio.play([:undo], 0).dry_paths == whole.dry_paths
}

test "each moment has the ink that was left then, and a dry pen leaves it wound back" {
  var studio = studio_with_dash()
  scribble = List.filled_by(30, i => Command.drag(spot(F64(i % 2) * 3000.0, 900.0 + F64(i) * 50.0)))
  _ = studio.play([:wake, :press(:pen, spot(0, 900), 250.0)], 0)
  _ = studio.play(scribble, 30)
  tap: List<Command> = [:press(:pen, spot(0, -900), 250.0), :lift]
  dry = studio.play([:lift, :wind(1)], 1)
  expect dry.is_pen_dry and dry.is_wound_back() and studio.play(tap, 1) == dry

  expect not studio.play([:wind(2)], 1).is_pen_dry
  dotted = studio.play(tap, 1)
  expect dotted.dry_paths.size == 1 and not dotted.is_wound_back() and not dotted.is_pen_dry
}

test "an R that's written through still bursts, reaches 8 m and can be written on, with no new crossing" {
  set_time_limit(10m)
  var studio = Studio(sheet.landscape, 1)
  opening = line_of(studio)
  _ = studio.play([:flick, :press(:pen, spot(-3000, 300), 250.0)], 0)
  for step in 1..=50 {
    _ = studio.play([:drag(spot(F64(step) * 100.0 - 3000.0, 300))], 1)
  }

  written = studio.play([:lift], 0)
  expect written.dry_paths.size > 4 and written.is_running()

  grown = studio.play([], 5000)
  expect grown.stage == :full_grown and grown.has_burst and grown.dry_paths == written.dry_paths
  ink = line_of(studio).later_ink().size
  _ = studio.play([:press(:pen, spot(-3000, -900), 250.0), :drag(spot(9000, -900)), :lift], 60)
  flourish = line_of(studio)
  expect flourish.later_ink().size > ink + 50 and flourish.later_ink().all(link => link.to.x < 3800)
  expect flourish.line.knots == opening.line.knots
  expect count_crossings(flourish) == count_crossings(opening)
}

fn height_of(flourish: Flourish) -> Int {
  heights = flourish.line.points.map(point => Int(point.y))
  (heights.max() else 0) - (heights.min() else 0)
}

test "a squashed moment that's flicked rebounds before it grows, and gains no crossing" {
  set_time_limit(2m)
  var studio = Studio(sheet.landscape, 1)
  _ = studio.play([:flick], 600)
  _ = studio.play([:calm], 1)
  unsquashed = line_of(studio)
  held = studio.play([:press(:squash, spot(0, 0), 250.0), :drag(spot(0, 2500))], 120)
  rested = studio.play([:lift], 600)
  _ = studio.play([:wind(rested.moments - held.moments + 1), :flick], 0)
  expect height_of(line_of(studio)) < height_of(unsquashed) * 3 / 4

  rebounded = studio.play([], 70)
  expect rebounded.links == held.links and rebounded.rulers.is_empty()
  expect height_of(line_of(studio)) > height_of(unsquashed) * 9 / 10
  expect studio.play([], 60).links > held.links + 20
  expect count_crossings(line_of(studio)) == count_crossings(unsquashed)
}

test "two minutes of combing the full grown R leave its first moment and its last whole one" {
  set_time_limit(15m)
  var studio = Studio(sheet.landscape, 1)
  first = studio.play([], 0)
  _ = studio.play([:flick], 0)
  last_whole = Scene.of(play_to_burst(edit studio))
  while studio.play([], 60).stage != :full_grown {}

  // These are more gestures than Undo can take back.
  for sweep in 0..40 {
    from = spot(F64(sweep) * 100.0 - 2000.0, -2000)
    _ = studio.play([:press(:comb, from, 250.0)], 0)
    for step in 1..=30 {
      _ = studio.play([:drag(from + spot(0, F64(step) * 130.0))], 6)
    }
  }

  combed = studio.play([:lift], 0)
  expect combed.moments == 300 and journal_of(studio).moments_taken > 400
  expect picture_of(studio.play([:wind(300)], 1)) == picture_of(first)
  expect picture_of(studio.play([:wind_to_burst], 1)) == picture_of(last_whole)
}
