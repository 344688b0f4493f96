// The helpers for any test that plays a studio come first, and then the tests of it as a whole.
import ./calligraphy { spots_on }
import ./doodle { grown_to }
import ./flourish { Flourish }
import ./geometry { Point }
import ./hand { Tool }
import ./journal { Journal }
import ./moves { Move, PlainMove, Spot, commands_for }
import ./samples { count_crossings, living, pins_in, scrap, scrap_limit, spot, written }
import ./sketch { Sketch }
import ./vector { Vector }

pub fn studio_with(take doodle: Doodle) -> Studio { Studio { session: Session(doodle, 1) } }

// This is quicker than `play`, which also makes a scene.
pub fn pass_tick(edit studio: Studio) { studio.session.tick() }

pub fn journal_of(studio: Studio) -> read Journal { studio.session.journal }

// These are the present doodle and its line, even when it's wound back.
pub fn doodle_of(studio: Studio) -> read Doodle { studio.session.journal.doodle }
pub fn line_of(studio: Studio) -> Flourish { living(doodle_of(studio)) }

// A line of 50 links that hasn't come alive yet, and whose tail can be taken hold of.
pub fn studio_with_dash() -> Studio {
  var studio = studio_with(Doodle(written([[spot(-2000, 0), spot(2010, 0)]]), 1))
  _ = studio.play([], 60)
  studio
}

pub fn moments_of(studio: Studio) -> List<Flourish> {
  journal_of(studio).timeline.moments.map(moment => living(moment.doodle.value))
}

// All of a doodle that a doodler could tell apart, once it's calm.
pub fn likeness(doodle: Doodle) -> (Sketch, Flourish?) { (doodle.sketch, doodle.flourish) }

// What a scene shows of the doodle itself, which is all that's saved, and its pins and tears.
pub fn picture_of(scene: Scene) -> Scene {
  Scene {
    ..Scene.blank(scene.sheet),
    bounds: scene.bounds,
    panels: scene.panels,
    dry_paths: scene.dry_paths,
    pieces: scene.pieces,
    links: scene.links,
    halo_path: scene.halo_path,
    pins: scene.pins,
    tears: scene.tears,
  }
}

// Plays until the margin tears, and returns the doodle from one tick earlier.
pub fn play_to_burst(edit studio: Studio) -> Doodle {
  for _ in 0..3000 {
    before = copy doodle_of(studio)
    if not studio.play([], 1).tears.is_empty() { return before }
  }

  panic("it never burst")
}

// Holds the comb still on the line, for as long as it takes to keep this many more moments.
pub fn linger(edit studio: Studio, moments: Int) {
  _ = studio.play([:press(:comb, spot(0, 0), 250.0)], 0)
  goal = journal_of(studio).moments_taken + moments
  while journal_of(studio).moments_taken < goal { pass_tick(edit studio) }
  _ = studio.play([:lift], 0)
}

// The numbers of the moments of each doodle that Undo can bring back, and then of the present one.
fn numbers_by_step(edit studio: Studio) -> List<List<Int>> {
  var steps = [journal_of(studio).timeline.moments.map(moment => moment.number)].list()
  while journal_of(studio).history.can_undo() {
    _ = studio.play([:undo], 0)
    steps.insert(0, journal_of(studio).timeline.moments.map(moment => moment.number))
  }

  for _ in 1..steps.size { _ = studio.play([:redo], 0) }
  steps
}

pub fn count_moments(edit studio: Studio) -> Int {
  Set.of(numbers_by_step(edit studio).flat_map(numbers => numbers)).size
}

test "whatever anyone does, the line that's shown is whole and gains no crossing" (
  moves: [PlainMove; 12],
) {
  var studio = studio_with(Doodle(Sketch(scrap), 1))
  var crossings: Int? = none
  _ = studio.play(commands_for(:gesture(:stroke, (-2, -1), (2, 1), true)), 1)
  for move in moves {
    scene = studio.play(commands_for(move), 12)
    flourish = doodle_of(studio).flourish else {
      crossings = none
      continue
    }

    expect count_crossings(flourish) == (crossings else count_crossings(flourish))
    crossings = count_crossings(flourish)
    shown = scene.pieces.flat_map(piece => spots_on(piece.path))
    expect every i in 1..shown.size { shown[i].distance(shown[i - 1]) < 245.0 }
    expect scene.links == flourish.beads.size - 1
  }
}

table Start      | size: Size {
  about_to_burst | 200
  nearly_full    | scrap_limit - 10
  full_grown     | scrap_limit
}

// Lets a third of a second pass, and looks at each tick of it.
fn watch(edit studio: Studio) {
  for _ in 0..20 {
    (before, writing) = (line_of(studio), Scene.of(doodle_of(studio)).dry_paths)
    scene = studio.play([], 1)
    after = line_of(studio)
    expect scene.dry_paths == writing
    expect after.beads.map(bead => bead.at.rounded()) == after.line.points
    expect pins_in(after) == pins_in(before)
      and pins_in(after).all(pin => scene.pins.has(pin.rounded()))
    expect before.beads.size <= scene.links + 1 <= scrap_limit
    expect (scene.stage == :full_grown) == (scene.links + 1 == scrap_limit)
    expect scene.panels.size == after.line.margin.panels.size
    expect scene.tears.size == after.tears.size
    if scene.tears.is_empty() {
      expect after.line.points.all(point => point.x.abs() < 1200 and point.y.abs() < 800)
    }
  }
}

test "whatever anyone does around the burst and the limit, the rules hold and Undo goes back" (
  start: Start,
  turns: [(Tool, Spot, Spot, PlainMove); 5],
) {
  set_time_limit(5m)
  var studio = studio_with(grown_to(start.size)), earlier = List<Flourish>()

  // This is the line as it was at the last press, until that gesture has touched it.
  var at_press: Flourish? = none

  // Each turn holds a tool down for a while, and then does something else.
  moves =
    turns.flat_map(((tool, from, to, move)) => [Move.gesture(tool, from, to, false), move].list())
  for move in moves {
    before = line_of(studio)
    for command in commands_for(move) {
      scene = studio.play([command], 0)
      match command {
        :press(..) => at_press = before
        :flick => earlier.push(before)
        :undo => {
          expected = earlier.pop() else before
          expect line_of(studio).line == expected.line
          expect line_of(studio).tears == expected.tears
        }
        else => {}
      }

      if doodle_of(studio).hand is not none and at_press.take() is some(line) { earlier.push(line) }
      expect scene.can_undo == not earlier.is_empty()
    }

    watch(edit studio)
    if doodle_of(studio).hand is not none and at_press.take() is some(line) { earlier.push(line) }
    expect count_crossings(line_of(studio)) == 1
  }
}

// These figures pin down the speed and the sweep that a hand has when it reaches the line. It
// gathers those on its way there, though the doodle doesn't know of it yet.
test "a stroke and a comb that begin on bare paper leave the R's points at known sums" {
  set_time_limit(2m)
  var studio = Studio(sheet.landscape, 1)
  _ = studio.play([:flick], 60)
  for tool in [Tool.stroke, Tool.comb] {
    _ = studio.play([:press(tool, spot(3600, -2400), 250.0)], 20)
    for step in 1..=40 {
      _ = studio.play([:drag(spot(3600, -2400).toward(spot(0, 900), F64(step) / 40.0))], 1)
    }

    _ = studio.play([:lift], 60)
  }

  points = line_of(studio).line.points
  expect (points.size, points.sum(point => Int(point.x)), points.sum(point => Int(point.y)))
    == (781, -3972, 465_982)
}

// These figures pin down the springs, the growth, the comb and the tears, and the order in which
// they draw random numbers. Any change to how a line moves will show here.
test "the R, flicked and combed for 56 seconds, has a known length, tears, tail and sums" {
  set_time_limit(5m)
  var studio = Studio(sheet.landscape, 1)
  _ = studio.play([:flick], 900)
  _ = studio.play([:press(:comb, Vector {}, 250.0), :drag(spot(900, 0))], 60)
  scene = studio.play([:lift], 2400)
  points = line_of(studio).line.points
  expect scene.links == 3821 and scene.tears.size == 4 and scene.tail == Point { x: 1305, y: 374 }
  expect points.sum(point => Int(point.x)) == 4_583_535
  expect points.sum(point => Int(point.y)) == -6_672_840
}
