// All that the page shows of a doodle at one moment, as plain data.
import ./calligraphy { Piece }
import ./doodle { Doodle }
import ./flourish { Flourish }
import ./geometry { Point }
import ./hand { Grip }
import ./sheet { Sheet }
import ./squash { Ruler }

pub type Stage = blank | written | resting | running | shut_in | full_grown

// The tool that's in use, where it is and which way it points.
pub data Prop { grip: Grip, at: Point, degrees: F64 }

pub data Scene {
  sheet: Sheet,
  stage: Stage = :blank,
  is_asleep: Bool = false,
  dry_paths: List<Text> = [],
  tail: Point? = none,
  pieces: List<Piece> = [],
  wet_path: Text = "",  // The parts that are growing because they've been stroked.
  prop: Prop? = none,
  rulers: List<Ruler> = [],
  pins: List<Point> = [],
  links: Int = 0,
}

pub fn Scene.of(doodle: Doodle) -> Scene {
  var scene = Scene {
    sheet: doodle.sketch.sheet,
    stage: stage_of(doodle),
    is_asleep: doodle.is_asleep(),
    dry_paths: calligraphy.dry_paths(doodle.sketch, is_alive: doodle.flourish is not none),
    tail: doodle.tail().map(tail => tail.rounded()),
    rulers: doodle.squash?.rulers() else [],
  }

  if doodle.flourish is some(flourish) {
    scene.pieces = calligraphy.pieces(flourish.line.points, scene.sheet)
    scene.wet_path = wet_path(flourish)
    scene.pins = flourish.beads.filter(bead => bead.pin != :absent).map(bead => bead.at.rounded())
    scene.links = flourish.line.points.size - 1
  }

  if doodle.hand is some(hand) {
    scene.prop = Prop { grip: hand.grip, at: hand.at.rounded(), degrees: hand.heading.degrees() }
  }

  scene
}

fn wet_path(flourish: Flourish) -> Text {
  var path = "", was_wet = false
  for at, point in flourish.line.points {
    is_wet = flourish.beads[at].vigor > 0.3
    if is_wet {
      path.add("{if was_wet { "L" } else { "M" }}{point.x} {point.y}")
    }

    was_wet = is_wet
  }

  path
}

fn stage_of(doodle: Doodle) -> Stage {
  flourish = doodle.flourish
    else return if doodle.sketch.living_stroke() is none { :blank } else { :written }
  if flourish.line.is_full_grown() { return :full_grown }
  if doodle.growth.is_shut_in() { return :shut_in }
  if doodle.growth.is_running { :running } else { :resting }
}

pub fn Scene.is_running(self) -> Bool { @stage is :running | :shut_in }
pub fn Scene.is_alive(self) -> Bool { @stage is not :blank | :written }
