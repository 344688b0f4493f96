// All that the page shows of a doodle at one moment, as plain data.
import ./calligraphy { Piece }
import ./doodle { Doodle }
import ./geometry { Point }
import ./sheet { Sheet }

pub type Stage = blank | written | resting | running | shut_in | full_grown

pub data Scene {
  sheet: Sheet,
  stage: Stage = :blank,
  is_asleep: Bool = false,
  dry_paths: List<Text> = [],
  tail: Point? = none,
  pieces: List<Piece> = [],
  links: Int = 0,
}

pub fn Scene.of(doodle: Doodle) -> Scene {
  var scene = Scene {
    sheet: doodle.sketch.sheet,
    stage: stage_of(doodle),
    is_asleep: doodle.is_asleep(),
    dry_paths: calligraphy.dry_paths(doodle.sketch, is_alive: doodle.flourish is not none),
    tail: doodle.tail().map(tail => tail.rounded()),
  }

  if doodle.flourish is some(flourish) {
    scene.pieces = calligraphy.pieces(flourish.line.points, scene.sheet)
    scene.links = flourish.line.points.size - 1
  }

  scene
}

fn stage_of(doodle: Doodle) -> Stage {
  flourish = doodle.flourish
    else return if doodle.sketch.living_stroke() is none { :blank } else { :written }
  if flourish.line.is_full_grown() { return :full_grown }
  if doodle.growth.is_shut_in() { return :shut_in }
  if doodle.growth.is_running { :running } else { :resting }
}

pub fn Scene.is_running(self) -> Bool { @stage is :running | :shut_in }
