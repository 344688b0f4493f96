// All that the page shows of a doodle at one moment, as plain data.
import ./calligraphy { Piece }
import ./doodle { Doodle }
import ./flourish { Flourish, outward }
import ./geometry { Bounds, Link, Point, links_of }
import ./hand { Grip, Hand }
import ./margin { Margin }
import ./sheet { Sheet, margin_width }
import ./springs { Bead }
import ./squash { Ruler }
import ./vector { Vector }

pub type Stage = blank | written | resting | running | spilling | shut_in | full_grown

// The tool that's in use, where it is and which way it points.
pub data Prop { grip: Grip, at: Point, degrees: F64 }

pub fn Prop.of(hand: Hand) -> Prop {
  Prop { grip: hand.grip, at: hand.at.rounded(), degrees: hand.heading.degrees() }
}

// A panel of the margin. `strain` is 1 at the load that the margin can bear on average.
pub data Panel { path: Text, strain: F64 }

pub data Tear { at: Point, degrees: F64 }

pub data Scene {
  sheet: Sheet,
  bounds: Bounds,  // The sheet, and all that has spilled off it.
  panels: List<Panel>,
  stage: Stage = :blank,
  is_asleep: Bool = false,
  is_pen_empty: Bool = false,
  can_undo: Bool = false,
  can_redo: Bool = false,
  revision: Int? = none,  // This changes whenever work is done, and is none on an untouched sheet.
  has_burst: Bool = false,  // This is about the present doodle, even when it's wound back.
  moments: Size = 0,
  moments_back: Size = 0,  // How far it's wound back.
  dry_paths: List<Text> = [],
  pieces: List<Piece> = [],
  links: Int = 0,
  tail: Point? = none,
  halo_path: Text = "",  // What's left of the initial, which would be lost among the curls.
  wet_path: Text = "",   // The parts that are growing because they've been stroked.
  pins: List<Point> = [],
  tears: List<Tear> = [],
  prop: Prop? = none,
  is_approaching: Bool = false,  // The prop has yet to touch the line.
  rulers: List<Ruler> = [],
}

pub fn Scene.blank(sheet: Sheet) -> Scene {
  panels = Margin.around(sheet.inset(margin_width), 0).panels.map(link => panel_of(link, 0.0))
  Scene { sheet, bounds: sheet.inset(0), panels }
}

pub fn Scene.of(doodle: Doodle) -> Scene {
  var scene = Scene {
    ..Scene.blank(doodle.sketch.sheet),
    stage: stage_of(doodle),
    is_asleep: doodle.is_asleep(),
    is_pen_empty: doodle.is_pen_empty(),
    dry_paths: calligraphy.dry_paths(doodle.sketch, is_alive: doodle.flourish is not none),
    tail: doodle.tail().map(tail => tail.rounded()),
    prop: doodle.hand.map(hand => Prop.of(hand)),
    rulers: doodle.squash?.rulers() else [],
  }

  if doodle.flourish is some(flourish) {
    scene.dry_paths += calligraphy.later_paths(flourish.later_ink())
    scene.show(flourish)
  }

  scene
}

// An earlier moment stands still, and has no tool on it.
pub fn Scene.of_moment(moment: Doodle) -> Scene {
  scene = Scene.of(moment)
  stage = if scene.is_running() { :resting } else { scene.stage }
  Scene { ..scene, stage, is_asleep: true, wet_path: "", prop: none, rulers: [] }
}

fn Scene.show(edit self, flourish: Flourish) {
  claim never panics

  (points, margin) = (flourish.line.points, flourish.line.margin)
  for link in links_of(points) { @bounds = @bounds.joined(link.bounds()) }
  @panels = List.filled_by(
    margin.panels.size,
    at => panel_of(margin.panels[at], F64(flourish.loads[at]) / F64(margin.strength)),
  )
  @pieces = calligraphy.pieces(points, @sheet)
  @links = points.size - 1
  @halo_path = halo_path(flourish)
  @wet_path = path_along(flourish, bead => bead.vigor > 0.3)
  @pins = flourish.beads.filter(bead => bead.pin != :absent).map(bead => bead.at.rounded())
  @tears = flourish.tears.map(torn => Tear { at: torn.middle(), degrees: outward(torn).degrees() })
}

// A panel bows outward under its load. The strain goes in steps, so that most frames leave it
// alone.
fn panel_of(link: Link, exact_strain: F64) -> Panel {
  strain = (min(exact_strain, 2.0) * 8.0).floor() / 8.0
  bow = (Vector.of(link.middle()) + outward(link) * (strain * 70.0)).rounded()
  Panel { path: "M{link.from.x} {link.from.y}Q{bow.x} {bow.y} {link.to.x} {link.to.y}", strain }
}

// A path through each run of the line whose beads are of some kind.
fn path_along(flourish: Flourish, is_included: fn(Bead) -> Bool) -> Text {
  var path = "", command = "M"
  for at, point in flourish.line.points {
    if is_included(flourish.beads[at]) {
      path.add("{command}{point.x} {point.y}")
      command = "L"
    } else {
      command = "M"
    }
  }

  path
}

fn halo_path(flourish: Flourish) -> Text {
  dry = flourish.line.dry_ink.map(link => "M{link.from.x} {link.from.y}L{link.to.x} {link.to.y}")
  dry.join("") + path_along(flourish, bead => bead.home is not none)
}

fn stage_of(doodle: Doodle) -> Stage {
  if doodle.sketch.living_stroke() is none { return :blank }
  flourish = doodle.flourish else return :written
  if flourish.line.is_full_grown() { return :full_grown }
  if doodle.growth.is_shut_in() { return :shut_in }
  if not doodle.growth.is_running { return :resting }
  if flourish.tears.is_empty() { :running } else { :spilling }
}

pub fn Scene.is_running(self) -> Bool { @stage is :running | :spilling | :shut_in }
pub fn Scene.is_alive(self) -> Bool { @stage is not :blank | :written }
pub fn Scene.is_wound_back(self) -> Bool { @moments_back > 0 }
pub fn Scene.can_flick(self) -> Bool { @stage is not :blank | :full_grown }
pub fn Scene.has_ink(self) -> Bool { @is_alive() or not @dry_paths.is_empty() }

// The halo deepens as the curls close in.
pub fn Scene.halo_opacity(self) -> F64 { min(F64(@links / 100) / 16.0, 1.0) }
