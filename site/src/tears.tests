// The margin can tear again and again, and each tear has to fall in the right place.
import ./alphabet { Letter }
import ./doodle { Doodle }
import ./geometry { Link, Point }
import ./sheet
import ./vector { Vector }

// How far the ink has pushed into the space that a panel keeps clear, which is about 3 mm wide.
// It knows nothing of the springs, or of the panels' numbers.
fn pressure_on(panel: Link, points: [Point]) -> F64 {
  (from, span) = (Vector.of(panel.from), Vector.of(panel.to) - Vector.of(panel.from))
  var pressure = 0.0
  for point in points {
    offset = Vector.of(point) - from
    if not 0.0 <= offset.dot(span) < span.dot(span) { continue }
    depth = max(130.0 - offset.cross(span.unit()).abs(), 0.0)
    pressure += depth * depth.sqrt()
  }

  pressure
}

test "each tear of a running letter falls where the ink has lately pressed hardest" {
  set_time_limit(10m)
  var doodle = Doodle(Letter.r.written_on(sheet.landscape), 1)
  var pressures = Map<Link, F64>(), tear_count = 0
  doodle.flick(0.8)
  while tear_count < 3 {
    expect doodle.growth.is_running
    panels = copy doodle.flourish?.line.margin.panels else panic("nothing is alive")
    doodle.tick()
    flourish = doodle.flourish else panic("nothing is alive")
    outlying = flourish.line.points.filter(point => not sheet.landscape.inset(530).has(point))
    pressures = Map.of(
      panels,
      panel => (panel, (pressures.get(panel) else 0.0) * 0.96 + pressure_on(panel, outlying)),
    )

    torn = flourish.tears.get(tear_count) else continue
    tear_count += 1

    // This measure is only near to the springs', so it may differ over a close second. An average
    // panel has a third of the greatest pressure, or less.
    expect (pressures.get(torn) else 0.0) > 0.8 * (pressures.values().max() else 0.0)
  }
}
