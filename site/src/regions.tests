import ./samples { spot, written }

const up = Vector { y: -1.0 }

fn regions_of(strokes: [List<Vector>]) -> Regions {
  Regions(sheet.landscape, written(strokes).strokes)
}

const box: List<Vector> = [
  spot(-800, -800), spot(800, -800), spot(800, 800), spot(-800, 800), spot(-800, -900),
]

test "beside a stroke there's the margin, other ink or a region" {
  regions = regions_of([box])
  expect regions.neighbor(spot(0, 2400), -up) == :margin
  expect regions.neighbor(spot(0, 1000), up) == :ink
  expect regions.neighbor(spot(0, 800), up) is :region(inside)
    and regions.neighbor(spot(0, 800), -up) is :region(outside)
    and inside.area < outside.area
    and inside.is_trap
    and not outside.is_trap
}

test "a stroke has a way out from along a box, and none from inside it" {
  regions = regions_of([box])
  expect regions.has_way_out([spot(0, 800), spot(80, 800)])
  expect not regions.has_way_out([spot(0, 0), spot(80, 0)])
}
