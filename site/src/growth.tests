import ./samples { alive, count_crossings, scrap, spot }
import ./vector { Vector }

fn flicked(seed: Int = 1) -> Growth {
  var growth = Growth(seed)
  growth.flick(1.0)
  growth
}

fn step(edit growth: Growth, edit flourish: Flourish) {
  growth.feed(edit flourish)
  flourish.tick(strain: growth.strain())
}

test "nothing grows until it's flicked, or after it's calmed" {
  var flourish = alive([[spot(-800, 0), spot(0, 0)]]), growth = Growth(1)
  for _ in 0..100 { step(edit growth, edit flourish) }
  expect flourish.beads.size == 11

  growth.flick(0.5)
  for _ in 0..200 { step(edit growth, edit flourish) }
  size = flourish.beads.size
  expect size > 30

  growth.calm()
  for _ in 0..100 { step(edit growth, edit flourish) }
  expect flourish.beads.size == size
}

test "a looped letter fills its sheet, bursts out and stops, with just the crossings it began with" {
  set_time_limit(120s)
  loop_over_bar = [
    spot(-900, 410), spot(-200, -300), spot(-500, -600), spot(-800, -300), spot(0, 400),
  ]
  var flourish = alive([[spot(-1000, 270), spot(-550, 270)], loop_over_bar], on: scrap, limit: 500)
  var growth = flicked(), size_at_burst = 0
  for tick in 0..2400 {
    if tick % 40 == 0 { expect count_crossings(flourish) == 2 }
    if flourish.tears.is_empty() {
      expect flourish.line.points.all(point => point.x.abs() < 1200 and point.y.abs() < 800)
      size_at_burst = flourish.beads.size
    }

    step(edit growth, edit flourish)
  }

  // Strands that are 215 apart would fill the margin with 223 links.
  expect 190 < size_at_burst < 330
  expect flourish.line.points.count(point => not scrap.has(Vector.of(point))) > 100
  expect flourish.beads.size == 500 and not growth.is_running
}

test "a line that's boxed in by dry ink stays there, and is known to be shut in" {
  set_time_limit(120s)
  box = [spot(-500, -300), spot(400, -300), spot(400, 400), spot(-400, 400), spot(-400, -500)]
  var flourish = alive([box, [spot(-200, 0), spot(200, 0)]]), growth = flicked()
  for _ in 0..2000 { step(edit growth, edit flourish) }
  expect growth.is_shut_in() and flourish.tears.is_empty()
  expect flourish.line.points.all(point => point.x.abs() < 410 and -310 < point.y < 410)
}

test "a line that's walled into one corner still bursts, and in that corner" {
  set_time_limit(120s)
  wall = [spot(2400, 2900), spot(2400, 1200), spot(4000, 1200)]
  var flourish = alive([wall, [spot(2700, 1800), spot(3200, 1800)]]), growth = flicked()
  for _ in 0..2500 {
    if flourish.tears.is_empty() { step(edit growth, edit flourish) }
  }

  torn = flourish.tears[0].middle()
  expect torn.x >= 2200 and torn.y >= 1000
}

test "an O whose tail ends inside it swells, and still bursts the margin" {
  set_time_limit(120s)
  circling = List.filled_by(100, i => {
    turn = F64(i) * 0.1
    spot(turn.cos() * 1200.0 + turn * 30.0, turn.sin() * (1200.0 - turn * 40.0))
  })

  var flourish = alive([circling]), growth = flicked()
  expect count_crossings(flourish) == 1
  for _ in 0..60 * ticks_per_second {
    if flourish.tears.is_empty() { step(edit growth, edit flourish) }
  }

  expect flourish.tears.size == 1 and count_crossings(flourish) == 1
}

test "a straight stroke that doubles back at its end buckles, and isn't shut in" {
  var flourish = alive([[spot(0, -1200), spot(0, 1200), spot(0, 0)]]), growth = flicked()
  for _ in 0..15 * ticks_per_second { step(edit growth, edit flourish) }
  expect flourish.beads.size > 150 and not growth.is_shut_in()
}

test "a straight stroke whose tail is tied down buckles, and isn't shut in" {
  // A row of dots doesn't push it to either side, and ties its last few links.
  dots = List.filled_by(10, i => [spot(0, 1160.0 - F64(i) * 80.0)].list())
  var flourish = alive([[spot(0, -1200), spot(0, 1200)].list()].list() + dots), growth = flicked()
  expect flourish.beads[flourish.beads.size - 1].is_fixed
  for _ in 0..15 * ticks_per_second { step(edit growth, edit flourish) }
  expect flourish.beads.size > 100 and not growth.is_shut_in()
}

type Way = Int where 0 <= it < 16
type Ending = loose | retraced | scribbled | dotted

test "a flicked stroke on an open sheet soon runs away, whichever way it goes and however it ends" (
  way: Way,
  ending: Ending,
) {
  set_time_limit(5m)
  turn = (F64(way) * 22.5).to_radians()
  end = spot(turn.cos(), turn.sin()) * 2000.0
  strokes: List<List<Vector>> = match ending {
    :loose => [[-end, end]]
    :retraced => [[-end, end, -end * 0.2]]
    :scribbled => [[-end, end].list() + List.filled_by(20, i => end * (0.7 + 0.3 * F64(i % 2)))]
    :dotted => [[-end, end], [end]]
  }

  var flourish = alive(strokes), growth = flicked()
  written_size = flourish.beads.size
  for _ in 0..4 * ticks_per_second { step(edit growth, edit flourish) }
  expect flourish.beads.size > written_size
  for _ in 0..6 * ticks_per_second { step(edit growth, edit flourish) }
  expect flourish.beads.size > written_size + 60 and not growth.is_shut_in()
}
