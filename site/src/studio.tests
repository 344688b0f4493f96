import ./calligraphy { spots_on }
import ./growth { count_crossings }
import ./sheet

type Spot = Int where -4 <= it <= 4

type Move =
  | gesture(tool: Tool, from: (Spot, Spot), to: (Spot, Spot), is_finished: Bool)
  | wake
  | flick
  | undo
  | wait

fn place(spot: (Spot, Spot)) -> Vector { Vector { x: F64(spot.0), y: F64(spot.1) } * 330.0 }

fn commands_for(move: Move) -> List<Command> {
  match move {
    :gesture(tool, from, to, true) => [:press(tool, place(from), 250.0), :drag(place(to)), :lift]
    :gesture(tool, from, to, false) => [:press(tool, place(from), 250.0), :drag(place(to))]
    :wake => [:wake]
    :flick => [:flick]
    :undo => [:undo]
    :wait => []
  }
}

test "whatever anyone does, the line that's shown is whole and gains no crossing" (
  moves: [Move; 12],
) {
  scrap = Sketch(Sheet { half_width: 1600, half_height: 1200 })
  var studio = Studio { doodle: Doodle(scrap, 1), history: undo.History<Doodle>.new(), seed: 1 }
  var crossings: Int? = none
  _ = studio.play(commands_for(:gesture(:stroke, (-2, -1), (2, 1), true)), 1)
  for move in moves {
    scene = studio.play(commands_for(move), 12)
    flourish = studio.doodle.flourish else {
      crossings = none
      continue
    }

    expect count_crossings(flourish) == (crossings else count_crossings(flourish))
    crossings = count_crossings(flourish)
    shown = scene.pieces.flat_map(piece => spots_on(piece.path))
    expect every i in 1..shown.size { shown[i].distance(shown[i - 1]) < 245.0 }
    expect scene.links == flourish.beads.size - 1
  }
}
