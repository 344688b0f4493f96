// The part of the page that runs as Wasm, where a tick is several times as fast as in JavaScript.
// The doodle stays in here. The page sends it commands, and gets back a scene to draw.
import ./doodle { Doodle }
import ./hand { Tool }
import ./scene { Scene }
import ./sheet { Sheet }
import ./sketch { Sketch }
import ./vector { Vector }

pub type Command =
  | wake
  | press(tool: Tool, at: Vector, reach: F64)
  | drag(to: Vector)
  | lift
  | let_go
  | flick
  | calm

pub unique type Studio { doodle: Doodle }

export fn Studio.new(sheet: Sheet, seed: Int) -> Studio {
  Studio { doodle: Doodle(Sketch(sheet), seed) }
}

// Obeys the commands, lets some time pass, and returns what there is to see.
export fn Studio.play(edit self, commands: [Command], ticks: Int) -> Scene {
  for command in commands { @obey(command) }
  for _ in 0..ticks { @doodle.tick() }
  Scene.of(@doodle)
}

fn Studio.obey(edit self, command: Command) {
  match command {
    :wake => @doodle.wake()
    :press(tool, at, reach) => @doodle.press(tool, at, reach)
    :drag(to) => @doodle.drag(to)
    :lift => @doodle.lift()
    :let_go => @doodle.let_go()
    :flick => @doodle.flick(0.8)
    :calm => @doodle.calm()
  }
}
