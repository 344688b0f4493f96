// The part of the page that runs as Wasm, where a tick is several times as fast as in JavaScript.
// The session stays in here. The page sends it commands, and gets back a scene to draw.
import ./alphabet { Letter }
import ./doodle { Doodle }
import ./scene { Scene }
import ./session { Command, Session }
import ./sheet { Sheet }

pub unique type Studio { session: Session }

export fn Studio.new(sheet: Sheet, seed: Int) -> Studio {
  Studio { session: Session(opening_doodle(sheet), seed) }
}

// The page opens on a letter that has already been flicked, with a seed that was picked by eye.
fn opening_doodle(sheet: Sheet) -> Doodle {
  var doodle = Doodle(Letter.r.written_on(sheet), 14)
  doodle.flick(0.8)
  for _ in 0..480 { doodle.tick() }
  doodle.calm()
  for _ in 0..150 { doodle.tick() }
  doodle
}

// Obeys the commands, lets some time pass, and returns what there is to see.
export fn Studio.play(edit self, commands: [Command], ticks: Int) -> Scene {
  for command in commands { @session.obey(command) }

  // What Redo or winding comes back to is shown just as it was, before it has had time to settle.
  if commands.last() is not some(:redo | :wind(_)) {
    for _ in 0..ticks { @session.tick() }
  }

  @session.scene()
}
