// What a generated test has a doodler do, and the commands that each move comes to.
import ./hand { Tool }
import ./session { Command }
import ./sheet { Sheet }
import ./vector { Vector }

pub type Notch = Int where -4 <= it <= 4
pub type Spot = (Notch, Notch)
pub type Few = Size where it <= 3

pub type Move =
  | gesture(tool: Tool, from: Spot, to: Spot, is_finished: Bool)
  | write(from: Spot, to: Spot)
  | wake
  | flick
  | undo
  | wait
  | calm
  | redo
  | wind(Few)
  | new_sheet

// These keep to one sheet, and only Undo takes them back in time.
pub type PlainMove = Move where it is :gesture(..) | :wake | :flick | :undo | :wait

pub fn place(spot: Spot) -> Vector { Vector { x: F64(spot.0), y: F64(spot.1) } * 330.0 }

// A new sheet is the size of `paper`.
pub fn commands_for(move: Move, paper: Sheet = sheet.landscape) -> List<Command> {
  match move {
    :gesture(tool, from, to, true) => [:press(tool, place(from), 250.0), :drag(place(to)), :lift]
    :gesture(tool, from, to, false) => [:press(tool, place(from), 250.0), :drag(place(to))]
    :write(from, to) => commands_for(:gesture(:pen, from, to, true))
    :wake => [:wake]
    :flick => [:flick]
    :undo => [:undo]
    :wait => []
    :calm => [:calm]
    :redo => [:redo]
    :wind(moments_back) => [:wind(moments_back)]
    :new_sheet => [:new_sheet(paper)]
  }
}
