// Italic capitals, for anyone who'd rather borrow an initial than write one.
import ./pen
import ./sheet { Sheet }
import ./sketch { Sketch }
import ./vector { Vector }

// A letter is 100 high. The pen curves through each "x y" in turn, turns a corner at a "|", and is
// lifted at a ";". Each letter's last stroke ends in the open, where its tail has room to grow.
pub table Letter | strokes: Str {
  a              | "-2 92,8 100,22 84,45 0|45 0,58 70,68 100; 6 68,38 60,70 60,94 48"
  b              | "24 14,22 86; 0 20,20 2,48 2,60 20,50 40,36 46|36 46,60 52,70 76,52 99,22 101,-2 90"
  c              | "60 28,66 10,48 0,20 14,6 55,18 93,46 99,78 80"
  d              | "24 14,22 86; -2 20,22 2,54 6,74 42,62 86,30 101,-2 94"
  e              | "58 20,46 0,22 6,20 32,42 46|42 46,14 56,8 84,34 100,76 84"
  f              | "-2 18,14 2,46 5,78 0; 36 14,36 80,24 100,4 92; 14 56,46 50,78 48"
  g              | "58 24,62 6,44 0,18 14,6 48,20 74,46 68,62 46|62 46,63 90,46 116,20 116,2 102"
  h              | "-4 12,12 0,18 20,16 80,4 100; 2 56,40 50,76 50; 66 0,59 40,58 86,68 100,90 90"
  i              | "12 8,34 2,62 0; 38 12,36 80,26 100,0 94"
  j              | "10 10,38 2,72 0; 46 12,46 90,32 116,10 112,-2 96"
  k              | "-2 12,14 0,20 20,18 80,6 100; 72 0,52 26,28 48|28 48,44 60,60 94,86 96"
  l              | "0 38,32 44,58 24,56 2,38 6,30 50,22 86,6 101,-6 90,12 82,46 98,82 92"
  m              | "-8 92,4 100,14 80,22 0|22 0,46 84|46 84,76 0|76 0,78 80,86 100,106 92"
  n              | "-6 92,6 100,14 80,16 0|16 0,62 100|62 100,66 24,76 2,96 2"
  o              | "30 4,12 22,4 58,18 96,46 96,68 60,66 16,52 4,42 22,58 40,94 30"
  p              | "24 14,24 84,14 100,-2 94; -2 22,20 2,52 2,68 24,54 50,26 57,-2 48"
  q              | "42 0,14 16,4 56,18 94,44 96,68 60,64 14,44 0; 26 74,42 80,62 104,94 104"
  r              | "24 14,22 84,12 100,-4 94; -4 26,16 3,48 2,64 22,54 43,34 50|34 50,49 62,62 94,92 94"
  s              | "62 22,56 2,30 2,18 24,40 48,62 72,50 98,20 100,-2 82"
  t              | "42 14,40 80,30 100,8 94; -2 24,10 4,44 3,74 6,96 -2"
  u              | "-6 12,10 0,14 24,10 76,26 100,48 88,60 66; 68 0,68 80,76 100,96 92"
  v              | "-6 12,10 0,22 24,36 100|36 100,56 36,70 6,92 0"
  w              | "-10 12,6 0,14 24,22 100|22 100,48 16|48 16,66 100|66 100,84 30,94 4,112 0"
  x              | "72 0,50 24,24 74,0 100; -2 10,14 0,28 24,48 80,62 100,86 92"
  y              | "-6 12,10 0,14 24,16 50,36 62,56 46; 66 0,64 80,48 114,22 116,2 102"
  z              | "2 20,14 2,42 4,68 0|68 0,4 98|4 98,36 94,62 100,88 90"
}

const scale = 26.0
const slant = 0.2

// The letter stands to one side, so that its tail points at the rest of the sheet.
pub fn Letter.written_on(self, sheet: Sheet) -> Sketch {
  side = if self is :b | :d | :g | :i | :j | :p | :s | :y { 1.0 } else { -1.0 }
  center = Vector { x: F64(sheet.half_width - 2730) * side, y: F64(2550 - sheet.half_height) }
  var sketch = Sketch(sheet)
  for stroke in @strokes.split(';') {
    path = stroke.split('|').list().flat_map(part => curve_through(spots_in(part, center)))
    if not pen.write_stroke(path, edit sketch) { panic("the letter is off the sheet") }
  }

  sketch
}

fn spots_in(text: Str, center: Vector) -> List<Vector> {
  text.split(',').list().map(pair => {
    [x, y] = pair.words().list().filter_map(word => word.to_float())
      else panic("{pair} isn't an x and a y")
    center + Vector { x: x - 40.0 - (y - 50.0) * slant, y: y - 50.0 } * scale
  })
}

// A Catmull-Rom spline.
fn curve_through(spots: [Vector]) -> List<Vector> {
  var curve = List<Vector>()
  for i in 0..spots.size - 1 {
    (from, to) = (spots[i], spots[i + 1])
    leaving = from + (to - spots[max(i - 1, 0)]) / 6.0
    arriving = to - (spots[min(i + 2, spots.size - 1)] - from) / 6.0
    for step in 0..=30 {
      t = F64(step) / 30.0
      middle = leaving.toward(arriving, t)
      curve.push(
        from
          .toward(leaving, t)
          .toward(middle, t)
          .toward(middle.toward(arriving.toward(to, t), t), t)
      )
    }
  }

  curve
}
