// The colors of the line, which shade from its root to its tail.

pub data Color { red: Int, green: Int, blue: Int }

pub table Ink | label: Str | shades: [Int; 5] {
  peacock     | "Peacock"  | [0x161a38, 0x23409a, 0x0b7f8c, 0x6a3a9e, 0xc42e5c]
  ember       | "Ember"    | [0x2a1210, 0x7c1428, 0xc5302a, 0xd9701a, 0x9c2450]
  fern        | "Fern"     | [0x11231d, 0x12594c, 0x2f8a4a, 0x8a8f1e, 0x0f7480]
  soot        | "Soot"     | [0x16151a, 0x1e1d24, 0x2c2a33, 0x3b3842, 0x1e1d24]
}

// Off the paper, where a dark ink wouldn't show, the line is gilded.
const golds = [0xf6dc9a, 0xd9a441, 0xf3cf7c, 0xe09a4e, 0xfbe7b0]

// `along` goes from 0 at the root to 1 at the tail.
pub fn Ink.color(self, along: F64) -> Color { shade(@shades, along) }
pub fn gold(along: F64) -> Color { shade(golds, along) }

fn shade(shades: [Int; 5], along: F64) -> Color {
  at = (along * 4.0).floor().to_int_clamped(0, 3)
  share = along * 4.0 - F64(at)
  Color {
    red: blend(shades[at] >> 16, shades[at + 1] >> 16, share),
    green: blend(shades[at] >> 8, shades[at + 1] >> 8, share),
    blue: blend(shades[at], shades[at + 1], share),
  }
}

fn blend(from: Int, to: Int, share: F64) -> Int {
  (F64(from & 0xff) * (1.0 - share) + F64(to & 0xff) * share).round().to_int_clamped(0, 255)
}

expect Ink.peacock.color(0.0) == Color { red: 0x16, green: 0x1a, blue: 0x38 }
expect Ink.peacock.color(0.375) == Color { red: 23, green: 96, blue: 147 }
expect Ink.peacock.color(1.0) == Color { red: 0xc4, green: 0x2e, blue: 0x5c }
