import ./calligraphy { Piece }

test "only the pieces that leave the sheet are gilded, and they go under the paper" {
  pieces: List<Piece> = [
    Piece { number: 0, path: "M1 1", along: 0.0, leaves_sheet: false },
    Piece { number: 1, path: "M2 2", along: 1.0, leaves_sheet: true },
  ]

  drawing = Drawing.of(Scene { ..Scene.blank(sheet.portrait), pieces }, :peacock)
  expect drawing.gilding == [Stroke { path: "M2 2", color: "rgb(251,231,176)" }]
  expect drawing.ribbon.map(stroke => stroke.color) == ["rgb(22,26,56)", "rgb(196,46,92)"]
  under_paper = drawing.svg().cut_text(paper_color).0
  expect under_paper.contains("M2 2") and not under_paper.contains("M1 1")
}

test "the halo's color is one that SVG 1.1 has, and its opacity is given apart" {
  scene = Scene { ..Scene.blank(sheet.landscape), links: 800, halo_path: "M1 1L2 2" }
  svg = Drawing.of(scene, :peacock).svg()
  expect not svg.contains("rgba(") and svg.contains(`stroke="#f1d389" stroke-opacity="0.5"`)
}

// Each value that an attribute has in some markup.
pub fn values_of(attribute: Str, markup: Str) -> List<Text> {
  markup.split_text(" {attribute}=\"").list()[1..].map(rest => Text(rest.cut('"').0))
}

fn is_svg_paint(paint: Str) -> Bool {
  if paint.strip_prefix("#") is some(hex) {
    return hex.size == 6 and hex.parse_digits(16) is not none
  }

  if paint.strip_prefix("rgb(")?.strip_suffix(")") is some(levels) {
    numbers = levels.split(',').list().map(level => level.parse_digits(10))
    return numbers.size == 3 and numbers.all(number => number is some(0..=255))
  }

  paint == "none"
}

type Links = Int where 0 <= it <= 4000

test "every color in a drawing is one that SVG 1.1 has" (ink: Ink, links: Links, along: u8) {
  pieces = [Piece { number: 0, path: "M1 1", along: F64(along) / 255.0, leaves_sheet: true }]
  scene = Scene { ..Scene.blank(sheet.landscape), links, pieces, dry_paths: ["M2 2"] }
  svg = Drawing.of(scene, ink).svg()
  paints = values_of("fill", svg) + values_of("stroke", svg)
  expect paints.size == 8 and not svg.contains("style")
  for paint in paints { expect is_svg_paint(paint) }
}
