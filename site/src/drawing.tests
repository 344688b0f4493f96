import ./calligraphy { Piece }

test "only the pieces that leave the sheet are gilded, and they go under the paper" {
  pieces: List<Piece> = [
    Piece { number: 0, path: "M1 1", along: 0.0, leaves_sheet: false },
    Piece { number: 1, path: "M2 2", along: 1.0, leaves_sheet: true },
  ]

  drawing = Drawing.of(Scene { ..Scene.blank(sheet.portrait), pieces }, :peacock)
  expect drawing.gilding == [Stroke { path: "M2 2", color: "rgb(251,231,176)" }]
  expect drawing.ribbon.map(stroke => stroke.color) == ["rgb(22,26,56)", "rgb(196,46,92)"]
  under_paper = drawing.svg().cut_text(paper_color).0
  expect under_paper.contains("M2 2") and not under_paper.contains("M1 1")
}

test "the halo's color is one that SVG 1.1 has, and its opacity is given apart" {
  scene = Scene { ..Scene.blank(sheet.landscape), links: 800, halo_path: "M1 1L2 2" }
  svg = Drawing.of(scene, :peacock).svg()
  expect not svg.contains("rgba(") and svg.contains(`stroke="#f1d389" stroke-opacity="0.5"`)
}
