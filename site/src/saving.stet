// Gives the person a drawing of this moment.
import browser
import widgets/toasts
import ./calligraphy { nib_matrix, nib_width }
import ./desk
import ./drawing { Drawing, Stroke, desk_color, paper_color }

pub action save() {
  restart if running

  drawing = Drawing.of(desk.scene, desk.ink)
  Files.download(File([drawing.svg()], "flourish.svg", type: "image/svg+xml"))
  desk.note_saved()
  if not await toasts.show_with_button("Saved as flourish.svg.", "Get a PNG too") { return }
  picture = await png_of(drawing) catch _ {
    toasts.show("This browser couldn't make a PNG.", kind: :error)
    return
  }

  Files.download(File([picture], "flourish.png", type: "image/png"))
}

fn png_of(drawing: Drawing) -> Blob {
  canvas = OffscreenCanvas(drawing.pixels.x, drawing.pixels.y)
  pen = canvas.get_context("2d") else panic("a new canvas has a 2D context")
  pen.fill_style = desk_color
  pen.fill_rect(0, 0, drawing.pixels.x, drawing.pixels.y)

  scale = F64(drawing.pixels.x) / drawing.camera.size.x
  pen.scale(scale, scale)
  pen.translate(-drawing.camera.corner.x, -drawing.camera.corner.y)
  paint(pen, drawing)
  await canvas.convert_to_blob(type: "image/png")
}

fn paint(pen: OffscreenCanvasRenderingContext2D, drawing: Drawing) {
  pen.line_cap = :round
  pen.line_join = :round
  paint_with_nib(pen, drawing.gilding)

  pen.fill_style = paper_color
  pen.fill(Path2D(drawing.outline()))
  for mark in drawing.ruling {
    pen.stroke_style = mark.color
    pen.global_alpha = mark.opacity
    pen.line_width = mark.width
    pen.stroke(Path2D(mark.path))
  }

  pen.global_alpha = 1.0
  pen.clip(Path2D(drawing.outline()))
  paint_with_nib(pen, drawing.writing + drawing.ribbon)
}

fn paint_with_nib(pen: OffscreenCanvasRenderingContext2D, strokes: [Stroke]) {
  pen.save()
  pen.transform(nib_matrix[0], nib_matrix[1], nib_matrix[2], nib_matrix[3], 0, 0)
  pen.line_width = nib_width
  for stroke in strokes {
    pen.stroke_style = stroke.color
    pen.stroke(Path2D(stroke.path))
  }

  pen.restore()
}
