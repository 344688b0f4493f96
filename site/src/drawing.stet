// A scene as it's saved, which has the desk, the sheet and the ink, but none of the tools.
import markup
import ./calligraphy { nib_transform, nib_width }
import ./camera { Camera }
import ./geometry { Point }
import ./inks { Color, Ink }
import ./scene { Scene }
import ./sheet { Sheet }

pub const desk_color = "#173537"
pub const paper_color = "#f8f0de"

const longest_side_in_pixels = 2400.0

pub data Stroke { path: Text, color: Text }

// A mark that's made with a round pen, over the paper and under the ink. SVG 1.1 has no colors
// with an opacity of their own.
pub data Mark { path: Text, color: Text, opacity: F64 = 1.0, width: Int }

pub data Drawing {
  camera: Camera,
  pixels: Point,
  sheet: Sheet,
  ruling: List<Mark>,
  gilding: List<Stroke>,
  writing: List<Stroke>,
  ribbon: List<Stroke>,
}

pub fn Drawing.of(scene: Scene, ink: Ink) -> Drawing {
  camera = Camera.showing(scene.bounds)
  spilled = scene.pieces.filter(piece => piece.leaves_sheet)
  Drawing {
    camera,
    pixels: (camera.size * (longest_side_in_pixels / max(camera.size.x, camera.size.y))).rounded(),
    sheet: scene.sheet,
    ruling: [
      Mark { path: scene.panels.map(panel => panel.path).join(""), color: "#cf6a5a", width: 14 },
      Mark { path: scene.halo_path, color: "#f1d389", opacity: scene.halo_opacity(), width: 270 },
    ],
    gilding: spilled.map(piece => stroke(piece.path, inks.gold(piece.along))),
    writing: scene.dry_paths.map(path => stroke(path, ink.color(0.0))),
    ribbon: scene.pieces.map(piece => stroke(piece.path, ink.color(piece.along))),
  }
}

fn stroke(path: Str, color: Color) -> Stroke {
  Stroke { path, color: "rgb({color.red},{color.green},{color.blue})" }
}

pub fn Drawing.outline(self) -> Text {
  paper = @sheet.inset(0)
  "M{paper.left} {paper.top}H{paper.right}V{paper.bottom}H{paper.left}Z"
}

pub fn Drawing.svg(self) -> Text {
  (corner, size) = (@camera.corner, @camera.size)
  svg: Html = """
    <svg xmlns="http://www.w3.org/2000/svg" viewBox="{@camera.view_box()}"
      width="{@pixels.x}" height="{@pixels.y}" fill="none" stroke-linecap="round" stroke-linejoin="round">
    <clipPath id="sheet"><path d="{@outline()}"/></clipPath>
    <rect x="{corner.x}" y="{corner.y}" width="{size.x}" height="{size.y}" fill="{desk_color}"/>
    {layer("gilding", @gilding)}
    <path d="{@outline()}" fill="{paper_color}"/>
    <g id="ruling">{@ruling.map(mark => mark.html())}</g>
    <g clip-path="url(#sheet)">{layer("writing", @writing)}{layer("ribbon", @ribbon)}</g>
    </svg>
    """

  svg.xml()
}

fn Mark.html(self) -> Html {
  "<path d=\"{@path}\" stroke=\"{@color}\" stroke-opacity=\"{@opacity}\" stroke-width=\"{@width}\"/>"
}

fn layer(name: Str, strokes: [Stroke]) -> Html {
  var paths = List<Html>()
  for stroke in strokes {
    paths.push("<path d=\"{stroke.path}\" stroke=\"{stroke.color}\"/>")
  }

  "<g id=\"{name}\" transform=\"{nib_transform}\" stroke-width=\"{nib_width}\">{paths}</g>"
}
