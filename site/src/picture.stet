// The desk, the sheet and the ink on them.
import ./calligraphy { nib_transform, nib_width }
import ./desk
import ./geometry { Bounds }
import ./sheet { margin_width }

pub view Picture() {
  <svg
    class="picture"
    viewBox={desk.camera.view_box()}
    role="img"
    aria-label="The sheet"
    on.pointerdown={desk.press(event)}
    on.pointermove={desk.drag(event)}
    on.pointerup={desk.lift(event)}
    on.pointercancel={desk.lift(event)}
  >
    <Paper/>
    <Area class="margin" bounds={desk.sketch.sheet.inset(margin_width)}/>
    <Writing/>
  </svg>
}

view Area(bounds: Bounds, ...rect) {
  <rect
    x={bounds.left}
    y={bounds.top}
    width={bounds.right - bounds.left}
    height={bounds.bottom - bounds.top}
    ...
  />
}

// The shadow is a stack of faint outlines, since a blur would be painted again at every frame.
view Paper() {
  live edges = desk.sketch.sheet.inset(0)

  <g transform="translate(20 50)">
    for spread in 1..=5 {
      <Area class="shadow" bounds={@edges} stroke-width={spread * spread * 14}/>
    }
  </g>
  <Area class="paper" bounds={@edges}/>
}

view Writing() {
  live color = desk.ink.color(0.0)

  <g
    class="ink writing"
    transform={nib_transform}
    stroke-width={nib_width}
    stroke="rgb({@color.red} {@color.green} {@color.blue})"
  >
    for number, stroke in desk.sketch.strokes key number {
      <path d={calligraphy.stroke_path(stroke)}/>
    }
  </g>
}
