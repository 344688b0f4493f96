// The desk, the sheet and the ink on them.
import ./calligraphy { Piece, nib_transform, nib_width }
import ./desk
import ./flick_me
import ./geometry { Bounds, Point }
import ./inks { Color }
import ./keys
import ./label { Label, pill_radius, pill_reach }
import ./pointer
import ./props
import ./scene { Panel }
import ./vector { Vector }

// However small the picture is, a thing can be taken hold of from this many pixels away.
const finger_pixels = 26.0
const ring_radius = 190.0

fn frame_of(event: PointerEvent) -> Vector { Vector { x: event.width, y: event.height } }

fn spot_of(event: PointerEvent) -> Vector {
  desk.camera.spot_under(Vector { x: event.x, y: event.y }, frame_of(event))
}

fn press(event: PointerEvent) {
  if event.button != 0 { return }
  reach = finger_pixels * desk.camera.units_per_pixel(frame_of(event))
  pointer.press(event.id, spot_of(event), max(reach, ring_radius))
}

pub view Picture() {
  <svg
    class="picture tool-{desk.tool_in_hand.name}"
    viewBox={desk.camera.view_box()}
    role="application"
    aria-label="The sheet. The arrow keys move a cursor, and Space presses it down."
    tabindex="0"
    on.pointerdown={press(event)}
    on.pointermove={pointer.drag(event.id, spot_of(event))}
    on.pointerup={pointer.lift(event.id)}
    on.pointercancel={pointer.cancel(event.id)}
    on.keydown={keys.steer_cursor(event)}
    on.keyup={keys.release_key(event)}
    on.blur={keys.hide_cursor()}
  >
    <clipPath id="sheet"><Area bounds={desk.scene.sheet.inset(0)}/></clipPath>
    <Shadow/>
    <Gilding pieces={desk.scene.pieces}/>
    <Area class="paper" bounds={desk.scene.sheet.inset(0)}/>
    <Margin panels={desk.scene.panels}/>
    <path class="halo" d={desk.scene.halo_path} stroke-opacity={desk.scene.halo_opacity()}/>
    <path class="wet" d={desk.scene.wet_path}/>
    <Writing/>
    <g clip-path="url(#sheet)"><Ribbon pieces={desk.scene.pieces}/></g>
    for number, tear in desk.scene.tears key number {
      <props.Shreds tear={tear} is_settled={number < desk.settled_tears}/>
    }
    if desk.ringed_tail is some(tail) { <Tail at={tail}/> }
    for number, at in desk.scene.pins key number { <props.Pin at={at}/> }
    for number, ruler in desk.scene.rulers key number { <props.Ruler ruler={ruler}/> }
    if desk.scene.prop is some(prop) { <props.Held prop={prop}/> }
    if keys.cursor is some(at) { <props.Cursor at={at.rounded()}/> }
  </svg>
}

view Area(bounds: Bounds, ...rect) {
  <rect
    x={bounds.left}
    y={bounds.top}
    width={bounds.right - bounds.left}
    height={bounds.bottom - bounds.top}
    ...
  />
}

// The shadow is a stack of faint outlines, since a blur would be painted again at every frame.
view Shadow() {
  live edges = desk.scene.sheet.inset(0)

  <g transform="translate(20 50)">
    for spread in 1..=5 {
      <Area class="shadow" bounds={@edges} stroke-width={spread * spread * 14}/>
    }
  </g>
}

view Margin(panels: [Panel]) {
  <g class="margin">
    for number, panel in panels key number {
      <path d={panel.path} stroke-width={14.0 + panel.strain * 16.0}/>
    }
  </g>
}

// The strokes that aren't alive.
view Writing() {
  <g class="ink writing" transform={nib_transform} stroke-width={nib_width}>
    for number, path in desk.scene.dry_paths key number {
      <Stroke path={path} color={desk.ink.color(0.0)}/>
    }
  </g>
}

view Ribbon(pieces: [Piece]) {
  <g class="ink ribbon" transform={nib_transform} stroke-width={nib_width}>
    for piece in pieces {
      <Stroke path={piece.path} color={desk.ink.color(piece.along)}/>
    }
  </g>
}

// This goes under the paper, so it shows only where the line is on the desk.
view Gilding(pieces: [Piece]) {
  <g class="ink gilding" transform={nib_transform} stroke-width={nib_width}>
    for piece in pieces {
      if piece.leaves_sheet {
        <Stroke path={piece.path} color={inks.gold(piece.along)}/>
      }
    }
  </g>
}

view Stroke(path: Str, color: Color) {
  <path d={path} stroke="rgb({color.red} {color.green} {color.blue})"/>
}

view Tail(at: Point) {
  <g class="tail" class.beckons={not desk.scene.is_running()} transform="translate({at.x} {at.y})">
    if not desk.scene.is_wound_back() { <circle class="ripple" r={ring_radius}/> }
    <circle r={ring_radius}/>
    if flick_me.label is some(label) { <FlickMe label={label}/> }
  </g>
}

view FlickMe(label: Label) {
  <g class="label">
    <path d="M{label.string_start.x} {label.string_start.y}L{label.string_end.x} {label.string_end.y}"/>
    <rect
      x={label.pill.x - pill_reach - pill_radius}
      y={label.pill.y - pill_radius}
      width={2.0 * (pill_reach + pill_radius)}
      height={2.0 * pill_radius}
      rx={pill_radius}
    />
    <text x={label.pill.x} y={label.pill.y + 75.0}>"flick me"</text>
  </g>
}
