// Drawings of the tools. Each is drawn at the origin, moving to the right.
import ./geometry { Point }
import ./hand { finger_reach }
import ./scene { Prop, Tear }
import ./squash

pub view Held(prop: Prop) {
  <g transform="translate({prop.at.x} {prop.at.y}) rotate({prop.degrees.to_fixed(1)})">
    match prop.grip {
      :finger => <circle class="fingertip" r={finger_reach}/>
      :comb => <Comb/>
      else => {}
    }
  </g>
}

view Comb() {
  <g class="comb">
    <rect x="70" y="-600" width="110" height="1200" rx="50"/>
    for tooth in -6..=6 { <path d="M100 {tooth * 96}H-190"/> }
  </g>
}

pub view Pin(at: Point) {
  <g class="pin" transform="translate({at.x} {at.y})">
    <ellipse class="pin-shadow" cx="45" cy="55" rx="115" ry="100"/>
    <circle class="pin-head" r="105"/>
    <circle class="pin-shine" cx="-32" cy="-36" r="30"/>
  </g>
}

pub view Ruler(ruler: squash.Ruler) {
  live half = ruler.length / 2.0

  <g
    class="ruler"
    transform="translate({ruler.at.x} {ruler.at.y}) rotate({ruler.facing.degrees()})"
  >
    <rect x="-480" y={-@half} width="480" height={ruler.length} rx="30"/>
    <path d="M-50 {100.0 - @half}V{@half - 100.0}" stroke-width="100" stroke-dasharray="10 70"/>
    <path d="M-100 {100.0 - @half}V{@half - 100.0}" stroke-width="200" stroke-dasharray="12 388"/>
  </g>
}

// Scraps of the margin, which fly out and fade as it tears.
pub view Shreds(tear: Tear, is_settled: Bool) {
  <g
    class="tear"
    class.settled={is_settled}
    transform="translate({tear.at.x} {tear.at.y}) rotate({tear.degrees})"
  >
    <circle class="shock" r="1500"/>
    for shred in -7..=7 {
      <g transform="translate(0 {shred * 120}) rotate({shred * 7}) scale({1.0 + 0.4 * (F64(shred) * 2.4).sin()})">
        <path class="shred" d="M0 -70q70 70 0 140"/>
      </g>
    }
  </g>
}

pub view Cursor(at: Point) {
  <path class="cursor" d="M{at.x} {at.y}m-200 0h140m120 0h140m-200 -200v140m0 120v140"/>
}
