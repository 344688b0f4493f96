// Drawings of the tools. Each is drawn at the origin, moving to the right.
import ./geometry { Point }
import ./hand { finger_reach }
import ./scene { Prop }

pub view Held(prop: Prop) {
  <g transform="translate({prop.at.x} {prop.at.y}) rotate({prop.degrees.to_fixed(1)})">
    match prop.grip {
      :finger => <circle class="fingertip" r={finger_reach}/>
      :comb => <Comb/>
      :pen | :tail | :new_pin | :old_pin => {}
    }
  </g>
}

view Comb() {
  <g class="comb">
    <rect x="70" y="-600" width="110" height="1200" rx="50"/>
    for tooth in -6..=6 { <path d="M100 {tooth * 96}H-190"/> }
  </g>
}

pub view Pin(at: Point) {
  <g class="pin" transform="translate({at.x} {at.y})">
    <ellipse class="pin-shadow" cx="45" cy="55" rx="115" ry="100"/>
    <circle class="pin-head" r="105"/>
    <circle class="pin-shine" cx="-32" cy="-36" r="30"/>
  </g>
}
