// Drawings of the tools. Each is drawn at the origin, moving to the right.
import ./hand { finger_reach }
import ./scene { Prop }

pub view Held(prop: Prop) {
  <g transform="translate({prop.at.x} {prop.at.y}) rotate({prop.degrees.to_fixed(1)})">
    match prop.grip {
      :finger => <circle class="fingertip" r={finger_reach}/>
      :comb => <Comb/>
      :pen | :tail => {}
    }
  </g>
}

view Comb() {
  <g class="comb">
    <rect x="70" y="-600" width="110" height="1200" rx="50"/>
    for tooth in -6..=6 { <path d="M100 {tooth * 96}H-190"/> }
  </g>
}
