// The buttons and figures around the picture.
import icons { Icon }
import ./desk
import ./flourish { most_points }
import ./geometry { units_per_meter }
import ./line { link_length }

fn meters(links: Int) -> F64 { F64(links * link_length) / units_per_meter }

// How long the line is, out of the most that it can be.
pub view Gauge() {
  live length = meters(desk.scene.links)

  <p class="gauge">
    <span class="bar">
      <span style.width="{@length / meters(most_points - 1) * 100.0}%"></span>
    </span>
    "{@length.to_fixed(2)} m of {meters(most_points - 1).to_fixed(0)} m"
  </p>
}

pub view Toolbar() {
  <div class="toolbar">
    <button
      class="primary"
      disabled={desk.scene.stage is :blank | :full_grown}
      on.click={desk.flick_or_calm()}
    >
      if desk.scene.is_running() {
        <Icon name={icons.pause}/>
        "Calm"
      } else {
        <Icon name={icons.sparkles}/>
        "Flick"
      }
    </button>
  </div>
}
