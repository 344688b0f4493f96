// The buttons and figures around the picture.
import icons { Icon }
import ./desk
import ./flourish { most_points }
import ./geometry { units_per_meter }
import ./line { link_length }

fn meters(points: Int) -> F64 { F64(max(points - 1, 0) * link_length) / units_per_meter }

// How long the line is, out of the most that it can be.
pub view Gauge() {
  live length = meters(desk.doodle.flourish?.line.points.size else 0)

  <p class="gauge">
    <span class="bar"><span style.width="{@length / meters(most_points) * 100.0}%"></span></span>
    "{@length.to_fixed(2)} m of {meters(most_points).to_fixed(0)} m"
  </p>
}

pub view Toolbar() {
  live has_stroke = desk.doodle.sketch.living_stroke() is not none
  live is_full_grown = desk.doodle.flourish?.line.is_full_grown() else false

  <div class="toolbar">
    <button
      class="primary"
      disabled={not @has_stroke or @is_full_grown}
      on.click={desk.flick_or_calm()}
    >
      if desk.doodle.growth.is_running {
        <Icon name={icons.pause}/>
        "Calm"
      } else {
        <Icon name={icons.sparkles}/>
        "Flick"
      }
    </button>
  </div>
}
