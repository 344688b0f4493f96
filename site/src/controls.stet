// The buttons and figures around the picture.
import icons { Icon }
import widgets/menus
import ./saving
import ./scene { Stage }
import ./alphabet { Letter }
import ./desk
import ./flourish { most_points }
import ./geometry { units_per_meter }
import ./hand { Tool }
import ./inks { Ink }
import ./line { link_length }

fn meters(links: Int) -> F64 { F64(links * link_length) / units_per_meter }

// How long the line is, out of the most that it can be.
pub view Gauge() {
  live length = meters(desk.scene.links)

  <p class="gauge">
    <span class="bar">
      <span style.width="{@length / meters(most_points - 1) * 100.0}%"></span>
    </span>
    "{@length.to_fixed(2)} m of {meters(most_points - 1).to_fixed(0)} m"
  </p>
}

// The slider counts back from now, so its thumb stays at the right end as moments are added.
pub view Winder() {
  live first = -max(Int(desk.scene.moments), 1)
  live length = meters(desk.scene.links).to_fixed(2)

  <div class="winder">
    <label>
      <span>"Wind back"</span>
      <input
        type="range"
        min={@first}
        max="0"
        value={-Int(desk.moments_back)}
        aria-valuetext={if desk.scene.is_wound_back() { "Earlier, at {@length} m" } else { "Now" }}
        disabled={desk.scene.moments == 0}
        on.input={desk.send(:wind(-value))}
      />
    </label>
    <button class="ghost" disabled={not desk.scene.has_burst} on.click={desk.send(:wind_to_burst)}>
      <Icon name={icons.history}/>
      "Before the burst"
    </button>
  </div>
}

pub view Toolbar() {
  <div class="toolbar">
    <button
      class="primary"
      data-tip="Start or stop its growing"
      data-tip-keys="F"
      disabled={not desk.scene.can_flick()}
      on.click={desk.flick_or_calm()}
    >
      if desk.scene.is_running() {
        <Icon name={icons.pause}/>
        "Calm"
      } else {
        <Icon name={icons.sparkles}/>
        "Flick"
      }
    </button>
    for tool in Tool.all { <ToolButton tool={tool}/> }
  </div>
}

table label(tool: Tool) -> Str {
  :stroke => "Stroke"
  :comb   => "Comb"
  :pin    => "Pin"
  :squash => "Squash"
  :pen    => "Pen"
}

table purpose(tool: Tool) -> Str {
  :stroke => "Lengthen a part"
  :comb   => "Sweep the curls along"
  :pin    => "Hold a spot still"
  :squash => "Squeeze it all"
  :pen    => "Write on the sheet"
}

view ToolButton(tool: Tool) {
  <button
    class="ghost"
    data-tip={purpose(tool)}
    data-tip-keys="{Int(tool) + 1}"
    aria-pressed={desk.tool_in_hand == tool}
    disabled={desk.scene.stage == :blank and tool != :pen}
    on.click={desk.choose_tool(tool)}
  >
    match tool {
      :stroke => <Icon name={icons.feather}/>
      :comb => <Icon name={icons.waves}/>
      :pin => <Icon name={icons.pin}/>
      :squash => <Icon name={icons.fold_vertical}/>
      :pen => <Icon name={icons.pen_tool}/>
    }
    {label(tool)}
  </button>
}

table advice(stage: Stage, tool: Tool, is_pen_empty: Bool) -> Str {
  :blank      | _       | _     => "Write your initial on the sheet. Its last stroke will come alive."
  :written    | _       | true  => "The pen has run dry. Flick the ringed tail to bring it to life."
  :written    | _       | false => "Add another stroke, or flick the ringed tail to bring this one to life."
  _           | :pen    | true  => "The pen has run dry."
  _           | :pen    | false => "Drag to write, or tap for a dot. The curls will go around it."
  :shut_in    | _       | _     => "It's shut in, and has no room to grow."
  _           | :comb   | _     => "Drag through the curls to comb them."
  _           | :pin    | _     => "Tap the line to pin it. Drag a pin to move it, or tap it to take it out."
  _           | :squash | _     => "Press to squash it all, and drag to squeeze harder. Then let go."
  :resting    | :stroke | _     => "Flick the ringed tail, or stroke any part of the line to lengthen it."
  :running    | :stroke | _     => "It's running away! Stroke any part to make it buckle."
  :spilling   | :stroke | _     => "The margin has burst, and it's loose on the desk!"
  :full_grown | :stroke | _     => "That's all the ink there is. You can still comb it, pin it and squash it."
}

table advice_when_wound_back(stage: Stage) -> Str {
  :full_grown => "It's wound back. Use a tool on it to carry on from here."
  else        => "It's wound back. Flick it or use a tool on it to carry on from here."
}

pub view Advice() {
  <p class="advice" role="status">
    if desk.scene.is_wound_back() {
      {advice_when_wound_back(desk.scene.stage)}
    } else {
      {advice(desk.scene.stage, desk.tool_in_hand, desk.scene.is_pen_empty)}
    }
  </p>
}

pub view Actions() {
  <div class="actions">
    <Inks/>
    <button class="ghost" disabled={not desk.scene.can_undo} on.click={desk.send(:undo)}>
      <Icon name={icons.undo_2}/>
      <span>"Undo"</span>
    </button>
    <button class="ghost" disabled={not desk.scene.can_redo} on.click={desk.redo()}>
      <Icon name={icons.redo_2}/>
      <span>"Redo"</span>
    </button>
    <Letters/>
    <button on.click={desk.new_sheet()}>
      <Icon name={icons.pen_line}/>
      <span>"Write your own"</span>
    </button>
    <button disabled={not desk.scene.has_ink()} on.click={saving.save()}>
      <Icon name={icons.download}/>
      <span>"Save drawing"</span>
    </button>
  </div>
}

view Inks() {
  <div class="inks" role="group" aria-label="Ink">
    for ink in Ink.all {
      <button
        class="plain"
        aria-label="{ink.label} ink"
        aria-pressed={desk.ink == ink}
        on.click={desk.choose_ink(ink)}
      >
        <svg viewBox="0 0 20 20" aria-hidden="true">
          for ring in 1..=3 {
            color = ink.color(F64(ring) / 3.0 - 0.08)
            <circle
              cx="10"
              cy="10"
              r={13 - 3 * ring}
              fill="rgb({color.red} {color.green} {color.blue})"
            />
          }
        </svg>
      </button>
    }
  </div>
}

view Letters() {
  <menus.Popover class="ghost" popup_label="Letters">
    view label() {
      <Icon name={icons.case_upper}/>
      <span>"Borrow a letter"</span>
    }
    <div class="letters">
      for letter in Letter.all {
        <button
          class="ghost"
          on.click={
            desk.borrow(letter)
            menus.close_popover()
          }
        >
          {letter.name.upper_ascii()}
        </button>
      }
    </div>
  </menus.Popover>
}
