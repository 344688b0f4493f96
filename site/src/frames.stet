// At each frame, the studio gets the commands that wait, and the desk gets a scene.
import ./desk
import ./flick_me
import ./flourish { ticks_per_second }
import ./studio { Studio }

const tick_ms = 1000.0 / ticks_per_second

// A var can't hold a value that lives in Wasm, so this task has the studio.
task animate {
  var studio = Studio(desk.scene.sheet, Random.below(1_000_000))
  var last_frame = await Window.next_frame(), owed_ms = tick_ms / 2.0
  loop {
    now = await Window.next_frame()

    // A slow device runs in slow motion, since catching up would only slow it further.
    owed_ms += min(now - last_frame, 2.0 * tick_ms)
    last_frame = now
    ticks = (owed_ms / tick_ms).to_int_clamped(0, 2)
    owed_ms -= F64(ticks) * tick_ms
    if ticks == 0 { continue }

    desk.show(studio.play(desk.commands, ticks))
    if desk.scene.is_running() { flick_me.retire() }
    if desk.scene.is_asleep { await until not desk.commands.is_empty() }
  }
}
