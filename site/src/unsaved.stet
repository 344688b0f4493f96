// Whether leaving the page would lose anything.
import ./scene { Scene }
import ./session { Command }

// A gesture that's under way goes on after the save, so its revision isn't safe yet. One that has
// touched nothing gets a new revision if it does. Saving an earlier moment leaves the present as
// safe as it was.
pub fn revision_saved_with(scene: Scene, saved_revision: Int?) -> Int? {
  if scene.is_wound_back() { return saved_revision }
  if scene.prop is none or scene.is_approaching { scene.revision } else { none }
}

// The page can be left between two frames, so this allows for the commands that the scene doesn't
// show yet. If one of those may turn out to be work, it counts.
pub fn has_work_to_lose(scene: Scene, saved_revision: Int?, waiting: [Command]) -> Bool {
  var has_work = scene.has_ink() and scene.revision is not none and scene.revision != saved_revision
  var has_steps = scene.can_undo or scene.can_redo
  for command in waiting {
    match command {
      :new_sheet(_) | :borrow(..) => has_work = false
      :press(..) | :flick => has_work = true
      :undo | :redo => if has_steps { has_work = true }
      :drag(_) => if scene.is_approaching { has_work = true }
      :wake | :lift | :let_go | :calm | :wind(_) | :wind_to_burst => {}
    }

    if command is not :undo | :redo { has_steps = true }
  }

  has_work
}
