import ./sheet

test "a Redo that waits behind an Undo and a new sheet counts as work" {
  scene = Scene { ..Scene.blank(sheet.landscape), can_undo: true }
  expect has_work_to_lose(scene, none, [:undo, :new_sheet(sheet.landscape), :redo])
}
