import test_tabs
import ./visitor { expect_controls_in_view, open_window }

with test_tabs

test "on an upright tablet every control is in view and off the sheet, and Save drawing saves" {
  width = each(767, 768, 800, 810, 820, 834)
  tab = open_window(width, 1024)
  expect_controls_in_view(tab, width, 1024)
  tab.tap("Save drawing")
  expect tab.downloads().size == 1
}

test "every control is in view and off the sheet at any width from 320 px, with touch or without" {
  set_time_limit(10m)
  (height, has_touch) = (each(300, 480, 1024), each(true, false))
  tab = open_window(320, height, has_touch: has_touch)

  // The style sheet changes its layout only at whole rems, which these steps land on.
  for width in 320..=1440 by 16 {
    tab.resize(width, height)
    expect_controls_in_view(tab, width, height)
  }
}
