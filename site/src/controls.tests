import test_tabs { BrowserTab, css, open_blank_tab, wait }

with test_tabs

pub fn open_window(width: Int, height: Int, has_touch: Bool = true) -> BrowserTab {
  tab = open_blank_tab()
  if has_touch { tab.add_touch_screen() }
  tab.resize(width, height)
  tab.visit("/")
  wait(100ms)
  tab
}

// These are the inks, the five buttons beside them, Flick, the five tools and the winder's two.
pub const every_control = ".desk :is(.actions, .trays) :is(button, input):not(.letters *)"

fn expect_controls_in_view(tab: BrowserTab, width: Int, height: Int) {
  (boxes, paper) = (tab.bounding_boxes(css(every_control)), tab.bounding_box(css(".paper")))
  expect boxes.size == 17
  for number, box in boxes {
    expect 0.0 <= box.x and box.x + box.width <= F64(width)
    expect 0.0 <= box.y and box.y + box.height <= F64(height)
    expect not box.overlaps(paper) and boxes[..number].all(other => not other.overlaps(box))
  }
}

test "on an upright tablet every control is in view and off the sheet, and Save drawing saves" {
  width = each(767, 768, 800, 810, 820, 834)
  tab = open_window(width, 1024)
  expect_controls_in_view(tab, width, 1024)
  tab.tap("Save drawing")
  expect tab.downloads().size == 1
}

test "every control is in view and off the sheet at any width from 320 px, with touch or without" {
  set_time_limit(10m)
  (height, has_touch) = (each(300, 480, 1024), each(true, false))
  tab = open_window(320, height, has_touch: has_touch)

  // The style sheet changes its layout only at whole rems, which these steps land on.
  for width in 320..=1440 by 16 {
    tab.resize(width, height)
    expect_controls_in_view(tab, width, height)
  }
}
