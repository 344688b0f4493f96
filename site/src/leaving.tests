import test_tabs { open_blank_tab, open_tab, wait }
import ./samples { spot }
import ./visitor {
  borrow, choose, open_r, open_sheet, point_at, reload_asks, ribbon, slide, wind, write,
}

with test_tabs

type Idling = nothing | ink | tool | futile_undo | new_sheet | borrow | wake_borrowed

test "a reload doesn't ask if no work has been done" {
  tab = open_r()
  match each(Idling.all) {
    :nothing => {}
    :ink => choose(tab, "Ember ink")
    :tool => choose(tab, "Comb")
    :futile_undo => for key in ["ctrl+z", "ctrl+y"] { tab.press(key) }
    :new_sheet => {
      choose(tab, "Flick")
      choose(tab, "Write your own")
    }
    :borrow => {
      choose(tab, "Flick")
      borrow(tab, "H")
    }
    :wake_borrowed => {
      borrow(tab, "H")
      choose(tab, "Comb")
    }
  }

  wait(each(0s, 1s))
  tab.reload()
  expect tab.browser_messages() == []
}

test "a reload asks once a stroke is written, but not once that's undone to a blank sheet" {
  tab = open_sheet()
  write(tab, [spot(-1000, 0), spot(1000, 0)])
  is_undone = each(false, true)
  if is_undone { choose(tab, "Undo") }
  expect reload_asks(tab) == not is_undone
}

type Exit = reload | back | close

test "every way out asks once the R is flicked, even before the next frame" {
  (other_tab, tab) = (open_blank_tab(), open_tab("/?earlier"))
  tab.visit("/")
  wait(100ms)
  tab.click("Flick")
  wait(each(0s, 1s))
  match each(Exit.all) {
    :reload => tab.reload()
    :back => tab.back()
    :close => tab.close()
  }

  expect other_tab.browser_messages() == ["Leave site?"]
}

test "a line that was saved while it ran asks a second later" {
  tab = open_r()
  choose(tab, "Flick")
  tab.click("Save drawing")
  wait(1s)
  expect reload_asks(tab)
}

type Afterward = leave_at_once | settle | pin | undo

test "a line that was calmed and saved doesn't ask as it settles, until there's more work" {
  set_time_limit(2m)
  tab = open_r()
  choose(tab, "Flick")
  wait(1s)
  choose(tab, "Calm")
  tab.click("Save drawing")
  afterward = each(Afterward.all)
  match afterward {
    :leave_at_once => {}
    :settle => wait(11s)
    :pin => {
      choose(tab, "Pin")
      write(tab, [ribbon(tab)[40]])
    }
    :undo => choose(tab, "Undo")
  }

  expect reload_asks(tab) == (afterward is :pin | :undo)
}

test "a stroke that's saved halfway through still asks" {
  tab = open_sheet()
  slide(tab, spot(-1000, 0), spot(0, 0))
  tab.press("ctrl+s")
  point_at(tab, spot(1000, 0))
  tab.pointer_up()
  wait(100ms)
  expect tab.downloads().size == 1 and reload_asks(tab)
}

type Look = save_earlier | save_now | wind_again | save_earlier_again | carry_on

test "saving an earlier moment doesn't save the present, and winding isn't work but carrying on is" {
  set_time_limit(5m)
  tab = open_r()
  tab.click("Flick")
  wait(2s)
  last = each(Look.all)
  for look in Look.all[..Int(last) + 1] {
    if look is :save_earlier | :wind_again { wind(tab, "home") }
    if look == :save_now { wind(tab, "end") }
    if look != :wind_again {
      choose(tab, if look == :carry_on { "Flick" } else { "Save drawing" })
    }
  }

  expect reload_asks(tab) == (last is :save_earlier | :carry_on)
}
