// What becomes of a design that an earlier page saved in :local, the area that a crash can lose.
import test_tabs { BrowserTab, open_tab }
import ../driving { click_all, draw_line, enter, open_weights, rename, start_with_jars }
import ../reading { jar, texts }

with test_tabs

fn leave_design_in_local(tab: BrowserTab) {
  tab.store(:local, "design", tab.stored(:unsent, "design"))
  tab.store(:unsent, "design", none)
  tab.reload()
}

// It has a drawn motif, Gold renamed to Ochre with 9.0 g left, and a cloth at step 3.
fn open_design_left_in_local() -> BrowserTab {
  tab = open_weights()
  tab.click("Draw one")
  draw_line(tab)
  click_all(tab, ["Save motif", "Use Sankofa"])
  enter(tab, "Jar of Gold", "30")
  rename(tab, "Gold", "Ochre")
  click_all(tab, ["Workshop", "Start dyeing", "Done", "Done"])
  leave_design_in_local(tab)
  tab
}

fn expect_work_is_there(tab: BrowserTab) {
  tab.click("Workshop")
  expect tab.is_visible("Step 3 of 19") and jar(tab, "Ochre") == "9.0"
  tab.click("Design")
  expect tab.is_visible("Use My motif") and texts(tab, "main > .alert") == []
}

test "a design in :local opens, in any tab, and moves with the first change, which can be undone" {
  set_time_limit(180s)
  tab = open_design_left_in_local()
  other = open_tab("/")
  expect_work_is_there(tab)
  expect tab.stored(:unsent, "design") is none

  tab.click("Use Hibiscus")
  expect tab.stored_keys(:local) == []
  expect_work_is_there(other)
  expect other.is_visible("Petals")
  tab.click("Undo")
  expect tab.is_visible("Bird")
  tab.reload()
  expect_work_is_there(tab)
}

test "a design in :local isn't lost if there's no room to move it" {
  set_time_limit(180s)
  tab = open_design_left_in_local()
  tab.set_storage_full(true)
  click_all(tab, ["Design", "Use Hibiscus"])
  tab.set_storage_full(false)
  if each(true, false) { tab.click("Use Jamestown") }
  tab.reload()
  expect_work_is_there(tab)
}

test "a design in :local is reported if it's damaged, and its text is kept" {
  tab = open_tab("/")
  tab.store(:local, "design", "damaged")
  tab.reload()
  expect texts(tab, "main > .alert")
    == ["Your saved design couldn't be read, so this is the example."]
  tab.click("Use Hibiscus")
  expect texts(tab, "main > .alert") == [] and tab.stored(:unsent, "design.unread") == "damaged"
}

test "a design in :local never takes the place of a later one" {
  set_time_limit(180s)
  tab = open_design_left_in_local()
  stale = tab.stored(:local, "design")
  click_all(tab, ["Design", "Use Hibiscus"])
  tab.store(:local, "design", stale)
  tab.reload()
  click_all(tab, ["Design", "Strict"])
  expect tab.is_visible("Petals")
}

test "a design in :local moves when a bath takes its dye, and another tab sees both" {
  set_time_limit(180s)
  tab = start_with_jars(["30", "", "", ""], 1)
  leave_design_in_local(tab)
  other = open_tab("/")
  tab.click("Done")
  expect tab.stored_keys(:local) == [] and tab.stored(:unsent, "design") is not none
  for _ in 0..2 {
    expect other.is_visible("Step 3 of 19") and jar(other, "Gold") == "9.0"
    other.reload()
  }
}
