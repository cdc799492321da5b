// What becomes of the jars as a cloth is dyed.
import test_tabs { BrowserTab, css, open_tab }
import ../driving {
  click_all, enter, exact_jars, finish_steps, in_design, open_saves_without_amounts, start_full,
  start_with_jars,
}
import ../reading { jar, texts }

with test_tabs

const weight = "Weight of the dry cloth"

test "a bath takes its dye once, through a reload, Back, Done, Undo and Redo" {
  set_time_limit(120s)
  tab = start_full(2)
  expect (jar(tab, "Gold"), jar(tab, "Indigo")) == ("79.0", "100.0")
  tab.reload()
  expect jar(tab, "Gold") == "79.0"
  tab.click("Back")
  expect jar(tab, "Gold") == "100.0"
  tab.click("Done")
  expect jar(tab, "Gold") == "79.0"

  in_design(tab, () => enter(tab, weight, "1400"))
  expect texts(tab, ".storyboard .amounts")[1] == "10.5 g in 14.0 liters"
  tab.click("Design")
  tab.click("Undo")
  expect (tab.value(weight), tab.value("Jar of Gold")) == ("700", "79.0")
  tab.click("Redo")
  expect (tab.value(weight), tab.value("Jar of Gold")) == ("1400", "79.0")
}

test "a change that's made before a bath and undone after it doesn't return the dye" {
  set_time_limit(120s)
  (label, changed, original) = each((weight, "1400", "700"), ("Jar of Gold", "50", "79.0"))
  tab = start_full(1)
  in_design(tab, () => enter(tab, label, changed))
  click_all(tab, ["Done", "Design", "Undo"])
  expect (tab.value(label), tab.value("Jar of Gold")) == (original, "79.0")

  // Nor does redoing it after Back take the dye again.
  click_all(tab, ["Workshop", "Back", "Design", "Redo"])
  expect tab.value("Jar of Gold") == if label == weight { "100.0" } else { "50.0" }
}

test "undoing an entry and going back past its bath leave the earlier entry, in either order" {
  set_time_limit(180s)
  (first, second, after_done, lack) =
    each(("5", "50", "29.0", "16.0"), ("10", "100", "79.0", "11.0"))
  tab = start_with_jars(List.filled(4, ""), 1)
  in_design(tab, () => for grams in [first, second] { enter(tab, "Jar of Gold", grams) })
  tab.click("Done")
  expect jar(tab, "Gold") == after_done

  is_undo_first = each(true, false)
  if not is_undo_first { tab.click("Back") }
  in_design(tab, () => tab.click("Undo"))
  if is_undo_first {
    expect jar(tab, "Gold") == "0.0"
    tab.click("Back")
  }

  expect jar(tab, "Gold") == "{first}.0"
  expect texts(tab, ".short-bath")
    == ["Your jar is {lack} g short for this bath. Done will empty it."]
  in_design(tab, () => tab.click("Redo"))
  expect jar(tab, "Gold") == "{second}.0"
}

test "between Undo and Back, a reload or a percentage invents no dye, and an entry is believed" {
  set_time_limit(180s)
  (label, typed, after_back) = each(("Full bath of Gold", "2", "5.0"), ("Jar of Gold", "1", "22.0"))
  tab = start_with_jars(List.filled(4, ""), 1)
  in_design(tab, () => for grams in ["5", "50"] { enter(tab, "Jar of Gold", grams) })
  click_all(tab, ["Done", "Design", "Undo"])
  tab.reload()
  in_design(tab, () => enter(tab, label, typed))
  tab.click("Back")
  expect jar(tab, "Gold") == after_back
}

test "a bath that's ticked as already taken is counted, unless that's canceled or taken back" {
  set_time_limit(120s)
  tab = start_full(4)
  for (choice, left) in [("Cancel", "100.0"), ("Carry on as before", "89.5")] {
    click_all(tab, [
      "I missed a region",
      "Sun in step 4",
      "The cloth has already been in this Camwood red bath",
      choice,
    ])

    expect jar(tab, "Camwood red") == left
  }

  tab.click("Take it back")
  expect jar(tab, "Camwood red") == "100.0" and tab.is_visible("Step 5 of 19")
}

test "a bath that's short says so, empties its jar, and gives back only what it took" {
  set_time_limit(120s)
  tab = start_with_jars(exact_jars, 15)
  expect ["Gold", "Camwood red", "Turquoise"].all(name => jar(tab, name) == "0.0")
  expect tab.count(css(".short-bath")) == 0
  in_design(tab, () => enter(tab, "Jar of Indigo", "11.0"))
  expect texts(tab, ".short-bath") == ["Your jar is 4.8 g short for this bath. Done will empty it."]
  tab.click("Done")
  expect jar(tab, "Indigo") == "0.0"
  tab.click("Back")
  expect jar(tab, "Indigo") == "11.0"
}

test "a recolored dye is counted, and a removed or blank one isn't, even by Back" {
  set_time_limit(180s)
  (fate, after_done, after_back) =
    each(("recolored", "79.0", "100.0"), ("removed", "100.0", "100.0"), ("blank", "40.0", "40.0"))
  tab = start_full(1)
  in_design(tab, () => match fate {
    "recolored" => enter(tab, "Color of Gold", "#803090")
    "removed" => tab.click("Remove Gold")
    else => enter(tab, "Jar of Gold", "")
  })

  tab.click("Done")
  in_design(tab, () => {
    if fate == "removed" { tab.click("Undo") }
    if fate == "blank" {
      expect tab.value("Jar of Gold") == ""
      enter(tab, "Jar of Gold", "40")
    }
  })

  expect jar(tab, "Gold") == after_done
  tab.click("Back")
  expect jar(tab, "Gold") == after_back
}

test "starting another cloth returns nothing, and nor does clearing the bench" {
  set_time_limit(120s)
  tab = start_full(2)
  click_all(tab, ["Sequence", "Start dyeing", "Start anyway"])
  expect jar(tab, "Gold") == "79.0"
  finish_steps(tab, 19)
  tab.click("Clear the bench")
  expect (jar(tab, "Gold"), jar(tab, "Indigo")) == ("58.0", "84.2")
}

test "two tabs that take turns count each bath once" {
  set_time_limit(120s)
  tab = start_full(1)
  other = open_tab("/")
  tab.click("Done")
  other.click("Back")
  in_design(tab, () => enter(tab, "Jar of Gold", "90"))
  other.click("Done")
  expect (jar(tab, "Gold"), jar(other, "Gold")) == ("69.0", "69.0")
}

test "a jar stays right if the design's last save is lost, or the bench's is damaged" {
  set_time_limit(120s)
  tab = start_full(1)
  before = tab.stored(:unsent, "design") else panic("nothing was saved")
  tab.click("Done")
  if each(true, false) {
    tab.store(:unsent, "design", before)
  } else {
    tab.store(:unsent, "bench", "damaged")
  }

  tab.reload()
  expect jar(tab, "Gold") == "79.0"
}

test "a cloth that was started without amounts ignores the jars" {
  tab = open_saves_without_amounts()
  in_design(tab, () => enter(tab, "Jar of Indigo", "5"))
  expect tab.count(css(".instructions .alert")) == 0
  for target in ["Done", "Back", "Done"] {
    tab.click(target)
    expect jar(tab, "Indigo") == "5.0"
  }
}
