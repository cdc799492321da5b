// Which dye a bath calls for, once the shelf has changed under a cloth on the bench.
import test_tabs { BrowserTab, css, wait }
import ../driving {
  add_dye, click_all, enter, finish_steps, in_design, open_weights, open_workshop, rename,
  start_with_jars,
}
import ../reading { jar, texts }

with test_tabs

// The dye that's suggested for a violet border is given this name, and its bath is next.
fn at_violet_bath(name: Str) -> BrowserTab {
  tab = open_weights()
  enter(tab, "Target for Border", "#8a2be2")
  tab.click("Add a dye for Border")
  rename(tab, "Border dye", name)
  click_all(tab, ["Workshop", "Start dyeing"])
  finish_steps(tab, 12)
  tab
}

fn warning(name: Str, fate: Str) -> Text {
  "{name} has been {fate}. The picture assumes the dye as it was."
}

test "a suggested dye doesn't take the baths of one that was undone or removed" {
  set_time_limit(180s)
  (name, presses, suggested): (Text, List<Text>, Text) = each(
    ("Violet", ["Undo", "Undo"], "Border dye"),
    ("Border dye", ["Remove Border dye"], "Border dye 2"),
    ("Border dye", ["Undo"], "Border dye 2"),
  )
  tab = at_violet_bath(name)
  in_design(tab, () => {
    click_all(tab, presses)
    enter(tab, "Target for Border", "#39e600")
    tab.click("Add a dye for Border")
    expect texts(tab, ".dyes strong")[4] == suggested
    rename(tab, suggested, "Lime")
    enter(tab, "Jar of Lime", "100")
  })

  expect texts(tab, ".words > *") == [
    "Step 13 of 24",
    "Dip in {name} at full strength",
    "Mix a cold bath with 21.0 g of {name} in 14.0 liters of water. Dip the whole cloth, and rinse it.",
    warning(name, "removed"),
  ]
  tab.click("Done")
  expect jar(tab, "Lime") == "100.0"
}

test "a dye whose adding was undone is put back under the name that the steps show" {
  set_time_limit(120s)
  tab = at_violet_bath("Violet")
  in_design(tab, () => {
    for _ in 0..2 { tab.click("Undo") }
    add_dye(tab, "Violet", "#8d2df8")
    enter(tab, "Jar of Violet", "5")
  })

  expect texts(tab, ".short-bath")
    == ["Your jar is 16.0 g short for this bath. Done will empty it."]
  expect tab.count(css(".changed-dye")) == 0
  tab.click("Done")
  expect jar(tab, "Violet") == "0.0"
}

test "a bath says that its dye is removed or recolored, and no other dye is renamed to pass for it" {
  set_time_limit(180s)
  tab = open_workshop("Sankofa")
  tab.click("Done")
  in_design(tab, () => tab.click("Remove Gold"))
  expect texts(tab, ".words .changed-dye") == [warning("Gold", "removed")]

  in_design(tab, () => {
    rename(tab, "Indigo", "gold")
    expect tab.is_visible(
      "The cloth on the bench calls for Gold, and adding a dye with that name puts it back. Indigo keeps its name."
    )
    expect texts(tab, ".dyes strong") == ["Camwood red", "Turquoise", "Indigo"]
    add_dye(tab, "Gold", "#101010")
  })

  expect texts(tab, ".words .changed-dye") == [warning("Gold", "recolored")]
  in_design(tab, () => enter(tab, "Color of Gold", "#f5bc1f"))
  expect tab.count(css(".changed-dye")) == 0

  in_design(tab, () => tab.click("Remove Gold"))
  finish_steps(tab, 18)
  click_all(tab, ["Clear the bench", "Design"])
  rename(tab, "Indigo", "gold")
  expect texts(tab, ".dyes strong") == ["Camwood red", "Turquoise", "gold"]
}

test "the printed sheet says that a dye is removed, at that dye's own baths" {
  set_time_limit(120s)
  tab = open_workshop("Sankofa")
  in_design(tab, () => tab.click("Remove Indigo"))
  expect tab.count(css(".words .changed-dye")) == 0
  tab.set_printing(true)
  expect texts(tab, ".storyboard li:has(.changed-dye) p")
    == ["Indigo at ¾ strength, then dry", warning("Indigo", "removed")]
}

test "if Redo gives a removed dye's name to another, the step says that they differ" {
  set_time_limit(120s)
  tab = open_weights()
  tab.click("Remove Gold")
  rename(tab, "Indigo", "Gold")
  click_all(tab, ["Undo", "Undo", "Workshop", "Start dyeing", "Done", "Design", "Redo", "Redo"])

  in_design(tab, () => enter(tab, "Jar of Gold", "100"))
  expect texts(tab, ".words .changed-dye")
    == ["{warning("Gold", "removed")} The Gold on your shelf is another dye."]
  tab.click("Done")
  expect jar(tab, "Gold") == "100.0"
}

// Starts Sankofa, finishes some steps, changes the shelf and reports the sun.
fn miss_after(steps_done: Int, change_shelf: fn(BrowserTab)) -> BrowserTab {
  tab = open_workshop("Sankofa")
  finish_steps(tab, steps_done)
  tab.click("Design")
  change_shelf(tab)
  click_all(tab, ["Workshop", "I missed a region", "Sun in step 4"])
  tab
}

test "both previews say that a dye has been removed" {
  tab = miss_after(4, page => page.click("Remove Indigo"))
  steps = texts(tab, ".revised-steps li")
  expect steps[steps.size - 4..] == ["Indigo ¾", "Dry", "Boil out", "Dry"]
  expect texts(tab, ".revised .verdict") == ["Every color is on target"]
  for preview in [".carry-on", ".revised"] {
    expect texts(tab, "{preview} .changed-dye") == [warning("Indigo", "removed")]
  }
}

// Each dye is kept, removed or recolored. Gold's bath is over by step 4, and the red's by step 9.
test "each preview names just the dyes in its own steps that are no longer as they were" {
  set_time_limit(240s)
  names = ["Gold", "Camwood red", "Turquoise", "Indigo"]
  (done, fates) = each(
    (4, ["kept", "kept", "kept", "recolored"]),
    (4, ["removed", "kept", "kept", "kept"]),
    (4, ["recolored", "removed", "recolored", "removed"]),
    (9, ["kept", "recolored", "removed", "kept"]),
  )
  tab = miss_after(done, page => {
    for at, name in names {
      if fates[at] == "removed" { page.click("Remove {name}") }
      if fates[at] == "recolored" { enter(page, "Color of {name}", "#803090") }
    }
  })

  var expected = List<Text>()
  for at in (if done == 4 { 1 } else { 2 })..names.size {
    if fates[at] != "kept" { expected.push(warning(names[at], fates[at])) }
  }

  expect texts(tab, ".carry-on .changed-dye") == expected
  if done == 4 { expect texts(tab, ".revised .changed-dye") == expected }
}

test "a finished bath still calls for its removed dye, and Undo brings that back with its jar" {
  set_time_limit(180s)
  tab = start_with_jars(["30", "", "", ""], 2)
  in_design(tab, () => {
    tab.click("Remove Gold")
    rename(tab, "Indigo", "Gold")
    expect tab.has_text(css(".toast"), "The cloth on the bench calls for Gold")
    expect texts(tab, ".dyes strong") == ["Camwood red", "Turquoise", "Indigo"]
  })

  expect tab.is_visible("Step 3 of 19") and texts(tab, ".words .changed-dye") == []
  expect texts(tab, ".storyboard li:has(.changed-dye) p")
    == ["Gold at full strength, then dry", warning("Gold", "removed")]
  tab.click("Back")
  expect texts(tab, ".words .changed-dye") == [warning("Gold", "removed")]
  wait(1m)  // The refusal's toast lies over Undo until it goes.
  in_design(tab, () => tab.click("Undo"))
  expect tab.count(css(".changed-dye")) == 0 and jar(tab, "Gold") == "30.0"
}

test "a dye that's recolored and renamed says so at its baths, which go on using its short jar" {
  set_time_limit(180s)
  tab = open_workshop("Sankofa")
  finish_steps(tab, 4)
  in_design(tab, () => {
    enter(tab, "Jar of Camwood red", "15")
    enter(tab, "Color of Camwood red", "#803090")
    rename(tab, "Camwood red", "Plum")
  })

  expect tab.is_visible("Step 5 of 19") and tab.has_text(css(".words"), "10.5\u{a0}g of Plum")
  expect texts(tab, ".words .changed-dye") == [warning("Plum", "recolored")]
  expect texts(tab, ".storyboard .changed-dye") == List.filled(2, warning("Plum", "recolored"))
  expect texts(tab, ".shortage p") == ["There isn't enough dye to finish. Plum is 6.0 g short."]
  expect texts(tab, ".short-bath") == []

  finish_steps(tab, 3)
  expect tab.is_visible("Step 8 of 19") and jar(tab, "Plum") == "4.5"
  expect texts(tab, ".short-bath") == ["Your jar is 6.0 g short for this bath. Done will empty it."]
  tab.click("Done")
  expect jar(tab, "Plum") == "0.0"
  click_all(tab, List.filled(4, "Back"))
  expect jar(tab, "Plum") == "15.0"
}
