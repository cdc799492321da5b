// Reporting and withdrawing a miss.
import test_tabs { BrowserTab, css, open_tab }
import ../driving {
  click_all, come_back_later, draw_line, finish_steps, miss_the_sun, open_workshop, recorded_sun,
}
import ../reading { coated, fill, region_fill, region_fills, shows_dialog_buttons, texts }

with test_tabs

const sun = 2

test "there's nothing to miss before the first waxing is done" {
  expect open_workshop("Sankofa").is_disabled("I missed a region")
}

test "a miss that's caught before the bath costs only a waxing" {
  tab = miss_the_sun(4)
  expect texts(tab, ".damage") == ["No harm has been done so far."]
  expect texts(tab, "dialog .verdict") == ["Off target: Sun", "Every color is on target"]
  expect texts(tab, ".revised-steps li")[..3] == ["Wax Sun", "Camwood red ½", "Dry"]
  tab.click("Use the revised sequence")
  expect tab.is_visible("Step 5 of 20") and texts(tab, ".to-wax li") == ["Sun"]
}

test "a miss that's seen as the cloth leaves the bath is previewed with its stain" {
  tab = miss_the_sun(4)
  tab.click("The cloth has already been in this Camwood red bath")
  expect texts(tab, ".damage") == ["Unplanned dye has reached: Sun. It can't be taken out."]
  expect region_fill(tab, ".as-is", sun) == "#d74e0d"
  expect coated(tab, ".as-is", "waxed") == [0, 1, 4, 7]
  expect region_fill(tab, ".carry-on", sun) == "#c02106"
  expect region_fill(tab, ".revised", sun) == "#d74e0d"
  expect fill(tab, ".revised .shortfalls li > :nth-child(1) rect") == "#f0b51c"
  expect fill(tab, ".carry-on .shortfalls li > :nth-child(3) rect") == "#c02106"
  expect texts(tab, ".revised .shortfalls small") == ["ΔE 32.8"]

  tab.click("Use the revised sequence")
  tab.reload()
  expect texts(tab, ".words > *")[..2] == ["Step 6 of 19", "Dry the cloth"]
  expect region_fill(tab, ".storyboard li:last-child", sun) == "#d74e0d"
  expect texts(tab, ".verdict") == ["Off target: Sun"]
  tab.click("Done")
  expect texts(tab, ".to-wax li") == ["Sun", "Rays"]
}

test "carrying on keeps the steps but shows the stain, and can be taken back" {
  tab = miss_the_sun(5)
  tab.click("Carry on as before")
  expect tab.is_visible("Step 6 of 19")
  expect region_fill(tab, ".storyboard li:last-child", sun) == "#c02106"
  tab.click("Take it back")
  expect region_fill(tab, ".storyboard li:last-child", sun) == "#f0b51c"
}

test "a miss can't be taken back once another step is done" {
  tab = miss_the_sun(5)
  tab.click("Use the revised sequence")
  tab.click("Done")
  tab.click("Take it back")
  expect tab.is_visible("Step 7 of 19") and texts(tab, ".verdict") == ["Off target: Sun"]
}

test "a report that's canceled, or overtaken by another tab, is forgotten" {
  tab = miss_the_sun(4)
  tab.click("Cancel")
  expect tab.is_visible("Step 5 of 19") and texts(tab, ".verdict") == ["Every color is on target"]
  tab.click("I missed a region")
  expect not tab.is_checked("Sun in step 4")
  tab.click("Sun in step 4")
  open_tab("/").click("Done")
  expect not tab.is_checked("Sun in step 4")
}

test "a miss that's found at the very end may be past helping" {
  tab = open_workshop("Adinkrahene")
  finish_steps(tab, 14)
  tab.click("I missed a region")
  tab.click("Rings in step 1")
  expect tab.is_visible("No better sequence was found with the dyes that you have.")
  tab.click("Carry on as before")
  expect texts(tab, ".shortfalls strong") == ["Rings"]
  expect texts(tab, ".storyboard p")[0] == "This waxing was missed"
  expect texts(tab, ".words p") == ["It took 4 baths, 3 waxings, 1 boil-out."]
}

test "when a stain puts a target out of reach, there's still a choice of outcomes" {
  tab = open_workshop("Sankofa")
  finish_steps(tab, 3)
  tab.click("I missed a region")
  tab.click("Ground in step 1")
  expect region_fill(tab, ".carry-on", 0) == "#0c0903"
  expect region_fill(tab, ".revised", 0) == "#0f300e"
  expect texts(tab, "dialog .verdict") == ["Off target: Ground", "Off target: Ground"]
}

test "a revision can use a dye that was added after the cloth was started" {
  tab = open_tab("/")
  click_all(tab, [
    "Remove Camwood red", "Workshop", "Start dyeing", "Start anyway", "Done", "Design", "Undo",
    "Workshop",
  ])

  tab.click("I missed a region")
  tab.click("Egg and dots in step 1")
  expect texts(tab, ".revised .verdict") == ["Every color is on target"]
}

test "carrying on and revising each end with the cloth and the flags that its preview showed" {
  set_time_limit(120s)
  (preview, button) =
    each((".carry-on", "Carry on as before"), (".revised", "Use the revised sequence"))
  tab = miss_the_sun(5)
  tab.click("Border in step 1")
  (fills, flags) = (region_fills(tab, preview, 8), texts(tab, "{preview} .shortfalls strong"))
  expect flags == ["Border", "Sun"]
  expect region_fills(tab, ".carry-on", 8) != region_fills(tab, ".revised", 8)

  tab.click(button)
  tab.reload()
  while tab.is_visible("Done") { tab.click("Done") }
  expect tab.is_visible("Ayekoo! Your cloth is finished.")
  expect region_fills(tab, ".now", 8) == fills and texts(tab, ".shortfalls strong") == flags
}

test "a miss that's seen as the wax comes off isn't revised as if the wax were still there" {
  set_time_limit(120s)
  tab = open_workshop("Sankofa")
  finish_steps(tab, 9)
  tab.click("I missed a region")
  tab.click("Ground in step 1")
  expect texts(tab, ".revised-steps li")[..2] == ["Wax Feathers", "Indigo ¾"]
  tab.click("The wax has already been boiled out")
  expect coated(tab, ".as-is", "waxed").is_empty()
  expect tab.is_visible("No better sequence was found with the dyes that you have.")
  tab.click("Carry on as before")
  expect texts(tab, ".words h2") == ["Dry the cloth"]
  tab.click("Done")
  expect texts(tab, ".to-wax li").has("Egg and dots")
}

fn revision(tab: BrowserTab) -> (List<Text>, List<Int>, List<Text>) {
  (region_fills(tab, ".as-is", 8), coated(tab, ".as-is", "waxed"), texts(tab, ".revised-steps li"))
}

test "any step that changes the cloth can be reported as taken, just as if Done had been pressed" {
  set_time_limit(120s)
  (done, title) =
    each((1, "Dip in Gold at full strength"), (3, "Wax 2 regions"), (9, "Boil out the wax"))
  tab = open_workshop("Sankofa")
  finish_steps(tab, done)
  expect texts(tab, ".words h2") == [title]
  click_all(tab, ["I missed a region", "Ground in step 1"])
  tab.click(css("dialog .alert input"))
  reported = revision(tab)
  click_all(tab, ["Cancel", "Done", "I missed a region", "Ground in step 1"])
  expect revision(tab) == reported
}

test "a miss that was reported by mistake can be withdrawn later" {
  tab = recorded_sun()
  tab.click("I missed a region")
  expect tab.is_checked("Sun in step 4") and not tab.is_checked("Leaves in step 4")
  expect tab.is_visible("Untick a recorded miss if the wax did go on at that step.")
  expect tab.count(css("dialog figure")) == 0

  tab.click("Sun in step 4")
  expect region_fill(tab, ".as-is", sun) == "#f0b51c" and coated(tab, ".as-is", "waxed").has(sun)
  expect texts(tab, ".damage") == ["No harm has been done so far."]
  expect texts(tab, ".carry-on .verdict") == ["Every color is on target"]

  tab.click("Carry on as before")
  expect tab.is_visible("The record is corrected.")
  expect tab.is_visible("Step 6 of 19") and texts(tab, ".storyboard p")[2] == "Sun, Leaves"
  expect region_fill(tab, ".storyboard li:last-child", sun) == "#f0b51c"
}

test "one miss can be withdrawn as another is reported, and Cancel changes nothing" {
  tab = recorded_sun()
  click_all(tab, ["I missed a region", "Sun in step 4", "Leaves in step 4"])
  expect texts(tab, ".damage") == ["Unplanned dye has reached: Leaves. It can't be taken out."]
  expect texts(tab, ".carry-on .verdict") == ["Off target: Leaves"]
  expect region_fill(tab, ".carry-on", 4) == "#2d1905"

  tab.click("Cancel")
  expect texts(tab, ".verdict") == ["Off target: Sun"]
  tab.click("I missed a region")
  expect tab.is_checked("Sun in step 4") and tab.count(css(".waxings :checked")) == 1

  // Ticks that are put back as they were leave nothing to choose.
  click_all(tab, ["Sun in step 4", "Sun in step 4"])
  expect texts(tab, "dialog footer button") == ["Cancel"]
}

test "a miss can be withdrawn from a finished cloth" {
  set_time_limit(120s)
  tab = open_workshop("Sankofa")
  finish_steps(tab, 3)
  click_all(tab, ["I missed a region", "Ground in step 1", "Use the revised sequence"])

  while tab.is_visible("Done") { tab.click("Done") }
  come_back_later(tab)
  click_all(tab, ["I missed a region", "Ground in step 1", "Carry on as before"])

  expect tab.is_visible("Ayekoo! Your cloth is finished.")
  expect texts(tab, ".verdict") == ["Every color is on target"]
  expect region_fill(tab, ".now", 0) == "#0f4077"
}

test "withdrawing a miss brings back the boil-out that its revision dropped" {
  set_time_limit(120s)
  tab = open_tab("/")
  tab.click("Draw one")
  draw_line(tab)
  click_all(tab, ["Save motif", "Workshop", "Start dyeing"])
  finish_steps(tab, 3)
  click_all(tab, ["I missed a region", "Region 1 in step 1", "Use the revised sequence"])

  expect texts(tab, ".words p") == ["It took 1 bath, 0 waxings, 0 boil-outs."]
  come_back_later(tab)
  click_all(tab, ["I missed a region", "Region 1 in step 1", "Carry on as before"])

  expect texts(tab, ".words > *")[..2] == ["Step 4 of 5", "Boil out the wax"]
  expect texts(tab, ".verdict") == ["Every color is on target"]
}

test "a cloth that was saved before misses were recorded opens at its step" {
  tab = recorded_sun()
  saved = tab.stored(:unsent, "bench") else panic("nothing was saved")
  tab.store(:unsent, "bench", saved.replace(`,"misses":[{"step":3,"region":2}]`, ""))
  tab.reload()
  expect tab.is_visible("Step 6 of 19") and texts(tab, ".verdict") == ["Off target: Sun"]
  tab.click("I missed a region")
  expect tab.count("Sun in step 4") == 0 and not tab.is_checked("Leaves in step 4")
}

test "Back withdraws nothing, and the waxing names its miss" {
  set_time_limit(120s)
  tab = recorded_sun()
  tab.click("Back")
  expect tab.count(css(".words .alert")) == 0
  tab.click("Back")
  expect tab.is_visible("Step 4 of 19") and texts(tab, ".to-wax li") == ["Leaves"]
  expect texts(tab, ".words .alert") == ["Recorded as missed here: Sun"]
  expect texts(tab, ".verdict") == ["Off target: Sun"]

  click_all(tab, ["I missed a region", "Sun in step 4", "Carry on as before"])
  expect texts(tab, ".to-wax li") == ["Sun", "Leaves"] and tab.count(css(".words .alert")) == 0
}

test "a miss that she has gone back past is kept by carrying on, and isn't forgotten unsaid" {
  set_time_limit(120s)
  tab = recorded_sun()
  click_all(tab, ["Back", "Back", "I missed a region", "Border in step 1"])
  expect tab.has_text(css(".replaced"), "forgets these misses: Sun in step 4")
  carries_on = each(true, false)
  tab.click(if carries_on { "Carry on as before" } else { "Use the revised sequence" })
  expect tab.is_visible("The miss is recorded.")
  expect tab.count(css(".words .alert")) == (if carries_on { 1 } else { 0 })
  expect texts(tab, ".verdict")
    == [if carries_on { "Off target: Border, Sun" } else { "Off target: Border" }]
}

test "withdrawing one miss doesn't deny the stain of another" {
  tab = miss_the_sun(5)
  click_all(tab, ["Leaves in step 4", "Carry on as before", "I missed a region", "Sun in step 4"])

  expect texts(tab, ".damage") == ["No harm has been done so far, beyond what's already recorded."]
  expect texts(tab, ".carry-on .verdict") == ["Off target: Leaves"]
    and tab.count(css(".replaced")) == 0
}

test "all three buttons are in view without scrolling, on a laptop and on a phone" {
  set_time_limit(120s)
  tab = open_workshop("Sankofa")
  finish_steps(tab, 4)
  click_all(tab, ["Design", "Remove Indigo", "Workshop", "I missed a region", "Sun in step 4"])
  for width in [1280, 390] {
    tab.resize(width, 800)
    expect tab.count(css("dialog footer button")) == 3 and shows_dialog_buttons(tab, width, 800)
  }
}

test "what each choice leaves off target is named beside the buttons" {
  tab = miss_the_sun(4)
  expect texts(tab, "footer .stakes small") == ["Carrying on leaves Sun off target."]
  tab.click("Border in step 1")
  expect texts(tab, "footer .stakes small")
    == ["Carrying on leaves Border, Sun off target.", "Revising leaves Border off target."]
}
