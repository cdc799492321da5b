// The example in README.md, press by press.
import test_tabs { open_tab }
import ./driving { click_all, finish_steps }
import ./reading { region_fill, texts }

with test_tabs

test "README.md's example goes from Sankofa's sequence, through a missed waxing, to its revision" {
  set_time_limit(180s)
  tab = open_tab("/")
  expect texts(tab, ".verdict, .workload")
    == ["Every color is on target", "5 baths, 5 waxings, 2 boil-outs"]

  tab.click("See the sequence")
  expect tab.is_visible("Dye for 700\u{a0}g of cloth")
  expect texts(tab, ".storyboard li").size == 12
  cards = List.filled_by(12, at => {
    texts(tab, ".storyboard li:nth-child({at + 1}) :is(small, p, .amounts)").join(": ")
  })

  expect cards == [
    "Step 1: Ground, Border, Egg and dots",
    "Steps 2–3: Gold at full strength, then dry: 21.0 g in 14.0 liters",
    "Step 4: Sun, Leaves",
    "Steps 5–6: Camwood red at ½ strength, then dry: 10.5 g in 14.0 liters",
    "Step 7: Rays",
    "Steps 8–9: Camwood red at ½ strength, then dry: 10.5 g in 14.0 liters",
    "Steps 10–11: All the wax comes off, then dry",
    "Step 12: Sun, Rays, Feathers, Egg and dots",
    "Steps 13–14: Turquoise at ¾ strength, then dry: 15.8 g in 14.0 liters",
    "Step 15: Border, Leaves",
    "Steps 16–17: Indigo at ¾ strength, then dry: 15.8 g in 14.0 liters",
    "Steps 18–19: All the wax comes off, then dry",
  ]

  tab.click("Start dyeing")
  finish_steps(tab, 4)
  expect texts(tab, ".words > *")[..2] == ["Step 5 of 19", "Dip in Camwood red at ½ strength"]

  click_all(tab, ["I missed a region", "Sun in step 4"])
  expect texts(tab, ".damage") == ["No harm has been done so far."]
  expect texts(tab, "dialog .verdict") == ["Off target: Sun", "Every color is on target"]
  expect region_fill(tab, ".carry-on", 2) == "#c02106"

  tab.click("Use the revised sequence")
  expect tab.is_visible("Step 5 of 20") and texts(tab, ".to-wax li") == ["Sun"]
  tab.click("Done")
  expect texts(tab, ".words h2") == ["Dip in Camwood red at ½ strength"]
  finish_steps(tab, 15)
  expect tab.is_visible("Ayekoo! Your cloth is finished.")
  expect texts(tab, ".verdict") == ["Every color is on target"]
}
