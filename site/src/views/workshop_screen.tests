import test_tabs { css, open_tab }
import ../driving { click_all, enter, finish_steps, open_saves_without_amounts, open_workshop }
import ../reading { coated, fill, region_fill, region_fills, texts }

with test_tabs

test "a cloth is led from its first waxing to its last drying" {
  set_time_limit(120s)
  tab = open_workshop("Sankofa")
  expect texts(tab, ".words > *")[..2] == ["Step 1 of 19", "Wax 3 regions"]
  expect texts(tab, ".to-wax li") == ["Ground", "Border", "Egg and dots"]
  expect fill(tab, ".to-wax li:nth-child(2) [data-region='1']") == "#2b1d12"
  expect fill(tab, ".to-wax li:nth-child(2) [data-region='0']") == "#f1e7d2"
  expect coated(tab, ".now", "fresh") == [0, 1, 7] and tab.is_disabled("Back")

  finish_steps(tab, 4)
  expect texts(tab, ".words h2") == ["Dip in Camwood red at ½ strength"]
  expect tab.has_text(
    css(".words p"),
    "with 10.5\u{a0}g of Camwood red in 14.0\u{a0}liters of water.",
  )
  expect texts(tab, ".effects small")[2..4] == ["under wax", "takes the dye"]
  expect fill(tab, ".effects li:nth-child(4) > :nth-child(1) rect") == "#f0b51c"
  expect fill(tab, ".effects li:nth-child(4) > :nth-child(3) rect") == "#d74e0d"
  expect region_fills(tab, ".now", 4) == ["#faf5e8", "#faf5e8", "#f0b51c", "#d74e0d"]
  expect texts(tab, "[aria-current] .title") == ["Bath 2"]

  finish_steps(tab, 5)
  expect texts(tab, ".words h2") == ["Boil out the wax"] and coated(tab, ".now", "waxed").is_empty()
  tab.click("Back")
  expect texts(tab, ".words h2") == ["Dry the cloth"]
  expect coated(tab, ".now", "waxed") == [0, 1, 2, 3, 4, 7]

  finish_steps(tab, 11)
  expect tab.is_visible("Ayekoo! Your cloth is finished.")
  expect region_fills(tab, ".now", 5) == ["#0f4077", "#3bb8b8", "#f0b51c", "#d74e0d", "#388816"]
  tab.click("Clear the bench")
  expect tab.is_visible("There's no cloth on the bench")
}

test "a color that will be missed has to be accepted before the first step" {
  tab = open_tab("/")
  enter(tab, "Target for Ground", "#f0f0ff")
  tab.click(each("Sequence", "Workshop"))
  tab.click("Start dyeing")
  expect texts(tab, "dialog .shortfalls strong") == ["Ground"]
  expect region_fill(tab, "dialog figure:first-child", 0) == "#f0f0ff"
  expect region_fill(tab, "dialog figure:last-child", 0) == "#faf5e8"
  expect tab.is_focused("Not yet")
  tab.click("Not yet")
  expect not tab.is_visible("Done")
  tab.click("Start dyeing")
  tab.click("Start anyway")
  expect tab.is_visible("Done") and texts(tab, ".verdict") == ["Off target: Ground"]
}

test "a double click finishes only one step" {
  tab = open_workshop("Adinkrahene")
  tab.double_click("Done")
  expect tab.is_visible("Step 2 of 14")
}

test "a cloth keeps its place through a reload and a new design, and isn't replaced unasked" {
  tab = open_workshop("Adinkrahene")
  finish_steps(tab, 1)
  tab.click("Design")
  tab.click("Use Hibiscus")
  tab.click("Remove Indigo")
  tab.reload()
  expect texts(tab, ".words h2") == ["Dip in Indigo at ¼ strength"]
  tab.click("Sequence")
  tab.click("Start dyeing")
  expect tab.is_visible("Your Adinkrahene cloth is at step 2 of 14. Starting another forgets it.")
  tab.click("Start anyway")
  expect tab.has_text(css(".whole h2"), "Hibiscus") and tab.is_disabled("Back")
}

test "two tabs share one cloth" {
  tab = open_workshop("Adinkrahene")
  other = open_tab("/")
  tab.click("Done")
  other.click("Done")
  expect tab.is_visible("Step 3 of 14") and other.is_visible("Step 3 of 14")
}

test "the cloth on the bench starts in the color that was entered for it" {
  tab = open_tab("/")
  enter(tab, "Color of the undyed cloth", "#fff8ea")
  tab.click("Workshop")
  tab.click("Start dyeing")
  expect region_fill(tab, ".now", 2) == "#fff8ea"
}

test "a cloth that's having its first waxing isn't replaced unasked" {
  tab = open_workshop("Adinkrahene")
  click_all(tab, ["Design", "Use Hibiscus", "Sequence", "Start dyeing"])
  expect tab.is_visible("Your Adinkrahene cloth is at step 1 of 14. Starting another forgets it.")
}

test "starting another cloth asks first at every step, and not once the cloth is finished" {
  set_time_limit(240s)
  tab = open_workshop("Adinkrahene")
  while tab.is_visible("Done") {
    click_all(tab, ["Sequence", "Start dyeing", "Not yet", "Workshop", "Done"])
  }

  click_all(tab, ["Sequence", "Start dyeing"])
  expect tab.is_visible("Step 1 of 14")
}

test "a cloth that was started without amounts opens at its step, and has none once it's revised" {
  set_time_limit(120s)
  tab = open_saves_without_amounts()
  expect tab.is_visible("Step 2 of 8") and tab.has_text(css(".words p"), "with ½ of the dye")
  click_all(tab, ["Done", "I missed a region", "Rings in step 1", "Use the revised sequence"])

  expect tab.count(css(".storyboard .amounts")) == 0
  tab.click("Sequence")
  expect texts(tab, ".storyboard .amounts") == ["10.5 g in 14.0 liters", "10.5 g in 14.0 liters"]
}
