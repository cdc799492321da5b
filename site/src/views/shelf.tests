import test_tabs { BrowserTab, css, open_blank_tab, open_tab }
import ../driving { add_dye, enter, open_weights, rename }
import ../reading { fill, texts }

with test_tabs

test "removing a dye flags the colors that needed it, and adding one like it clears them" {
  tab = open_tab("/")
  tab.click("Remove Camwood red")
  expect texts(tab, ".verdict") == ["Off target: Rays, Feathers"]
  add_dye(tab, " Madder ", "#cc2f36")
  expect texts(tab, ".dyes strong") == ["Gold", "Turquoise", "Indigo", "Madder"]
  expect texts(tab, ".verdict") == ["Every color is on target"]
  expect texts(tab, ".regions .mix")[3] == "Gold + Madder ½"
  expect tab.value("Name of the new dye") == ""
}

test "a dye needs a name of its own" {
  tab = open_tab("/")
  add_dye(tab, "  ", "#112233")
  expect tab.is_visible("Give the dye a name.")
  add_dye(tab, "INDIGO ", "#112233")
  expect tab.is_visible("You already have a dye called Indigo.")
  expect texts(tab, ".dyes strong").size == 4
  add_dye(tab, "W".repeat(31), "#112233")
  expect texts(tab, ".dyes strong")[4] == "W".repeat(30)
}

test "the shelf says when it's empty, and when it's full" {
  set_time_limit(120s)
  tab = open_tab("/")
  for name in texts(tab, ".dyes strong") { tab.click("Remove {name}") }
  expect tab.is_visible("Add a dye, or the cloth will stay as it is.")
  expect texts(tab, ".workload") == ["0 baths, 0 waxings, 0 boil-outs"]
  for number in 0..10 { add_dye(tab, "Dye {number}", "#{number}0a0{9 - number}0") }
  expect tab.is_visible("The shelf holds 10 dyes. Remove one to add another.")
}

// At half strength #ff4010 is #ff8040, and a cloth of #80ffff halves its red.
test "a dye's strengths are shown on the cloth that's in use" {
  tab = open_tab("/")
  enter(tab, "Color of Gold", "#ff4010")
  enter(tab, "Color of the undyed cloth", "#80ffff")
  expect fill(tab, ".dyes li:first-child .swatch:nth-child(2) rect") == "#808040"
  expect fill(tab, ".dyes li:first-child .swatch:nth-child(4) rect") == "#804010"
}

test "a looser match accepts a color that a strict one flags" {
  tab = open_tab("/")
  enter(tab, "Target for Egg and dots", "#ffffff")
  tab.click("Strict")
  expect texts(tab, ".verdict") == ["Off target: Egg and dots"]
  tab.click("Loose")
  expect texts(tab, ".verdict") == ["Every color is on target"]
}

fn names(tab: BrowserTab) -> List<Text> { texts(tab, ".dyes strong") }

test "a renamed dye keeps its place and its steps, and a reload keeps its name" {
  set_time_limit(120s)
  tab = open_tab("/")
  rename(tab, "Indigo", "Vat blue")
  for _ in 0..2 {
    expect names(tab) == ["Gold", "Camwood red", "Turquoise", "Vat blue"]
    expect texts(tab, ".regions .mix")[0] == "Turquoise ¾ + Vat blue ¾"
    expect not tab.has_text(css("main"), "Indigo")
    tab.reload()
  }

  tab.click("Sequence")
  for is_printing in [true, false] {
    tab.set_printing(is_printing)
    expect texts(tab, ".storyboard li:nth-last-child(2) :is(small, p, .amounts)")
      == ["Steps 16–17", "Vat blue at ¾ strength, then dry", "15.8 g in 14.0 liters"]
    expect texts(tab, ".storyboard small").last() == "Steps 18–19"
    expect texts(tab, ".totals strong")[3] == "Vat blue"
    expect not tab.has_text(css("main"), "Indigo")
  }
}

test "a renamed dye keeps its percentage and jar, and a new one with its old name has its own" {
  set_time_limit(120s)
  tab = open_weights()
  enter(tab, "Full bath of Gold", "5.0")
  enter(tab, "Jar of Gold", "50")
  enter(tab, "Name of Gold", "Marigold")
  expect names(tab)[0] == "Marigold" and tab.value("Color of Marigold") == "#f5bc1f"
  tab.click("Sequence")
  expect texts(tab, ".totals li:first-child :is(strong, span)")
    == ["Marigold", "35.0 g", "15.0 g will be left"]

  tab.click("Design")
  add_dye(tab, "Gold", "#7a4a26")
  expect (tab.value("Full bath of Gold"), tab.value("Jar of Gold")) == ("3.0", "")
  tab.click("Remove Gold")
  expect (tab.value("Full bath of Marigold"), tab.value("Jar of Marigold")) == ("5.0", "50.0")
}

test "a name that's refused, dropped or the same changes nothing, but new capitals do" {
  set_time_limit(120s)
  tab = open_tab("/")
  rename(tab, "Gold", "   ")
  expect tab.is_visible("Give the dye a name. Gold keeps its name.")
  enter(tab, "Name of Gold", "indigo")
  expect tab.is_visible("You already have a dye called Indigo. Gold keeps its name.")
  expect tab.value("Name of Gold") == "Gold"

  tab.type("Name of Gold", "Ochre")
  tab.press("escape")
  expect tab.value("Name of Gold") == "Gold"
  for same in ["Gold", " Gold "] { rename(tab, "Gold", same) }
  expect names(tab)[0] == "Gold" and tab.value("Name of Gold") == "Gold"
  expect tab.is_disabled("Undo") and tab.count(css(".toast")) == 2

  rename(tab, "Gold", " GOLD ")
  expect tab.value("Name of GOLD") == "GOLD" and tab.is_enabled("Undo")
}

test "renaming a short dye keeps the steps, and is one step for Undo and Redo" {
  set_time_limit(120s)
  tab = open_weights()
  enter(tab, "Jar of Indigo", "11.0")
  tab.click("Sequence")
  before = texts(tab, ".storyboard li")
  expect before.count(card => card.contains("Bath ")) == 7
  expect before.count(card => card.contains("Boil out")) == 3

  tab.click("Design")
  rename(tab, "Indigo", "Vat blue")
  tab.click("Sequence")
  expect texts(tab, ".storyboard li") == before.map(card => card.replace("Indigo", "Vat blue"))
  expect texts(tab, ".to-buy")[0].ends_with("The usual sequence needs 4.8 g more Vat blue.")

  tab.click("Design")
  for (button, name) in [("Undo", "Indigo"), ("Redo", "Vat blue")] {
    tab.click(button)
    expect tab.value("Name of {name}") == name and tab.value("Jar of {name}") == "11.0"
  }
}

test "a suggested dye can be given the name on its label" {
  set_time_limit(120s)
  tab = open_tab("/")
  enter(tab, "Target for Border", "#8a2be2")
  tab.click("Add a dye for Border")
  rename(tab, "Border dye", "Violet")
  expect texts(tab, ".regions .mix")[1] == "Violet"
  expect texts(tab, ".verdict") == ["Every color is on target"]
}

test "the keyboard reaches a name, and goes on from it however the edit ends" {
  set_time_limit(120s)
  tab = open_tab("/")
  tab.press_in("Color of Gold", "tab")
  expect tab.is_focused("Name of Gold")
  tab.type("Name of Gold", "Ochre")
  (keys, name): (List<Text>, Text) =
    each((["tab"], "Ochre"), (["enter", "tab"], "Ochre"), (["escape", "tab"], "Gold"))
  for pressed in keys + ["tab"] { tab.press(pressed) }
  expect tab.is_focused("Remove {name}")
  tab.press("ctrl+z")
  expect names(tab)[0] == "Gold"
}

test "the longest name fits a phone, and its dye's controls still work" {
  set_time_limit(120s)
  long: Text = each("Kumasi market deep camwood red", "W".repeat(30))
  tab = open_blank_tab()
  tab.add_touch_screen()
  tab.visit("/")
  tab.resize(390, 800)
  for target in ["Weights and jars", "Name of Camwood red"] { tab.tap(target) }
  expect tab.is_focused("Name of Camwood red")
  rename(tab, "Camwood red", "{long} and more")
  expect names(tab)[1] == long

  enter(tab, "Color of {long}", "#cc2f37")
  enter(tab, "Full bath of {long}", "2.5")
  enter(tab, "Jar of {long}", "17.5")
  for target in ["Color of", "Full bath of", "Jar of", "Remove"] {
    box = tab.bounding_box("{target} {long}")
    expect box.x >= 0.0 and box.width >= 24.0 and box.x + box.width <= 390.0
  }

  expect tab.value("Color of {long}") == "#cc2f37" and tab.value("Jar of {long}") == "17.5"
  for next in ["Sequence", "Workshop", "Start dyeing", "Done", "Done", "Done", "Done", "Design"] {
    tab.tap(next)
    expect not tab.overflows_horizontally(css("html"))
  }

  tab.tap("Remove {long}")
  expect names(tab) == ["Gold", "Turquoise", "Indigo"]
}

test "the press that leaves a name keeps it, and still does its own job" {
  set_time_limit(120s)
  is_touch = each(true, false)
  tab = open_tab("/")
  tab.type("Name of Gold", "Ochre")
  if is_touch { tab.tap("Remove Gold") } else { tab.click("Remove Gold") }
  expect names(tab) == ["Camwood red", "Turquoise", "Indigo"]
  tab.click("Undo")
  tab.type("Name of Ochre", "Marigold")
  if is_touch { tab.tap("Sequence") } else { tab.click("Sequence") }
  expect texts(tab, ".totals strong")[0] == "Marigold"
}

test "keeping a name that wraps doesn't move the rows below it" {
  tab = open_tab("/")
  tab.type("Name of Gold", "Kumasi market deep camwood red")
  before = tab.bounding_box("Remove Indigo")
  tab.press("tab")
  expect tab.bounding_box("Remove Indigo") == before
}
