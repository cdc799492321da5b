import test_tabs { BrowserTab, open_tab }
import ../reading { enter, fill, texts }

with test_tabs

fn add_dye(tab: BrowserTab, name: Str, hex: Str) {
  enter(tab, "Color of the new dye", hex)
  tab.type("Name of the new dye", name)
  tab.click("Add dye")
}

test "removing a dye flags the colors that needed it, and adding one like it clears them" {
  tab = open_tab("/")
  tab.click("Remove Camwood red")
  expect texts(tab, ".verdict") == ["Off target: Rays, Feathers"]
  add_dye(tab, " Madder ", "#cc2f36")
  expect texts(tab, ".dyes strong") == ["Gold", "Turquoise", "Indigo", "Madder"]
  expect texts(tab, ".verdict") == ["Every color is on target"]
  expect texts(tab, ".regions .mix")[3] == "Gold + Madder ½"
  expect tab.value("Name of the new dye") == ""
}

test "a dye needs a name of its own" {
  tab = open_tab("/")
  add_dye(tab, "  ", "#112233")
  expect tab.is_visible("Give the dye a name.")
  add_dye(tab, "INDIGO ", "#112233")
  expect tab.is_visible("You already have a dye called Indigo.")
  expect texts(tab, ".dyes strong").size == 4
}

test "the shelf says when it's empty, and when it's full" {
  set_time_limit(120s)
  tab = open_tab("/")
  for name in texts(tab, ".dyes strong") { tab.click("Remove {name}") }
  expect tab.is_visible("Add a dye, or the cloth will stay as it is.")
  expect texts(tab, ".workload") == ["0 baths, 0 waxings, 0 boil-outs"]
  for number in 0..10 { add_dye(tab, "Dye {number}", "#{number}0a0{9 - number}0") }
  expect tab.is_visible("The shelf holds 10 dyes. Remove one to add another.")
}

// At half strength #ff4010 is #ff8040, and a cloth of #80ffff halves its red.
test "a dye's strengths are shown on the cloth that's in use" {
  tab = open_tab("/")
  enter(tab, "Color of Gold", "#ff4010")
  enter(tab, "Color of the undyed cloth", "#80ffff")
  expect fill(tab, ".dyes li:first-child .swatch:nth-child(2) rect") == "#808040"
  expect fill(tab, ".dyes li:first-child .swatch:nth-child(4) rect") == "#804010"
}

test "a looser match accepts a color that a strict one flags" {
  tab = open_tab("/")
  enter(tab, "Target for Egg and dots", "#ffffff")
  tab.click("Strict")
  expect texts(tab, ".verdict") == ["Off target: Egg and dots"]
  tab.click("Loose")
  expect texts(tab, ".verdict") == ["Every color is on target"]
}
