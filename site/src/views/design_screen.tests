import test_tabs { BrowserTab, css, open_tab, role, wait }
import ../driving { add_dye, click_all, enter, open_weights, open_with_jars, rename }
import ../reading { fill, region_fill, texts }

with test_tabs

test "the first visit shows a motif, and how each of its colors is mixed" {
  tab = open_tab("/")
  expect region_fill(tab, ".preview", 0) == "#0f4077"
  expect texts(tab, ".verdict") == ["Every color is on target"]
  expect texts(tab, ".workload") == ["5 baths, 5 waxings, 2 boil-outs"]
  expect texts(tab, ".regions .mix")[3] == "Gold + Camwood red ½"
  tab.click("Use Adinkrahene")
  expect texts(tab, ".workload") == ["4 baths, 4 waxings, 1 boil-out"]
  expect texts(tab, ".regions .mix") == ["Indigo ×1½", "Indigo", "Indigo ½", "Indigo ¼", "Undyed"]
}

test "a target out of reach is flagged, and the preview shows what would come of it" {
  tab = open_tab("/")
  enter(tab, "Target for Ground", "#f0f0ff")
  expect texts(tab, ".verdict") == ["Off target: Ground"]
  expect texts(tab, "li.flagged strong") == ["Ground"]
  expect fill(tab, "li.flagged .outcome rect") == "#faf5e8"
  expect region_fill(tab, ".preview", 0) == "#f0f0ff"
  tab.click("As dyed")
  expect region_fill(tab, ".preview", 0) == "#faf5e8"
}

test "each motif keeps its colors, even after a reload" {
  tab = open_tab("/")
  enter(tab, "Target for Sun", "#aa2200")
  tab.click("Select Egg and dots")
  tab.click("Use Adinkrahene")
  expect texts(tab, "li.selected strong") == ["Ground"]
  tab.reload()
  expect tab.is_visible("Rings")
  tab.click("Use Sankofa")
  expect tab.value("Target for Sun") == "#aa2200"
}

test "a change can be undone and redone, but not over another tab's work" {
  tab = open_tab("/")
  enter(tab, "Target for Ground", "#aa2200")
  tab.click("Undo")
  expect tab.value("Target for Ground") == "#0f4077"
  tab.click("Redo")
  expect tab.value("Target for Ground") == "#aa2200" and not tab.is_disabled("Undo")
  enter(open_tab("/"), "Target for Sun", "#112233")
  expect tab.value("Target for Sun") == "#112233" and tab.is_disabled("Undo")
}

test "a part that's tapped on the cloth takes a color from the palette" {
  tab = open_tab("/")
  tab.click("Use Jamestown")
  tab.click(css(".preview svg"))  // There's a dot of foam in the very middle.
  expect texts(tab, "li.selected strong") == ["Foam"]
  tab.click("Color it Gold")
  expect tab.value("Target for Foam") == "#f0b51c"

  // The fish's bath is near enough to share, unless the match is strict.
  expect texts(tab, "li.selected .mix") == ["Gold ¾"]
  tab.click("Strict")
  expect texts(tab, "li.selected .mix") == ["Gold"]
}

test "a flagged target can be given a dye of its own" {
  tab = open_tab("/")
  enter(tab, "Target for Rays", "#d020c0")
  expect texts(tab, ".remedies p") == ["Your dyes don't come close to this in 3 baths."]
  tab.click("Add a dye for Rays")
  expect texts(tab, ".verdict") == ["Every color is on target"]
  expect texts(tab, ".regions .mix")[3] == "Rays dye"
}

test "a target that's too light can only be settled for" {
  tab = open_tab("/")
  enter(tab, "Target for Ground", "#f0f0ff")
  expect texts(tab, ".remedies p") == ["This is too light for your cloth, since dye only darkens."]
  expect texts(tab, ".remedies button") == ["Accept the dyed color"]
  tab.click("Accept the dyed color for Ground")
  expect tab.value("Target for Ground") == "#faf5e8"
  expect texts(tab, ".verdict") == ["Every color is on target"]
}

test "an accepted color is met with a short jar, after a reload too, and is one step to undo" {
  set_time_limit(120s)
  tab = open_weights()
  tab.click("Strict")
  enter(tab, "Target for Ground", "#5c3b0e")
  enter(tab, "Jar of Gold", "5")
  before = texts(tab, "li.flagged strong")
  expect before == ["Ground", "Sun", "Rays", "Leaves", "Feathers", "Bird"]
  expect fill(tab, ".regions li:nth-child(7) .outcome rect") == "#111217"

  tab.click("Accept the dyed color for Bird")
  for (target, flagged) in [("#111217", before[..5].list()), ("#0c0903", before)] {
    expect (tab.value("Target for Bird"), texts(tab, "li.flagged strong")) == (target, flagged)
    tab.click(if target == "#111217" { "Undo" } else { "Redo" })
  }

  for _ in 0..2 {
    expect tab.value("Target for Bird") == "#111217"
    expect texts(tab, "li.flagged strong") == before[..5]
    tab.reload()
  }
}

test "accepting one color doesn't flag another that takes over three baths" {
  set_time_limit(120s)
  tab = open_tab("/")
  tab.click("Strict")
  enter(tab, "Target for Border", "#800080")
  enter(tab, "Target for Bird", "#003000")
  expect texts(tab, ".verdict") == ["Off target: Border"]
  tab.click("Accept the dyed color for Border")
  expect texts(tab, ".verdict") == ["Every color is on target"]
}

test "accepting one color doesn't flag another when the jars are short" {
  set_time_limit(120s)
  tab = open_with_jars(["34", "10", "", "26"])
  expect texts(tab, ".verdict") == ["Off target: Rays, Feathers"]
  tab.click("Accept the dyed color for Rays")
  expect texts(tab, ".verdict") == ["Off target: Feathers"]
}

test "the keyboard can find out how far a color is from its target" {
  tab = open_tab("/")
  tab.press_in("Target for Ground", "tab")
  wait(1s)
  expect tab.texts(role(:tooltip)) == ["ΔE 0.0 from the target"]
}

test "a full shelf offers no dye for a flagged color, until one is removed" {
  set_time_limit(180s)
  tab = open_tab("/")
  for number in 1..=6 { add_dye(tab, "Brown {number}", "#7a4a26") }
  enter(tab, "Target for Border", "#8a2be2")
  expect texts(tab, ".verdict") == ["Off target: Border"]
  expect texts(tab, ".remedies button") == ["Accept the dyed color"]

  tab.click("Remove Brown 6")
  expect texts(tab, ".remedies button") == ["Accept the dyed color", "Add a dye"]
  tab.click("Add a dye for Border")
  expect texts(tab, ".dyes strong")[8..] == ["Brown 5", "Border dye"]
  expect tab.value("Color of Border dye") == "#8d2df8"
  expect texts(tab, ".verdict") == ["Every color is on target"]
}

// This goes to Sequence to look, and comes back.
fn expect_the_kept_baths(tab: BrowserTab) {
  expect texts(tab, ".verdict") == ["Every color is on target"]
  expect texts(tab, ".workload") == ["7 baths, 7 waxings, 3 boil-outs"]
  tab.click("Sequence")
  expect texts(tab, ".storyboard li:has(.amounts) p").map(words => Text(words.cut_text(" at ").0))
    == ["Ochre", "Turquoise", "Camwood red", "Camwood red", "Indigo", "Turquoise", "Indigo"]
  expect texts(tab, ".storyboard .amounts")
    == ["42.0", "31.5", "21.0", "21.0", "21.0", "31.5", "10.5"].map(
      grams => "{grams} g in 28.0 liters"
    )
  tab.click("Design")
}

test "a kept sequence outlasts a new weight, a rename, another motif, Undo and a reload" {
  set_time_limit(180s)
  tab = open_weights()
  tab.click("Strict")
  enter(tab, "Target for Border", "#800080")
  enter(tab, "Target for Bird", "#003000")
  tab.click("Accept the dyed color for Border")
  expect tab.value("Target for Border") == "#5b3450"
  enter(tab, "Weight of the dry cloth", "1400")
  rename(tab, "Gold", "Ochre")
  click_all(tab, ["Use Hibiscus", "Use Sankofa"])
  expect_the_kept_baths(tab)

  tab.click("Remove Indigo")
  expect texts(tab, ".verdict") == ["Off target: Ground, Border, Bird"]
  tab.click("Undo")
  expect_the_kept_baths(tab)
  tab.reload()
  expect_the_kept_baths(tab)
}
