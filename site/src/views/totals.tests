import test_tabs { BrowserTab, css, open_tab }
import ../driving { add_dye, click_all, draw_line, enter, exact_jars, open_weights, open_with_jars }
import ../reading { fill, texts }

with test_tabs

test "exact jars give the usual steps, and leave nothing over and nothing to buy" {
  set_time_limit(120s)
  usual = open_tab("/", browser: "other")
  usual.click("Sequence")
  expect texts(usual, ".totals .left") == List.filled(4, "Plenty will be left")

  tab = open_with_jars(exact_jars)
  expect tab.count(css(".to-buy")) == 0
  tab.click("Sequence")
  expect texts(tab, ".storyboard li") == texts(usual, ".storyboard li")
  expect texts(tab, ".totals .total") == ["21.0 g", "21.0 g", "15.8 g", "15.8 g"]
  expect texts(tab, ".totals .left") == List.filled(4, "0.0 g will be left")
  expect tab.count(css(".to-buy")) == 0
}

// A line on a ground that takes one full bath of Indigo, which is the only dye.
fn indigo_ground(grams: Str) -> BrowserTab {
  tab = open_weights()
  tab.click("Draw one")
  draw_line(tab)
  tab.click("Save motif")
  enter(tab, "Target for Ground", "#293d82")
  for name in ["Gold", "Camwood red", "Turquoise"] { tab.click("Remove {name}") }
  enter(tab, "Jar of Indigo", grams)
  tab
}

fn baths(tab: BrowserTab) -> List<Text> {
  texts(tab, ".storyboard li:has(.amounts) :is(p, .amounts)")
}

fn needs(more: Str) -> List<Text> {
  ["This is planned with what's in your jars. The usual sequence needs {more}."]
}

test "a short jar gives a weaker bath, whose color is flagged, and the page says what to buy" {
  set_time_limit(120s)
  tab = indigo_ground("16.0")
  expect texts(tab, ".verdict") == ["Off target: Ground"]
  expect fill(tab, "li.flagged .outcome rect") == "#415696"
  expect texts(tab, ".remedies p") == ["There isn't enough dye in your jars for this."]
  expect texts(tab, ".to-buy") == needs("5.0 g more Indigo")

  tab.click("Sequence")
  expect baths(tab) == ["Indigo at ¾ strength, then dry", "15.8 g in 14.0 liters"]
  expect texts(tab, ".totals .left") == ["0.2 g will be left"]
  expect texts(tab, ".to-buy") == needs("5.0 g more Indigo")
  tab.click("Start dyeing")
  expect texts(tab, "dialog .shortfalls strong") == ["Ground"]

  click_all(tab, ["Not yet", "Design"])
  enter(tab, "Jar of Indigo", "21.0")
  tab.click("Sequence")
  expect baths(tab) == ["Indigo at full strength, then dry", "21.0 g in 14.0 liters"]
  expect texts(tab, ".verdict") == ["Every color is on target"] and tab.count(css(".to-buy")) == 0
}

test "two part-filled jars make up one color" {
  set_time_limit(120s)
  tab = indigo_ground("10.5")
  add_dye(tab, "Navy", "#2a3f8f")
  enter(tab, "Jar of Navy", "10.5")
  tab.click("Sequence")
  expect texts(tab, ".storyboard li:has(.amounts) p")
    == ["Indigo at ½ strength, then dry", "Navy at ½ strength, then dry"]
  expect texts(tab, ".verdict") == ["Every color is on target"]
}

test "empty jars leave nothing to start, and blanking one makes it plenty again" {
  set_time_limit(120s)
  tab = open_with_jars(["0", "5.2", "0", "0"])
  tab.click("Sequence")
  expect tab.is_visible("There's too little dye in your jars for a bath that would help.")
  expect texts(tab, ".to-buy")
    == needs("21.0 g more Gold, 15.8 g more Camwood red, 15.8 g more Turquoise, 15.8 g more Indigo")
  tab.click("Design")
  enter(tab, "Jar of Gold", "")
  expect texts(tab, ".regions .mix")[2] == "Gold"
}
