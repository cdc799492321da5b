import test_tabs { css }
import ../driving { add_dye, click_all, enter, finish_steps, open_weights }
import ../reading { texts }

with test_tabs

const weight = "Weight of the dry cloth"

test "the amounts follow the weight and each dye's percentage, even after a reload" {
  tab = open_weights()
  expect (tab.value(weight), tab.value("Full bath of Gold")) == ("700", "3.0")
  enter(tab, weight, "330")
  enter(tab, "Full bath of Camwood red", "2.5")
  tab.reload()
  tab.click("Weights and jars")
  expect (tab.value(weight), tab.value("Full bath of Camwood red")) == ("330", "2.5")

  tab.click("Sequence")
  expect texts(tab, ".storyboard .amounts")
    == ["9.9", "4.2", "4.2", "7.5", "7.5"].map(grams => "{grams} g in 6.6 liters")
  expect texts(tab, ".totals .total") == ["9.9 g", "8.4 g", "7.5 g", "7.5 g"]
}

test "an entry that's refused gets its reason, and the old value stays" {
  set_time_limit(120s)
  for (label, typed, kept, reason) in [
    (weight, "0", "700", "a whole number of grams, from 1 to 50,000."),
    (weight, "1.5", "700", "a whole number of grams, from 1 to 50,000."),
    (weight, "50001", "700", "a whole number of grams, from 1 to 50,000."),
    (weight, "", "700", "a whole number of grams, from 1 to 50,000."),
    ("Full bath of Gold", "0", "3.0", "Gold has to be from 0.1 to 20.0\u{a0}percent, in tenths."),
    (
      "Full bath of Gold",
      "2.55",
      "3.0",
      "Gold has to be from 0.1 to 20.0\u{a0}percent, in tenths.",
    ),
    ("Jar of Gold", "-1", "", "Gold has to be blank, or from 0 to 100,000\u{a0}grams, in tenths."),
  ] {
    tab = open_weights()
    enter(tab, label, typed)
    expect tab.has_text(css(".toast"), reason)
    expect tab.value(label) == kept and tab.is_disabled("Undo")
    tab.close()
  }
}

test "a removed dye's percentage goes with it, and comes back with Undo" {
  tab = open_weights()
  enter(tab, "Full bath of Gold", "5")
  tab.click("Remove Gold")
  add_dye(tab, "Gold", "#7a4a26")
  expect tab.value("Full bath of Gold") == "3.0"
  for _ in 0..2 { tab.click("Undo") }
  expect tab.value("Full bath of Gold") == "5.0"
}

test "a started cloth keeps its amounts, and a revision's new baths take today's percentages" {
  set_time_limit(120s)
  tab = open_weights()
  click_all(tab, ["Workshop", "Start dyeing"])

  // At step 4 the revision only adds the missed wax. At step 10 it has a bath of its own.
  (done, indigo_bath) = each((3, "15.8 g in 14.0 liters"), (9, "31.5 g in 14.0 liters"))
  finish_steps(tab, done)
  tab.click("Design")
  enter(tab, weight, "1400")
  enter(tab, "Full bath of Indigo", "6")
  tab.click("Workshop")
  expect texts(tab, ".storyboard .amounts").last() == "15.8 g in 14.0 liters"

  click_all(tab, ["I missed a region", "Ground in step 1", "Use the revised sequence"])

  expect texts(tab, ".storyboard p").has("Indigo at ¾ strength, then dry")
  expect texts(tab, ".storyboard .amounts").has(indigo_bath)
}

test "a comma may mark thousands but not tenths, and a field shows its number plainly" {
  set_time_limit(120s)
  tab = open_weights()
  entries = [(weight, "1,250"), ("Full bath of Gold", "2.50"), ("Jar of Gold", "2,5")]
  for (label, typed) in entries { enter(tab, label, typed) }
  expect entries.map(((label, _)) => tab.value(label)) == ["1250", "2.5", ""]
  expect tab.count(css(".toast")) == 1
  expect tab.has_text(css(".toast"), "The jar of Gold has to be blank, or from 0 to 100,000")
  tab.click("Sequence")
  expect texts(tab, ".storyboard .amounts")
    == ["31.3", "18.8", "18.8", "28.2", "28.2"].map(grams => "{grams} g in 25.0 liters")
}
