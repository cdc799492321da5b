import test_tabs { BrowserTab, css, open_tab }
import ./driving {
  click_all, enter, exact_jars, finish_steps, in_design, open_workshop, start_with_jars,
}
import ./reading { shows_dialog_buttons }

with test_tabs

test "every screen fits a phone, and a step's words and button are both in view" {
  tab = open_tab("/")
  tab.resize(360, 700)
  for next in ["See the sequence", "Start dyeing", "Done"] {
    expect not tab.overflows_horizontally(css("html"))
    tab.click(next)
  }

  (words, button) = (tab.bounding_box(css(".words")), tab.bounding_box("Done"))
  expect not tab.overflows_horizontally(css("html"))
  expect 0.0 < words.y and words.y + words.height < button.y and button.y + button.height < 700.0
}

test "the jars' fields, a shortage and its dialog fit a phone" {
  set_time_limit(120s)
  tab = start_with_jars(exact_jars, 1)
  tab.resize(320, 700)
  in_design(tab, () => {
    enter(tab, "Jar of Gold", "11")
    enter(tab, "Jar of Indigo", "100000")
    expect not tab.overflows_horizontally(css("html, .weights input"))
  })

  (replan, done) = (tab.bounding_box("Replan with what I have"), tab.bounding_box("Done"))
  expect not tab.overflows_horizontally(css("html")) and replan.y + replan.height < done.y
  tab.click("Replan with what I have")
  expect shows_dialog_buttons(tab, 320, 700)
  click_all(tab, ["Cancel", "Sequence"])
  expect not tab.overflows_horizontally(css("html"))
}

// The amounts on the screen that have a plain space before their unit. `texts` can't tell.
fn loose_amounts(tab: BrowserTab) -> List<Text> {
  words = tab.screen().replace("\n", " ").split(' ').list()
  units: List<Text> = ["g", "grams", "liters", "percent", "strength"]
  var loose = List<Text>()
  for at in 1..words.size {
    (first, second) = (words[at - 1], words[at])
    is_amount = first.bytes.last() is some('0'..='9') or ["¼", "½", "¾", "full"].has(first)
    is_unit = units.any(unit => ["", ".", ","].any(mark => second == "{unit}{mark}"))
    if (is_amount and is_unit) or first == "ΔE" { loose.push("{first} {second}") }
  }

  loose
}

test "no line can break between an amount and its unit" {
  set_time_limit(120s)
  tab = start_with_jars(exact_jars, 15)
  tab.click("Design")
  enter(tab, "Jar of Indigo", "11")
  enter(tab, "Jar of Gold", "-1")
  enter(tab, "Full bath of Gold", "0")
  for (target, amount) in [
    ("Design", "20.0\u{a0}percent"),
    ("Sequence", "700\u{a0}g of cloth"),
    ("Workshop", "4.8\u{a0}g short"),
    ("Replan with what I have", "ΔE\u{a0}"),
  ] {
    tab.click(target)
    expect tab.screen().contains(amount)
    expect loose_amounts(tab) == []
  }
}

test "the keys for Undo and Redo work only where the design can be seen" {
  tab = open_tab("/")
  tab.click("Use Hibiscus")
  tab.press("ctrl+z")
  expect tab.is_visible("Bird")
  tab.press("ctrl+shift+z")
  tab.click("Sequence")
  tab.press("ctrl+z")
  expect tab.is_visible("Hibiscus, stage by stage")
}

test "damaged saves are reported, and the page still works" {
  tab = open_tab("/")
  tab.store(:unsent, "design", "damaged")
  tab.store(:unsent, "bench", "damaged")
  expect tab.texts(css("main > .alert")) == [
    "Your saved design couldn't be read, so this is the example.",
    "The saved steps for your cloth couldn't be read.",
  ]
  expect tab.is_visible("Every color is on target")
}

test "a saved cloth that waxes a region that its motif lacks is reported" {
  tab = open_workshop("Sankofa")
  saved = tab.stored(:unsent, "bench") else panic("nothing was saved")
  tab.store(:unsent, "bench", saved.replace("[0,1,7]", "[0,1,7,8]"))
  expect tab.texts(css("main > .alert")) == ["The saved steps for your cloth couldn't be read."]

  // An open tab goes on showing the last job that it could read.
  expect tab.texts(css(".to-wax li")) == ["Ground", "Border", "Egg and dots"]
}

test "nothing that's pressed or typed at random makes the page panic" {
  set_time_limit(180s)
  tab = open_workshop("Sankofa")
  finish_steps(tab, 4)
  tab.click(each("Design", "I missed a region"))
  tab.run_random_steps(60)
}

test "nothing that's pressed or typed at random makes the page panic when the jars are short" {
  set_time_limit(180s)
  tab = start_with_jars(exact_jars, 4)
  in_design(tab, () => enter(tab, "Jar of Camwood red", "15"))
  tab.click(each("Design", "Replan with what I have"))
  tab.run_random_steps(40)
}

test "every tooltip is on something that Tab reaches" {
  set_time_limit(120s)
  tab = open_tab("/")
  for target in [
    "Remove Camwood red", "Draw one", "Cancel", "Sequence", "Start dyeing", "Start anyway", "Done",
    "I missed a region", "Egg and dots in step 1",
  ] {
    tab.click(target)
    expect tab.count(css("[data-tip]:not(button, [tabindex='0'])")) == 0
  }
}

test "a design that's still on the screen isn't called the example" {
  tab = open_tab("/")
  tab.click("Use Hibiscus")
  tab.store(:unsent, "design", "damaged")
  expect tab.is_visible("Petals") and not tab.has_text(css("main > .alert"), "the example")
}

test "the warning for an unreadable design says which design is shown" {
  set_time_limit(120s)
  tab = open_tab("/")
  if each(true, false) { tab.click("Use Hibiscus") }
  tab.store(:unsent, "design", "damaged")
  if each(true, false) { tab.reload() }
  shown = if tab.is_visible("Petals") { "the last one that this tab had" } else { "the example" }
  expect tab.texts(css("main > .alert"))
    == ["Your saved design couldn't be read, so this is {shown}."]
}

test "every dialog's buttons stay in view while its contents scroll" {
  set_time_limit(240s)
  targets: List<Text> = each(
    ["Draw one"],
    ["Remove Gold", "Remove Camwood red", "Remove Turquoise", "Sequence", "Start dyeing"],
    ["Workshop", "Start dyeing", "Done", "I missed a region", "Ground in step 1"],
  )
  tab = open_tab("/")
  click_all(tab, targets)
  for (width, height) in [(1280, 800), (390, 800), (320, 560), (800, 390)] {
    tab.resize(width, height)
    for distance in [-5000.0, 150.0, 5000.0] {
      tab.scroll_by(css("dialog"), 0.0, distance)
      expect shows_dialog_buttons(tab, width, height)
    }
  }
}

// Of the browser's areas, only :unsent is copied to disk as it's written.
test "whatever is pressed or typed, nothing is saved where a crash could take it" {
  set_time_limit(180s)
  tab = start_with_jars(exact_jars, 2)
  tab.click(each("Design", "Workshop"))
  for _ in 0..4 {
    expect tab.stored_keys(:local) + tab.stored_keys(:device) == []
    expect tab.stored_keys(:session) + tab.stored_keys(:tab) == []
    tab.run_random_steps(10)
  }

  expect tab.stored_keys(:unsent).has("bench") and tab.stored_keys(:unsent).has("design")
}
