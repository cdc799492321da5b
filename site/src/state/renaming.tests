// What becomes of a cloth on the bench, and of its jars, when a dye is renamed.
import test_tabs { open_tab }
import ../driving {
  add_dye, click_all, enter, exact_jars, in_design, open_saves_without_amounts, rename, start_full,
  start_with_jars,
}
import ../reading { jar, texts }

with test_tabs

test "a cloth calls for a renamed dye by its new name, and Done and Back use its jar" {
  set_time_limit(120s)
  tab = start_full(1)
  in_design(tab, () => rename(tab, "Gold", "Marigold"))
  expect texts(tab, ".words h2") == ["Dip in Marigold at full strength"]
  tab.click("Done")
  tab.reload()
  expect jar(tab, "Marigold") == "79.0"
  in_design(tab, () => rename(tab, "Marigold", "Ochre"))
  tab.click("Back")
  expect jar(tab, "Ochre") == "100.0"
}

test "undoing a rename neither returns dye nor takes it, whenever the cloth was started" {
  set_time_limit(120s)
  tab = start_full(0)
  in_design(tab, () => rename(tab, "Gold", "Marigold"))
  if each(true, false) { click_all(tab, ["Sequence", "Start dyeing", "Start anyway"]) }

  click_all(tab, ["Done", "Done", "Design", "Undo"])
  expect jar(tab, "Gold") == "79.0"
  tab.click("Back")
  expect texts(tab, ".words h2") == ["Dip in Gold at full strength"]
  in_design(tab, () => tab.click("Redo"))
  expect jar(tab, "Marigold") == "100.0"
}

test "a dye that takes a freed name gives nothing to the cloth's baths" {
  set_time_limit(120s)
  tab = start_full(1)
  in_design(tab, () => {
    rename(tab, "Gold", "Marigold")
    if each(true, false) {
      rename(tab, "Indigo", "Gold")
    } else {
      add_dye(tab, "Gold", "#7a4a26")
      enter(tab, "Jar of Gold", "100")
    }
  })

  tab.click("Done")
  expect (jar(tab, "Marigold"), jar(tab, "Gold")) == ("79.0", "100.0")
}

test "a renamed dye that's removed keeps its last name at the bench, and can be put back" {
  set_time_limit(120s)
  tab = start_full(1)
  in_design(tab, () => {
    rename(tab, "Gold", "Marigold")
    tab.click("Remove Marigold")
  })

  expect texts(tab, ".words h2") == ["Dip in Marigold at full strength"]
  in_design(tab, () => {
    add_dye(tab, "Marigold", "#7a4a26")
    enter(tab, "Jar of Marigold", "30")
  })

  tab.click("Done")
  expect jar(tab, "Marigold") == "9.0"
}

test "a renamed dye's shortage and revision are as they were, and that can still be taken back" {
  set_time_limit(120s)
  tab = start_with_jars(exact_jars, 15)
  in_design(tab, () => enter(tab, "Jar of Indigo", "11"))
  tab.click("Replan with what I have")
  before = texts(tab, "dialog")[0]
  tab.click("Cancel")

  in_design(tab, () => rename(tab, "Indigo", "Vat blue"))
  expect texts(tab, ".shortage p") == ["There isn't enough dye to finish. Vat blue is 4.8 g short."]
  tab.click("Replan with what I have")
  expect texts(tab, "dialog") == [before.replace("Indigo", "Vat blue")]
  tab.click("Use the revised sequence")

  in_design(tab, () => rename(tab, "Vat blue", "Navy"))
  expect texts(tab, ".words h2") == ["Dip in Navy at ½ strength"]
  tab.click("Take it back")
  expect texts(tab, ".words h2") == ["Dip in Navy at ¾ strength"]
}

test "one tab can finish a bath while another is renaming its dye" {
  set_time_limit(120s)
  tab = start_full(1)
  other = open_tab("/")
  tab.click("Design")
  tab.type("Name of Gold", "Marigold")
  other.click("Done")
  tab.press("enter")
  expect tab.value("Jar of Marigold") == "79.0"
  other.click("Back")
  expect texts(other, ".words h2") == ["Dip in Marigold at full strength"]
  expect tab.value("Jar of Marigold") == "100.0"
}

test "a cloth that was saved before dyes could be renamed follows a rename too" {
  set_time_limit(120s)
  tab = open_saves_without_amounts()
  in_design(tab, () => rename(tab, "Indigo", "Vat blue"))
  expect texts(tab, ".words h2") == ["Dip in Vat blue at ½ strength"]
}
