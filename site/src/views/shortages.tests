// What the workshop says and offers when a jar is too short to finish the cloth.
import test_tabs { BrowserTab, css, wait }
import ../driving {
  click_all, enter, exact_jars, finish_steps, in_design, open_workshop, recorded_sun,
  start_with_jars,
}
import ../reading { jar, region_fill, texts }

with test_tabs

fn short_of_indigo(steps_done: Int) -> BrowserTab {
  tab = start_with_jars(exact_jars, steps_done)
  expect tab.count(css(".shortage")) == 0
  in_design(tab, () => enter(tab, "Jar of Indigo", "11.0"))
  expect texts(tab, ".shortage p") == ["There isn't enough dye to finish. Indigo is 4.8 g short."]
  tab
}

test "a short jar is replanned for, and what that loses is shown first" {
  set_time_limit(180s)
  tab = short_of_indigo(15)
  tab.click("Replan with what I have")
  expect tab.count(css("dialog :checked")) == 0
  expect texts(tab, ".lost") == ["Revising with what you have loses these target colors: Ground"]
  expect texts(tab, "dialog .verdict") == ["Every color is on target", "Off target: Ground"]
  expect texts(tab, ".carry-on .short")
    == ["Indigo is 4.8 g short. The picture assumes that you get the dye."]
  expect tab.count(css(".revised .short")) == 0 and region_fill(tab, ".revised", 0) == "#185b8a"
  expect texts(tab, ".revised-steps li") == ["Indigo ½", "Dry", "Boil out", "Dry"]
  expect texts(tab, ".dye-taken") == ["It takes 10.5 g of Indigo."]
  expect texts(tab, "footer .stakes small")
    == ["Carrying on needs more Indigo.", "Revising leaves Ground off target."]

  tab.click("Use the revised sequence")
  expect tab.is_visible("The sequence is revised.") and tab.count(css(".shortage")) == 0
  wait(1m)
  finish_steps(tab, 4)
  expect tab.is_visible("Ayekoo! Your cloth is finished.") and jar(tab, "Indigo") == "0.5"
}

test "a shortage is named long before its bath, and she can carry on regardless" {
  set_time_limit(120s)
  tab = short_of_indigo(3)
  expect tab.is_visible("Step 4 of 19") and tab.count(css(".short-bath")) == 0
  in_design(tab, () => enter(tab, "Jar of Camwood red", "20"))
  click_all(tab, ["Replan with what I have", "Carry on as before"])
  expect tab.is_visible("You're carrying on as before.") and tab.is_visible("Step 4 of 19")
  expect texts(tab, ".shortage p")
    == ["There isn't enough dye to finish. Camwood red is 1.0 g short. Indigo is 4.8 g short."]
}

// The red's two baths take 10.5 g each, so the first leaves 4.5 g, which is too little for any
// bath.
test "a bath that's ticked as already taken isn't there to plan with" {
  set_time_limit(120s)
  tab = start_with_jars(exact_jars, 4)
  in_design(tab, () => enter(tab, "Jar of Camwood red", "15"))
  targets: List<Text> = each(["Replan with what I have"], ["I missed a region", "Sun in step 4"])
  click_all(tab, targets)

  expect tab.has_text(css(".dye-taken"), "Camwood red")
  tab.click("The cloth has already been in this Camwood red bath")
  expect tab.has_text(css(".carry-on .short"), "Camwood red is 6.0\u{a0}g short.")
  expect not tab.has_text(css(".dye-taken"), "Camwood red")
  tab.click("Use the revised sequence")
  expect tab.count(css(".shortage")) == 0
}

test "replanning keeps a miss that's on record" {
  set_time_limit(120s)
  tab = recorded_sun()
  in_design(tab, () => enter(tab, "Jar of Indigo", "11"))
  click_all(tab, ["Replan with what I have", "Use the revised sequence", "I missed a region"])

  expect tab.is_checked("Sun in step 4")
}

test "a revision loses no color to a jar that other regions' baths could use up exactly" {
  set_time_limit(120s)
  tab = open_workshop("Hibiscus")
  in_design(tab, () => {
    for (name, grams) in [("Gold", "20"), ("Indigo", "0"), ("Turquoise", "21")] {
      enter(tab, "Jar of {name}", grams)
    }
  })

  tab.click("Replan with what I have")
  expect texts(tab, ".revised .verdict") == ["Every color is on target"]
  tab.click("Use the revised sequence")
  expect texts(tab, ".verdict") == ["Every color is on target"] and tab.count(css(".shortage")) == 0
}
