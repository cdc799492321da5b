// Ways for the page's tests to work it, and to bring it to a starting point.
import test_tabs { BrowserTab, css, open_tab, wait }

pub fn click_all(tab: BrowserTab, labels: [Text]) {
  for label in labels { tab.click(label) }
}

// Fills in a field and leaves it, which is when the page hears of the change.
pub fn enter(tab: BrowserTab, label: Str, text: Str) {
  tab.type(label, text)
  tab.press("tab")
}

pub fn add_dye(tab: BrowserTab, name: Str, hex: Str) {
  enter(tab, "Color of the new dye", hex)
  tab.type("Name of the new dye", name)
  tab.click("Add dye")
}

pub fn rename(tab: BrowserTab, name: Str, new_name: Str) {
  tab.type("Name of {name}", new_name)
  tab.press("enter")
}

pub fn finish_steps(tab: BrowserTab, count: Int) {
  for _ in 0..count { tab.click("Done") }
}

pub fn draw_line(tab: BrowserTab, lower_by: F64 = 0.0) {
  tab.point_at(css(".pad"), 40.0, 40.0 + lower_by)
  tab.pointer_down()
  tab.point_at(css(".pad"), 120.0, 60.0 + lower_by)
  tab.pointer_up()
}

// Goes to the fields in Design, and then back to the bench.
pub fn in_design(tab: BrowserTab, visit: fn()) {
  tab.click("Design")
  if not tab.is_visible("Dry cloth") { tab.click("Weights and jars") }
  visit()
  tab.click("Workshop")
}

pub fn open_weights() -> BrowserTab {
  tab = open_tab("/")
  tab.click("Weights and jars")
  tab
}

// What the example's sequence takes of Gold, Camwood red, Turquoise and Indigo.
pub const exact_jars: List<Text> = ["21.0", "21.0", "15.8", "15.8"]

const example_dyes: List<Text> = ["Gold", "Camwood red", "Turquoise", "Indigo"]

pub fn open_with_jars(grams: [Text]) -> BrowserTab {
  tab = open_weights()
  for at, name in example_dyes { enter(tab, "Jar of {name}", grams[at]) }
  tab
}

pub fn start_with_jars(grams: [Text], steps_done: Int) -> BrowserTab {
  tab = open_with_jars(grams)
  click_all(tab, ["Workshop", "Start dyeing"])
  finish_steps(tab, steps_done)
  tab
}

pub fn open_workshop(motif_name: Str) -> BrowserTab {
  tab = open_tab("/")
  click_all(tab, ["Use {motif_name}", "Workshop", "Start dyeing"])
  tab
}

// A design and a cloth as the page saved them before it gave amounts. The cloth is at step 2, and
// its baths are Indigo at ½ strength, twice.
pub fn open_saves_without_amounts() -> BrowserTab {
  motif = `{"name":"Adinkrahene","art":"adinkrahene","regions":[`
    + `{"name":"Ground","target":"#293d82"},{"name":"Bands","target":"#293d82"},`
    + `{"name":"Diamonds","target":"#657aae"},{"name":"Combing and dots","target":"#faf5e8"},`
    + `{"name":"Rings","target":"#faf5e8"}]}`
  indigo = `{"name":"Indigo","color":"#2a3f8f"}`
  bath = `{"dip":{"dye":` + indigo + `,"strength":2}},"dry",`
  old_design = `{"motifs":[`
    + motif
    + `],"chosen":0,"cloth_color":"#faf5e8","dyes":[`
    + indigo
    + `],"tolerance":"close"}`
  old_job = `{"goal":{"targets":["#293d82","#293d82","#657aae","#faf5e8","#faf5e8"],`
    + `"tolerance":"close"},"cloth_color":"#faf5e8","steps":[{"wax":[3,4]},`
    + bath
    + `{"wax":[2]},`
    + bath
    + `"boil_out","dry"],"done":1,"accepted":[]}`

  tab = open_tab("/")
  tab.store(:local, "design", old_design)
  tab.store(:unsent, "bench", `{"work":{"motif":` + motif + `,"job":` + old_job + `}}`)
  tab.reload()
  tab
}

// The sun is waxed in step 4, to keep it gold through the red baths of steps 5 and 8.
pub fn miss_the_sun(steps_done: Int) -> BrowserTab {
  tab = open_workshop("Sankofa")
  finish_steps(tab, steps_done)
  tab.click("I missed a region")
  tab.click("Sun in step 4")
  tab
}

// The toast goes, and the page is reloaded.
pub fn come_back_later(tab: BrowserTab) {
  wait(1m)
  tab.reload()
}

pub fn recorded_sun() -> BrowserTab {
  tab = miss_the_sun(5)
  tab.click("Use the revised sequence")
  come_back_later(tab)
  tab
}

// Each jar starts with 100 g.
pub fn start_full(steps_done: Int) -> BrowserTab {
  start_with_jars(List.filled(4, "100"), steps_done)
}
