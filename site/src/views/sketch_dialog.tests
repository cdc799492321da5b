import test_tabs { BrowserTab, css, open_tab }
import ../driving { click_all, draw_line, enter }
import ../reading { texts }

with test_tabs

fn open_pad() -> BrowserTab {
  tab = open_tab("/")
  tab.click("Draw one")
  tab
}

// The ground is one of the shapes.
fn stroke_count(tab: BrowserTab) -> Int { tab.count(css(".pad [data-region]")) - 1 }

test "a motif is drawn, named and planned" {
  tab = open_pad()
  expect tab.is_disabled("Save motif") and tab.count(css(".inks button")) == 8
  tab.click("Draw Region 4")
  draw_line(tab)
  tab.type("Region name", "ground")
  expect tab.is_visible("Give each region a name of its own.") and tab.is_disabled("Save motif")
  tab.type("Region name", "Waves")
  tab.type("Motif name", "Labadi")
  tab.click("Save motif")
  tab.reload()
  expect tab.browser_messages().is_empty()
  expect texts(tab, ".regions strong") == ["Ground", "Waves"]
  tab.click("Sequence")
  expect tab.is_visible("Labadi, stage by stage")
  expect texts(tab, ".storyboard p")[..3]
    == ["Turquoise at ¾ strength, then dry", "Waves", "Indigo at ¾ strength, then dry"]
}

test "a tap lands where it's made" {
  tab = open_pad()
  tab.click("Once")
  side = tab.bounding_box(css(".pad")).width
  tab.point_at(css(".pad"), side * 0.75, side * 0.25)
  tab.pointer_down()
  tab.pointer_up()
  path = tab.attribute(css(".pad [data-region='1']"), "d") else ""
  expect path.starts_with("M100.0,-100.0C")
}

test "redrawing a motif keeps its colors, and removing it can be undone" {
  tab = open_pad()
  draw_line(tab)
  tab.click("Save motif")
  enter(tab, "Target for Region 1", "#aa2200")
  tab.click("Redraw")
  tab.click("Draw Region 2")
  draw_line(tab, lower_by: 60.0)
  tab.click("Save motif")
  expect texts(tab, ".regions strong") == ["Ground", "Region 1", "Region 2"]
  expect tab.value("Target for Region 1") == "#aa2200" and tab.count("Use My motif") == 1
  tab.click("Remove motif")
  tab.click("Remove")
  expect tab.count("Use My motif") == 0
  tab.click("Undo")
  expect tab.count("Use My motif") == 1
}

test "Escape doesn't lose a drawing without asking" {
  tab = open_pad()
  draw_line(tab)
  draw_line(tab)
  tab.click("Undo a stroke")
  tab.press("escape")
  tab.click("Keep drawing")
  expect stroke_count(tab) == 1
  tab.click("Cancel")
  tab.click("Discard")
  expect not tab.is_visible("Save motif") and tab.count("Use My motif") == 0
}

test "a second finger doesn't end a stroke, and an interrupted one is dropped" {
  tab = open_pad()
  tab.finger_down(css(".pad"), 40.0, 40.0)
  tab.finger_down(css(".pad"), 200.0, 200.0, finger: 2)
  tab.finger_up(finger: 2)
  tab.finger_move(css(".pad"), 90.0, 60.0)
  expect stroke_count(tab) == 1 and tab.is_disabled("Undo a stroke")
  tab.cancel_touch()
  expect stroke_count(tab) == 0
}

test "a reload doesn't lose a drawing without asking" {
  tab = open_pad()
  draw_line(tab)
  tab.reload()
  expect tab.browser_messages() == ["Leave site?"]
}

test "every way out of a drawing asks first, just if something would be lost" {
  set_time_limit(180s)
  tab = open_pad()
  changed = each("Motif name", "Region name", "strokes", "nothing")
  match changed {
    "strokes" => draw_line(tab)
    "nothing" => tab.click("Fine")
    else => tab.type(changed, "Waves")
  }

  match each("escape", "cancel", "reload") {
    "escape" => tab.press("escape")
    "cancel" => tab.click("Cancel")
    else => tab.reload()
  }

  has_asked = tab.is_visible("Keep drawing") or tab.browser_messages() == ["Leave site?"]
  expect has_asked == (changed != "nothing")
}

// Draws a line in Region 3, and the same line over it in Region 2.
fn draw_twice(lower_brush: Str, upper_brush: Str) -> BrowserTab {
  tab = open_pad()
  for (region, brush) in [(3, lower_brush), (2, upper_brush)] {
    tab.click("Draw Region {region}")
    tab.click(brush)
    draw_line(tab)
  }

  tab
}

test "a region that's wholly painted over isn't dyed" {
  set_time_limit(120s)
  tab = draw_twice(each("Fine", "Bold"), "Bold")
  expect texts(tab, ".dropped") == ["Region 3 can't be seen, and will be dropped."]
  tab.click("Save motif")
  expect texts(tab, ".regions strong") == ["Ground", "Region 2"]
  expect tab.is_visible("2 baths, 2 waxings, 2 boil-outs")
  tab.click("Sequence")
  expect not tab.has_text(css(".storyboard"), "Camwood red")
}

test "undoing the stroke that covers a region brings it back" {
  tab = draw_twice("Fine", "Bold")
  tab.click("Undo a stroke")
  expect tab.count(css(".dropped")) == 0
  tab.click("Save motif")
  expect texts(tab, ".regions strong") == ["Ground", "Region 3"]
}

fn expect_both_regions_saved(tab: BrowserTab) {
  expect tab.count(css(".dropped")) == 0
  tab.click("Save motif")
  expect texts(tab, ".regions strong") == ["Ground", "Region 2", "Region 3"]
}

test "a region is kept if only its edges show" {
  expect_both_regions_saved(draw_twice("Bold", "Fine"))
}

test "a region is kept if it's only a Fine dot" {
  tab = open_pad()
  tab.click("Draw Region 2")
  draw_line(tab)
  click_all(tab, ["Draw Region 3", "Fine", "Once"])
  tab.point_at(css(".pad"), 200.0, 220.0)
  tab.pointer_down()
  tab.pointer_up()
  expect_both_regions_saved(tab)
}

test "a drawing that's all painted out says why it can't be saved" {
  tab = open_pad()
  draw_line(tab)
  tab.click("Draw Ground")
  draw_line(tab)
  expect tab.is_disabled("Save motif")
  expect texts(tab, "dialog footer p")
    == ["Region 1 can't be seen, and will be dropped. Drag on the cloth to draw."]
}

test "a saved motif keeps a hidden region until it's redrawn" {
  set_time_limit(120s)
  tab = draw_twice("Bold", "Fine")
  tab.click("Save motif")
  saved = tab.stored(:unsent, "design") else panic("nothing was saved")
  tab.store(:unsent, "design", saved.replace(`"fine"`, `"bold"`))
  tab.reload()
  tab.click("Redraw")
  expect texts(tab, ".dropped") == ["Region 3 can't be seen, and will be dropped."]
  tab.click("Cancel")
  expect texts(tab, ".regions strong") == ["Ground", "Region 2", "Region 3"]
  click_all(tab, ["Redraw", "Save motif"])
  expect texts(tab, ".regions strong") == ["Ground", "Region 2"]
  expect tab.value("Target for Region 2") == "#f0b51c"
}

test "a saved region whose strokes are all undone is named before it's dropped" {
  tab = draw_twice("Bold", "Fine")
  click_all(tab, ["Save motif", "Redraw", "Undo a stroke"])
  expect texts(tab, ".dropped") == ["Region 2 can't be seen, and will be dropped."]
}
