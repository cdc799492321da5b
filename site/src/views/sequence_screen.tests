import json
import test_tabs { BrowserTab, css, open_tab }
import ../design { Design }
import ../driving { enter }
import ../reading { coated, fill, region_fills, texts }
import ../rules/color { from_hex }
import ../rules/dye { Bath }
import ../sample_designs { stocked }

with test_tabs

test "the storyboard names each step" {
  tab = open_tab("/")
  tab.click("See the sequence")
  expect texts(tab, ".storyboard .title")[..8]
    == ["Wax", "Bath 1", "Wax", "Bath 2", "Wax", "Bath 3", "Boil out", "Wax"]
  expect texts(tab, ".storyboard small")[..3] == ["Step 1", "Steps 2–3", "Step 4"]
  expect texts(tab, ".storyboard p") == [
    "Ground, Border, Egg and dots",
    "Gold at full strength, then dry",
    "Sun, Leaves",
    "Camwood red at ½ strength, then dry",
    "Rays",
    "Camwood red at ½ strength, then dry",
    "All the wax comes off, then dry",
    "Sun, Rays, Feathers, Egg and dots",
    "Turquoise at ¾ strength, then dry",
    "Border, Leaves",
    "Indigo at ¾ strength, then dry",
    "All the wax comes off, then dry",
  ]
}

test "the storyboard gives each bath's dye and water, on the screen and on paper" {
  tab = open_tab("/")
  tab.click("Sequence")
  tab.set_printing(each(false, true))
  expect texts(tab, ".storyboard .amounts")
    == ["21.0", "10.5", "10.5", "15.8", "15.8"].map(grams => "{grams} g in 14.0 liters")
}

test "each picture has the colors and the wax that its step leaves" {
  tab = open_tab("/")
  tab.click("Sequence")
  (waxing, bath, boiled) =
    (".storyboard li:nth-child(3)", ".storyboard li:nth-child(4)", ".storyboard li:nth-child(7)")
  expect (coated(tab, waxing, "fresh"), coated(tab, waxing, "waxed")) == ([2, 4], [0, 1, 7])
  expect region_fills(tab, waxing, 4) == ["#faf5e8", "#faf5e8", "#f0b51c", "#f0b51c"]
  expect region_fills(tab, bath, 4) == ["#faf5e8", "#faf5e8", "#f0b51c", "#d74e0d"]
  expect coated(tab, bath, "waxed") == [0, 1, 2, 4, 7]
  expect coated(tab, boiled, "waxed").is_empty()
}

test "the chart follows each region through the baths, and flags a miss" {
  tab = open_tab("/")
  enter(tab, "Target for Egg and dots", "#f0f0ff")
  tab.click("Sequence")
  expect texts(tab, "thead th") == [
    "Region", "1. Gold", "2. Camwood red ½", "3. Camwood red ½", "4. Turquoise ¾", "5. Indigo ¾",
    "Target",
  ]
  expect texts(tab, "tbody tr:nth-child(5) .cell")
    == ["Leaves", "Dyed", "Waxed", "Waxed", "Dyed", "Waxed", "Met"]
  expect fill(tab, "tbody tr:nth-child(5) > :nth-child(2) rect") == "#f0b51c"
  expect fill(tab, "tbody tr:nth-child(5) > :nth-child(5) rect") == "#388816"
  expect texts(tab, "tbody tr:nth-child(8) .cell").last() == "Off target"
  expect texts(tab, ".verdict") == ["Off target: Egg and dots"]
}

test "the screen follows another tab's changes, down to having nothing to dye" {
  (tab, other) = (open_tab("/"), open_tab("/"))
  tab.click("Sequence")
  other.click("Use Adinkrahene")
  expect texts(tab, "thead th").size == 6
  for name in texts(other, ".dyes strong") { other.click("Remove {name}") }
  expect tab.is_visible("There's nothing to dye yet. Choose a color that your dyes can make.")
}

// A sheet of A4 or Letter is a little wider than this between its margins.
fn printed(saved: Design) -> BrowserTab {
  tab = open_tab("/")
  tab.store(:unsent, "design", json.encode(saved))
  tab.reload()
  tab.click("Sequence")
  tab.resize(700, 1000)
  tab.set_printing(true)
  tab
}

fn long_design() -> Design {
  targets: List<u32> = [
    0xd7b389, 0x26602d, 0x76417a, 0xc9b793, 0x6c3f47, 0xad0317, 0x061714, 0x338eb0,
  ]
  shelf: List<u32> = [
    0xe1c9b7, 0x338eb0, 0xb1cd9a, 0x6fad95, 0xcc9654, 0x7f595b, 0x688429, 0x93498c, 0x9a0461,
    0x36fdf6,
  ]
  var long = stocked([], :strict)
  for at, rgb in shelf {
    long.add_or_put_back_dye("Procion {at}", from_hex(rgb), on_bench: [])
  }

  for region, rgb in targets { long.set_target(region, from_hex(rgb)) }
  long
}

test "a chart of fourteen baths fits the printed sheet" {
  set_time_limit(120s)
  tab = printed(long_design())
  expect texts(tab, "thead th").size == 16
  expect not tab.overflows_horizontally(css("html"))
}

// Each dyed region's target is three baths of a dye of its own, from round the color wheel.
test "the printed sheet fits with the longest names, and with few baths or many" {
  set_time_limit(120s)
  shelf: List<u32> = [
    0xbbeaea, 0xc3fbd1, 0xd9f7bf, 0xf2e2bc, 0xfccaca, 0xf2bce2, 0xd9bff7, 0xc3d1fb,
  ]
  (dyed, bath_count) = each((1, 3), (2, 5), (8, 19))
  var wide = stocked([], :strict)
  for region, rgb in shelf {
    wide.add_or_put_back_dye("{region}".pad_end(30, fill: 'W'), from_hex(rgb), on_bench: [])
    baths = List.filled(if region < dyed { 3 } else { 0 }, Bath {
      dye: wide.shelf.dyes[region],
      strength: 4,
    })

    wide.set_target(region, wide.sample(baths))
    wide.motifs[0].regions[region].name = "{region}".pad_end(24, fill: 'W')
  }

  tab = printed(wide)
  expect texts(tab, "thead th").size == bath_count + 2
  expect not tab.overflows_horizontally(css("html, th, td"))
}
