// Ways for the page's tests to read back what it draws.
import colors
import test_tabs { BoundingBox, BrowserTab, css }
import ./driving { in_design }
import ./rules/color

pub fn texts(tab: BrowserTab, selector: Str) -> List<Text> { tab.texts(css(selector)) }

// The fill of the first shape that matches, as a hex color.
pub fn fill(tab: BrowserTab, selector: Str) -> Text {
  written = tab.attribute(css(selector), "fill") else return "no fill"
  color.to_hex(colors.parse(written) else return "no color")
}

pub fn region_fill(tab: BrowserTab, picture: Str, region: Int) -> Text {
  fill(tab, "{picture} .cloth :nth-child(1 of [data-region='{region}'])")
}

// The regions that a picture shows with this coat, which is "fresh" or "waxed".
pub fn coated(tab: BrowserTab, picture: Str, coat: Str) -> List<Int> {
  List
    .filled_by(8, region => region)
    .filter(region => tab.count(css("{picture} .{coat}[data-covers='{region}']")) > 0)
}

pub fn region_fills(tab: BrowserTab, picture: Str, count: Size) -> List<Text> {
  List.filled_by(count, region => region_fill(tab, picture, region))
}

// Whether the open dialog's buttons are all inside it, and it's inside a window of this size.
pub fn shows_dialog_buttons(tab: BrowserTab, width: Int, height: Int) -> Bool {
  frame = tab.bounding_box(css("dialog"))
  window = BoundingBox { x: 0.0, y: 0.0, width: F64(width), height: F64(height) }
  is_inside(frame, window)
    and tab.bounding_boxes(css("dialog footer button")).all(button => is_inside(button, frame))
}

fn is_inside(inner: BoundingBox, outer: BoundingBox) -> Bool {
  outer.x <= inner.x
    and inner.x + inner.width <= outer.x + outer.width
    and outer.y <= inner.y
    and inner.y + inner.height <= outer.y + outer.height
}

// What a jar holds. This goes to Design to look, and ends at the bench.
pub fn jar(tab: BrowserTab, name: Str) -> Text {
  var shown = ""
  in_design(tab, () => shown = tab.value("Jar of {name}"))
  shown
}
