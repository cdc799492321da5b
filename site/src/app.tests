import test_tabs { css, open_tab }

with test_tabs

test "every screen fits a phone, and a step's words and button are both in view" {
  tab = open_tab("/")
  tab.resize(360, 700)
  for next in ["See the sequence", "Start dyeing", "Done"] {
    expect not tab.overflows_horizontally(css("html"))
    tab.click(next)
  }

  (words, button) = (tab.bounding_box(css(".words")), tab.bounding_box("Done"))
  expect not tab.overflows_horizontally(css("html"))
  expect 0.0 < words.y and words.y + words.height < button.y and button.y + button.height < 700.0
}
