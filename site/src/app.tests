import test_tabs { css, open_tab }

test "a motif is drawn in its target colors" with test_tabs {
  tab = open_tab("/")
  expect tab.attribute(css(`[aria-label="Sankofa"] [data-region="0"]`), "fill") == "rgb(15 64 119)"
}
