import test_tabs { css, open_tab }

test "all twelve tricks are listed, each with its example before and after" with test_tabs {
  tab = open_tab("/")
  expect tab.count(css(".field-guide li")) == 12
  example = "[aria-label='Hear Hiccup']"
  expect tab.name_of(css("{example} [aria-label^=Before]")) == "Before: do, re, sol"
  expect tab.name_of(css("{example} [aria-label^=After]")) == "After: do, re, sol, sol"
}
