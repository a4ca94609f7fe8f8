import test_tabs { css, open_tab }
import ../helpers { drawn }

test "all twelve tricks are listed, each with its example before and after" with test_tabs {
  tab = open_tab("/")
  expect tab.count(css(".field-guide li")) == 12
  example = "[aria-label='Hear Hiccup']"
  expect drawn(tab, example, label: "Before") == "1 2 5"
  expect drawn(tab, example, label: "After") == "1 2 5 5"
}
