import test_tabs { css, open_tab }

with test_tabs

test "the first screen names the canyon, and hides the jackalope" {
  tab = open_tab("/")
  expect tab.is_visible("Echo Gulch · 1 secret trick")
  expect tab.name_of(css(".hideout")) == "The tips of two antlers, behind a boulder"
}
