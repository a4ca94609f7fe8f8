import test_tabs { css, open_tab }
import ../helpers { Silence, after_singing, coax_out, drawn, predict, sing }
import ../sound/speaker { Speaker }
import ../tune { notes }

with test_tabs, Speaker = Silence {}

test "a clean hunt at par earns three stars, and a repeated call isn't counted" {
  tab = open_tab("/")
  for call in ["1", "2", "3", "1"] { sing(tab, call) }
  expect tab.is_visible("3 calls · par 3")
  coax_out(tab, [:backtrack])
  expect tab.texts(css(".earned")) == ["Three in a row", "3 calls or fewer", "No miss or hint"]
}

test "a call over par costs its star" {
  tab = open_tab("/")
  for call in ["1", "2", "3", "4"] { sing(tab, call) }
  coax_out(tab, [:backtrack])
  expect tab.texts(css(".earned")) == ["Three in a row", "No miss or hint"]
}

test "a miss costs its star" {
  tab = open_tab("/")
  sing(tab, "1")
  tab.click("Coax it out")
  predict(tab, notes("1"))
  tab.click("Keep listening")
  coax_out(tab, [:backtrack])
  expect tab.texts(css(".earned")) == ["Three in a row", "3 calls or fewer"]
}

test "hints name the tricks in order, only after a yes, and cost their star" {
  tab = open_tab("/?canyon=6")
  tab.click("Get a hint")
  tab.press("escape")
  expect tab.count(css(".hint")) == 0
  tab.click("Get a hint")
  tab.click("Ask her")
  expect tab.texts(css(".hint")) == ["The old-timer says: “This one starts with Howl.”"]
  tab.click("Get a hint")
  tab.click("Ask her")
  expect tab.has_text(css(".hint"), "Howl. Then comes Gallop.") and not tab.is_visible("Get a hint")

  sing(tab, "1")
  coax_out(tab, [:howl, :gallop])
  expect tab.texts(css(".earned")) == ["Three in a row", "5 calls or fewer"]
  expect tab.texts(css(".victory h3")) == ["1. Howl", "2. Gallop"]
}

test "the secret is shown at work, from the last call to its reply" {
  tab = after_singing(["1"], canyon: 4)
  coax_out(tab, [:waterhole, :horse_trade])
  expect drawn(tab, ".victory li:nth-child(1)", label: "The call") == "5 6- 5- 7"
  expect drawn(tab, ".victory li:nth-child(2)", label: "After Waterhole") == "3 2- 3- 1"
  expect drawn(tab, ".victory li:nth-child(3)", label: "After Horse Trade") == "3- 2 3 1-"
}
