import test_tabs { css, open_tab }
import ../helpers { Silence, after_singing, drawn, marked_place, sing, suspect }
import ../sound/speaker { Speaker }

with test_tabs, Speaker = Silence {}

test "the right tricks fit every reply only once they're in the right order" {
  // This jackalope does Howl and then Gallop.
  tab = open_tab("/?canyon=6")
  sing(tab, "2 5")
  sing(tab, "2 5-")
  tab.click("Suspect Gallop")
  expect tab.texts(css(".fit")) == ["Fits 1 of 2 replies"]
  expect drawn(tab, ".mismatch", label: "Hunch") == "2 5"
  tab.click("Suspect Howl")
  expect tab.texts(css(".fit")) == ["Fits 0 of 2 replies"]
  expect drawn(tab, "li:last-child .mismatch", label: "Hunch") == "2 5-"

  tab.press_in("Move Howl", "space")
  tab.press("left")
  tab.press("space")
  expect tab.texts(css(".hunch .name")) == ["Howl", "Gallop"]
  expect tab.texts(css(".fit")) == ["Fits 2 of 2 replies"] and tab.count(css(".mismatch")) == 0
}

test "a hunch holds three tricks, ruling one out makes room, and both outlast a reload" {
  tab = open_tab("/")
  suspect(tab, ["Howl", "Uphill", "Hiccup"])
  expect tab.is_disabled("Suspect Gallop")
  tab.click("Rule out Uphill")
  tab.click("Suspect Gallop")
  tab.click("Drop Howl")
  tab.reload()
  expect tab.texts(css(".hunch .name")) == ["Hiccup", "Gallop"]
  expect tab.texts(css(".ruled-out h3")) == ["Uphill"]
}

test "the journal marks the first place where the hunch goes wrong" {
  // The real reply is 2- 3 3 7.
  tab = after_singing(["1 5 6-"], canyon: 8)
  suspect(tab, ["Backtrack", "Hiccup", "Waterhole"])
  expect drawn(tab, ".mismatch", label: "Hunch") == "2- 3 7 7"
  expect marked_place(tab, ".mismatch") == 3
  expect tab.texts(css(".difference")) == ["Goes wrong at note 3: another pitch."]

  for name in ["Backtrack", "Waterhole"] {
    tab.click("Drop {name}")
    tab.click("Suspect {name}")
  }

  expect tab.count(css(".mark, .difference")) == 0
}
