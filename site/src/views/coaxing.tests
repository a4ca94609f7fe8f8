import test_tabs { css, open_tab }
import ../helpers {
  Silence, after_singing, drawn, final_call, journal_size, marked_place, predict, saved_text, sing,
  store_save, tap_in, written,
}
import ../sound/speaker { Speaker }
import ../tune { notes }

with test_tabs, Speaker = Silence {}

test "there's no coaxing until a call has been sung" {
  tab = open_tab("/")
  expect tab.is_disabled("Coax it out")
  sing(tab, "1 2 3")
  expect tab.is_enabled("Coax it out")
}

test "three right predictions draw the jackalope out a little at a time" {
  tab = after_singing(["1 2 3"], canyon: 1)
  tab.click("Coax it out")
  expect tab.is_visible("Final call 1 of 3")
  predict(tab, final_call(tab).reversed())
  expect tab.is_visible("Something stirs behind the boulder. 2 to go.")
  expect tab.name_of(css(".hideout")) == "Antlers and long ears, behind a boulder"
  tab.click("Next call")
  predict(tab, final_call(tab).reversed())
  expect tab.name_of(css(".hideout")) == "A jackalope peeking over a boulder"
  tab.click("Next call")
  expect tab.is_visible("Final call 3 of 3")
  last_reply = final_call(tab).reversed()
  predict(tab, last_reply)
  expect tab.name_of(css(".hideout")) == "A jackalope, out in the open"
  expect tab.texts(css(".victory h3")) == ["1. Backtrack"]
  expect drawn(tab, ".victory", label: "After Backtrack") == written(last_reply)
  expect tab.texts(css(".journal .tag")) == ["Predicted", "Predicted", "Predicted"]
}

test "a miss shows both tunes, and sends the jackalope back into hiding" {
  tab = after_singing(["1 2 3"], canyon: 1)
  tab.click("Coax it out")
  first = final_call(tab)
  predict(tab, first.reversed())
  tab.click("Next call")
  second = final_call(tab)
  predict(tab, notes("1 2 3 4 5 6 7 1-"))
  expect drawn(tab, ".outcome", label: "You predicted") == "1 2 3 4 5 6 7 1-"
  expect drawn(tab, ".outcome", label: "It yodeled") == written(second.reversed())
  expect tab.name_of(css(".hideout")) == "The tips of two antlers, behind a boulder"
  expect tab.texts(css(".journal .tag")) == ["Missed", "Predicted"]

  tab.click("Keep listening")
  tab.click("Coax it out")
  expect tab.is_visible("Final call 1 of 3") and not [first, second].has(final_call(tab))
}

test "a final call's reply is neither played nor drawn before the prediction" {
  tab = after_singing(["1 2 3"], canyon: 1)
  tab.click("Coax it out")
  tab.click("Hear the final call")
  played = Speaker.play.calls.last() else panic("the call was played")
  expect played.args.cues.size == 4 and played.args.cues.all(cue => cue.voice == :cowhand)
  expect tab.count(css(".song.cowhand svg")) == 1 and tab.count(css(".song.jackalope svg")) == 0
  expect journal_size(tab) == 1 and tab.is_disabled("Vary call 1")
}

test "backing off brings the same call again, unless the player then tries it" {
  tab = after_singing(["1 2 3"], canyon: 1)
  tab.click("Coax it out")
  peeked = final_call(tab)
  tab.click("Back off")
  tab.click("Coax it out")
  expect final_call(tab) == peeked
  tab.click("Back off")
  tap_in(tab, peeked)
  tab.click("Sing it")
  tab.click("Coax it out")
  expect final_call(tab) != peeked
}

test "a half-made call outlasts a round, and a half-made prediction doesn't" {
  tab = open_tab("/")
  sing(tab, "1 2 3")
  tap_in(tab, notes("7 6"))
  tab.click("Coax it out")
  expect tab.is_disabled("Predict")
  tab.click("Copy the call")
  expect tab.count(css(".column")) == 4
  tab.click("Back off")
  expect tab.is_visible("2 of 6 notes") and tab.is_checked("Note 1: ti")
  tab.click("Coax it out")
  expect tab.is_disabled("Predict")
}

test "a missed prediction is marked where it first goes wrong" {
  (guess, place, words) = each(
    ("1- 1- 1- 4", 5, "it has run out"),
    ("1- 1 1- 4 2", 2, "another length"),
    ("7 1- 1- 4 2", 1, "another pitch and length"),
    ("1- 1- 1- 4 2 2 2", 6, "the real reply has run out"),
  )

  tab = after_singing(["1 5 6-"], canyon: 8)
  tab.click("Coax it out")
  expect final_call(tab) == notes("6 4 7- 7-")
  predict(tab, notes(guess))
  expect drawn(tab, ".outcome", label: "It yodeled") == "1- 1- 1- 4 2"
  expect marked_place(tab, ".outcome") == place
  expect tab.texts(css("#miss .difference")) == ["Goes wrong at note {place}: {words}."]
  expect tab.attribute("Keep listening", "aria-describedby") == "outcome miss"
}

test "the player is told if there are no fair calls to ask" {
  tab = open_tab("/")
  sing(tab, "1 2")
  text = saved_text(tab)

  // No canyon has this jackalope, whose second trick always hides its first.
  store_save(tab, text.replace(`"backtrack"`, `"hiccup","tight_lip"`))
  tab.click("Coax it out")
  expect tab.screen().contains("tried every call") and tab.is_visible("Your call")
}
