// Saves that are reloaded, damaged, refused, or written by an earlier release.
import test_tabs { css, open_tab }
import ./helpers {
  Silence, after_singing, calls, coax_out, final_call, journal_size, newest_reply, predict,
  saved_text, sing, steps, store_save,
}
import ./sound/speaker { Speaker }
import ./tune { notes }

with test_tabs, Speaker = Silence {}

test "a reload keeps the journal and the round in progress" {
  tab = open_tab("/")
  sing(tab, "1 2")
  tab.click("Coax it out")
  predict(tab, final_call(tab).reversed())
  tab.click("Next call")
  waiting = final_call(tab)
  tab.reload()
  expect tab.is_visible("Final call 2 of 3") and final_call(tab) == waiting
  expect journal_size(tab) == 2
}

test "a hunt can be won even if the browser won't save it" {
  tab = open_tab("/")
  tab.set_storage_full(true)
  sing(tab, "1 2")
  coax_out(tab, [:backtrack])
  expect tab.is_visible("You coaxed it out!")
}

test "a save that's damaged, or that claims a win with wrong predictions, is set aside" {
  tab = open_tab("/")
  sing(tab, "1 2")
  tab.click("Coax it out")
  text = saved_text(tab)
  damaged = each(
    text.replace("backtrack", "moonwalk"),
    text.replace(`"guesses":[]`, `"guesses":[[],[],[]]`),
  )
  store_save(tab, damaged)
  tab.reload()
  expect tab.is_visible("Try do, mi, sol")
}

test "a hunt that can't be read takes no other canyon with it, and the player is told" {
  tab = open_tab("/")
  sing(tab, "1 2")
  coax_out(tab, [:backtrack])
  tab.click("Ride on")
  sing(tab, "1 2")
  text = saved_text(tab)

  // A later release, with a thirteenth trick, could have written this.
  damaged = text.replace("hiccup", "moonwalk")
  store_save(tab, damaged)
  tab.visit("/?canyon=1")
  expect tab.is_visible("You coaxed it out!") and tab.screen().contains("couldn’t be read")

  tab.click("Ride on")
  sing(tab, "3")
  tab.visit("/?canyon=1")
  expect tab.is_visible("You coaxed it out!") and not tab.screen().contains("couldn’t be read")
  expect tab.stored_keys(:local).any(key => tab.stored(:local, key) == damaged)
}

const first_release_save = `{"last_canyon":1,"visits":[[1,{"hunt":{"secret":["backtrack"],`
  + `"journal":[{"call":[{"step":1,"beats":1},{"step":3,"beats":1},{"step":5,"beats":2}]}],`
  + `"final_calls":[`
  + `[{"step":7,"beats":1},{"step":5,"beats":2},{"step":6,"beats":2},{"step":3,"beats":1}],`
  + `[{"step":3,"beats":2},{"step":5,"beats":1},{"step":1,"beats":2},{"step":2,"beats":1}],`
  + `[{"step":3,"beats":1},{"step":3,"beats":1},{"step":1,"beats":2},{"step":4,"beats":2}]],`
  + `"guesses":[],"hint_count":0},"notebook":{"hunch":[],"ruled_out":[]}}]]}`

test "a round that the first release saved goes on" {
  tab = open_tab("/")
  store_save(tab, first_release_save)
  tab.reload()
  expect final_call(tab) == notes("7 5- 6- 3") and newest_reply(tab) == "5- 3 1"
}

test "a round that was saved before the corral keeps its notebook and its tried calls" {
  tried = `"earlier_calls":[[{"step":2,"beats":2}]]`
  marks = `"hunch":["howl","uphill"],"ruled_out":["gallop"]`
  old_save = first_release_save
    .replace(`"hint_count":0`, `"hint_count":1,` + tried)
    .replace(`"hunch":[],"ruled_out":[]`, marks)
  tab = open_tab("/")
  store_save(tab, old_save)
  tab.reload()
  expect final_call(tab) == notes("7 5- 6- 3") and tab.is_disabled("Corral")
  expect tab.texts(css(".hunch .name")) == ["Howl", "Uphill"] and tab.count(css(".hint")) == 1
  expect tab.texts(css(".ruled-out h3")) == ["Gallop"]

  for button in ["Back off", "Practice call 1"] { tab.click(button) }
  expect steps(tab) == ["1 3 5-", "2 4 6-"] and tab.count(css(".for-rival .name")) == 0
  expect saved_text(tab).contains(tried)
}

test "a hunt that was saved before calls could be taken back has its chance" {
  tab = open_tab("/")
  store_save(tab, first_release_save)
  tab.reload()
  for button in ["Back off", "Take it back"] { tab.click(button) }
  expect journal_size(tab) == 0 and tab.is_visible("3 of 6 notes")
}

const slip = `[{"step":6,"beats":1},{"step":4,"beats":1},{"step":7,"beats":2},{"step":7,"beats":2}]`

// An earlier release wrote this, once 1 5 6- and 6 4 7- 7- were sung and the second taken back.
const taken_back_save = `{"last_canyon":8,"visits":[[8,{"hunt":{`
  + `"secret":["hiccup","backtrack","waterhole"],`
  + `"journal":[{"call":[{"step":1,"beats":1},{"step":5,"beats":1},{"step":6,"beats":2}]}],`
  + `"final_calls":[],"guesses":[],"hint_count":0,`
  + `"earlier_calls":[`
  + slip
  + `],"taken_back":`
  + slip
  + `},`
  + `"notebook":{"hunch":[],"rival":[],"ruled_out":[]}}]]}`

test "a call that an earlier release took back stays tried, and the chance stays used" {
  tab = open_tab("/?canyon=8")
  store_save(tab, taken_back_save)
  tab.reload()
  expect calls(tab) == ["1 5 6-"] and not tab.is_visible("Take it back")
  tab.click("Coax it out")
  expect final_call(tab) == notes("3 6- 5 7")
}

test "taking a call back saves just what that release did" {
  tab = after_singing(["1 5 6-", "6 4 7- 7-"], canyon: 8)
  tab.click("Take it back")
  expect saved_text(tab) == taken_back_save
}
