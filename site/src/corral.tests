// Practice is free, but it isn't a crib. These hunts sing 1 5 6- in Buzzard Narrows, where the
// first final call is then 6 4 7- 7-.
import test_tabs { css, open_tab }
import ./helpers {
  Silence, after_singing, choose_tricks, coax_out, final_call, play_behind_its_back, practice, sing,
  start_over,
}
import ./sound/speaker { Speaker }
import ./tune { notes }

with test_tabs, Speaker = Silence {}

test "a round shuts the corral in every tab, and it doesn't spring open afterward" {
  (first, second) = (after_singing(["1 5 6-"], canyon: 8), open_tab("/?canyon=8"))
  second.click("Corral")
  expect second.count(css(".corral")) == 1
  first.click("Coax it out")
  expect final_call(first) == notes("6 4 7- 7-") and second.count(css(".corral")) == 0
  expect second.is_visible("The corral is shut during final calls.")
  for tab in [first, second] {
    expect tab.is_disabled("Corral") and tab.is_disabled("Practice call 1")
  }

  first.click("Back off")
  expect second.count(css(".corral")) == 0 and second.is_enabled("Corral")
}

test "a practiced tune is never a final call, even after a reload or starting over" {
  set_time_limit(120s)
  tab = after_singing(["1 5 6-"], canyon: 8)
  for button in ["Coax it out", "Back off", "Suspect Uphill"] { tab.click(button) }
  practice(tab, "6 4 7- 7-")
  tab.reload()
  if each(false, true) {
    start_over(tab, "Buzzard Narrows")
    sing(tab, "1 5 6-")
  }

  expect not coax_out(tab, [:hiccup, :backtrack, :waterhole]).has(notes("6 4 7- 7-"))
}

test "a tune is tried just when a step has been shown for it, however briefly" {
  set_time_limit(120s)
  (way, is_tried) = each(
    ("no hunch", false),
    ("a hunch once it's closed", false),
    ("another canyon", false),
    ("on the way to a longer tune", true),
    ("a hunch from another tab", true),
    ("only a rival", true),
  )

  tab = after_singing(["1 5 6-"], canyon: 8)
  if way == "another canyon" { tab.visit("/?canyon=7") }
  if way is "another canyon" | "on the way to a longer tune" { tab.click("Suspect Uphill") }
  practice(tab, "6 4 7- 7-")
  if way == "on the way to a longer tune" { tab.click("Add do") }
  if way == "a hunch from another tab" { open_tab("/?canyon=8").click("Suspect Uphill") }
  if way == "only a rival" { choose_tricks(tab, "rival", ["Uphill"]) }
  tab.click("Close")
  if way == "a hunch once it's closed" { tab.click("Suspect Uphill") }
  tab.visit("/?canyon=8")
  tab.click("Coax it out")
  expect (final_call(tab) != notes("6 4 7- 7-")) == is_tried
}

test "a tab that missed the start of a round shows no step for its final call" {
  tab = after_singing(["1 5 6-"], canyon: 8)
  tab.click("Suspect Uphill")
  practice(tab, "6 4 7- 7")
  other = play_behind_its_back(tab, it => it.click("Coax it out"))
  expect final_call(other) == notes("6 4 7- 7-")
  crib = css("[aria-label='After Uphill: ti, sol, long do, long do']")
  always(() => tab.count(crib) == 0, () => tab.click("Hold note 4"))
  expect tab.count(css(".corral")) == 0 and final_call(tab) == final_call(other)

  // Once the round is over, the same tune does show its step.
  for button in ["Back off", "Corral"] { tab.click(button) }
  expect tab.count(crib) == 1
}

test "a tab that missed another's practice doesn't ask that tune" {
  tab = after_singing(["1 5 6-"], canyon: 8)
  _ = play_behind_its_back(tab, it => {
    it.click("Suspect Uphill")
    practice(it, "6 4 7- 7-")
  })

  expect not coax_out(tab, [:hiccup, :backtrack, :waterhole]).has(notes("6 4 7- 7-"))
}

test "a practiced tune isn't asked even if the browser won't save it" {
  tab = after_singing(["1 5 6-"], canyon: 8)
  tab.click("Suspect Uphill")
  tab.set_storage_full(true)
  practice(tab, "6 4 7- 7-")
  expect tab.count(css(".step")) == 1
  for button in ["Close", "Coax it out"] { tab.click(button) }
  expect final_call(tab) != notes("6 4 7- 7-")
}
