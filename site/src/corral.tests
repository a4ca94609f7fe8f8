// Practice is free, but it isn't a crib.
import test_tabs { BrowserTab, css, open_tab }
import ./chain { reply }
import ./helpers {
  Silence, choose_tricks, final_call, play_behind_its_back, practice, predict, sing,
}
import ./sound/speaker { Speaker }
import ./tune { notes }

with test_tabs, Speaker = Silence {}

// After this, the first final call is 6 4 7- 7-.
fn ready_to_coax() -> BrowserTab {
  tab = open_tab("/?canyon=8")
  sing(tab, "1 5 6-")
  tab
}

// Wins a round, and returns its three calls.
fn final_calls(tab: BrowserTab) -> List<Tune> {
  ["Coax it out", "Next call", "Next call"].map(button => {
    tab.click(button)
    call = final_call(tab)
    predict(tab, reply([:hiccup, :backtrack, :waterhole], call))
    call
  })
}

test "a round shuts the corral in every tab, and it doesn't spring open afterward" {
  (first, second) = (ready_to_coax(), open_tab("/?canyon=8"))
  second.click("Corral")
  expect second.count(css(".corral")) == 1
  first.click("Coax it out")
  expect final_call(first) == notes("6 4 7- 7-") and second.count(css(".corral")) == 0
  expect second.is_visible("The corral is shut during final calls.")
  for tab in [first, second] {
    expect tab.is_disabled("Corral") and tab.is_disabled("Practice call 1")
  }

  first.click("Back off")
  expect second.count(css(".corral")) == 0 and second.is_enabled("Corral")
}

test "a practiced tune is never a final call, even after a reload or starting over" {
  set_time_limit(120s)
  tab = ready_to_coax()
  for button in ["Coax it out", "Back off", "Suspect Uphill"] { tab.click(button) }
  practice(tab, "6 4 7- 7-")
  tab.reload()
  if each(false, true) {
    for button in ["Canyons", "Start Buzzard Narrows over", "Start over"] { tab.click(button) }
    sing(tab, "1 5 6-")
  }

  expect not final_calls(tab).has(notes("6 4 7- 7-"))
}

test "a tune is tried just when a step has been shown for it, however briefly" {
  set_time_limit(120s)
  (way, is_tried) = each(
    ("no hunch", false),
    ("a hunch once it's closed", false),
    ("another canyon", false),
    ("on the way to a longer tune", true),
    ("a hunch from another tab", true),
    ("only a rival", true),
  )

  tab = ready_to_coax()
  if way == "another canyon" { tab.visit("/?canyon=7") }
  if way is "another canyon" | "on the way to a longer tune" { tab.click("Suspect Uphill") }
  practice(tab, "6 4 7- 7-")
  if way == "on the way to a longer tune" { tab.click("Add do") }
  if way == "a hunch from another tab" { open_tab("/?canyon=8").click("Suspect Uphill") }
  if way == "only a rival" { choose_tricks(tab, "rival", ["Uphill"]) }
  tab.click("Close")
  if way == "a hunch once it's closed" { tab.click("Suspect Uphill") }
  tab.visit("/?canyon=8")
  tab.click("Coax it out")
  expect (final_call(tab) != notes("6 4 7- 7-")) == is_tried
}

test "a tab that missed the start of a round shows no step for its final call" {
  tab = ready_to_coax()
  tab.click("Suspect Uphill")
  practice(tab, "6 4 7- 7")
  other = play_behind_its_back(tab, it => it.click("Coax it out"))
  expect final_call(other) == notes("6 4 7- 7-")
  crib = css("[aria-label='After Uphill: ti, sol, long do, long do']")
  always(() => tab.count(crib) == 0, () => tab.click("Hold note 4"))
  expect tab.count(css(".corral")) == 0 and final_call(tab) == final_call(other)

  // Once the round is over, the same tune does show its step.
  for button in ["Back off", "Corral"] { tab.click(button) }
  expect tab.count(crib) == 1
}

test "a tab that missed another's practice doesn't ask that tune" {
  tab = ready_to_coax()
  _ = play_behind_its_back(tab, it => {
    it.click("Suspect Uphill")
    practice(it, "6 4 7- 7-")
  })

  expect not final_calls(tab).has(notes("6 4 7- 7-"))
}

test "a practiced tune isn't asked even if the browser won't save it" {
  tab = ready_to_coax()
  tab.click("Suspect Uphill")
  tab.set_storage_full(true)
  practice(tab, "6 4 7- 7-")
  expect tab.count(css(".step")) == 1
  for button in ["Close", "Coax it out"] { tab.click(button) }
  expect final_call(tab) != notes("6 4 7- 7-")
}
