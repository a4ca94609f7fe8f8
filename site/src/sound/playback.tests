import test_tabs { BrowserTab, css, open_tab, wait }
import ../helpers { Silence, after_singing, coax_out, drawn, journal_size, practice, sing, suspect }

with test_tabs, Speaker = Silence {}

fn last_played() -> List<Text> {
  latest = Speaker.play.calls.last() else return []
  latest.args.cues.map(cue => {
    "{cue.voice.name} {cue.hertz.to_fixed(0)} Hz at {cue.start.ms()} for {cue.length.ms()}"
  })
}

test "the speaker is left alone until the player does something, as a browser requires" {
  tab = open_tab("/")
  wait(1s)
  expect tab.is_visible("Your call") and Speaker.play.calls.is_empty()
}

test "a note sounds as it's added, moved or held" {
  tab = open_tab("/")
  tab.click("Add la")
  expect last_played() == ["cowhand 440 Hz at 0 for 300"]
  tab.click("Note 1: do")
  expect last_played() == ["cowhand 262 Hz at 0 for 300"]
  tab.click("Hold note 1")
  expect last_played() == ["cowhand 262 Hz at 0 for 600"]
}

test "the call is heard and then its reply, and the journal plays the same again" {
  tab = open_tab("/")
  sing(tab, "1- 6")
  heard = last_played()
  expect heard == [
    "cowhand 262 Hz at 0 for 600",
    "cowhand 440 Hz at 600 for 300",
    "jackalope 440 Hz at 1500 for 300",
    "jackalope 262 Hz at 1800 for 600",
  ]
  sing(tab, "3")
  tab.click("Hear call 1 again")
  expect last_played() == heard and journal_size(tab) == 2
}

test "the reply's notes appear in the sky and the journal as they're sung" {
  tab = open_tab("/")
  sing(tab, "1- 6")
  wait(100ms)
  expect tab.texts(css(".song.cowhand .lit")) == ["1"]
  expect tab.count(css(".journal .unsung")) == 2
  wait(1500ms)
  expect tab.texts(css(".song.jackalope .lit")) == ["6"]
  expect tab.texts(css(".journal .lit")) == ["6"] and tab.count(css(".journal .unsung")) == 1
  wait(1s)
  expect tab.count(css(".lit")) == 0 and tab.count(css(".unsung")) == 0
}

test "a new call cuts the last one short, and leaves its reply written in full" {
  tab = open_tab("/")
  sing(tab, "1 2 3")
  wait(400ms)
  hushes = Speaker.hush.calls.size
  sing(tab, "7")
  wait(100ms)
  expect Speaker.hush.calls.size == hushes + 1
  expect tab.texts(css(".song .lit")) == ["7"]
  expect tab.count(css(".journal li:last-child .unsung")) == 0
}

test "each of many replays cuts the last one off, and starts the call again" {
  tab = after_singing(["1- 7- 1- 7- 1- 7-"], canyon: 260)
  heard = last_played()
  expect heard.count(cue => cue.starts_with("jackalope") and cue.ends_with("for 600")) == 22
  for _ in 0..30 {
    (plays, hushes) = (Speaker.play.calls.size, Speaker.hush.calls.size)
    tab.click("Hear call 1 again")
    wait(200ms)
    expect (Speaker.play.calls.size, Speaker.hush.calls.size) == (plays + 1, hushes + 1)
    expect last_played() == heard and tab.count(css(".song.cowhand .unsung")) == 5
  }
}

test "a muted page stays silent, even after a reload" {
  tab = open_tab("/")
  tab.click("Mute")
  tab.reload()
  sing(tab, "1 2")
  expect last_played().is_empty()
  tab.click("Mute")
  tab.click("Hear call 1 again")
  expect last_played().size == 4
}

test "muting in another tab silences a tune here, until it's played again" {
  tab = open_tab("/?canyon=8")
  other = open_tab("/?canyon=1")
  sing(tab, "1- 7- 1- 7- 1- 7-")
  heard = last_played()
  wait(1s)
  (plays, hushes) = (Speaker.play.calls.size, Speaker.hush.calls.size)

  // Each of the two tabs hushes its own speaker.
  other.click("Mute")
  expect tab.attribute("Mute", "aria-pressed") == "true" and Speaker.hush.calls.size == hushes + 2
  wait(5s)
  other.click("Mute")
  expect tab.attribute("Mute", "aria-pressed") == "false" and tab.count(css(".song .unsung")) > 0
  wait(5s)
  expect drawn(tab, ".journal", label: "Reply") == "1- 1- 7- 7- 1- 1- 7- 7- 1- 1- 7-"
  expect tab.count(css(".unsung")) == 0 and Speaker.play.calls.size == plays
  tab.press("r")
  expect last_played() == heard and Speaker.play.calls.size == plays + 1
}

type Source = note | call | replay | example | corral_step | final_call

fn make_sound(tab: BrowserTab, source: Source) {
  for way_out in ["Close", "Back off"] {
    if tab.is_visible(way_out) { tab.click(way_out) }
  }

  match source {
    :note => for key in ["backspace", "1"] { tab.press(key) }
    :call => for key in ["7", "enter"] { tab.press(key) }
    :replay => tab.press("r")
    :example => tab.click("Hear Gallop")
    :corral_step => for button in ["Practice call 1", "Hear the hunch’s step 1"] {
      tab.click(button)
    }
    :final_call => tab.click("Coax it out")
  }
}

fn may_be_sounding() -> Bool {
  played = Speaker.play.calls.last() else return false
  not Speaker.hush.calls.any(hushed => hushed.start_index > played.start_index)
}

test "whatever was sounding and whoever muted it, a muted tab is silent, and stays so" {
  tab = open_tab("/?canyon=8")
  tab.click("Suspect Uphill")
  sing(tab, "1- 7- 1-")
  make_sound(tab, Source.all[each(0..Source.all.size)])
  expect may_be_sounding()

  is_muted_here = each(true, false)
  if is_muted_here {
    tab.press("m")
  } else {
    tab.hide()
    tab.store(:local, "jackalope.muted", "true")
  }

  expect not may_be_sounding()
  tab.show()
  plays = Speaker.play.calls.size
  for source in Source.all { make_sound(tab, source) }
  expect Speaker.play.calls.size == plays
}

test "the cowhand sings the guide's examples, so nobody takes one for the jackalope's reply" {
  tab = open_tab("/")
  sing(tab, "5- 3")
  tab.click("Hear Gallop")
  expect last_played() == [
    "cowhand 392 Hz at 0 for 600",
    "cowhand 330 Hz at 600 for 300",
    "cowhand 392 Hz at 1500 for 300",
    "cowhand 392 Hz at 1800 for 300",
    "cowhand 330 Hz at 2100 for 300",
  ]
  wait(1600ms)
  expect tab.count(css(".lit")) == 0 and tab.count(css(".unsung")) == 0
}

test "a win is followed by the jackalope's own song, with a guitar" {
  tab = open_tab("/")
  sing(tab, "1")
  coax_out(tab, [:backtrack])
  expect last_played().size == 4
  wait(3s)
  expect last_played().count(cue => cue.starts_with("jackalope")) == 13
  expect last_played().has("guitar 175 Hz at 1200 for 1200")
}

test "the tame jackalope sings each step in the corral, unless it's muted" {
  tab = open_tab("/")
  suspect(tab, ["Uphill", "Gallop"])
  practice(tab, "5- 7")
  tab.click("Hear the hunch’s step 1")
  expect last_played()
    == ["tame_jackalope 440 Hz at 0 for 600", "tame_jackalope 262 Hz at 600 for 300"]
  tab.click("Hear the hunch’s step 2")
  expect last_played() == [
    "tame_jackalope 440 Hz at 0 for 300",
    "tame_jackalope 440 Hz at 300 for 300",
    "tame_jackalope 262 Hz at 600 for 300",
  ]
  wait(700ms)
  expect tab.texts(css(".lit")) == ["1"] and tab.count(css(".step:last-child .lit")) == 1
  expect tab.count(css(".song svg")) == 0

  plays = Speaker.play.calls.size
  for button in ["Mute", "Hear the hunch’s step 1"] { tab.click(button) }
  expect Speaker.play.calls.size == plays
}

test "leaving the corral stops a step, but not the wild jackalope" {
  tab = open_tab("/")
  tab.click("Suspect Uphill")
  sing(tab, "1 2 3")
  tab.click("Practice call 1")
  is_step = each(true, false)
  if is_step { tab.click("Hear the hunch’s step 1") }
  hushes = Speaker.hush.calls.size
  tab.click("Close")
  expect (Speaker.hush.calls.size > hushes) == is_step
}
