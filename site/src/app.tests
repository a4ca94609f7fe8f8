import test_tabs { BrowserTab, css, open_tab }
import ./helpers { Silence, after_singing, coax_out, final_call, newest_reply, predict, sing }
import ./tune { notes }

with test_tabs, Speaker = Silence {}

// A dash is typed as H.
fn type_and_send(tab: BrowserTab, tune: Str) {
  for key in tune.replace("-", " h").words() { tab.press(key) }
  tab.press("enter")
}

test "the first hunt in README.md runs as it's shown" {
  tab = open_tab("/")
  type_and_send(tab, "1 2")
  expect newest_reply(tab) == "2 1"
  expect tab.is_visible("3 of 12 possible jackalopes fit these replies.")
  type_and_send(tab, "1 2 3")
  expect newest_reply(tab) == "3 2 1" and tab.has_text(css(".suspects"), "Only one jackalope fits")
  tab.click("Suspect Backtrack")
  expect tab.is_visible("Fits 2 of 2 replies")

  tab.click("Coax it out")
  expect final_call(tab) == notes("4- 3 1- 7")
  type_and_send(tab, "7 1- 3 4-")
  for guess in ["2 1- 3 4-", "2- 2- 4 6"] {
    tab.click("Next call")
    type_and_send(tab, guess)
  }

  expect tab.is_visible("You coaxed it out!") and tab.count(css(".earned")) == 3
}

test "on every screen, each tooltip is on something that the keyboard can reach" {
  tab = open_tab("/")
  mouse_only = css("[data-tip]:not(button, [tabindex='0'])")
  expect tab.count(css("[data-tip]")) > 0
  always(
    () => tab.count(mouse_only) == 0,
    () => {
      sing(tab, "1 2")
      for button in ["Suspect Howl", "Get a hint", "Ask her", "Coax it out"] { tab.click(button) }
      predict(tab, notes("1"))
      tab.click("Keep listening")
      coax_out(tab, [:backtrack])
      for button in ["Practice call 1", "Close", "Canyons", "Close", "How to play"] {
        tab.click(button)
      }
    },
  )
}

test "nothing that's clicked or typed at random breaks the page" {
  set_time_limit(120s)
  tab = after_singing(["1 2"], canyon: 7)
  buttons: List<Text> = each([], ["Coax it out"], ["Suspect Hiccup", "Practice call 1"])
  for button in buttons { tab.click(button) }
  tab.run_random_steps(50)
}
