import test_tabs { css, open_tab }
import ./helpers { Silence, after_singing, coax_out, predict, sing }
import ./tune { notes }

with test_tabs, Speaker = Silence {}

test "on every screen, each tooltip is on something that the keyboard can reach" {
  tab = open_tab("/")
  mouse_only = css("[data-tip]:not(button, [tabindex='0'])")
  expect tab.count(css("[data-tip]")) > 0
  always(
    () => tab.count(mouse_only) == 0,
    () => {
      sing(tab, "1 2")
      for button in ["Suspect Howl", "Get a hint", "Ask her", "Coax it out"] { tab.click(button) }
      predict(tab, notes("1"))
      tab.click("Keep listening")
      coax_out(tab, [:backtrack])
      for button in ["Practice call 1", "Close", "Canyons", "Close", "How to play"] {
        tab.click(button)
      }
    },
  )
}

test "nothing that's clicked or typed at random breaks the page" {
  set_time_limit(120s)
  tab = after_singing(["1 2"], canyon: 7)
  buttons: List<Text> = each([], ["Coax it out"], ["Suspect Hiccup", "Practice call 1"])
  for button in buttons { tab.click(button) }
  tab.run_random_steps(50)
}
