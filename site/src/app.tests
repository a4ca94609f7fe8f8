import test_tabs { css, open_tab }
import ./helpers { Silence, after_singing, coax_out, predict, sing }
import ./tune { notes }

with test_tabs, Speaker = Silence {}

test "the page fits a phone, a tablet and a laptop, even with a very long reply" {
  tab = after_singing(["1 3 5 7 5 3"], canyon: 9)
  tab.click("Suspect Stepping Stone")
  tab.click("Coax it out")
  for width in [320, 390, 800, 1200] {
    tab.resize(width, 800)
    expect not tab.overflows_horizontally(css("html"))
    expect not tab.overflows_horizontally(css(".question"))
  }
}

test "the corral and its buttons fit a phone, a tablet and a laptop" {
  set_time_limit(120s)
  tab = after_singing(["1 3 5 7 5 3"], canyon: 9)
  for button in ["Suspect Stepping Stone", "Suspect Horse Trade", "Add do", "Practice call 1"] {
    tab.click(button)
  }

  for width in [320, 390, 800, 1200] {
    tab.resize(width, 800)
    for part in ["html", ".corral"] { expect not tab.overflows_horizontally(css(part)) }
  }
}

test "on every screen, each tooltip is on something that the keyboard can reach" {
  tab = open_tab("/")
  mouse_only = css("[data-tip]:not(button, [tabindex='0'])")
  expect tab.count(css("[data-tip]")) > 0
  always(
    () => tab.count(mouse_only) == 0,
    () => {
      sing(tab, "1 2")
      for button in ["Suspect Howl", "Get a hint", "Ask her", "Coax it out"] { tab.click(button) }
      predict(tab, notes("1"))
      tab.click("Keep listening")
      coax_out(tab, [:backtrack])
      for button in ["Practice call 1", "Close", "Canyons", "Close", "How to play"] {
        tab.click(button)
      }
    },
  )
}

test "nothing that's clicked or typed at random breaks the page" {
  set_time_limit(120s)
  tab = after_singing(["1 2"], canyon: 7)
  buttons: List<Text> = each([], ["Coax it out"], ["Suspect Hiccup", "Practice call 1"])
  for button in buttons { tab.click(button) }
  tab.run_random_steps(50)
}
