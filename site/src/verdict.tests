// How long the verdict on a prediction stays.
import test_tabs { css, open_tab }
import ./helpers { Silence, final_call, predict, sing, start_over }
import ./sound/speaker { Speaker }
import ./tune { notes }

with test_tabs, Speaker = Silence {}

test "a verdict doesn't promise a next call once another tab has ended the round" {
  (first, second) = (open_tab("/"), open_tab("/"))
  sing(first, "1 2")
  first.click("Coax it out")
  predict(first, final_call(first).reversed())
  expect first.is_visible("Note for note!")
  predict(second, notes("1"))
  expect first.texts(css(".turn h2")) == ["Your call"]
}

type Move = predict | back_off | sing | coax | start_over | suspect | play_elsewhere

test "a verdict stays just as long as no other tab moves its hunt on" {
  set_time_limit(120s)
  (was_right, move) = each(
    (true, Move.predict),
    (true, Move.back_off),
    (true, Move.suspect),
    (true, Move.play_elsewhere),
    (false, Move.sing),
    (false, Move.coax),
    (false, Move.start_over),
  )

  (first, second) = (open_tab("/"), open_tab("/"))
  sing(first, "1 2")
  first.click("Coax it out")
  predict(first, if was_right { final_call(first).reversed() } else { notes("1") })
  before = first.texts(css(".turn"))
  match move {
    :predict => predict(second, final_call(second).reversed())
    :back_off => second.click("Back off")
    :sing => sing(second, "3")
    :coax => second.click("Coax it out")
    :start_over => start_over(second, "Echo Gulch")
    :suspect => second.click("Suspect Howl")
    :play_elsewhere => {
      second.visit("/?canyon=2")
      sing(second, "3")
    }
  }

  expected = if move is :suspect | :play_elsewhere {
    before
  } else {
    open_tab("/").texts(css(".turn"))
  }

  expect first.texts(css(".turn")) == expected
}
