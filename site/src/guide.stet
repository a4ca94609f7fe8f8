// What the field guide says about each trick.
import ./tricks { Trick }
import ./tune { Tune, notes }

// The guide draws what the trick itself makes of `example`.
pub data Description { name: Text, rule: Text, example: Tune }

pub fn describe(trick: Trick) -> Description {
  match trick {
    :backtrack => entry("Backtrack", "Sings the tune backward.", "1 3 6-")
    :straggler => entry("Straggler", "Moves the first note to the end.", "7 2 3")
    :do_si_do => entry("Do-si-do", "Swaps notes in pairs. An odd one stays last.", "1 2 5 6")
    :waterhole => entry("Waterhole", "Flips high and low: 1↔7, 2↔6, 3↔5.", "1 2 4")
    :uphill => entry("Uphill", "Raises every note a step. 7 goes round to 1.", "2 5 7")
    :heavy_load => entry("Heavy Load", "Lowers long notes a step. 1 goes round to 7.", "5 5-")
    :horse_trade => entry("Horse Trade", "Makes long notes short, and short ones long.", "2- 5")
    :howl => entry("Howl", "Makes the tune’s highest notes long.", "2 6 3")
    :gallop => entry("Gallop", "Splits each long note into two short ones.", "5- 3")
    :hiccup => entry("Hiccup", "Doubles any note after a leap of 3 steps or more.", "1 2 5")
    :stepping_stone =>
      entry("Stepping Stone", "Fills each skip of exactly 2 steps with a short note.", "2 4 7")
    :tight_lip =>
      entry("Tight Lip", "Drops any note at the same pitch as the one before.", "3 3 6 3")
  }
}

fn entry(name: Text, rule: Text, example: Str) -> Description {
  Description { name, rule, example: notes(example) }
}

pub fn name_of(trick: Trick) -> Text { describe(trick).name }

test "each example shows something that no other trick would do" {
  for trick in Trick.all {
    example = describe(trick).example
    expect trick.apply(example) != example
    expect Trick.all.filter(other => other.apply(example) == trick.apply(example)) == [trick]
  }
}
