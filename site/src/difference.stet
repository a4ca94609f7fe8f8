// Where a tune that should have been the jackalope's reply first goes wrong.
import ./tune { Note }

// With `ran_out`, the tune stops before the real reply does. With `ran_on`, the reply stops first.
pub type Kind = pitch | length | pitch_and_length | ran_out | ran_on

pub data Difference { place: Int, kind: Kind }

pub fn first_difference(tune: [Note], real: [Note]) -> Difference? {
  claim (result is none) == (tune == real)
  claim if result is some(Difference { place, kind }) {
    0 <= place <= min(tune.size, real.size)
      and tune[..place] == real[..place]
      and match (tune.get(place), real.get(place)) {
        (none, none) => false
        (none, some(_)) => kind == :ran_out
        (some(_), none) => kind == :ran_on
        (some(sung), some(right)) => sung != right
          and (kind is :pitch | :pitch_and_length) == (sung.step != right.step)
          and (kind is :length | :pitch_and_length) == (sung.beats != right.beats)
      }
  }

  for place, sung in tune {
    right = real.get(place) else return Difference { place, kind: :ran_on }
    if sung == right { continue }
    if sung.step == right.step { return Difference { place, kind: :length } }
    if sung.beats == right.beats { return Difference { place, kind: :pitch } }
    return Difference { place, kind: :pitch_and_length }
  }

  if tune.size < real.size { Difference { place: tune.size, kind: :ran_out } } else { none }
}
