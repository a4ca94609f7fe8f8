import ./tune { notes }

fn against_1_2_3(written: Str) -> Difference? { first_difference(notes(written), notes("1 2 3")) }

expect against_1_2_3("1 2 3") is none
expect against_1_2_3("7 7 7") == Difference { place: 0, kind: :pitch }
expect against_1_2_3("1 2- 4") == Difference { place: 1, kind: :length }
expect against_1_2_3("1 2 4- 5") == Difference { place: 2, kind: :pitch_and_length }
expect against_1_2_3("1 2") == Difference { place: 2, kind: :ran_out }
expect against_1_2_3("1 2 3 3 3") == Difference { place: 3, kind: :ran_on }
