expect notes("1 7-") == [Note { step: 1, beats: 1 }, Note { step: 7, beats: 2 }]
expect notes("").is_empty()
expect spoken(notes("1 2 3 4- 5 6 7")) == "do, re, mi, long fa, sol, la, ti"

test "lowering a note undoes raising it" (note: Note) {
  expect note.raised() != note and note.raised().lowered() == note
}
