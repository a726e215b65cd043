import ./made_up

test "a packed term unpacks to the same students, with their ranks" (seed: Int) {
  original = made_up.crowded(seed)
  roster = made_up.packed(original)
  expect roster.unpack().students == original.students
  expect roster.places() == original.places()
}
