import ./made_up

test "a wrong choice or filling turn is noticed" {
  term = made_up.written(["A,ART,1,,", "B,BIO,9,,"], ["ann,High,,A", "bo,Low,,A | B"])
  options = made_up.packed(term).options
  var week = copy batch.enroll(options, term.places(), [[0, 1]])[0]
  expect matches_plain_run(term, options, [0, 1], week)

  if each(true, false) { week.chosen[1] += 1 } else { week.filled_at[0] = 1 }
  expect not matches_plain_run(term, options, [0, 1], week)
}
