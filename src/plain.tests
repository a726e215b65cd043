import ./made_up

fn contested() -> Term {
  made_up.written(
    [
      "A,ART,1,Mon 09:00-10:00,",
      "B,BIO,2,Tue 09:00-10:00,",
      "C,CS,9,Tue 09:30-10:30,",
      "D,DANCE,0,,",
    ],
    ["ann,High,,D | A B", "bo,Low,,B A | B C | C", "cy,Low,,A | B", "di,Low,,A | B"],
  )
}

test "a timetable is taken whole or not at all" {
  term = contested()
  turns = enroll(term, term.places(), [0, 1, 2, 3])
  expect turns == [
    Turn { student: 0, choice: 1, sections: [0, 1] },
    Turn { student: 1, choice: 1, sections: [2] },
    Turn { student: 2, choice: 1, sections: [1] },
    Turn { student: 3, choice: none, sections: [] },
  ]
  expect filling_turns(term.places(), turns) == [0, 2, none, none]
}

test "an added section changes the choices after it" {
  term = contested()
  expect enroll(term, term.places(0), [0, 1, 2, 3]).map(turn => turn.choice) == [1, 0, none, none]
}
