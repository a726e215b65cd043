test "each day of each pattern is a meeting" {
  expect parse("Mon wed 9:00-09:50; Sun 23:00-24:00") == [
    Meeting { start: 540, end: 590 },
    Meeting { start: 3420, end: 3470 },
    Meeting { start: 10_020, end: 10_080 },
  ]
}

expect parse(" ") == []

test "malformed times are refused" {
  expect parse(
    each(
      "Mon",
      "09:00-10:00",
      " 09:00-10:00",
      "Mon 09:00",
      "Mo 09:00-10:00",
      "Mon 9-10",
      "Mon 10:00-10:00",
      "Mon 11:00-10:00",
      "Mon 09:60-11:00",
      "Mon 23:00-24:01",
      "Mon 9:5-10:00",
      "Mon 09:00-10:00;",
      "Mon 09:00-10:00 Tue 09:00-10:00",
      "Mon 00:00-999999999999999999:00",
    )
  ) fails :malformed
}

test "classes overlap if they share a minute, but not if they only touch" {
  lecture = Meeting { start: 540, end: 600 }
  expect lecture.overlaps(Meeting { start: 599, end: 660 })
  expect lecture.overlaps(Meeting { start: 550, end: 560 })
  expect not lecture.overlaps(Meeting { start: 600, end: 660 })
  expect not lecture.overlaps(Meeting { start: 480, end: 540 })
}
