import ./made_up
import ./term { Term }

fn report_on(term: Term, top: Int = 10) -> Text {
  roster = made_up.packed(term)
  write(
    roster,
    tally.run(Frozen.of(roster), tally.Request { seed: 1, count: 100, try_twins: true }),
    top,
  )
}

expect [0, 1, 5000, 9999, 10_000].map(part => percent(part, 10_000))
  == ["0%", "<0.1%", "50.0%", ">99.9%", "100%"]

test "a term with room for everybody has nothing to rank" {
  text = report_on(made_up.written(["A,ART,9,,"], ["ann,Low,ART,A"]))
  expect text.contains("Students most at risk: none\n")
  expect text.contains("Required courses missed most: none\n")
  expect text.contains("Sections that fill first: none\n")
  expect text.contains("Added sections that would rescue the most students: none\n")
  expect not text.contains("High")
}

test "the sections that fill earliest come first, up to the limit" {
  term = made_up.written(
    ["LATE,ART,3,,", "EARLY,BIO,1,,", "MID,CS,2,,"],
    ["ann,High,,LATE EARLY MID", "bo,Low,,LATE MID | LATE", "cy,Low,,LATE MID | LATE"],
  )
  text = report_on(term, top: 2)
  expect text.contains("""
    Section  Places  Fills  Around turn
    EARLY         1   100%            1
    MID           2   100%            2
    """)
  expect not text.contains("LATE")
}

test "added sections are ranked by those rescued less those displaced" {
  // A's twin rescues three students, but they then take B from two others.
  term = made_up.written(
    ["A,ART,0,,3", "B,BIO,3,,0", "C,CS,0,,2"],
    [
      "a,High,ART,A B", "b,High,ART,A B", "c,High,ART,A B", "d,Low,BIO,B", "e,Low,BIO,B",
      "f,Low,CS,C", "g,Low,CS,C",
    ],
  )
  expect report_on(term).contains("""
    Twin of  Places  Rescued  Displaced  Net gain  Margin
    C            +2     2.00       0.00      2.00   ±0.00
    A            +3     3.00       2.00      1.00   ±0.00
    """)
}

// Fifty gains of 0 and fifty of 200 have a standard error of 100 / √99.
expect margin_of_gain(TwinTally { rescued: 10_000, gain_squares: 2_000_000 }, 100) == "±19.70"
expect margin_of_gain(TwinTally { rescued: 3, gain_squares: 9 }, 1) == "unknown"

test "two lotteries that happen to agree don't make a gain certain" {
  expect margin_of_gain(TwinTally { rescued: 2, gain_squares: 2 }, 2) == "unknown"
}

// How often the margin leaves out the true gain, if a twin rescues one student with this chance.
fn chance_of_missing(chance: F64, lotteries: Int) -> F64 {
  var missing = 0.0, likelihood = (1.0 - chance).powi(lotteries)
  for rescued in 0..=lotteries {
    shown = margin_of_gain(TwinTally { rescued, gain_squares: rescued }, lotteries)
    if shown.trim_prefix("±").to_float() is some(margin)
        and (F64(rescued) / F64(lotteries) - chance).abs() > margin {
      missing += likelihood
    }

    likelihood *= F64(lotteries - rescued) / F64(rescued + 1) * chance / (1.0 - chance)
  }

  missing
}

// Counts are whole and margins are rounded, so it can't be exactly 1 in 20.
test "a margin that is shown holds the true gain about 19 times in 20" {
  expect chance_of_missing(each(0.2, 0.5, 0.8), each(1..=200)) < 0.1
}
