import ./lottery { Lotteries }
import ./made_up

fn report_on(term: Term, top: Int = 10) -> Text {
  options = Options.new(term)
  write(term, options, tally.run(Lotteries.new(term, 1), options, 100), top)
}

expect [0, 1, 5000, 9999, 10_000].map(part => percent(part, 10_000))
  == ["0%", "<0.1%", "50.0%", ">99.9%", "100%"]

test "a term with room for everybody has nothing to rank" {
  text = report_on(made_up.written(["A,ART,9,,"], ["ann,Low,ART,A"]))
  expect text.contains("Students most at risk: none\n")
  expect text.contains("Required courses missed most: none\n")
  expect text.contains("Sections that fill first: none\n")
  expect not text.contains("High")
}

test "the sections that fill earliest come first, up to the limit" {
  term = made_up.written(
    ["LATE,ART,3,,", "EARLY,BIO,1,,", "MID,CS,2,,"],
    ["ann,High,,LATE EARLY MID", "bo,Low,,LATE MID | LATE", "cy,Low,,LATE MID | LATE"],
  )
  text = report_on(term, top: 2)
  expect text.contains("""
    Section  Places  Fills  Around turn
    EARLY         1   100%            1
    MID           2   100%            2
    """)
  expect not text.contains("LATE")
}
