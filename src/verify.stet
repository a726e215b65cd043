// Compares the vector lanes with plain runs, on the registrar's own term.
import parallel
import ./batch { Week }
import ./draws { Draws, Orders, lanes }
import ./lottery { Lotteries }
import ./options { Options }
import ./plain
import ./term { StudentId, Term }

pub data Mismatch { lottery: Int }

// Fails with the first of the lotteries numbered 1 to `count` in which they differ.
pub fn run(lotteries: Lotteries, options: Options, count: Int) {
  term = lotteries.term
  _ = parallel.filled_by(count.ceil_div(lanes), index => {
    numbers = batch.numbers(index, count)
    var draws = Draws.new(options, lotteries.seed, numbers), drawn = Orders()
    draws.next_groups(term.groups.size, edit drawn)
    orders = drawn[..numbers.size].map(order => order.map(favorite => options.students[favorite]))
    for k, week in batch.enroll(options, term.places(), orders) {
      if not matches_plain_run(term, options, lotteries.draw(numbers[k]), week) {
        fail Mismatch { lottery: numbers[k] }
      }
    }
  })
}

fn matches_plain_run(term: Term, options: Options, order: [StudentId], week: Week) -> Bool {
  places = term.places()
  turns = plain.enroll(term, places, order)
  week.turns(term, options) == turns and week.filled_at == plain.filling_turns(places, turns)
}
