import ./finding { Finding, Verdict }
import ./helpers { new_book, start, stop, swinging, tally, weeks_of }
import ./station { Count }

// "Oil" runs from week -6, and clearly takes weld from 100 burrs a week to 130, though that's
// within the swing. The jig starts in week 4.
fn after_harm(last_week_of_oil: Int, later: [Count]) -> Verdict {
  var book = new_book()
  tally(edit book, "weld", -32, swinging(100, 20, 26) + swinging(130, 20, 11) + later)
  start(edit book, "oil", -6)
  stop(edit book, "oil", last_week_of_oil)
  start(edit book, "jig")
  Finding.of(book, book.measures[1]).verdict
}

test "harm counts within the swing, but only a fall beyond it excuses that" {
  // The rate is clearly below oil's own baseline.
  expect after_harm(3, weeks_of(9, 70)) == :follows_setback
  expect after_harm(3, weeks_of(9, 50)) == :held

  // It clearly fell while oil still ran.
  expect after_harm(5, weeks_of(30, 76)) == :follows_setback
  expect after_harm(13, weeks_of(30, 76)) == :held
}
