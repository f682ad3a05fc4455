// How often simulated factories, whose counts come by chance, get the right verdict.
import random
import ./finding { Verdict }
import ./helpers { new_book, start, tally, verdict, weeks_of }
import ./station { Count }

// A Poisson count, by Knuth's method.
fn draw(edit rng: random.Rng, mean: Count) -> Count {
  var count = 0, product = rng.float()
  while product > (-F64(mean)).exp() {
    count += 1
    product *= rng.float()
  }

  count
}

fn draw_each(edit rng: random.Rng, means: [Count]) -> List<Count> {
  means.map(mean => draw(edit rng, mean))
}

// Each of these begins the jig at weld in week 4. Their counts are average burrs a week.
type Factory =
  | noisy(press: Count, weld: List<Count>, paint: Count)
  | uneven(press: Count)
  | swinging(weld: List<Count>)

// How many of 200 such factories had the verdict at some meeting.
fn times_in_200(wanted: Verdict, factory: Factory) -> Int {
  var rng = random.new(1), times = 0
  for _ in 0..200 {
    verdicts: List<Verdict> = match factory {
      :noisy(press, weld, paint) => [noisy_verdict(edit rng, press, weld, paint)]
      :uneven(press) => [uneven_verdict(edit rng, press)]
      :swinging(weld) => swinging_verdicts(edit rng, weld)
    }

    if verdicts.has(wanted) { times += 1 }
  }

  times
}

// Each station has had 20 burrs a week, and then has these. It's judged once, at the end.
fn noisy_verdict(edit rng: random.Rng, press: Count, weld: [Count], paint: Count) -> Verdict {
  var book = new_book()
  later: List<List<Count>> = [weeks_of(weld.size, press), weld, weeks_of(weld.size, paint)]
  for at, station in ["press", "weld", "paint"] {
    tally(edit book, station, 0, draw_each(edit rng, weeks_of(5, 20) + later[at]))
  }

  start(edit book, "jig")
  verdict(book)
}

// In week 8, weld goes from 40 burrs in 1,000 units to 10 and gets three times as busy, while press
// goes from 40 to this. It's judged once, at the end.
fn uneven_verdict(edit rng: random.Rng, press: Count) -> Verdict {
  var book = new_book()
  for (first, weeks, mean, units) in [(0, 5, 40, 1000), (5, 3, 20, 500), (8, 3, 15, 1500)] {
    tally(edit book, "weld", first, draw_each(edit rng, weeks_of(weeks, mean)), units)
  }

  tally(edit book, "press", 0, draw_each(edit rng, weeks_of(8, 40) + weeks_of(3, press)))
  start(edit book, "jig")
  verdict(book)
}

// Weld has had 100 burrs a week, and then has these, all varying by 20%. It's judged every week.
fn swinging_verdicts(edit rng: random.Rng, weld: [Count]) -> List<Verdict> {
  burrs = (weeks_of(27, 100) + weld).map(mean => {
    // Twelve uniform numbers add up to a nearly normal one.
    normal = List.filled_by(12, _ => rng.float()).sum() - 6.0
    draw(edit rng, (F64(mean) * (1.0 + 0.2 * normal)).round().to_int_clamped(0, 700))
  })

  var book = new_book(), verdicts = List<Verdict>()
  tally(edit book, "weld", -22, burrs[..27])
  start(edit book, "jig")
  for at, count in burrs[27..] {
    tally(edit book, "weld", 5 + at, [count])
    verdicts.push(verdict(book))
  }

  verdicts
}

test "in a noisy factory, what really happened is found at least 9 times in 10" {
  expect times_in_200(:held, :noisy(20, weeks_of(6, 7), 20)) >= 180
  expect times_in_200(:relapsed, :noisy(20, [7, 7, 7, 20, 20, 20], 20)) >= 180
  expect times_in_200(:moved_downstream, :noisy(20, weeks_of(6, 7), 33)) >= 180
}

test "in a noisy factory, what didn't happen is reported at most 1 time in 20" {
  expect times_in_200(:held, :noisy(20, weeks_of(6, 20), 20)) <= 10
  expect times_in_200(:held, :noisy(7, weeks_of(6, 7), 7)) <= 10
  expect times_in_200(:relapsed, :noisy(20, weeks_of(20, 7), 20)) <= 10
  expect times_in_200(:moved_downstream, :noisy(20, weeks_of(6, 7), 20)) <= 10
}

test "in a noisy factory with uneven output, a fix is told from a fall of the whole plant" {
  expect times_in_200(:held, :uneven(40)) >= 180
  expect times_in_200(:held, :uneven(10)) <= 15
}

test "in a factory that swings, a fix that holds is seldom called a relapse, but a real one is" {
  expect times_in_200(:relapsed, :swinging(weeks_of(13, 50))) <= 10
  expect times_in_200(:held, :swinging(weeks_of(13, 50))) >= 180
  expect times_in_200(:relapsed, :swinging(weeks_of(6, 40) + weeks_of(7, 100))) >= 180
  expect times_in_200(:held, :swinging(weeks_of(13, 100))) <= 10
}
