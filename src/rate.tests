fn change(before: Total, after: Total, units: Total = 1000) -> Change {
  Change { before: Rate { defects: before, units }, after: Rate { defects: after, units } }
}

test "scores match those worked out by hand" {
  expect change(72, 31).score().to_fixed(2) == "-4.00"  // 2 (√(32 / 2) - √(72 / 2))
  expect change(31, 72).score().to_fixed(2) == "4.00"
  expect change(79, 45).score(trend: 0.25).to_fixed(2) == "4.00"  // 2 (√(45 × 0.8) - √(80 × 0.2))
}

test "a fall has to be both large and beyond chance" {
  expect change(8, 0).is_clear_fall()
  expect not change(7, 0).is_clear_fall()  // It scores -2.327.
  expect change(10_000, 7500).is_clear_fall()
  expect not change(10_000, 7501).is_clear_fall()
}

test "a fall doesn't beat a trend that's nearly as steep" {
  expect change(400, 100).beats(0.5, none)
  expect not change(400, 100).beats(each(0.3, 0.25, 0.1, 0.0), none)
  expect not change(400, 0).beats(0.0, none)
}

test "a change is beyond the swing at 2.33 standard deviations times that swing" {
  // These score 4.00, which is 2.33 × 1.717.
  for (tenths, expected) in [(10, true), (17, true), (18, false)] {
    swing = Swing { tenths, weeks: 26 }
    expect change(72, 31).is_fall_beyond(swing) == expected
    expect change(31, 72).is_rise_beyond(swing) == expected
    expect change(72, 31).beats(1.0, swing) == expected
  }
}

test "an unmeasured swing, or one of 1.0, asks no more than chance does" {
  for before in 0..60 {
    for after in 0..60 {
      counted = change(before, after)
      for swing in [none, some(Swing { tenths: 10, weeks: 6 })] {
        expect counted.is_fall_beyond(swing) == counted.is_clear_fall()
        expect counted.is_rise_beyond(swing) == counted.is_clear_rise()
      }
    }
  }
}

test "no defects, or no units, show nothing" {
  nothing = each(change(0, 0), change(0, 0, units: 0))
  expect not nothing.is_clear_fall() and not nothing.is_clear_rise()
}

test "the largest totals can be compared" {
  most = 1_000_000_000_000_000_000
  expect change(most, most / 2, units: most).is_clear_fall()
  expect change(most, most, units: most).score() == 0.0
}

test "the least clear fall is from 25% to 100%, or there's none" {
  expect Rate { defects: 40_000, units: 400_000 }.least_clear_fall(300_000, none) == 25
  expect Rate { defects: 8, units: 1000 }.least_clear_fall(1000, none) == 96  // It leaves 0.32.
  expect Rate { defects: 111, units: 1000 }.least_clear_fall(1000, Swing { tenths: 57, weeks: 6 })
    == 100
  expect Rate { defects: each(0, 7), units: 1000 }.least_clear_fall(1000, none) is none
}

type Hundreds = Int where 1 <= it <= 50
type PerHundred = Int where 0 <= it <= 20
type SwingTenths = Int where 10 <= it <= 300

// These trials expect whole hundreds of defects, so that each percent leaves a whole count.
test "the least clear fall is just where a trial begins to be beyond the swing" (
  baseline: Hundreds,
  trial: Hundreds,
  per_hundred: PerHundred,
  tenths: SwingTenths,
) {
  swing = Swing { tenths, weeks: 26 }
  before = Rate { defects: per_hundred * baseline, units: 100 * baseline }
  least = before.least_clear_fall(10_000 * trial, swing)
  for percent in 0..=100 {
    after = Rate { defects: per_hundred * trial * (100 - percent), units: 10_000 * trial }
    expect Change { before, after }.is_fall_beyond(swing) == (least is some(n) and percent >= n)
  }
}

// The exact chance of at most `most` successes in `trials`.
fn binomial_tail(trials: Int, chance: F64, most: Int) -> F64 {
  var term = (1.0 - chance).pow(F64(trials)), tail = 0.0
  for successes in 0..=most {
    tail += term
    term *= F64(trials - successes) / F64(successes + 1) * chance / (1.0 - chance)
  }

  tail
}

test "by the exact test too, a clear change seldom comes by chance" {
  for units in [20, 250, 1000, 4000, 50_000] {
    share = F64(units) / F64(1000 + units)
    for before in 0..60 {
      for after in 0..60 {
        counted = Change {
          before: Rate { defects: before, units: 1000 },
          after: Rate { defects: after, units },
        }

        if counted.is_clear_fall() { expect binomial_tail(before + after, share, after) < 0.02 }
        if counted.is_clear_rise() {
          expect binomial_tail(before + after, 1.0 - share, before) < 0.02
        }
      }
    }
  }
}
