// Which measures can't be told apart.
import ./measure { Measure }

spec fn ran_in(measure: Measure, week: Int) -> Bool {
  if measure.status is :stopped(last) and week > last.index { return false }
  measure.status is not :canceled and week >= measure.plan.started.index
}

// The rule in the spec's words: the same station, the same defect, and a week in common.
pub spec fn ran_together(a: Measure, b: Measure) -> Bool {
  a.plan.station == b.plan.station
    and a.plan.defect == b.plan.defect
    and any week: Int { ran_in(a, week) and ran_in(b, week) }
}

pub fn overlaps(a: Measure, b: Measure) -> Bool {
  claim result == ran_together(a, b)

  later_start = if a.plan.started.index < b.plan.started.index {
    b.plan.started
  } else {
    a.plan.started
  }

  prove if a.lasts_until(later_start) and b.lasts_until(later_start) {
    ran_in(a, later_start.index) and ran_in(b, later_start.index)
  }

  a.plan.station == b.plan.station
    and a.plan.defect == b.plan.defect
    and a.lasts_until(later_start)
    and b.lasts_until(later_start)
}

// Gives each measure the number of its group.
fn group_numbers(measures: [Measure]) -> List<Int> {
  claim result.size == measures.size
  claim every i in 0..measures.size {
    every j in 0..measures.size {
      if overlaps(measures[i], measures[j]) { result[i] == result[j] }
    }
  }

  var numbers: List<Int> = List.filled_by(measures.size, at => at)
  for i in 0..measures.size {
    // Merging two groups never parts measures that are already together.
    invariant every a in 0..i {
      every b in 0..measures.size {
        if overlaps(measures[a], measures[b]) { numbers[a] == numbers[b] }
      }
    }

    for j in 0..measures.size {
      invariant numbers.size == measures.size

      (kept, merged) = (numbers[i], numbers[j])
      if kept != merged and overlaps(measures[i], measures[j]) {
        numbers = numbers.map(number => if number == merged { kept } else { number })
      }
    }
  }

  numbers
}

fn positions_of(numbers: [Int], wanted: Int) -> List<Size> {
  claim every at in result { at < numbers.size and numbers[at] == wanted }
  claim every at in 0..numbers.size {
    if numbers[at] == wanted { result.has(at) }
  }

  var positions = List<Size>()
  for at, number in numbers {
    if number == wanted { positions.push(at) }
  }

  positions
}

// The positions of the measures in each group. If A overlaps B and B overlaps C, all three are in
// one group, since B can only be reported once.
pub fn groups(measures: [Measure]) -> List<List<Size>> {
  claim every at in 0..measures.size {
    any group in result { group.has(at) }
  }

  claim every group in result {
    every i in group {
      i < measures.size and every j in 0..measures.size {
        if ran_together(measures[i], measures[j]) { group.has(j) }
      }
    }
  }

  numbers = group_numbers(measures)
  Set.of(numbers).keys().map(number => positions_of(numbers, number))
}
