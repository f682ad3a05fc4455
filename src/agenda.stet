// Sorts the measures into the meeting's items, and lets the circle adopt those that are ready.
import ./book { Book }
import ./evidence { Evidence }
import ./finding { Finding, bad_news, has_required_units, has_trial_after, supports }
import ./measure { Measure }
import ./name { Name }
import ./overlap { ran_together }
import ./refusal { Refusal }

// In the order that the meeting takes them.
pub table Section | title: Str {
  ready           | "Ready to become standard"
  relapsed        | "Relapses"
  moved           | "Defects that seem to have moved downstream"
  possible        | "Possible relapses and moves"
  confounded      | "Cannot be told apart from another change"
  not_working     | "Not shown to work"
  waiting         | "Not judged yet"
  standard        | "Standards under watch"
  closed          | "No longer in place"
}

// One measure, or all of those that overlap.
pub data Item { section: Section, findings: List<Finding> }

// Bad news about any of a group's measures comes first, and good news has to be about all of them.
fn section_for(findings: [Finding]) -> Section {
  claim (result is :ready)
    == ((any finding in findings { finding.measure.status is :on_trial })
      and every finding in findings {
        if finding.measure.status is :on_trial {
          finding.verdict is :held and every other in findings {
            if other.measure.status is :stopped(last_week) {
              has_trial_after(finding.evidence, finding.measure.plan, last_week)
            }
          }
        } else {
          not finding.verdict.is_bad_news()
        }
      })

  if findings.any(finding => finding.verdict is :relapsed) { return :relapsed }
  if findings.any(finding => finding.verdict is :moved_downstream) { return :moved }
  if findings.any(finding => finding.verdict is :possibly_relapsed | :possibly_moved) {
    return :possible
  }

  if not findings.any(finding => finding.measure.is_in_place()) { return :closed }
  if not findings.any(finding => finding.is_on_trial()) { return :standard }
  if findings.any(finding => findings.any(other => finding.leans_on(other.measure))) {
    return :confounded
  }

  if findings.all(finding => not finding.is_on_trial() or finding.verdict is :held) {
    return :ready
  }

  if findings.size > 1
      or findings[0].verdict is :fell_elsewhere_too(_) | :follows_setback | :follows_bad_week {
    return :confounded
  }

  if findings[0].verdict is :too_early | :no_baseline { :waiting } else { :not_working }
}

pub spec fn Item.reports(self, book: Book, at: Int) -> Bool {
  any finding in @findings { identical(finding.measure, book.measures[at]) }
}

spec fn shows_bad_news(section: Section, finding: Finding) -> Bool {
  worst = bad_news(finding.measure, finding.evidence) else return true
  finding.verdict == worst and match worst {
    :relapsed => section is :relapsed
    :moved_downstream => section is :relapsed | :moved
    else => section is :relapsed | :moved | :possible
  }
}

// Weeks that it shared with a measure that has since stopped don't earn it a place by itself.
spec fn stands_without_stopped(evidence: Evidence, book: Book, measure: Measure) -> Bool {
  every other in book.measures {
    if other.status is :stopped(last_week) and ran_together(measure, other) {
      has_trial_after(evidence, measure.plan, last_week)
    }
  }
}

spec fn Item.is_fair(self, book: Book) -> Bool {
  every finding in @findings {
    finding.evidence.follows_from(book, finding.measure)
      and shows_bad_news(@section, finding)
      and if @section is :ready and finding.measure.status is :on_trial {
        supports(finding.evidence, book, finding.measure)
      }
  }
}

spec fn has_all_overlaps(book: Book, group: [Size]) -> Bool {
  every i in group {
    i < book.measures.size and every j, other in book.measures {
      if ran_together(book.measures[i], other) { group.has(j) }
    }
  }
}

fn Item.of(book: Book, group: [Size]) -> Item {
  claim if every measure in book.measures { book.has_station(measure.plan.station) } { succeeds }
  claim if succeeds {
    result.is_fair(book) and result.findings.size == group.size and every k in 0..group.size {
      identical(result.findings[k].measure, book.measures[group[k]])
    }
  }

  claim if succeeds and has_all_overlaps(book, group) and result.section is :ready {
    every finding in result.findings {
      if finding.measure.status is :on_trial {
        stands_without_stopped(finding.evidence, book, finding.measure)
      }
    }
  }

  findings = group.map(at => Finding.of(book, book.measures[at]))
  prove if has_all_overlaps(book, group) {
    every finding in findings {
      every other in book.measures {
        if ran_together(finding.measure, other) {
          any partner in findings { identical(partner.measure, other) }
        }
      }
    }
  }

  Item { section: section_for(findings), findings }
}

pub fn items(book: Book) -> List<Item> {
  // Only a book that was edited by hand can have a measure at an unknown station.
  claim if every measure in book.measures { book.has_station(measure.plan.station) } { succeeds }

  // No measure is left out.
  claim if succeeds {
    every at in 0..book.measures.size {
      any item in result { item.reports(book, at) }
    }
  }

  // An item that has one measure has every measure that overlaps it.
  claim if succeeds {
    every item in result {
      every finding in item.findings {
        every at in 0..book.measures.size {
          if ran_together(finding.measure, book.measures[at]) { item.reports(book, at) }
        }
      }
    }
  }

  claim if succeeds {
    every item in result { item.is_fair(book) }
  }

  // No fix is offered on the strength of a measure that's gone.
  claim if succeeds {
    every item in result {
      every finding in item.findings {
        if item.section is :ready and finding.measure.status is :on_trial {
          stands_without_stopped(finding.evidence, book, finding.measure)
        }
      }
    }
  }

  overlap.groups(book.measures).map(group => Item.of(book, group))
}

fn group_with(book: Book, name: Name) -> List<Size> {
  claim if succeeds { has_all_overlaps(book, result) }

  at = book.find_measure(name)
  overlap.groups(book.measures).first_where(group => group.has(at))
    else panic("every measure is in a group")
}

pub fn item_with(book: Book, name: Name) -> Item {
  // `show` is held to the same rules as the agenda.
  claim if succeeds {
    result.is_fair(book) and every finding in result.findings {
      every at in 0..book.measures.size {
        if ran_together(finding.measure, book.measures[at]) { result.reports(book, at) }
      }
    }
  }

  Item.of(book, group_with(book, name))
}

spec fn is_supported(book: Book, measure: Measure) -> Bool {
  any evidence: Evidence {
    supports(evidence, book, measure) and stands_without_stopped(evidence, book, measure)
  }
}

// A measure only becomes standard from a trial that the tallies support, and along with each
// measure on trial that overlaps it.
pub spec fn adopts_fairly(was: Book, now: Book) -> Bool {
  was.measures.size <= now.measures.size and every at, measure in now.measures {
    if measure.status is :standard and was.measures.get(at)?.status != :standard {
      was.measures.get(at) is some(tried)
        and tried.status is :on_trial
        and is_supported(was, tried)
        and every k, other in was.measures {
          if other.status is :on_trial and ran_together(tried, other) {
            now.measures[k].status is :standard
          }
        }
    }
  }
}

// Makes a measure standard, along with those on trial that it can't be told apart from.
pub fn adopt(edit book: Book, name: Name) {
  // Nothing becomes standard before its required units have been made.
  claim every at, was in old book.measures {
    book.measures[at].status == was.status or has_required_units(old book, was.plan)
  }

  claim adopts_fairly(old book, book)
  claim every at, was in old book.measures {
    book.measures[at].status == was.status or book.measures[at].status is :standard
  }

  claim if succeeds {
    any measure in book.measures { measure.plan.name == name and measure.status is :standard }
  }

  if not book.measures[book.find_measure(name)].is_in_place() { fail Refusal.not_in_place(name) }
  group = group_with(book, name)
  item = Item.of(book, group)
  if item.section is not :ready { fail Refusal.not_ready(name, item.section.title) }
  prove every k, at in group {
    if book.measures[at].status is :on_trial {
      supports(item.findings[k].evidence, book, book.measures[at])
        and stands_without_stopped(item.findings[k].evidence, book, book.measures[at])
    }
  }

  book.make_standard(group)
}
