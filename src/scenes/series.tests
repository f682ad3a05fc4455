// Runs series of commands beside the plain model, and holds what they print to the rules.
import server/scenarios { run_command }
import /src/main { output_of, with_new_book }
import /src/model { Circle, Step }

// Two fixes that overlap and are ready, so that a few more steps can reach every rule.
const opening: List<Step> = [
  :tally(:press, 1, :bad, false),
  :tally(:weld, 1, :clean, false),
  :start(:jig, :press, 2, false),
  :start(:die, :press, 2, false),
  :tally(:press, 3, :clean, false),
]

fn expect_like_model(steps: [Step]) {
  with_new_book("press weld -d burr", () => {
    var circle = Circle(), printed = ""
    for step in opening + steps {
      notice = if step is :stop(fix, week, _) { some(circle.stop_notice(fix, week)) } else { none }
      is_accepted = circle.apply(step, printed)
      outcome = run_command(step.command())
      expect outcome.exit_code == if is_accepted { 0 } else { 1 }
      if is_accepted and step is :adopt(fix) { circle.expect_shared_credit(fix, outcome.stdout) }
      if is_accepted and notice is some(text) { expect outcome.stdout == text }
      expect output_of("sheet") == circle.sheet()
      printed = output_of("agenda")
      circle.expect_fair(printed)
    }
  })
}

type Steps = List<Step> where it.size <= 30

test "any series of commands keeps the rules" (steps: Steps) with scenarios {
  expect_like_model(steps)
}

test "the rules are kept through a relapse, a move, and a try at sole credit" with scenarios {
  stories: List<List<Step>> = [
    [
      :adopt(:jig),
      :tally(:press, 4, :bad, false),
      :stop(:die, 4, false),
      :stop(:jig, 4, false),
      :unstop(:die),
    ],
    [:tally(:weld, 3, :bad, false), :adopt(:jig), :erase(:weld, 1), :adopt(:jig)],
    [:erase(:press, 3), :cancel(:die), :tally(:press, 3, :clean, false), :adopt(:jig)],
    [:stop(:die, 2, false), :adopt(:jig)],
    [:tally(:weld, 4, :bad, false), :adopt(:jig), :tally(:press, 4, :idle, false), :adopt(:jig)],
  ]

  expect_like_model(stories[each(0..5)])
}

test "a stop is held to the rules, whether the other measure has results, had them or has none"
    with scenarios {
  stories: List<List<Step>> = [
    [],
    [:tally(:press, 5, :clean, false)],
    [:tally(:press, 5, :clean, false), :erase(:press, 5)],
    [:tally(:press, 5, :clean, false), :tally(:press, 5, :idle, true)],
    [:tally(:press, 5, :clean, false), :adopt(:oil), :stop(:oil, 4, false), :stop(:jig, 6, false)],
    [:cancel(:oil), :tally(:press, 5, :clean, false)],
  ]

  late_start: List<Step> = [:start(:oil, :press, 4, false)]
  stop = Step.stop(:jig, each(3, 4), each(false, true))
  expect_like_model(late_start + stories[each(0..6)] + [stop, stop])
}

test "the rules are kept with a station left out, whether it echoes a fix or takes its defects"
    with scenarios {
  stories: List<List<Step>> = [
    [:tally(:weld, 3, :bad, false), :adopt(:jig)],
    [:adopt(:jig), :tally(:press, 4, :bad, false), :stop(:jig, 4, false), :unstop(:jig)],
    [
      :tally(:weld, 1, :bad, true),
      :tally(:weld, 3, :clean, false),
      :start(:oil, :press, 2, false),
      :choose(:oil, :weld, true),
      :adopt(:oil),
    ],
  ]

  left_out: List<Step> = [:choose(:jig, :weld, true), :choose(:die, :weld, true)]
  expect_like_model(left_out + stories[each(0..3)] + [Step.choose(:jig, :weld, false)])
}
