import ./catalog { Standard }
import ./estimate { Mark }
import ./model { Model }
import ./samples { DayNumber, Drill, Run, day, small_school }

// Plain results have a case of their own, so that there are many passes and shared marks.
type Step = marked(Run) | plain(Drill, DayNumber, Mark, Traffic)

// The dates come from the printed line, so this holds whichever passes are chosen for it.
test "each ready skill has a count of its poor marks since the earliest pass on its line" (
  steps: List<Step>,
  standard: Traffic,
) {
  var school = small_school(), record = Record.new(), model = Model {}
  school.standard = Standard { traffic: standard, successes: 1 }

  // These make every skill ready, however badly they did before.
  recovery = [Step.plain(:ab, 5, :pass, :light), :plain(:ac, 5, :pass, :light)]
    + List.filled(4, Step.plain(:abc, 6, :pass, :heavy))
  for step in steps + recovery {
    run = match step {
      :marked(given) => given
      :plain(drill, number, result, traffic) => Run { drill, day: number, result, traffic }
    }

    run.enter_in(edit record)
    model.enter(run)
  }

  printed = ready_list(progress.standings(school, record, day(6)))
  var expected = "Ready for sign-off:\n"
  for skill in ["a", "b", "c"] {
    line =
      printed.lines().first_where(line => line.starts_with("  {skill} (")) else panic("it's ready")
    expected.add("{line}\n")
    since = [1, 2, 3, 4, 5, 6].first_where(number => line.contains("{day(number)}"))
      else panic("it has a pass")
    poor = model.marks.filter(given => {
      given.skill == skill and given.mark is not :pass and given.day >= since
    })

    latest = poor.map(given => given.day).max() else continue
    expected.add("    Poor marks since {day(since)}: {poor.size}, the latest on {day(latest)}\n")
  }

  expect printed == expected
}
