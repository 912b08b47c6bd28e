import ./catalog { Standard }
import ./samples { day, small_school }
import ./steps { MarkingStep, Step, after_steps }

// The dates come from the printed line, so this holds whichever passes are chosen for it.
test "each ready skill has a count of its poor marks since the earliest pass on its line" (
  steps: List<MarkingStep>,
  standard: Traffic,
) {
  var school = small_school()
  school.standard = Standard { traffic: standard, successes: 1 }

  // These make every skill ready, however badly they did before.
  recovery =
    [Step.pass(:ab, 5, :light), :pass(:ac, 5, :light)] + List.filled(4, Step.pass(:abc, 6, :heavy))
  (record, model) = after_steps(steps + recovery)

  printed = ready_list(progress.standings(school, record, day(6)))
  var expected = "Ready for sign-off:\n"
  for skill in ["a", "b", "c"] {
    line =
      printed.lines().first_where(line => line.starts_with("  {skill} (")) else panic("it's ready")
    expected.add("{line}\n")
    since = [1, 2, 3, 4, 5, 6].first_where(number => line.contains("{day(number)}"))
      else panic("it has a pass")
    poor = model.marks.filter(given => {
      given.skill == skill and given.mark is not :pass and given.day >= since
    })

    latest = poor.map(given => given.day).max() else continue
    expected.add("    Poor marks since {day(since)}: {poor.size}, the latest on {day(latest)}\n")
  }

  expect printed == expected
}
