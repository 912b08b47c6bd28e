import ./estimate { Mark }
import ./samples { DayNumber, Drill, Run, day, record_of, small_school }

fn stage_of_a(runs: [(Drill, DayNumber, Mark)], on: Int = 6) -> Stage {
  standings(small_school(), record_of(runs), day(on))[0].stage
}

test "a skill needs unprompted successes on different exercises and days" {
  expect stage_of_a([(:b, 1, :pass)]) == :not_tested
  expect stage_of_a([(:a, 1, :pass), (:a, 2, :pass), (:a, 3, :pass)]) == :short
  expect stage_of_a([(:a, 1, :pass), (:ab, 1, :pass), (:ab_heavy, 1, :pass)]) == :short
  expect stage_of_a([(:a, 1, :prompted), (:ab, 2, :pass), (:ab, 3, :pass)]) == :short
  expect stage_of_a([(:a, 1, :pass), (:ab, 2, :pass)]) == :ready
}

test "a later setback holds a skill back until it's passed again" {
  poor: Mark = each(:prompted, :fail)
  expect stage_of_a([(:a, 1, :pass), (:ab, 2, :pass), (:ab, 3, poor)]) == :in_doubt
  expect stage_of_a([(:ab, 3, poor), (:a, 1, :pass), (:ab, 2, :pass)]) == :in_doubt
  expect stage_of_a([(:a, 1, :pass), (:ab, 2, :pass), (:ab, 3, poor), (:a, 4, :pass)]) == :ready
}

test "time without practice holds a skill back" {
  expect stage_of_a([(:a, 1, :pass), (:ab, 2, :pass)], on: each(30, 2_000_000)) == :not_secure
}

// This reads the runs as they were given, and none of the record's findings.
test "a skill is put forward exactly when a plain model says so" (runs: List<Run>) {
  var record = Record.new(), passes = List<Run>()
  for run in runs {
    run.enter_in(edit record)
    is_pass = run.marks[0] is :passed or (run.marks[0] is :unmarked and run.result is :pass)
    if run.drill is not :b and is_pass { passes.push(run) }
  }

  has_two =
    passes.any(one => passes.any(other => one.drill != other.drill and one.day != other.day))
  found = standings(small_school(), record, day(6))[0]
  expect (found.counted.size == 2) == has_two
  expect (found.stage is :ready)
    == (has_two and found.estimate >= 850_000 and found.latest?.finding.mark == :pass)
}
