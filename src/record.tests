import ./samples { Run, day, record_of }

fn percents(record: Record, on: Int) -> List<Int> {
  ["a", "b", "c"].map(skill => estimate.percent(record.estimate_on(skill, day(on))))
}

test "a failed mixed exercise is blamed on the skill that's in doubt" {
  expect percents(record_of([(:a, 1, :pass), (:a, 1, :pass)]), 1) == [91, 30, 30]
  expect percents(record_of([(:a, 1, :pass), (:a, 1, :pass), (:ab, 1, :fail)]), 1) == [88, 14, 30]
}

test "estimates fade between sessions, and after the last" {
  expect percents(record_of([(:a, 1, :pass), (:b, 1, :fail)]), 91) == [49, 7, 30]
  expect percents(record_of([(:a, 1, :pass), (:a, 6, :pass)]), 6) == [90, 30, 30]
}

test "a session that's entered late takes its place by date" {
  in_order = record_of([(:a, 1, :pass), (:ab, 2, :fail), (:a, 5, :pass)])
  late = record_of([(:a, 1, :pass), (:a, 5, :pass), (:ab, 2, :fail)])
  expect late.estimates == in_order.estimates
}

// If blame were shared out again, this would excuse b.
test "a failure that's entered late gives nothing to a skill that it didn't test" {
  var record = record_of([(:ab, 2, :fail)])
  before = record.estimate_on("b", day(2))
  Run { drill: :a, day: 1, result: :fail }.enter_in(edit record)
  expect record.estimate_on("b", day(2)) == before
}

test "a skill rises only with a pass, and never falls with one" (runs: List<Run>) {
  var record = Record.new()
  for run in runs {
    before = copy record
    run.enter_in(edit record)
    for skill in ["a", "b", "c"] {
      change = record.estimate_on(skill, day(9)) - before.estimate_on(skill, day(9))
      added = record.history(skill).first_where(seen => seen.session > before.last_number)
      match added?.finding.mark {
        none => expect change == 0
        some(:pass) => expect change >= 0
        some(_) => expect change <= 0
      }
    }
  }

  expect json.decode_saved<Record>(json.encode(record)) == record
}
