import ./catalog { Standard }
import ./estimate { Mark }
import ./samples { DayNumber, Drill, Run, day, record_of, small_school }

fn percents(record: Record, on: Int) -> List<Int> {
  ["a", "b", "c"].map(skill => estimate.percent(record.estimate_on(skill, day(on))))
}

test "a failed mixed exercise is blamed on the skill that's in doubt" {
  expect percents(record_of([(:a, 1, :pass), (:a, 1, :pass)]), 1) == [91, 30, 30]
  expect percents(record_of([(:a, 1, :pass), (:a, 1, :pass), (:ab, 1, :fail)]), 1) == [88, 14, 30]
}

test "estimates fade between sessions, and after the last" {
  expect percents(record_of([(:a, 1, :pass), (:b, 1, :fail)]), 91) == [49, 7, 30]
  expect percents(record_of([(:a, 1, :pass), (:a, 6, :pass)]), 6) == [90, 30, 30]
}

test "a session that's entered late takes its place by date" {
  in_order = record_of([(:a, 1, :pass), (:ab, 2, :fail), (:a, 5, :pass)])
  late = record_of([(:a, 1, :pass), (:a, 5, :pass), (:ab, 2, :fail)])
  expect late.estimates == in_order.estimates
}

test "a late mark moves today's estimate its own way, through the marks that came after it" {
  later: List<(Drill, DayNumber, Mark)> = [(:a, 3, :pass), (:a, 5, :fail), (:a, 6, :pass)]
  expect percents(record_of(later), 6)[0] == 66
  expect Mark.all.map(late => percents(record_of(later + [(:a, 1, late)]), 6)[0]) == [88, 53, 35]
}

// If blame were shared out again, this would excuse b.
test "a failure that's entered late gives nothing to a skill that it didn't test" {
  var record = record_of([(:ab, 2, :fail)])
  before = record.estimate_on("b", day(2))
  Run { drill: :a, day: 1, result: :fail }.enter_in(edit record)
  expect record.estimate_on("b", day(2)) == before
}

test "a skill rises only with a pass, and never falls with one" (runs: List<Run>) {
  var record = Record.new()
  for run in runs {
    before = copy record
    run.enter_in(edit record)
    for skill in ["a", "b", "c"] {
      change = record.estimate_on(skill, day(9)) - before.estimate_on(skill, day(9))
      added = record.history(skill).first_where(seen => seen.session > before.last_number)
      match added?.finding.mark {
        none => expect change == 0
        some(:pass) => expect change >= 0
        some(_) => expect change <= 0
      }
    }
  }

  reread = json.decode_saved<SavedRecord>(json.encode(record.into_saved()))
  expect Record.from_saved(reread) == record
}

test "removing the newest session undoes it" (runs: List<Run>, mistake: Run) {
  var record = Record.new()
  for run in runs { run.enter_in(edit record) }
  before = copy record
  mistake.enter_in(edit record)
  if record.last_number > before.last_number { _ = record.remove(record.last_number) }
  expect (record.sessions, record.estimates) == (before.sessions, before.estimates)
}

test "a sign-off stores the successes that count, and no other sessions" {
  var record = record_of([
    (:a, 1, :pass),
    (:ab, 1, :pass),
    (:b, 2, :pass),
    (:ab, 2, :prompted),
    (:a, 3, :pass),
  ])

  record.sign_off(small_school(), small_school().skills[0], "Ruiz", day(4))
  expect record.sign_offs["a"] == SignOff { instructor: "Ruiz", date: day(4), sessions: [2, 5] }
}

test "a sign-off also stores its standard's passes, and one that's in both lists once" {
  var school = small_school()
  school.standard = Standard { traffic: :heavy, successes: 2 }
  var record = record_of([(:a, 1, :pass), (:ab_heavy, 2, :pass), (:ab, 3, :pass)])
  expect record.sign_off(school, school.skills[0], "Ruiz", day(4)) fails NotReady {}
  Run { drill: :a, day: 4, result: :pass, traffic: :heavy }.enter_in(edit record)
  record.sign_off(school, school.skills[0], "Ruiz", day(4))
  expect record.sign_offs["a"].sessions == [1, 2, 4]
}

test "a session stays while a sign-off rests on it" {
  var record = record_of([(:a, 1, :pass), (:b, 1, :fail), (:ab, 2, :pass)])
  record.sign_off(small_school(), small_school().skills[0], "Ruiz", day(2))
  expect record.remove(each(1, 3)) fails :signed_off("a")
  expect record.remove(2).exercise == "b"
  expect percents(record, 2) == [90, 68, 30]
  expect record.remove(2) fails :no_such_session
}
