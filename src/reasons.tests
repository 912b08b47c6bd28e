import ./catalog { Catalog }
import ./estimate { Mark }
import ./record { Record }
import ./samples { DayNumber, Drill, Run, day, record_of, small_school }

fn words(record: Record, on: Int, school: Catalog = small_school()) -> Text {
  next_exercise(
    advice.recommend(school, record, day(on)),
    progress.standings(school, record, day(on)),
  )
}

fn with_signed_off(take record: Record, skills: [Int], on: Int) -> Record {
  for at in skills {
    record.sign_off(small_school(), small_school().skills[at], "Ruiz", day(on))
  }

  record
}

test "a weakness is explained by the session that raised it" {
  expect words(record_of([(:a, 1, :pass), (:ab, 2, :fail)]), 2) == """
    Next: b, Drill (moderate traffic), to isolate b
      b is at 18%: it may be what went wrong in ab on 2027-01-02.
      b tests it alone, so the result will be clear.
      An unprompted pass would be success 1 of 2.
    Or: a, Drill (moderate traffic), to isolate a

    """
  expect words(record_of([(:b, 1, :fail)]), 1).contains("it went wrong in b on")
  expect words(record_of([(:b, 1, :prompted)]), 1).contains("it needed a prompt in b on")
  expect words(record_of([(:ab, 1, :prompted)]), 1).contains("it may be why a prompt was needed in")
}

test "it says when a pass wouldn't count" {
  expect words(record_of([(:a, 1, :pass), (:b, 1, :pass)]), 1).contains("Today it adds none.")
  expect words(record_of([(:a, 1, :pass), (:a, 1, :fail)]), 1).contains("a pass adds no success.")
}

test "an alternative that can't count today says so" {
  expect words(record_of([(:a, 1, :pass)]), 1)
    .ends_with("Or, on another day: ab, Drill (moderate traffic), to confirm a\n")
}

fn successes_missing(record: Record, skill: Str) -> Int {
  found = progress.standings(small_school(), record, day(6))
      .first_where(standing => standing.skill.id == skill)
    else panic("it's in the small school")
  found.overall.missing()
}

// Each run is today or the day before, since only a success today can hold up another.
test "a confirmation that's offered counts today, unless it says another day" (
  runs: List<(Drill, Bool, Mark)>,
) {
  record = record_of(runs.map(((drill, is_today, result)) => {
    number: DayNumber = if is_today { 6 } else { 5 }
    (drill, number, result)
  }))

  for offer in words(record, 6).replace("\n  ", " ").lines() {
    (heading, some(rest)) = offer.cut_text(" to confirm ") else continue
    skill = rest[..1]
    drill =
      Drill.all.first_where(drill => heading.contains(": {drill},")) else panic("it names one")
    var passed = copy record
    Run { drill, day: 6, result: :pass }.enter_in(edit passed)
    missing = successes_missing(record, skill)
    is_wasted = missing > 0 and successes_missing(passed, skill) == missing
    expect offer.contains("another day") == is_wasted
  }
}

test "it says when a skill has faded" {
  record = record_of([(:ab, 1, :pass), (:ab_heavy, 2, :pass)])
  expect words(record, 92).contains("a is at 62%, and needs 85%: it was last passed in ab_heavy")
  expect words(with_signed_off(record, [0, 1], 2), 200).contains("a is signed off, but is at 44%")
}

test "it names the prerequisites that were met" {
  record = with_signed_off(record_of([(:ab, 1, :pass), (:ab_heavy, 2, :pass)]), [0], 2)
  expect words(record, 2) == """
    Next: ac, Drill (moderate traffic), to introduce c
      c hasn't been tested yet.
      Of the open exercises that test it, ac has the least else to go wrong: a (94%).
      An unprompted pass would be success 1 of 2.
      Its prerequisites are signed off: a.

    """
}

test "it says why there's nothing to run" {
  expect words(record_of([(:ab, 1, :pass), (:ab_heavy, 2, :pass)]), 2)
    == "Next: nothing. No open exercise would add a success for c.\n"
  done = record_of([(:ab, 1, :pass), (:abc, 2, :pass), (:ac, 3, :pass)])
  expect words(done, 3) == "Next: nothing. Only sign-offs are left.\n"
  expect words(with_signed_off(done, [0, 1, 2], 3), 3)
    == "Next: nothing. Every skill is signed off.\n"
}
