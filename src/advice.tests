import ./catalog { Standard, Traffic }
import ./drills { drill_school, too_many_to_take_turns }
import ./estimate { Mark }
import ./samples {
  DayNumber, Drill, OneOrTwo, Run, day, enter, record_of, sign_off_all_ready, small_school,
}
import ./steps { MarkingStep, Step, after_steps }

fn advice_for(record: Record, on: Int) -> List<Text> {
  recommend(small_school(), record, day(on))
    .map(each => "{each.purpose} {each.focus}: {each.exercise.id}")
}

test "a new trainee starts with one skill at a time, and nothing that's locked" {
  expect advice_for(Record.new(), 1) == ["introduce a: a", "introduce b: b"]
}

test "after a mixed failure, the weaker skill is isolated first" {
  record = record_of([(:a, 1, :pass), (:ab, 2, :fail)])
  expect advice_for(record, 2) == ["isolate b: b", "isolate a: a"]
}

test "progress is confirmed on another exercise and another day" {
  record = record_of([(:a, 1, :pass)])
  expect advice_for(record, 1) == ["introduce b: b", "confirm a: ab"]
  expect advice_for(record, 2) == ["confirm a: ab", "introduce b: b"]
}

test "a sign-off opens exercises, and being ready doesn't" {
  var record = record_of([(:a, 1, :pass), (:ab, 2, :pass)])
  expect advice_for(record, 3) == ["confirm b: b"]
  sign_off_all_ready(small_school(), edit record, day(3))
  expect advice_for(record, 3) == ["confirm b: b", "introduce c: ac"]
  expect advice_for(record, 200) == ["confirm b: b", "refresh a: a", "introduce c: ac"]
}

test "a withdrawal closes the exercises that needed it, and keeps the other sign-offs" {
  var record = record_of([(:ab, 1, :pass), (:ab_heavy, 2, :pass)])
  sign_off_all_ready(small_school(), edit record, day(2))
  expect advice_for(record, 3) == ["introduce c: ac"]
  expect record.withdraw("a") is not none
  expect advice_for(record, 3).is_empty()
  expect record.sign_offs.keys() == ["b"]
}

// By day 200, a and b are under 60%, and c is still to be introduced.
fn with_two_signed_off() -> Record {
  var record = record_of([(:ab, 1, :pass), (:ab_heavy, 2, :pass)])
  sign_off_all_ready(small_school(), edit record, day(2))
  record
}

test "a standard that's added later changes no advice while the sign-offs stand" {
  var record = record_of([(:ab, 1, :pass), (:ab, 2, :pass), (:a, 3, :pass), (:b, 4, :pass)])
  var school = small_school()
  sign_off_all_ready(school, edit record, day(4))
  expect record.sign_offs.size == 2
  for at in 0..2 {
    school.skills[at].standard = Standard { traffic: :heavy, successes: 1 }
  }

  enter(edit record, Drill.a.exercise(), 5, each(Mark.all))
  today = day(each(5, 200))
  expect recommend(school, record, today) == recommend(small_school(), record, today)
}

test "a new skill comes first only while the latest session was a refresh" {
  var record = with_two_signed_off()
  expect advice_for(record, 200) == ["refresh a: a", "refresh b: b", "introduce c: ac"]
  enter(edit record, Drill.a.exercise(), 200, :pass)
  expect advice_for(record, 200) == ["introduce c: ac", "refresh b: b"]

  // This is entered last, but it isn't the latest.
  enter(edit record, Drill.a.exercise(), 3, :pass)
  expect advice_for(record, 200) == ["introduce c: ac", "refresh b: b"]

  // This is the latest of its day, and a was already over 60%.
  enter(edit record, Drill.a.exercise(), 200, :pass)
  expect advice_for(record, 200) == ["refresh b: b", "introduce c: ac"]
}

test "a refresh counts whatever its mark" {
  var record = with_two_signed_off()
  enter(edit record, Drill.b.exercise(), 200, each(:prompted, :fail))
  expect advice_for(record, 200) == ["isolate b: b", "introduce c: ac", "refresh a: a"]
}

test "a session is a refresh by the estimate on its own day" {
  var record = with_two_signed_off()
  expect [101, 102].map(on => estimate.percent(record.estimate_on("a", day(on)))) == [60, 59]
  (on, first) = each((101, "refresh b: b"), (102, "introduce c: ac"))
  enter(edit record, Drill.a.exercise(), on, :pass)
  expect advice_for(record, 110)[0] == first
}

test "a session is a refresh only if a sign-off from an earlier day still stands" {
  var record = with_two_signed_off()
  enter(edit record, Drill.a.exercise(), 200, :pass, :heavy)
  expect advice_for(record, 200) == ["introduce c: ac", "refresh b: b"]
  _ = record.withdraw("a")
  sign_off_all_ready(small_school(), edit record, day(200))
  expect advice_for(record, 200) == ["refresh b: b", "introduce c: ac"]
}

test "a poor mark is isolated as soon as the skill has faded under 85%" {
  var record = with_two_signed_off()
  enter(edit record, Drill.a.exercise(), 6, :prompted, :heavy)
  expect [6, 7].map(on => estimate.percent(record.estimate_on("a", day(on)))) == [85, 84]
  expect [6, 7].map(on => advice_for(record, on)[0]) == ["introduce c: ac", "isolate a: a"]
}

test "a weak skill is never passed over while an open exercise tests it" (runs: List<Run>) {
  var record = Record.new()
  for run in runs { run.enter_in(edit record) }
  weak = progress.standings(small_school(), record, day(6)).filter(standing => {
    standing.skill.id != "c" and standing.stage is :in_doubt and standing.estimate < 850_000
  })

  weakest = weak.min_by(standing => standing.estimate) else return
  first = recommend(small_school(), record, day(6))[0]
  expect (first.purpose, record.estimate_on(first.focus, day(6))) == (:isolate, weakest.estimate)
}

// The small school with just these drills, and no prerequisites.
fn school_of(drills: [Drill]) -> Catalog {
  exercises = drills.map(drill => Exercise { ..drill.exercise(), prerequisites: [] })
  Catalog { ..small_school(), exercises }
}

fn Recommendation.drill(self) -> Drill {
  Drill.from_name(@exercise.id) else panic("it's in the small school")
}

// Only a skill that has no drill of its own can be isolated with an inconclusive exercise.
test "skills are isolated in the order that a plain model gives" (steps: List<MarkingStep>) {
  (record, model) = after_steps(steps)
  weak = ["a", "b", "c"].filter(skill => {
    model.latest(skill) is some(latest)
      and latest.mark is not :pass
      and model.estimate(skill, 6) < 850_000
  })

  for own in [Drill.a, :b, :abc] {
    advice = recommend(school_of([own, :ab, :ab_heavy, :ac]), record, day(6))
    isolating = weak.map(skill => {
      advice.first_where(each => each.focus == skill) else panic("a weak skill is advised on")
    })

    expect advice.first_items(weak.size) == isolating.sorted_by(each => {
      (model.inconclusive_on(each.drill()) else 0, model.estimate(each.focus, 6), -each.others)
    })
  }
}

test "confirmations that needn't wait are in the order that a plain model gives" (
  steps: List<MarkingStep>,
  passes: [(Drill, DayNumber); 4],
  needed: [(OneOrTwo, Traffic); 3],
) {
  (record, model) =
    after_steps(steps + passes.map(((drill, number)) => Step.pass(drill, number, none)))
  var school = school_of(Drill.all)
  for at, (successes, traffic) in needed {
    school.skills[at].successes = successes
    school.skills[at].standard = Standard { traffic, successes: 1 }
  }

  for today in [6, 40] {
    confirming = recommend(school, record, day(today))
      .filter(each => each.purpose is :confirm and each.gain is not :another_day)
    expect confirming == confirming.sorted_by(each => {
      at = school.skills.find_where(skill => skill.id == each.focus)
        else panic("it's in the school")
      lacks_a_pass = model.successes(each.focus, needed[at].0) < needed[at].0
        or model.lacks(each.focus, school.skills[at].standard) > 0
      chance = model.estimate(each.focus, today)
      (not lacks_a_pass, if lacks_a_pass { chance } else { -chance }, -each.others, at)
    })
  }
}

// The narrower school wouldn't stall if its skills took turns, but it has the same order.
test "the highest estimate goes first among skills that have their passes, whatever the standard" {
  width = each(too_many_to_take_turns - 1, too_many_to_take_turns)
  var school = drill_school(width, drills: 2, all: :moderate), record = Record.new()
  school.standard = each(
    none,
    Standard { traffic: :moderate, successes: 1 },
    Standard { traffic: :light, successes: 1 },
  )
  for on, id in ["All"] + List.filled_by(width, at => "D{at + 1}") {
    exercise = school.exercises.first_where(each => each.id == id) else panic("it's in the school")
    enter(edit record, exercise, on, :pass)
  }

  expect recommend(school, record, day(200))[0].focus == "k{width}"
}
