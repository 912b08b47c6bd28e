import ./catalog { Standard }
import ./model { Model }
import ./record { Correction }
import ./samples { DayNumber, Drill, day, record_of, small_school }
import ./steps { Step }

// Skill a is signed off on day 5. Then the school may change what it asks for.
test "a correction is refused just when a plain model says that a sign-off would lose a pass" (
  passes: [(Drill, DayNumber, Traffic); 4],
  asked: [(Bool, (Traffic, Bool)?); 2],
  is_changed: Bool,
  fixes: List<(u8, DayNumber?, Traffic?)>,
) {
  schools = asked.map(((needs_three, standard)) => Catalog {
    ..small_school(),
    successes: if needs_three { 3 } else { 2 },
    standard: standard.map(((traffic, is_two)) => {
      Standard { traffic, successes: if is_two { 2 } else { 1 } }
    }),
  })

  // The last three make sure that it's ready.
  var record = Record.new(), model = Model {}
  sure: List<(Drill, DayNumber, Traffic)> = [(:a, 3, :heavy), (:ab, 4, :heavy), (:ac, 5, :heavy)]
  for (drill, on, traffic) in passes.filter(pass => pass.1 <= 5) + sure {
    Step.pass(drill, on, traffic).take_in(edit record, edit model)
  }

  record.sign_off(schools[0], schools[0].skills[0], "Ruiz", day(5))
  school = schools[if is_changed { 1 } else { 0 }]
  rests_on = copy record.sign_offs["a"].sessions
  for (position, on, traffic) in fixes {
    number = 1 + Int(position) % model.entered
    var corrected = copy model
    corrected.correct(number, on, traffic)
    was = model.only(rests_on, 5)
    now = corrected.only(rests_on, 5)
    fix = Correction { date: on.map(given => day(given)), traffic }
    if now.successes("a", school.successes) < was.successes("a", school.successes)
        or now.lacks("a", school.standard) > was.lacks("a", school.standard) {
      expect record.correct(school, number, fix) fails :signed_off("a")
    } else {
      _ = record.correct(school, number, fix)
      model = corrected
    }

    for skill in ["a", "b", "c"] {
      expect record.estimate_on(skill, day(6)) == model.estimate(skill, 6)
    }
  }
}

test "a sign-off keeps its passes even if its skill has left the catalog" {
  var school = small_school(), record = record_of([(:a, 1, :pass), (:ab, 2, :pass)])
  record.sign_off(school, school.skills[0], "Ruiz", day(2))
  _ = school.skills.remove(0)
  expect record.correct(school, 1, Correction { date: day(2) }) fails :signed_off("a")
  expect record.correct(school, 1, Correction { date: day(0) }).date == day(0)
}

// The skills that remain each need three successes, so a standard may ask for that many.
test "a skill that has left the catalog is held to the school's standard, even a light one" {
  var school = small_school()
  var record = record_of([(:a, 1, :pass), (:ab, 2, :pass), (:ab_heavy, 3, :pass)])
  for edit skill in school.skills { skill.successes = 3 }
  record.sign_off(school, school.skills[0], "Ruiz", day(3))
  _ = school.skills.remove(0)
  fix = Correction { date: day(2) }
  school.standard = Standard { traffic: :light, successes: 3 }
  expect record.correct(school, 1, fix) fails :signed_off("a")
  school.standard = none
  expect record.correct(school, 1, fix).date == day(2)
}
