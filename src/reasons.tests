import ./catalog { Catalog, Standard, Traffic }
import ./estimate { Mark }
import ./model { Model }
import ./record { Record }
import ./samples { DayNumber, Drill, OneToThree, Run, day, record_of, small_school }
import ./steps { Step, after_steps }

fn words(record: Record, on: Int, school: Catalog = small_school()) -> Text {
  next_exercise(
    advice.recommend(school, record, day(on)),
    progress.standings(school, record, day(on)),
  )
}

fn with_signed_off(take record: Record, skills: [Int], on: Int) -> Record {
  for at in skills {
    record.sign_off(small_school(), small_school().skills[at], "Ruiz", day(on))
  }

  record
}

test "a weakness is explained by the session that raised it" {
  expect words(record_of([(:a, 1, :pass), (:ab, 2, :fail)]), 2) == """
    Next: b, Drill (moderate traffic), to isolate b
      b is at 18%: it may be what went wrong in ab on 2027-01-02.
      b tests it alone, so the result will be clear.
      An unprompted pass would be success 1 of 2.
    Or: a, Drill (moderate traffic), to isolate a

    """
  expect words(record_of([(:b, 1, :fail)]), 1).contains("it went wrong in b on")
  expect words(record_of([(:b, 1, :prompted)]), 1).contains("it needed a prompt in b on")
  expect words(record_of([(:ab, 1, :prompted)]), 1).contains("it may be why a prompt was needed in")
}

test "it says when a pass wouldn't count" {
  expect words(record_of([(:a, 1, :pass), (:b, 1, :pass)]), 1).contains("Today it adds none.")
  expect words(record_of([(:a, 1, :pass), (:a, 1, :fail)]), 1).contains("a pass adds no success.")
}

test "an alternative that can't count today says so" {
  expect words(record_of([(:a, 1, :pass)]), 1)
    .ends_with("Or, on another day: ab, Drill (moderate traffic), to confirm a\n")
}

fn successes_missing(record: Record, skill: Str) -> Int {
  found = progress.standings(small_school(), record, day(6))
      .first_where(standing => standing.skill.id == skill)
    else panic("it's in the small school")
  found.overall.missing()
}

// Each run is today or the day before, since only a success today can hold up another.
test "a confirmation that's offered counts today, unless it says another day" (
  runs: List<(Drill, Bool, Mark)>,
) {
  record = record_of(runs.map(((drill, is_today, result)) => {
    number: DayNumber = if is_today { 6 } else { 5 }
    (drill, number, result)
  }))

  for offer in words(record, 6).replace("\n  ", " ").lines() {
    (heading, some(rest)) = offer.cut_text(" to confirm ") else continue
    skill = rest[..1]
    drill =
      Drill.all.first_where(drill => heading.contains(": {drill},")) else panic("it names one")
    var passed = copy record
    Run { drill, day: 6, result: :pass }.enter_in(edit passed)
    missing = successes_missing(record, skill)
    is_wasted = missing > 0 and successes_missing(passed, skill) == missing
    expect offer.contains("another day") == is_wasted
  }
}

// Each skill needs three successes, and has this standard.
fn school_with(standard: (Traffic, OneToThree)) -> Catalog {
  (traffic, successes) = standard
  Catalog { ..small_school(), successes: 3, standard: Standard { traffic, successes } }
}

test "it says when a pass would count toward the standard only on another day" {
  var record = Record.new()
  Run { drill: :ab, day: 1, result: :pass, traffic: :heavy }.enter_in(edit record)
  expect words(record, 1, school_with((:heavy, 3))).contains(
    "On another day, an unprompted pass would be success 2 of 3 in heavy traffic. Today it adds none."
  )
}

// What a pass of the drill at its usual traffic would be for the skill, by the model's counts.
fn counts_as(model: Model, school: Catalog, skill: Str, drill: Drill, on: DayNumber) -> Text? {
  standard = school.standard else panic("the test sets one")
  var after = copy model
  after.enter(Run { drill, day: on, result: :pass })
  lacking = model.lacks(skill, standard)
  if after.lacks(skill, standard) < lacking {
    traffic = if standard.traffic is :heavy { "heavy" } else { "moderate or heavy" }
    return "success {standard.successes - lacking + 1} of {standard.successes} in {traffic} traffic"
  }

  had = model.successes(skill, 3)
  if 3 - had > lacking and after.successes(skill, 3) > had { return "success {had + 1} of 3" }
  none
}

fn line_by_model(model: Model, school: Catalog, skill: Str, drill: Drill) -> Text? {
  if counts_as(model, school, skill, drill, 5) is some(success) {
    return "An unprompted pass would be {success}."
  }

  if counts_as(model, school, skill, drill, 6) is some(success) {
    return "On another day, an unprompted pass would be {success}. Today it adds none."
  }

  (missing, lacking) = (3 - model.successes(skill, 3), model.lacks(skill, school.standard))
  if missing == 0 and lacking == 0 { return none }
  if missing <= lacking and school.standard?.traffic == :heavy and drill is not :ab_heavy {
    return "Its traffic is too light to meet the standard."
  }

  "It has already counted toward the sign-off, so a pass adds no success."
}

type Earlier = Int where 3 <= it <= 5

// With just one exercise in the catalog, the advice has to say what it makes of that one.
test "what a pass would add, and whether that confirms a skill, is as a plain model says" (
  runs: List<(Drill, Earlier, Traffic)>,
  last_mark: Mark,
  standard: (Traffic, OneToThree),
) {
  var school = school_with(standard)
  (record, model) = after_steps(List.filled_by(runs.size, at => {
    (drill, on, traffic) = runs[at]
    Step.plain(drill, on, if at == runs.size - 1 { last_mark } else { :pass }, traffic)
  }))

  focus = progress.standings(school, record, day(5))[0]
  if focus.stage is :ready { return }
  is_confirmed = model.latest("a") is some(latest)
    and (latest.mark is :pass or model.estimate("a", 5) >= 850_000)
  for drill in [Drill.a, :ab, :ab_heavy] {
    school.exercises = [drill.exercise()]
    line = line_by_model(model, school, "a", drill)
    is_wasted = line is some(text) and not text.contains("would be")
    offer = advice.recommend(school, record, day(5)).first_where(each => each.focus == "a")
    expect (offer is none) == (is_confirmed and is_wasted)
    if offer is some(choice) { expect what_a_pass_adds(choice, focus) == line }
  }
}

test "it says when a skill has faded" {
  record = record_of([(:ab, 1, :pass), (:ab_heavy, 2, :pass)])
  expect words(record, 92).contains("a is at 62%, and needs 85%: it was last passed in ab_heavy")
  expect words(with_signed_off(record, [0, 1], 2), 200).contains("a is signed off, but is at 44%")
}

test "it names the prerequisites that were met" {
  record = with_signed_off(record_of([(:ab, 1, :pass), (:ab_heavy, 2, :pass)]), [0], 2)
  expect words(record, 2) == """
    Next: ac, Drill (moderate traffic), to introduce c
      c hasn't been tested yet.
      Of the open exercises that test it, ac has the least else to go wrong: a (94%).
      An unprompted pass would be success 1 of 2.
      Its prerequisites are signed off: a.

    """
}

test "it says why there's nothing to run" {
  expect words(record_of([(:ab, 1, :pass), (:ab_heavy, 2, :pass)]), 2)
    == "Next: nothing. No open exercise would add a success for c.\n"
  done = record_of([(:ab, 1, :pass), (:abc, 2, :pass), (:ac, 3, :pass)])
  expect words(done, 3) == "Next: nothing. Only sign-offs are left.\n"
  expect words(with_signed_off(done, [0, 1, 2], 3), 3)
    == "Next: nothing. Every skill is signed off.\n"
}

test "when it says that no open exercise would add a success, a plain model finds none" (
  passes: [(Drill, Earlier, Traffic); 3],
  offered: [Drill; 3],
  standard: (Traffic, OneToThree),
) {
  var school = school_with(standard)
  school.exercises = offered.map(drill => drill.exercise())
  (record, model) = after_steps(passes.map(((drill, on, traffic)) => Step.pass(drill, on, traffic)))
  named = words(record, 5, school)
      .strip_prefix("Next: nothing. No open exercise would add a success for ")
    else return
  for phrase in named.trim_suffix(".\n").split_text(", ") {
    skill = phrase[..1]
    lacking = model.lacks(skill, school.standard)
    is_qualified = phrase != skill
    for drill in offered.filter(drill => drill.exercise().prerequisites.is_empty()) {
      var after = copy model
      after.enter(Run { drill, day: 6, result: :pass })
      expect after.lacks(skill, school.standard) == lacking
      expect is_qualified or after.successes(skill, 3) == model.successes(skill, 3)
    }

    traffic = if standard.0 is :heavy { "heavy" } else { "moderate or heavy" }
    expect phrase == if lacking > 0 { "{skill} (in {traffic} traffic)" } else { skill }
  }
}
