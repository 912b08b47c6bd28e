import ./catalog { Standard }
import ./estimate { Mark }
import ./model { Model }
import ./samples { DayNumber, Drill, OneToFour, day, record_of, small_school }
import ./steps { Step, after_steps }

fn stage_of_a(runs: [(Drill, DayNumber, Mark)], on: Int = 6) -> Stage {
  standings(small_school(), record_of(runs), day(on))[0].stage
}

test "a skill needs unprompted successes on different exercises and days" {
  expect stage_of_a([(:b, 1, :pass)]) == :not_tested
  expect stage_of_a([(:a, 1, :pass), (:a, 2, :pass), (:a, 3, :pass)]) == :short
  expect stage_of_a([(:a, 1, :pass), (:ab, 1, :pass), (:ab_heavy, 1, :pass)]) == :short
  expect stage_of_a([(:a, 1, :prompted), (:ab, 2, :pass), (:ab, 3, :pass)]) == :short
  expect stage_of_a([(:a, 1, :pass), (:ab, 2, :pass)]) == :ready
}

test "a later setback holds a skill back until it's passed again" {
  poor: Mark = each(:prompted, :fail)
  expect stage_of_a([(:a, 1, :pass), (:ab, 2, :pass), (:ab, 3, poor)]) == :in_doubt
  expect stage_of_a([(:ab, 3, poor), (:a, 1, :pass), (:ab, 2, :pass)]) == :in_doubt
  expect stage_of_a([(:a, 1, :pass), (:ab, 2, :pass), (:ab, 3, poor), (:a, 4, :pass)]) == :ready
}

test "time without practice holds a skill back" {
  expect stage_of_a([(:a, 1, :pass), (:ab, 2, :pass)], on: each(30, 2_000_000)) == :not_secure
}

test "a skill's own number of successes replaces the school's" {
  var school = small_school()
  record = record_of([(:a, 1, :pass), (:ab, 2, :pass), (:ab_heavy, 3, :pass)])
  school.successes = each(1, 9)
  school.skills[0].successes = 3
  expect standings(school, record, day(3))[0].stage == :ready
  school.skills[0].successes = 4
  expect standings(school, record, day(3))[0].stage == :short
}

// Skill a needs two successes, and two in heavy traffic.
fn heavy_stage_of_a(runs: [(Drill, DayNumber, Traffic)]) -> Stage {
  var school = small_school()
  school.standard = Standard { traffic: :heavy, successes: 2 }
  (record, _) = after_steps(runs.map(((drill, on, traffic)) => Step.pass(drill, on, traffic)))
  standings(school, record, day(6))[0].stage
}

test "a standard's passes go by the recorded traffic, on different exercises and days" {
  expect heavy_stage_of_a([(:a, 1, :heavy), (:ab, 2, :heavy)]) == :ready
  expect heavy_stage_of_a([(:a, 1, :heavy), (:ab_heavy, 2, :moderate)]) == :short
  expect heavy_stage_of_a([(:a, 1, :heavy), (:a, 2, :heavy), (:ab, 3, :light)]) == :short
  expect heavy_stage_of_a([(:a, 1, :heavy), (:ab, 1, :heavy), (:ab, 2, :light)]) == :short
  expect heavy_stage_of_a([(:a, 1, :heavy), (:ab, 1, :heavy), (:a, 2, :heavy)]) == :ready
}

type Today = Int where 6 <= it <= 40

fn expect_agreement(school: Catalog, record: Record, model: Model, today: Int) {
  for found in standings(school, record, day(today)) {
    id = found.skill.id
    required = found.skill.successes else school.successes
    standard = found.skill.standard else school.standard
    expect found.estimate == model.estimate(id, today)
    expect found.latest?.session == model.latest(id)?.session
    expect found.overall.counted.size == model.successes(id, required)
    expect (found.unmet_standard()?.missing() else 0) == model.lacks(id, standard)
    expect "{found.stage}" == model.stage(id, required, standard, today)
  }
}

test "every skill stands where a plain model says" (
  steps: List<Step>,
  usual: OneToFour,
  for_a: OneToFour?,
  usual_standard: (Traffic, OneToFour)?,
  standard_for_a: (Traffic, OneToFour)?,
  today: Today,
) {
  var school = small_school(), record = Record.new(), model = Model {}
  school.successes = usual
  school.skills[0].successes = for_a
  school.standard = usual_standard.map(((traffic, successes)) => Standard { traffic, successes })
  school.skills[0].standard =
    standard_for_a.map(((traffic, successes)) => Standard { traffic, successes })
  for step in steps {
    step.take_in(edit record, edit model)
    expect_agreement(school, record, model, today)
  }
}

// Generated steps seldom land this near the threshold.
test "a skill stays ready until the very day that it fades under 85%" {
  var school = small_school()
  school.successes = each(1, 2, 3, 4)
  (record, model) = after_steps([
    :pass(:a, 1, none),
    :pass(:ab, 2, none),
    :pass(:ab_heavy, 3, none),
    :pass(:ac, 4, none),
  ])

  for today in 4..40 { expect_agreement(school, record, model, today) }
  expect [25, 26].map(on => standings(school, record, day(on))[0].stage) == [:ready, :not_secure]
}

// The last to be entered is the earliest, and the pass on day 3 leaves a at just 85%.
const just_secure: List<(Drill, DayNumber, Mark)> = [
  (:ab, 3, :pass),
  (:a, 2, :pass),
  (:a, 1, :prompted),
]

test "a skill is judged as its latest mark left it, through the seventh day after" {
  expect stage_of_a(just_secure, on: each(3..=10)) == :ready
  expect stage_of_a(just_secure, on: 11) == :not_secure
  expect stage_of_a([(:ab, 3, :pass), (:a, 2, :pass), (:a, 1, :fail)], on: 3) == :not_secure
}

test "a newer prompt or failure ends the week at once" {
  expect stage_of_a(just_secure + [(:a, 4, each(Mark.prompted, :fail))], on: 4) == :in_doubt
}
