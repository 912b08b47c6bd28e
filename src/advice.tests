import ./catalog { Skill, Standard, Traffic }
import ./estimate { Mark }
import ./samples { DayNumber, Drill, OneOrTwo, Run, day, enter, record_of, small_school }
import ./steps { MarkingStep, Step, after_steps }

fn advice_for(record: Record, on: Int) -> List<Text> {
  recommend(small_school(), record, day(on))
    .map(each => "{each.purpose} {each.focus}: {each.exercise.id}")
}

fn sign_off_all_ready(catalog: Catalog, edit record: Record, today: Date) {
  for skill in catalog.skills {
    record.sign_off(catalog, skill, "Ruiz", today) catch _ {}
  }
}

test "a new trainee starts with one skill at a time, and nothing that's locked" {
  expect advice_for(Record.new(), 1) == ["introduce a: a", "introduce b: b"]
}

test "after a mixed failure, the weaker skill is isolated first" {
  record = record_of([(:a, 1, :pass), (:ab, 2, :fail)])
  expect advice_for(record, 2) == ["isolate b: b", "isolate a: a"]
}

test "progress is confirmed on another exercise and another day" {
  record = record_of([(:a, 1, :pass)])
  expect advice_for(record, 1) == ["introduce b: b", "confirm a: ab"]
  expect advice_for(record, 2) == ["confirm a: ab", "introduce b: b"]
}

test "a sign-off opens exercises, and being ready doesn't" {
  var record = record_of([(:a, 1, :pass), (:ab, 2, :pass)])
  expect advice_for(record, 3) == ["confirm b: b"]
  sign_off_all_ready(small_school(), edit record, day(3))
  expect advice_for(record, 3) == ["confirm b: b", "introduce c: ac"]
  expect advice_for(record, 200) == ["confirm b: b", "refresh a: a", "introduce c: ac"]
}

test "a withdrawal closes the exercises that needed it, and keeps the other sign-offs" {
  var record = record_of([(:ab, 1, :pass), (:ab_heavy, 2, :pass)])
  sign_off_all_ready(small_school(), edit record, day(2))
  expect advice_for(record, 3) == ["introduce c: ac"]
  expect record.withdraw("a") is not none
  expect advice_for(record, 3).is_empty()
  expect record.sign_offs.keys() == ["b"]
}

// By day 200, a and b are under 60%, and c is still to be introduced.
fn with_two_signed_off() -> Record {
  var record = record_of([(:ab, 1, :pass), (:ab_heavy, 2, :pass)])
  sign_off_all_ready(small_school(), edit record, day(2))
  record
}

test "a standard that's added later changes no advice while the sign-offs stand" {
  var record = record_of([(:ab, 1, :pass), (:ab, 2, :pass), (:a, 3, :pass), (:b, 4, :pass)])
  var school = small_school()
  sign_off_all_ready(school, edit record, day(4))
  expect record.sign_offs.size == 2
  for at in 0..2 {
    school.skills[at].standard = Standard { traffic: :heavy, successes: 1 }
  }

  enter(edit record, Drill.a.exercise(), 5, each(Mark.all))
  today = day(each(5, 200))
  expect recommend(school, record, today) == recommend(small_school(), record, today)
}

test "a new skill comes first only while the latest session was a refresh" {
  var record = with_two_signed_off()
  expect advice_for(record, 200) == ["refresh a: a", "refresh b: b", "introduce c: ac"]
  enter(edit record, Drill.a.exercise(), 200, :pass)
  expect advice_for(record, 200) == ["introduce c: ac", "refresh b: b"]

  // This is entered last, but it isn't the latest.
  enter(edit record, Drill.a.exercise(), 3, :pass)
  expect advice_for(record, 200) == ["introduce c: ac", "refresh b: b"]

  // This is the latest of its day, and a was already over 60%.
  enter(edit record, Drill.a.exercise(), 200, :pass)
  expect advice_for(record, 200) == ["refresh b: b", "introduce c: ac"]
}

test "a refresh counts whatever its mark" {
  var record = with_two_signed_off()
  enter(edit record, Drill.b.exercise(), 200, each(:prompted, :fail))
  expect advice_for(record, 200) == ["isolate b: b", "introduce c: ac", "refresh a: a"]
}

test "a session is a refresh by the estimate on its own day" {
  var record = with_two_signed_off()
  expect [101, 102].map(on => estimate.percent(record.estimate_on("a", day(on)))) == [60, 59]
  (on, first) = each((101, "refresh b: b"), (102, "introduce c: ac"))
  enter(edit record, Drill.a.exercise(), on, :pass)
  expect advice_for(record, 110)[0] == first
}

test "a session is a refresh only if a sign-off from an earlier day still stands" {
  var record = with_two_signed_off()
  enter(edit record, Drill.a.exercise(), 200, :pass, :heavy)
  expect advice_for(record, 200) == ["introduce c: ac", "refresh b: b"]
  _ = record.withdraw("a")
  sign_off_all_ready(small_school(), edit record, day(200))
  expect advice_for(record, 200) == ["refresh b: b", "introduce c: ac"]
}

test "a poor mark is isolated as soon as the skill has faded under 85%" {
  var record = with_two_signed_off()
  enter(edit record, Drill.a.exercise(), 6, :prompted, :heavy)
  expect [6, 7].map(on => estimate.percent(record.estimate_on("a", day(on)))) == [85, 84]
  expect [6, 7].map(on => advice_for(record, on)[0]) == ["introduce c: ac", "isolate a: a"]
}

test "a weak skill is never passed over while an open exercise tests it" (runs: List<Run>) {
  var record = Record.new()
  for run in runs { run.enter_in(edit record) }
  weak = progress.standings(small_school(), record, day(6)).filter(standing => {
    standing.skill.id != "c" and standing.stage is :in_doubt and standing.estimate < 850_000
  })

  weakest = weak.min_by(standing => standing.estimate) else return
  first = recommend(small_school(), record, day(6))[0]
  expect (first.purpose, record.estimate_on(first.focus, day(6))) == (:isolate, weakest.estimate)
}

// The small school with just these drills, and no prerequisites.
fn school_of(drills: [Drill]) -> Catalog {
  exercises = drills.map(drill => Exercise { ..drill.exercise(), prerequisites: [] })
  Catalog { ..small_school(), exercises }
}

fn Recommendation.drill(self) -> Drill {
  Drill.from_name(@exercise.id) else panic("it's in the small school")
}

// Only a skill that has no drill of its own can be isolated with an inconclusive exercise.
test "skills are isolated in the order that a plain model gives" (steps: List<MarkingStep>) {
  (record, model) = after_steps(steps)
  weak = ["a", "b", "c"].filter(skill => {
    model.latest(skill) is some(latest)
      and latest.mark is not :pass
      and model.estimate(skill, 6) < 850_000
  })

  for own in [Drill.a, :b, :abc] {
    advice = recommend(school_of([own, :ab, :ab_heavy, :ac]), record, day(6))
    isolating = weak.map(skill => {
      advice.first_where(each => each.focus == skill) else panic("a weak skill is advised on")
    })

    expect advice.first_items(weak.size) == isolating.sorted_by(each => {
      (model.inconclusive_on(each.drill()) else 0, model.estimate(each.focus, 6), -each.others)
    })
  }
}

test "confirmations that needn't wait are in the order that a plain model gives" (
  steps: List<MarkingStep>,
  passes: [(Drill, DayNumber); 4],
  needed: [(OneOrTwo, Traffic); 3],
) {
  (record, model) =
    after_steps(steps + passes.map(((drill, number)) => Step.pass(drill, number, none)))
  var school = school_of(Drill.all)
  for at, (successes, traffic) in needed {
    school.skills[at].successes = successes
    school.skills[at].standard = Standard { traffic, successes: 1 }
  }

  for today in [6, 40] {
    confirming = recommend(school, record, day(today))
      .filter(each => each.purpose is :confirm and each.gain is not :another_day)
    expect confirming == confirming.sorted_by(each => {
      at = school.skills.find_where(skill => skill.id == each.focus)
        else panic("it's in the school")
      lacks_a_pass = model.successes(each.focus, needed[at].0) < needed[at].0
        or model.lacks(each.focus, school.skills[at].standard) > 0
      chance = model.estimate(each.focus, today)
      (not lacks_a_pass, if lacks_a_pass { chance } else { -chance }, -each.others, at)
    })
  }
}

// A trainee runs the recommended exercise every `gap` days, and fails those that test the weak
// skill. The instructor gives only the overall result, and signs off whatever is put forward.
fn follow_advice(catalog: Catalog, sessions: Int, weak_skill: Str = "", gap: Int = 1) -> Record {
  var record = Record.new()
  for done in 0..sessions {
    if run_advice(catalog, edit record, 1 + done * gap, weak_skill) is none { break }
  }

  record
}

// Returns the advice that was followed, if there was any.
fn run_advice(
  catalog: Catalog,
  edit record: Record,
  on: Int,
  weak_skill: Str = "",
  poor: Mark = :fail,
) -> Recommendation? {
  next = try recommend(catalog, record, day(on)).first()
  result: Mark = if next.exercise.skills.any(skill => skill == weak_skill) { poor } else { :pass }
  enter(edit record, next.exercise, on, result)
  sign_off_all_ready(catalog, edit record, day(on))
  next
}

const example: [u8] = embed "../example/catalog.json"

test "a hidden weakness is found from overall results alone" {
  school = catalog.parse(example.utf8_lossy())
  weak = school.skills[each(0..6)].id
  record = follow_advice(school, 30, weak)

  // B2 is inconclusive, and its failures have just taken phraseology under 85% again.
  expected: List<Id> = if weak == "scanning" { ["phraseology", weak] } else { [weak] }
  expect recommend(school, record, day(30)).first_items(expected.size).map(each => each.focus)
    == expected
  expect school.skills.min_by(skill => record.estimate_on(skill.id, day(30)))?.id == weak
}

// It may not show at all, if the course has no exercise of that skill left.
test "a weakness that starts at any point of the example is isolated within six poor sessions" {
  school = catalog.parse(example.utf8_lossy())
  (weak, passes, poor) = (school.skills[each(0..6)].id, each(0..12), each(Mark.fail, :prompted))
  var record = follow_advice(school, passes), poor_sessions = 0
  for number in passes + 1..=30 {
    next = run_advice(school, edit record, number, weak, poor) else return
    if next.purpose is :isolate and next.focus == weak { return }
    if next.exercise.skills.has(weak) { poor_sessions += 1 }
    expect poor_sessions <= 6 and number < 30
  }
}

test "a trainee who passes a session every 30 days finishes the example" {
  expect follow_advice(catalog.parse(example.utf8_lossy()), 150, gap: 30).sign_offs.size == 6
}

type Topic = p | q | r | s
data Outline { first: Topic, second: Topic, after: Topic?, traffic: Traffic }

fn id_of(text: Str) -> Id { Id.of(text) else panic("the tests use plain names") }

test "in any catalog, a trainee who always passes gets every skill that isn't a dead end" (
  outlines: List<Outline>,
  needs_two: Bool,
  standards: [(Traffic, Bool)?; 4],
) {
  skills = Topic.all.map(topic => {
    standard = standards[Int(topic)].map(((traffic, is_two)) => {
      Standard { traffic, successes: if is_two and needs_two { 2 } else { 1 } }
    })

    Skill { id: id_of(topic.name), title: "Skill", successes: none, standard }
  })

  exercises = List.filled_by(outlines.size, at => {
    Outline { first, second, after, traffic } = outlines[at]
    tested = Set.of([id_of(first.name), id_of(second.name)]).keys()
    prerequisites: List<Id> = if after is some(topic) { [id_of(topic.name)] } else { [] }
    Exercise { id: id_of("E{at}"), title: "Drill", traffic, skills: tested, prerequisites }
  })

  school = Catalog { successes: if needs_two { 2 } else { 1 }, skills, exercises }
  record = follow_advice(school, 20)
  expect skills.filter(skill => not record.sign_offs.has(skill.id))
    == school.dead_ends().map(each => each.skill)
}

type Gap = Int where 1 <= it <= 30
type Length = Int where 1 <= it <= 12

// A light exercise does the least for a skill, and one of a single skill keeps no other fresh.
test "however many skills there are to keep fresh, a trainee who always passes finishes" (
  length: Length,
  gap: Gap,
  traffic: Traffic,
) {
  skills =
    List.filled_by(length, at => Skill { id: id_of("s{at}"), title: "Skill", successes: none })
  exercises = List.filled_by(2 * length, at => {
    Exercise { id: id_of("E{at}"), title: "Drill", traffic, skills: [skills[at / 2].id] }
  })

  record = follow_advice(Catalog { successes: 2, skills, exercises }, 5 * length, gap: gap)
  expect record.sign_offs.size == length
}

// Skills are given by their positions, and any past the catalog's last are left out.
data MixedOutline { tested: [Bool; 8], after: Position?, traffic: Traffic }
type Position = Int where 0 <= it < 8
type MixedOutlines = List<MixedOutline> where it.size <= 8

// Each skill has a light drill, and one exercise tests them all. The outlines add to those.
fn mixed_school(
  needed: [(OneOrTwo, Traffic?)],
  all_traffic: Traffic,
  outlines: [MixedOutline],
) -> Catalog {
  skills = List.filled_by(needed.size, at => {
    standard = needed[at].1.map(traffic => Standard { traffic, successes: 1 })
    Skill { id: id_of("s{at}"), title: "Skill", successes: needed[at].0, standard }
  })

  ids = skills.map(skill => skill.id)
  var exercises = ids.map(id => Exercise { id, title: "Drill", traffic: :light, skills: [id] })
  exercises.push(Exercise { id: "All", title: "Drill", traffic: all_traffic, skills: ids })
  for at, MixedOutline { tested, after, traffic } in outlines {
    var exercise = Exercise { id: id_of("E{at}"), title: "Drill", traffic, skills: [] }
    for position, id in ids {
      if tested[position] { exercise.skills.push(id) }
      if after == position { exercise.prerequisites.push(id) }
    }

    if not exercise.skills.is_empty() { exercises.push(exercise) }
  }

  Catalog { successes: 2, skills, exercises }
}

// The timetable repeats. It gives the days until each visit, and whether that has a second session.
test "on any timetable with a pass every 30 days, a trainee gets all but the dead ends" (
  needed: [(OneOrTwo, Traffic?); 8],
  left_out: Position,
  all_traffic: Traffic,
  outlines: MixedOutlines,
  timetable: [(Gap, Bool); 3],
) {
  set_time_limit(120s)
  school = mixed_school(needed[left_out..], all_traffic, outlines)
  dead_ends = school.dead_ends().map(each => each.skill)
  var record = Record.new(), number = 0
  for visit in 0..10 * school.skills.size {
    if record.sign_offs.size + dead_ends.size == school.skills.size { break }
    (gap, is_double) = timetable[visit % 3]
    number += gap
    _ = run_advice(school, edit record, number)
    if is_double { _ = run_advice(school, edit record, number) }
  }

  expect school.skills.filter(skill => not record.sign_offs.has(skill.id)) == dead_ends
}

// Days between sessions, and enough skills that they would fade too far if they took turns.
test "a trainee finishes with too many skills to take turns, at any pace" {
  set_time_limit(120s)
  (gap, width) = each((30, 2), (14, 4), (7, 7), (3, 18))
  school = mixed_school(List.filled(width, (2, none)), :light, [])
  expect follow_advice(school, 10 * width, gap: gap).sign_offs.size == width
}

// Each skill has two light exercises of its own, and one moderate exercise tests them all.
fn wide_school(width: Int, standard: Standard?) -> Catalog {
  skills =
    List.filled_by(width, at => Skill { id: id_of("s{at}"), title: "Skill", successes: none })
  var exercises = List.filled_by(2 * width, at => {
    Exercise { id: id_of("E{at}"), title: "Drill", traffic: :light, skills: [skills[at / 2].id] }
  })

  all = skills.map(skill => skill.id)
  exercises.push(Exercise { id: "All", title: "Drill", traffic: :moderate, skills: all })
  Catalog { successes: 2, standard, skills, exercises }
}

const one_moderate = Standard { traffic: :moderate, successes: 1 }

// The standard sends the trainee to the shared exercise, and then every skill needs confirming.
test "a trainee finishes even if a standard leaves many skills to confirm at once" {
  set_time_limit(120s)
  width = each(48, 49, 60)
  school = wide_school(width, each(none, one_moderate))
  expect follow_advice(school, 600).sign_offs.size == width
}

// Each skill needs two successes, so it has to be passed in the shared exercise as well as its own.
test "a trainee finishes without a standard too, with many skills to confirm at once" {
  set_time_limit(120s)
  width = each(48, 49, 50, 60)
  var school = wide_school(width, none)
  school.exercises = List.filled_by(width + 1, at => school.exercises[2 * at])
  school.exercises[width].traffic = :light
  expect follow_advice(school, 600).sign_offs.size == width
}

test "the highest estimate goes first among skills that have their passes, whatever the standard" {
  (width, first) = each((48, "s47"), (49, "s48"))
  standard = each(none, one_moderate, Standard { traffic: :light, successes: 1 })
  school = wide_school(width, standard)
  var record = Record.new()
  own = List.filled_by(width, at => school.exercises[2 * at])
  for at, exercise in [school.exercises[2 * width]] + own {
    enter(edit record, exercise, at, :pass)
  }

  expect recommend(school, record, day(200))[0].focus == first
}
