// Simulated trainees follow the advice through a whole course. The first tests are of those who
// have a weakness, and the rest show that those who always pass will finish.
import ./advice { Recommendation, recommend }
import ./catalog { Catalog, Standard, Traffic }
import ./drills { add_exercise, drill_school, too_many_to_take_turns }
import ./estimate { Mark }
import ./names { Id }
import ./record { Record }
import ./samples { OneOrTwo, OneToFour, day, enter, sign_off_all_ready }

const example: [u8] = embed "../example/catalog.json"

fn example_school() -> Catalog { catalog.parse(example.utf8_lossy()) }

// A trainee runs the recommended exercise every `gap` days, and fails those that test the weak
// skill. The instructor gives only the overall result, and signs off whatever is put forward.
fn follow_advice(catalog: Catalog, sessions: Int, weak_skill: Str = "", gap: Int = 1) -> Record {
  var record = Record.new()
  for done in 0..sessions {
    if run_advice(catalog, edit record, 1 + done * gap, weak_skill) is none { break }
  }

  record
}

// Returns the advice that was followed, if there was any.
fn run_advice(
  catalog: Catalog,
  edit record: Record,
  on: Int,
  weak_skill: Str = "",
  poor: Mark = :fail,
) -> Recommendation? {
  next = try recommend(catalog, record, day(on)).first()
  result: Mark = if next.exercise.skills.any(skill => skill == weak_skill) { poor } else { :pass }
  enter(edit record, next.exercise, on, result)
  sign_off_all_ready(catalog, edit record, day(on))
  next
}

test "a hidden weakness is found from overall results alone" {
  school = example_school()
  weak = school.skills[each(0..6)].id
  record = follow_advice(school, 30, weak)

  // B2 is inconclusive, and its failures have just taken phraseology under 85% again.
  expected: List<Id> = if weak == "scanning" { ["phraseology", weak] } else { [weak] }
  expect recommend(school, record, day(30)).first_items(expected.size).map(each => each.focus)
    == expected
  expect school.skills.min_by(skill => record.estimate_on(skill.id, day(30)))?.id == weak
}

// It may not show at all, if the course has no exercise of that skill left.
test "a weakness that starts at any point of the example is isolated within six poor sessions" {
  school = example_school()
  (weak, passes, poor) = (school.skills[each(0..6)].id, each(0..12), each(Mark.fail, :prompted))
  var record = follow_advice(school, passes), poor_sessions = 0
  for number in passes + 1..=30 {
    next = run_advice(school, edit record, number, weak, poor) else return
    if next.purpose is :isolate and next.focus == weak { return }
    if next.exercise.skills.has(weak) { poor_sessions += 1 }
    expect poor_sessions <= 6 and number < 30
  }
}

// This is a realistic catalog, at the slowest pace that's promised.
test "a trainee who passes a session every 30 days finishes the example" {
  expect follow_advice(example_school(), 150, gap: 30).sign_offs.size == 6
}

fn expect_all_but_dead_ends(school: Catalog, record: Record) {
  expect school.skills.filter(skill => not record.sign_offs.has(skill.id))
    == school.dead_ends().map(each => each.skill)
}

// An exercise of one or two skills, in a school of four.
data SmallOutline { first: OneToFour, second: OneToFour, after: OneToFour?, traffic: Traffic }

// This adds skills that have no drill, or no exercise at all, and standards of two passes. So dead
// ends are common, and `check` has to warn of just those.
test "in any catalog, a trainee who always passes gets every skill that isn't a dead end" (
  outlines: List<SmallOutline>,
  required: OneOrTwo,
  standards: [(Traffic, OneOrTwo)?; 4],
) {
  var school = drill_school(4, drills: 0)
  school.successes = required
  for at, standard in standards {
    school.skills[at].standard = standard.map(((traffic, successes)) => {
      Standard { traffic, successes: min(successes, required) }
    })
  }

  for at, SmallOutline { first, second, after, traffic } in outlines {
    tested: List<Int> = if first == second { [first] } else { [first, second] }
    add_exercise(edit school, "X{at}", traffic, tested, after)
  }

  expect_all_but_dead_ends(school, follow_advice(school, 20))
}

type Gap = Int where 1 <= it <= 30
type Width = Int where 1 <= it <= 12

// This adds refreshes that could crowd out the new skills. A light exercise does the least for a
// skill, and one of a single skill keeps no other fresh.
test "however many skills there are to keep fresh, a trainee who always passes finishes" (
  width: Width,
  gap: Gap,
  traffic: Traffic,
) {
  school = drill_school(width, drills: 2, traffic: traffic)
  expect follow_advice(school, 5 * width, gap: gap).sign_offs.size == width
}

// An exercise of any of eight skills. Those that the school doesn't have are left out.
data MixedOutline { tested: [Bool; 8], after: OneToEight?, traffic: Traffic }
type MixedOutlines = List<MixedOutline> where it.size <= 8
type OneToEight = Int where 1 <= it <= 8

// Small numbers are drawn most often, so the schools tend to be large.
type LeftOut = Int where 0 <= it < 8

// This adds uneven timetables, and exercises that mix many skills. The timetable repeats. It gives
// the days until each visit, and whether that has a second session.
test "on any timetable with a pass every 30 days, a trainee gets all but the dead ends" (
  needed: [(OneOrTwo, Traffic?); 8],
  left_out: LeftOut,
  all_traffic: Traffic,
  outlines: MixedOutlines,
  timetable: [(Gap, Bool); 3],
) {
  set_time_limit(120s)
  width = 8 - left_out
  var school = drill_school(width, all: all_traffic)
  for at, (successes, standard) in needed[..width] {
    school.skills[at].successes = successes
    school.skills[at].standard = standard.map(traffic => Standard { traffic, successes: 1 })
  }

  for at, outline in outlines {
    tested = List.filled_by(width, index => index + 1).filter(number => outline.tested[number - 1])
    after = if outline.after is some(number) and number <= width { number } else { none }
    if not tested.is_empty() {
      add_exercise(edit school, "X{at}", outline.traffic, tested, after)
    }
  }

  reachable = width - school.dead_ends().size
  var record = Record.new(), number = 0
  for visit in 0..10 * width {
    if record.sign_offs.size == reachable { break }
    (gap, is_double) = timetable[visit % 3]
    number += gap
    _ = run_advice(school, edit record, number)
    if is_double { _ = run_advice(school, edit record, number) }
  }

  expect_all_but_dead_ends(school, record)
}

// This adds more skills than could take turns. Each needs two successes, so All is passed as well
// as its drill, and then they all lack just their estimates. The slower the pace, the fewer it
// takes. Daily trainees are tried on both sides of that number, and well past it.
test "a trainee finishes with too many skills to take turns, at any pace" {
  set_time_limit(120s)
  (gap, width) = each(
    (30, 2),
    (14, 4),
    (7, 7),
    (3, 18),
    (1, too_many_to_take_turns - 1),
    (1, too_many_to_take_turns),
    (1, too_many_to_take_turns + 1),
    (1, 60),
  )

  school = drill_school(width, all: :light)
  expect follow_advice(school, 10 * width, gap: gap).sign_offs.size == width
}

// This adds a crowd that a standard makes. With two drills for each skill, only the standard sends
// the trainee to All, and then every skill needs confirming.
test "a trainee finishes even if a standard leaves many skills to confirm at once" {
  set_time_limit(120s)
  width = each(too_many_to_take_turns - 1, too_many_to_take_turns, 60)
  var school = drill_school(width, drills: 2, all: :moderate)
  school.standard = each(none, Standard { traffic: :moderate, successes: 1 })
  expect follow_advice(school, 600).sign_offs.size == width
}
