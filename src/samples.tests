// What the tests of several modules share: a small school, and short ways to fill in a record.
import time { Date }
import ./catalog { Catalog, Exercise, Skill, Traffic }
import ./estimate { Mark }
import ./marking { Sheet }
import ./names { Id }
import ./record { Entry, Record }

// Each exercise is named after the skills that it tests. Skill c comes after a.
pub type Drill = a | b | ab | ab_heavy | ac | abc

pub fn Drill.exercise(self) -> Exercise {
  id = Id.of("{self}") else panic("a case's name is an id")
  skills = id.cut('_').0.char_list().filter_map(letter => Id.of("{letter}"))
  traffic: Traffic = if self is :ab_heavy { :heavy } else { :moderate }
  Exercise {
    id,
    title: "Drill",
    traffic,
    skills,
    prerequisites: if skills.has("c") { ["a"] } else { [] },
  }
}

pub fn small_school() -> Catalog {
  skills = Drill.abc.exercise().skills.map(id => Skill { id, title: "Skill", successes: none })
  Catalog { successes: 2, skills, exercises: Drill.all.map(drill => drill.exercise()) }
}

pub fn day(number: Int) -> Date {
  Date.of(2026, 12, 31)?.plus_days(number) else panic("the tests stay near 2027")
}

// There are few days, so that generated sessions often share one.
pub type DayNumber = Int where 1 <= it <= 6

// Generated numbers of successes. Each test draws up to as many as its school can use.
pub type OneOrTwo = Int where 1 <= it <= 2
pub type OneToThree = Int where 1 <= it <= 3
pub type OneToFour = Int where 1 <= it <= 4

pub type OwnMark = unmarked | passed | prompted | failed | untested

pub data Run {
  drill: Drill,
  day: DayNumber,
  result: Mark,
  marks: [OwnMark; 3] = [:unmarked; 3],  // for the exercise's skills, in order
  traffic: Traffic? = none,              // if it wasn't the catalog's
}

// Enters a session of any exercise on any day. `traffic` and `marks` are as in a Run.
pub fn enter(
  edit record: Record,
  exercise: Exercise,
  on: Int,
  result: Mark,
  traffic: Traffic? = none,
  marks: [OwnMark] = [],
) {
  var sheet = Sheet { result }
  for at, skill in exercise.skills {
    match marks.get(at) else :unmarked {
      :unmarked => {}
      :passed => sheet.passed.push(skill)
      :prompted => sheet.prompted.push(skill)
      :failed => sheet.failed.push(skill)
      :untested => sheet.untested.push(skill)
    }
  }

  record.enter(exercise, Entry { date: day(on), traffic: traffic else exercise.traffic, sheet })
}

// A run that tests nothing, or whose poor result no skill can take, is refused, and leaves the
// record as it was.
pub fn Run.enter_in(self, edit record: Record) {
  exercise = @drill.exercise()
  enter(edit record, exercise, @day, @result, @traffic, @marks) catch :nothing_tested
    | :all_passed(_) {}
}

pub fn record_of(runs: [(Drill, DayNumber, Mark)]) -> Record {
  var record = Record.new()
  for (drill, number, result) in runs { Run { drill, day: number, result }.enter_in(edit record) }
  record
}

pub fn sign_off_all_ready(catalog: Catalog, edit record: Record, today: Date) {
  for skill in catalog.skills {
    record.sign_off(catalog, skill, "Ruiz", today) catch _ {}
  }
}
