// Builds the tests' catalogs of any size. Their skills are k1, k2 and so on.
import ./catalog { Catalog, Exercise, Skill, Traffic }
import ./names { Id }

// If this many skills take turns at one light pass a day, each fades between its turns by as much
// as the pass adds, and never reaches 85%. With one fewer, they would just get there.
pub const too_many_to_take_turns = 49

// Each skill needs two successes, and has up to two drills of its own: k1 has D1, and then E1. If
// `all` is given, the exercise All comes last, and tests every skill in that traffic.
pub fn drill_school(
  skills: Int,
  drills: Int = 1,
  traffic: Traffic = :light,
  all: Traffic? = none,
) -> Catalog {
  var school = Catalog { successes: 2, skills: [], exercises: [] }
  for number in 1..=skills {
    add_skill(edit school)
    for letter in ["D", "E"][..drills] {
      add_exercise(edit school, "{letter}{number}", traffic, [number])
    }
  }

  if all is some(shared) {
    add_exercise(edit school, "All", shared, List.filled_by(skills, at => at + 1))
  }

  school
}

pub fn add_skill(edit school: Catalog) {
  id = skill_id(school.skills.size + 1)
  school.skills.push(Skill { id, title: "Skill", successes: none })
}

// The skills that it tests, and the one that it comes after, are given by their numbers.
pub fn add_exercise(
  edit school: Catalog,
  id: Str,
  traffic: Traffic,
  tested: [Int],
  after: Int? = none,
) {
  skills = tested.map(number => skill_id(number))
  prerequisites: List<Id> = if after is some(number) { [skill_id(number)] } else { [] }
  school.exercises.push(Exercise { id: id_of(id), title: "Drill", traffic, skills, prerequisites })
}

fn skill_id(number: Int) -> Id { id_of("k{number}") }

fn id_of(text: Str) -> Id { Id.of(text) else panic("the tests use plain names") }
