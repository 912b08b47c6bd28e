// The school's own catalog of skills, exercises and prerequisites.
import json { Json }
import scan
import ./names { Id, Line }

pub type Traffic = light | moderate | heavy

pub fn Traffic.is_at_least(self, lightest: Traffic) -> Bool { Int(self) >= Int(lightest) }

// How many unprompted successes a skill needs before it's put forward.
pub type Required = Int where it >= 1

// A skill also needs this many unprompted passes in this traffic or heavier.
pub data Standard { traffic: Traffic, successes: Required }

pub data Skill { id: Id, title: Line, successes: Required?, standard: Standard? = none }

pub data Exercise {
  id: Id,
  title: Line,
  traffic: Traffic,
  skills: List<Id>,              // what it tests
  prerequisites: List<Id> = [],  // the skills that have to be signed off first
}

// `successes` and `standard` are for the skills that don't give their own.
pub data Catalog {
  successes: Required,
  standard: Standard? = none,
  skills: List<Skill>,
  exercises: List<Exercise>,
}

pub Traffic is Json
pub Catalog is Json

pub data InvalidCatalog { message: Text }

pub fn parse(text: Str) -> Catalog {
  catalog = json.decode_strict<Catalog>(text) catch e {
    place = if e.offset is some(at) { "line {scan.position(text, at).line}: " } else { "" }
    fail InvalidCatalog { message: "{place}{e}" }
  }

  if catalog.first_mistake() is some(message) { fail InvalidCatalog { message } }
  catalog
}

pub fn Catalog.required(self, skill: Skill) -> Required { skill.successes else @successes }

// A light standard acts as none, which lets a skill off the school's.
pub fn Catalog.standard_for(self, skill: Skill) -> Standard? {
  standard = try (skill.standard else @standard)
  if standard.traffic is :light { none } else { standard }
}

fn Catalog.first_mistake(self) -> Text? {
  if @skills.is_empty() { return "it has no skills" }
  skill_ids = @skills.map(skill => skill.id)
  if first_repeat(skill_ids) is some(id) { return "there are two skills called {id}" }
  if first_repeat(@exercises.map(exercise => exercise.id)) is some(id) {
    return "there are two exercises called {id}"
  }

  for skill in @skills {
    standard = (skill.standard else @standard) else continue
    required = @required(skill)
    if standard.successes > required {
      return "{skill.id}'s standard has {standard.successes} successes, but it only needs {required}"
    }
  }

  known = Set.of(skill_ids)
  for exercise in @exercises {
    if exercise.skills.is_empty() { return "exercise {exercise.id} tests no skills" }
    if (first_repeat(exercise.skills) else first_repeat(exercise.prerequisites)) is some(id) {
      return "exercise {exercise.id} lists {id} twice"
    }

    if (exercise.skills + exercise.prerequisites).first_where(id => not known.has(id)) is some(id) {
      return "exercise {exercise.id} names {id}, which isn't a skill"
    }
  }

  none
}

fn first_repeat(ids: [Id]) -> Id? {
  var seen = Set<Text>()
  for id in ids {
    if not seen.add(id) { return id }
  }

  none
}

// `standard` is given if enough of the skill's exercises will open, but too few at that standard.
pub data DeadEnd { skill: Skill, standard: Standard? }

// The skills that a trainee who follows the recommendations can never get signed off, because too
// few of the exercises that test them ever open. Prerequisites that form a circle end up here.
pub fn Catalog.dead_ends(self) -> List<DeadEnd> {
  var reachable = Set<Text>()
  loop {
    var open = Map<Text, ExerciseCounts>()
    for exercise in @exercises {
      if not exercise.prerequisites.all(id => reachable.has(id)) { continue }
      for id in exercise.skills { open.get_or_insert(id, [0; 3])[Int(exercise.traffic)] += 1 }
    }

    before = reachable.size
    var dead_ends = List<DeadEnd>()
    for skill in @skills {
      if @dead_end(skill, open.get(skill.id) else [0; 3]) is some(found) {
        dead_ends.push(found)
      } else {
        reachable.add(skill.id)
      }
    }

    if reachable.size == before { return dead_ends }
  }
}

// For each traffic, from the lightest.
type ExerciseCounts = [Int; 3]

fn Catalog.dead_end(self, skill: Skill, open: ExerciseCounts) -> DeadEnd? {
  if open.sum() < @required(skill) { return DeadEnd { skill, standard: none } }
  standard = try @standard_for(skill)
  if open[Int(standard.traffic)..].sum() >= standard.successes { return none }
  DeadEnd { skill, standard }
}
