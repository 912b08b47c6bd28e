// A slow, plain trainee, written from README.md and NOTES.md. It reads the runs as the instructor
// gave them, counts days one at a time, and calls none of the code that it checks.
import ./catalog { Standard, Traffic }
import ./estimate { Mark }
import ./samples { Drill, Run }

// One skill's mark. `others` is the chance that the rest of those who share it went well.
pub data ModelMark {
  session: Int,
  drill: Drill,
  day: Int,
  traffic: Traffic,
  skill: Text,
  mark: Mark,
  others: Int,
}

pub data Model {
  marks: List<ModelMark> = [],  // in the order they were entered
  entered: Int = 0,
}

const million = 1_000_000

// How many times in 100 a skill goes well, with mastery and without.
table rates(traffic: Traffic) -> (Int, Int) {
  :light    => (95, 40)
  :moderate => (85, 20)
  :heavy    => (75, 10)
}

pub fn Model.enter(edit self, run: Run) {
  exercise = run.drill.exercise()
  own = run.marks[..exercise.skills.size]
  if own.all(mark => mark is :untested) { return }
  if run.result is not :pass and own.all(mark => mark is :untested | :passed) { return }
  is_explained = own.has(:failed) or (run.result is :prompted and own.has(:prompted))
  traffic = run.traffic else exercise.traffic
  (with_mastery, without) = rates(traffic)
  before = exercise.skills.map(skill => @estimate(skill, run.day))

  @entered += 1
  for at, skill in exercise.skills {
    var others = million
    mark: Mark = match own[at] {
      :untested => continue
      :passed => :pass
      :prompted => :prompted
      :failed => :fail
      :unmarked if run.result is :pass => :pass
      :unmarked if is_explained => continue
      :unmarked => {
        for other, chance in before {
          if other == at or own[other] is not :unmarked { continue }
          others = others * ((chance * with_mastery + (million - chance) * without) / 100) / million
        }

        run.result
      }
    }

    @marks.push(ModelMark {
      session: @entered,
      drill: run.drill,
      day: run.day,
      traffic,
      skill,
      mark,
      others,
    })
  }
}

// The marks keep their places in the order of entry, and their shares of the blame.
pub fn Model.correct(edit self, session: Int, day: Int?, traffic: Traffic?) {
  for edit given in @marks {
    if given.session != session { continue }
    given.day = day else given.day
    given.traffic = traffic else given.traffic
  }
}

// In millionths, at the end of the day.
pub fn Model.estimate(self, skill: Str, today: Int) -> Int {
  own = @marks.filter(given => given.skill == skill)
  var chance = 300_000
  for day in 1..=today {
    if chance > 300_000 { chance = 300_000 + (chance - 300_000) * 129 / 130 }
    for given in own {
      if given.day == day { chance = given.revise(chance) }
    }
  }

  chance
}

fn ModelMark.revise(self, chance: Int) -> Int {
  (with_mastery, without) = rates(@traffic)
  passed = bayes(chance, with_mastery, without)
  failed = bayes(chance, million - @others * with_mastery / 100, million - @others * without / 100)
  match @mark {
    :pass => min(passed + (million - passed) / 10, 950_000)
    :prompted => (chance + failed) / 2
    :fail => failed
  }
}

fn bayes(chance: Int, if_mastered: Int, if_not: Int) -> Int {
  million * chance * if_mastered / (chance * if_mastered + (million - chance) * if_not)
}

pub fn Model.latest(self, skill: Str) -> ModelMark? {
  @marks.filter(given => given.skill == skill).max_by(given => (given.day, given.session))
}

// The day of the drill's latest session, if that and the one before it each have a shared mark.
pub fn Model.inconclusive_on(self, drill: Drill) -> Int? {
  own = @marks.filter(given => given.drill == drill)
  runs = Set.of(own.map(given => (given.day, given.session))).keys().sorted()
  shared = runs.last_items(2).count(run => {
    own.any(given => given.session == run.1 and given.others < million)
  })

  if shared == 2 { runs.last()?.0 } else { none }
}

// How many unprompted passes count, up to the number that's required.
pub fn Model.successes(self, skill: Str, required: Int) -> Int {
  most_that_count(@marks.filter(given => given.skill == skill and given.mark is :pass), required)
}

// How many passes the skill lacks for its standard.
pub fn Model.lacks(self, skill: Str, standard: Standard?) -> Int {
  Standard { traffic, successes } = standard else return 0
  if traffic is :light { return 0 }
  passes = @marks.filter(given => {
    given.skill == skill
      and given.mark is :pass
      and (given.traffic == traffic or given.traffic is :heavy)
  })

  successes - most_that_count(passes, successes)
}

// What's left if only these sessions are kept, up to this day.
pub fn Model.only(self, sessions: [Int], day: Int) -> Model {
  Model { marks: @marks.filter(given => sessions.has(given.session) and given.day <= day) }
}

fn most_that_count(passes: [ModelMark], required: Int) -> Int {
  pairs = Set.of(passes.map(given => (given.drill, given.day))).keys()
  var found = 0
  while found < required and can_choose(pairs, found + 1) { found += 1 }
  found
}

// Tries every way to choose that many, with no exercise or day twice.
fn can_choose(passes: [(Drill, Int)], wanted: Int) -> Bool {
  wanted == 0 or passes.any(first => {
    can_choose(passes.filter(each => each.0 != first.0 and each.1 != first.1), wanted - 1)
  })
}

pub fn Model.stage(self, skill: Str, required: Int, standard: Standard?, today: Int) -> Str {
  latest = @latest(skill) else return "not_tested"
  if latest.mark is not :pass { return "in_doubt" }
  if @successes(skill, required) < required or @lacks(skill, standard) > 0 { return "short" }
  is_recent = today - latest.day <= 7
  if @estimate(skill, if is_recent { latest.day } else { today }) < 850_000 {
    "not_secure"
  } else {
    "ready"
  }
}
