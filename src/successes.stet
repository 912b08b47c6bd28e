// Chooses which of a skill's unprompted successes count toward its sign-off. No two may share an
// exercise or a day, so this is a matching of exercises with days. Taking them in order would miss
// some: after A and B on Monday and A on Tuesday, the two that count are B and the second A.
import time { Date }
import ./names { Id }

pub data Success { session: Int, exercise: Id, date: Date }

pub spec fn are_independent(chosen: [Success]) -> Bool {
  every i in 0..chosen.size {
    every j in 0..chosen.size {
      i == j or (chosen[i].exercise != chosen[j].exercise and chosen[i].date != chosen[j].date)
    }
  }
}

// As many as can count together, up to the number that's required.
pub fn counted(successes: [Success], required: Int) -> List<Success> {
  claim are_independent(result)
  claim every success in result { successes.has(success) }

  var chosen = List<Success>(), seen = Set<Text>()
  for success in successes {
    // Each exercise that joins leaves the choice independent.
    invariant are_independent(chosen)
    invariant every each in chosen { successes.has(each) }

    if chosen.size >= required { break }

    // An exercise that finds no day at its turn can't find one later.
    if not seen.add(success.exercise) { continue }
    if chosen.any(each => each.exercise == success.exercise) { continue }
    var tried = Set<Date>()
    if with_exercise(successes, chosen, success.exercise, edit tried) is some(more) {
      chosen = more
    }
  }

  chosen
}

// Finds the exercise a day. It may take one that's in use, if the exercise there can move to
// another.
fn with_exercise(
  successes: [Success],
  chosen: [Success],
  exercise: Str,
  edit tried: Set<Date>,
) -> List<Success>? {
  proved require are_independent(chosen)
  proved require every each in chosen { successes.has(each) and each.exercise != exercise }
  claim if result is some(more) {
    are_independent(more) and every each in more { successes.has(each) }
  }

  for success in successes {
    if success.exercise != exercise or not tried.add(success.date) { continue }
    taken = chosen.find_where(each => each.date == success.date) else return chosen + [success]
    var swapped = copy chosen
    swapped[taken] = success
    if with_exercise(successes, swapped, chosen[taken].exercise, edit tried) is some(more) {
      return more
    }
  }

  none
}
