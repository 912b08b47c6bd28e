// Chooses which of a skill's unprompted successes count toward its sign-off. No two may share an
// exercise or a day, so this is a matching of exercises with days. Taking them in order would miss
// some: after A and B on Monday and A on Tuesday, the two that count are B and the second A.
import time { Date }
import ./names { Id }

part proofs/successes

pub data Success { session: Int, exercise: Id, date: Date }

pub spec fn are_independent(chosen: [Success]) -> Bool {
  every i in 0..chosen.size {
    every j in 0..chosen.size {
      i == j or (chosen[i].exercise != chosen[j].exercise and chosen[i].date != chosen[j].date)
    }
  }
}

pub spec fn can_count(chosen: [Success], successes: [Success]) -> Bool {
  are_independent(chosen) and every success in chosen { successes.has(success) }
}

// As many as can count together, up to the number that's required.
pub fn counted(successes: [Success], required: Int) -> List<Success> {
  claim are_independent(result)
  claim every success in result { successes.has(success) }

  // It stops at the required number, or where no other choice would have more.
  claim result.size <= max(required, 0)
  claim result.size >= required or every other: List<Success> {
    if can_count(other, successes) { other.size <= result.size }
  }

  var chosen = List<Success>(), seen = Set<Text>()
  spec var full = SpecSet<Date>()
  for at, success in successes {
    // Each exercise that joins leaves the choice independent.
    invariant are_independent(chosen)
    invariant every each in chosen { successes.has(each) }
    invariant chosen.size <= max(required, 0)

    // An exercise is only left out if all of its days are full.
    invariant are_full(full, chosen, successes)
    invariant every earlier in successes[..at] { seen.has(earlier.exercise) }
    invariant every exercise in seen {
      has_exercise(chosen, exercise) or is_confined(exercise, full, successes)
    }

    if chosen.size >= required { return chosen }

    // An exercise that finds no day at its turn can't find one later.
    if not seen.add(success.exercise) { continue }
    if chosen.any(each => each.exercise == success.exercise) { continue }
    var tried = Set<Date>()
    if with_exercise(successes, chosen, success.exercise, edit tried) is some(more) {
      proof stay_full(full, chosen, more, successes)
      chosen = more
    } else {
      spec full = full.union(days_in(tried))
    }
  }

  proof none_has_more(full, chosen, successes)
  chosen
}

// Finds the exercise a day. It may take one that's in use, if the exercise there can move to
// another.
fn with_exercise(
  successes: [Success],
  chosen: [Success],
  exercise: Str,
  edit tried: Set<Date>,
) -> List<Success>? {
  proved require are_independent(chosen)
  proved require every each in chosen { successes.has(each) and each.exercise != exercise }
  claim if result is some(more) {
    are_independent(more) and every each in more { successes.has(each) }
  }

  claim if result is some(more) {
    more.size == chosen.size + 1
      and has_exercise(more, exercise)
      and every each in chosen { has_exercise(more, each.exercise) }
  }

  // If it finds none, each day that it tried is held by an exercise with nowhere else to go.
  claim every day in old tried { tried.has(day) }
  claim if result is none {
    is_confined(exercise, days_in(tried), successes) and every day in tried {
      (old tried).has(day) or is_held(day, days_in(tried), chosen, successes)
    }
  }

  for at, success in successes {
    invariant every day in old tried { tried.has(day) }
    invariant every earlier in successes[..at] {
      earlier.exercise != exercise or tried.has(earlier.date)
    }

    invariant every day in tried {
      (old tried).has(day) or is_held(day, days_in(tried), chosen, successes)
    }

    spec before = days_in(tried)
    if success.exercise != exercise or not tried.add(success.date) { continue }
    taken = chosen.find_where(each => each.date == success.date) else return chosen + [success]
    var swapped = copy chosen
    swapped[taken] = success
    if with_exercise(successes, swapped, chosen[taken].exercise, edit tried) is some(more) {
      return more
    }

    prove days_in(tried).has_all(before)
    proof still_held(before, days_in(tried), chosen, successes)
    prove is_held(success.date, days_in(tried), chosen, successes)
    prove every day in tried {
      before.has(day) or is_held(day, days_in(tried), chosen, successes)
    }
  }

  none
}
