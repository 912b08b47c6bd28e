// Why `counted` finds the most successes. It ends with a set of full days, each held by an exercise
// that was passed on no day outside that set. Every success is then on a full day, or of a chosen
// exercise that holds another day, so no choice has more (König's theorem).
part of successes

spec fn days_in(days: Set<Date>) -> SpecSet<Date> {
  claim every day: Date { result.has(day) == days.has(day) }

  SpecSet.of(days.keys())
}

spec fn has_exercise(chosen: [Success], exercise: Str) -> Bool {
  any each in chosen { each.exercise == exercise }
}

// The exercise was passed only on these days.
spec fn is_confined(exercise: Str, days: SpecSet<Date>, successes: [Success]) -> Bool {
  every success in successes { success.exercise != exercise or days.has(success.date) }
}

spec fn is_held(day: Date, days: SpecSet<Date>, chosen: [Success], successes: [Success]) -> Bool {
  any each in chosen {
    each.date == day and is_confined(each.exercise, days, successes)
  }
}

spec fn are_full(days: SpecSet<Date>, chosen: [Success], successes: [Success]) -> Bool {
  every day in days.keys() { is_held(day, days, chosen, successes) }
}

proof fn still_held(
  fewer: SpecSet<Date>,
  more: SpecSet<Date>,
  chosen: [Success],
  successes: [Success],
) {
  require more.has_all(fewer)
  claim every day in fewer.keys() {
    if is_held(day, fewer, chosen, successes) { is_held(day, more, chosen, successes) }
  }
}

// The exercises that held the full days can only have swapped them among themselves.
proof fn stay_full(full: SpecSet<Date>, chosen: [Success], more: [Success], successes: [Success]) {
  require are_independent(chosen), can_count(more, successes), are_full(full, chosen, successes)
  require every each in chosen { has_exercise(more, each.exercise) }
  claim are_full(full, more, successes)

  pigeonhole(full.keys(), day => moved_to(day, chosen, more), full.keys())
}

// The new day of the exercise that held this one.
spec fn moved_to(day: Date, chosen: [Success], more: [Success]) -> Date {
  was = chosen.find_where(each => each.date == day) else return day
  now = more.find_where(each => each.exercise == chosen[was].exercise) else return day
  more[now].date
}

proof fn none_has_more(full: SpecSet<Date>, chosen: [Success], successes: [Success]) {
  require are_independent(chosen), are_full(full, chosen, successes)
  require every success in successes {
    has_exercise(chosen, success.exercise) or full.has(success.date)
  }

  claim every other: List<Success> {
    if can_count(other, successes) { other.size <= chosen.size }
  } by {
    if can_count(other, successes) {
      pigeonhole_in_range(other, success => rival(success, full, chosen), 0, chosen.size)
    }
  }
}

// The position of the chosen success that this one would have to displace.
spec fn rival(success: Success, full: SpecSet<Date>, chosen: [Success]) -> Int {
  if full.has(success.date) {
    chosen.find_where(each => each.date == success.date) else -1
  } else {
    chosen.find_where(each => each.exercise == success.exercise) else -1
  }
}
