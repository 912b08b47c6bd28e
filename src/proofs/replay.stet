// The lemmas behind replay.stet's claims.
part of record

spec fn has_same_days(a: [Observation], b: [Observation]) -> Bool {
  every day in first_day..=last_day { identical(marks_on(day, a), marks_on(day, b)) }
}

// Only each day's own marks matter, and not how the days were interleaved.
proof fn same_days(day: Int, a: [Observation], b: [Observation]) {
  require every earlier in first_day..=day { identical(marks_on(earlier, a), marks_on(earlier, b)) }
  decreases day - first_day
  claim estimate_by(day, a) == estimate_by(day, b)

  if day >= first_day { same_days(day - 1, a, b) }
}

// After the latest mark, there are only nights.
proof fn only_fades(saved: SavedEstimate?, marks: [Observation], day: Int) {
  decreases day - first_day
  claim if is_up_to_date(saved, marks) {
    match saved {
      none => estimate_by(day, marks) == estimate.starting
      some(latest) => if day >= time.epoch_day(latest.date) {
        estimate_by(day, marks)
          == estimate.after_nights(latest.millionths, day - time.epoch_day(latest.date))
      }
    }
  }

  if day >= first_day { only_fades(saved, marks, day - 1) }
}

// A mark that's entered last is the last of its day.
proof fn next_mark(marks: [Observation], added: Observation) {
  claim estimate_by(time.epoch_day(added.date), marks + [added])
    == after_marks(estimate_by(time.epoch_day(added.date), marks), [added])

  spec day = time.epoch_day(added.date)
  same_days(day - 1, marks + [added], marks)
}

pub proof fn session_pushes_one_way(sessions: [Session], added: Session) {
  claim every skill: Text {
    every day in first_day..=last_day {
      was = estimate_by(day, observed(sessions, skill))
      now = estimate_by(day, observed(sessions + [added], skill))
      match added.findings.get(skill)?.mark {
        none => now == was
        some(:pass) => now >= was
        some(_) => now <= was
      }
    }
  } by {
    if added.observation(skill) is some(seen) {
      mark_pushes_one_way(day, observed(sessions, skill), seen)
    }
  }
}

proof fn mark_pushes_one_way(day: Int, marks: [Observation], added: Observation) {
  decreases day - first_day
  claim if added.finding.mark is :pass {
    estimate_by(day, marks + [added]) >= estimate_by(day, marks)
  } else {
    estimate_by(day, marks + [added]) <= estimate_by(day, marks)
  }

  if day >= first_day {
    mark_pushes_one_way(day - 1, marks, added)
    spec was = estimate_by(day - 1, marks)
    spec now = estimate_by(day - 1, marks + [added])
    day_keeps_order(min(was, now), max(was, now), marks_on(day, marks))
  }
}

proof fn day_keeps_order(low: Estimate, high: Estimate, marks: [Observation]) {
  require low <= high
  claim after_marks(estimate.after_nights(low, 1), marks)
    <= after_marks(estimate.after_nights(high, 1), marks)

  if marks.last() is some(last) {
    spec earlier = marks[..marks.size - 1]
    day_keeps_order(low, high, earlier)
    estimate.marks_keep_order(
      after_marks(estimate.after_nights(low, 1), earlier),
      after_marks(estimate.after_nights(high, 1), earlier),
      last.finding.mark,
      last.traffic,
      last.finding.others else estimate.certain,
    )
  }
}

proof fn others_see_no_removal(sessions: [Session], at: Int) {
  require 0 <= at < sessions.size
  claim every skill: Text {
    sessions[at].findings.has(skill)
      or identical(observed(sessions.without(at), skill), observed(sessions, skill))
  }
}

// A stable sort leaves each day's marks as they were. There's only one stable order, so it's
// enough to show that of an insertion sort.
proof fn sorting_keeps_days(history: [Observation], marks: [Observation]) {
  require history.sorted((a, b) => a.date < b.date)
  require keeps_ties(history, marks, (a, b) => a.date < b.date)
  claim has_same_days(history, marks) and history.last() == latest_of(marks)

  spec order = inserted_by_date(marks)
  insertion_is_stable(marks)
  insertion_ends_with_latest(marks)
  keeps_ties_by_indexes(order.marks, marks, order.sources, (a, b) => a.date < b.date)
  stable_sorts_agree(history, order.marks, marks, (a, b) => a.date < b.date)
  prove every day in first_day..=last_day {
    identical(marks_on(day, order.marks), marks_on(day, marks))
  } by {
    insertion_keeps_day(marks, day)
  }
}

// `sources` has the position that each mark came from.
spec data DateOrder { marks: List<Observation>, sources: List<Int> }

spec fn inserted_by_date(marks: [Observation]) -> DateOrder {
  claim result.marks.size == marks.size and result.sources.size == marks.size

  last = marks.last() else return DateOrder { marks: [], sources: [] }
  before = inserted_by_date(marks[..marks.size - 1])
  at = place_for(last, before.marks)
  DateOrder {
    marks: before.marks[..at] + [last] + before.marks[at..],
    sources: before.sources[..at] + [marks.size - 1] + before.sources[at..],
  }
}

spec fn place_for(added: Observation, marks: [Observation]) -> Int {
  claim 0 <= result <= marks.size
  claim every at in result..marks.size { added.date < marks[at].date }
  claim result == 0 or marks[result - 1].date <= added.date

  last = marks.last() else return 0
  if last.date <= added.date { marks.size } else { place_for(added, marks[..marks.size - 1]) }
}

proof fn insertion_is_stable(marks: [Observation]) {
  spec order = inserted_by_date(marks)
  claim is_gathered(order.marks, marks, order.sources)
  claim order.marks.sorted((a, b) => a.date < b.date)
  claim every j in 0..marks.size {
    every i in 0..j {
      order.sources[i] < order.sources[j] or order.marks[i].date < order.marks[j].date
    }
  }

  if marks.size > 0 { insertion_is_stable(marks[..marks.size - 1]) }
}

proof fn insertion_ends_with_latest(marks: [Observation]) {
  claim inserted_by_date(marks).marks.last() == latest_of(marks)

  if marks.size > 0 { insertion_ends_with_latest(marks[..marks.size - 1]) }
}

proof fn insertion_keeps_day(marks: [Observation], day: Int) {
  claim identical(marks_on(day, inserted_by_date(marks).marks), marks_on(day, marks))

  if marks.last() is some(last) {
    spec earlier = marks[..marks.size - 1]
    insertion_keeps_day(earlier, day)
    spec before = inserted_by_date(earlier).marks
    spec at = place_for(last, before)
    marks_on_join(day, before[..at], before[at..])
    prove if time.epoch_day(last.date) == day { marks_on(day, before[at..]).size == 0 }
  }
}

proof fn marks_on_join(day: Int, a: [Observation], b: [Observation]) {
  claim identical(marks_on(day, a + b), marks_on(day, a) + marks_on(day, b))
}

proof fn leaving_out_keeps_days(session: Int, a: [Observation], b: [Observation]) {
  require has_same_days(a, b)
  claim every day in first_day..=last_day {
    identical(marks_on(day, apart_from(session, a)), marks_on(day, apart_from(session, b)))
  } by {
    // On each side, it makes no difference whether the session or the other days go first.
    leaving_out_on_day(session, day, a)
    leaving_out_on_day(session, day, b)
  }
}

proof fn leaving_out_on_day(session: Int, day: Int, marks: [Observation]) {
  claim identical(
    marks_on(day, apart_from(session, marks)),
    apart_from(session, marks_on(day, marks)),
  )

  if marks.size > 0 { leaving_out_on_day(session, day, marks[..marks.size - 1]) }
}
