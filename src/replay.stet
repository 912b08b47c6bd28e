// What a skill's estimate should be, a day at a time, and the code that works it out from the
// sessions by going from one mark to the next.
part of record

// What the sessions showed about one skill, in the order they were entered.
pub spec fn observed(sessions: [Session], skill: Str) -> [Observation] {
  sessions.filter_map(session => session.observation(skill))
}

pub spec fn apart_from(session: Int, marks: [Observation]) -> [Observation] {
  marks.filter(seen => seen.session != session)
}

// By date, and then by order of entry.
pub spec fn is_latest(at: Int, sessions: [Session]) -> Bool {
  0 <= at < sessions.size and every other, session in sessions {
    session.date < sessions[at].date or (session.date == sessions[at].date and other <= at)
  }
}

// What an estimate should be at the end of a day. It fades each night, and then that day's marks
// revise it, in the order they were entered.
pub spec fn estimate_by(day: Int, marks: [Observation]) -> Estimate {
  decreases day - first_day

  if day < first_day { return estimate.starting }
  after_marks(estimate.after_nights(estimate_by(day - 1, marks), 1), marks_on(day, marks))
}

// The range of a Date.
const first_day = -719_528
const last_day = 2_932_896

spec fn marks_on(day: Int, marks: [Observation]) -> [Observation] {
  marks.filter(seen => time.epoch_day(seen.date) == day)
}

spec fn after_marks(start: Estimate, marks: [Observation]) -> Estimate {
  last = marks.last() else return start
  before = after_marks(start, marks[..marks.size - 1])
  others = last.finding.others else estimate.certain
  estimate.after_mark(before, last.finding.mark, last.traffic, others)
}

// The last to be entered of those with the latest date.
pub spec fn latest_of(marks: [Observation]) -> Observation? {
  claim if result is some(latest) { none_after(latest.date, marks) } else { marks.size == 0 }

  last = marks.last() else return none
  if latest_of(marks[..marks.size - 1]) is some(earlier) and earlier.date > last.date {
    earlier
  } else {
    last
  }
}

pub spec fn none_after(date: Date, marks: [Observation]) -> Bool {
  every seen in marks { time.epoch_day(seen.date) <= time.epoch_day(date) }
}

spec fn is_up_to_date(saved: SavedEstimate?, marks: [Observation]) -> Bool {
  latest = saved else return marks.size == 0
  (any seen in marks { seen.date == latest.date })
    and none_after(latest.date, marks)
    and latest.millionths == estimate_by(time.epoch_day(latest.date), marks)
}

// The sessions have the last word, in case the file was edited or the model has been retuned.
fn rebuild_estimates(sessions: [Session]) -> Map<Text, SavedEstimate> {
  claim every skill: Text { is_up_to_date(result.get(skill), observed(sessions, skill)) }

  var tested = Set<Text>(), estimates = Map<Text, SavedEstimate>()
  for at, session in sessions {
    invariant every earlier in sessions[..at] {
      every skill, _ in earlier.findings { tested.has(skill) }
    }

    tested.extend(session.findings.keys())
  }

  update_estimates(edit estimates, sessions, tested.keys())
  estimates
}

fn update_estimates(edit estimates: Map<Text, SavedEstimate>, sessions: [Session], skills: [Text]) {
  claim every skill in skills {
    is_up_to_date(estimates.get(skill), observed(sessions, skill))
  }

  claim every other: Text {
    skills.has(other) or estimates.get(other) == (old estimates).get(other)
  }

  for skill in skills {
    if estimate_from(sessions, skill) is some(saved) {
      estimates[skill] = saved
    } else {
      _ = estimates.swap_remove(skill)
    }
  }
}

fn estimate_from(sessions: [Session], skill: Str) -> SavedEstimate? {
  claim is_up_to_date(result, observed(sessions, skill))

  history = history_in(sessions, skill)
  saved = replay(history)
  proof if saved is some(latest) {
    time.epoch_day_round_trip(latest.date)
    same_days(time.epoch_day(latest.date), history, observed(sessions, skill))
  }

  saved
}

fn history_in(sessions: [Session], skill: Str) -> List<Observation> {
  claim is_oldest_first(result) and is_permutation(result, observed(sessions, skill))
  claim has_same_days(result, observed(sessions, skill))
  claim result.last() == latest_of(observed(sessions, skill))

  history = sessions.filter_map(session => session.observation(skill)).sorted_by(seen => seen.date)
  proof sorting_keeps_days(history, observed(sessions, skill))
  history
}

spec fn is_oldest_first(marks: [Observation]) -> Bool {
  every j in 0..marks.size {
    every i in 0..j {
      time.epoch_day(marks[i].date) <= time.epoch_day(marks[j].date)
    }
  }
}

fn replay(history: [Observation]) -> SavedEstimate? {
  claim if is_oldest_first(history) { is_up_to_date(result, history) }

  var saved: SavedEstimate? = none
  for at, seen in history {
    // The marks so far give the estimate so far. Then come the nights until the next, and that
    // mark.
    invariant if is_oldest_first(history) { is_up_to_date(saved, history[..at]) }

    proof only_fades(saved, history[..at], time.epoch_day(seen.date))
    proof next_mark(history[..at], seen)
    before = faded(saved, seen.date)
    others = seen.finding.others else estimate.certain
    millionths = estimate.after_mark(before, seen.finding.mark, seen.traffic, others)
    saved = SavedEstimate { millionths, date: seen.date }
  }

  saved
}

fn faded(saved: SavedEstimate?, date: Date) -> Estimate {
  latest = saved else return estimate.starting
  estimate.after_idle_days(latest.millionths, time.days_between(latest.date, date))
}
