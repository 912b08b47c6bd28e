// When each exercise was last run, and whether it's inconclusive.
import time { Date }
import ./names { Id }
import ./record { Session }

pub data LastRun { date: Date, is_inconclusive: Bool }

// The session is of this exercise, and has a mark that's shared.
spec fn is_unclear_run(session: Session, exercise: Id) -> Bool {
  session.exercise == exercise and any _, finding in session.findings { finding.others is not none }
}

// Two of the exercise's sessions are like that, and all its others come before them.
pub spec fn is_inconclusive(exercise: Id, sessions: [Session]) -> Bool {
  any last in 0..sessions.size {
    any previous in 0..sessions.size {
      is_before(previous, last, sessions)
        and is_unclear_run(sessions[last], exercise)
        and is_unclear_run(sessions[previous], exercise)
        and every at, other in sessions {
          other.exercise != exercise
            or at == last
            or at == previous
            or is_before(at, previous, sessions)
        }
    }
  }
}

// By date, and then by order of entry.
spec fn is_before(first: Int, second: Int, sessions: [Session]) -> Bool {
  0 <= first < sessions.size
    and 0 <= second < sessions.size
    and (sessions[first].date < sessions[second].date
      or (sessions[first].date == sessions[second].date and first < second))
}

// An exercise that has never been run is left out.
pub fn by_exercise(sessions: [Session]) -> Map<Id, LastRun> {
  claim every exercise: Id {
    (result.get(exercise) is some(run) and run.is_inconclusive)
      == is_inconclusive(exercise, sessions)
  }

  var runs = Map<Id, LastRun>()
  for exercise, LatestTwo { last, previous } in latest_two(sessions) {
    are_both_shared =
      previous is some(at) and has_shared_mark(sessions[at]) and has_shared_mark(sessions[last])
    runs[exercise] = LastRun { date: sessions[last].date, is_inconclusive: are_both_shared }
  }

  runs
}

// The positions of an exercise's latest session, and of the one before that.
data LatestTwo { last: Int, previous: Int? }

// Among the first `done` sessions, all the exercise's others come before these.
spec fn are_latest(found: LatestTwo?, exercise: Id, sessions: [Session], done: Int) -> Bool {
  two = found else return every at in 0..done { sessions[at].exercise != exercise }
  0 <= two.last < done and sessions[two.last].exercise == exercise and match two.previous {
    none => every at in 0..done { sessions[at].exercise != exercise or at == two.last }
    some(previous) => 0 <= previous < done
      and sessions[previous].exercise == exercise
      and is_before(previous, two.last, sessions)
      and every at in 0..done {
        sessions[at].exercise != exercise
          or at == two.last
          or at == previous
          or is_before(at, previous, sessions)
      }
  }
}

fn latest_two(sessions: [Session]) -> Map<Id, LatestTwo> {
  claim every exercise: Id {
    are_latest(result.get(exercise), exercise, sessions, sessions.size)
  }

  var found = Map<Id, LatestTwo>()
  for at, session in sessions {
    invariant every exercise: Id { are_latest(found.get(exercise), exercise, sessions, at) }

    // It was entered after those that have been seen, so it comes after any that share its date.
    found[session.exercise] = match found.get(session.exercise) {
      none => LatestTwo { last: at, previous: none }
      some(two) if session.date >= sessions[two.last].date => LatestTwo {
        last: at,
        previous: two.last,
      }
      some(two) if two.previous is some(previous) and session.date < sessions[previous].date => two
      some(two) => LatestTwo { last: two.last, previous: at }
    }
  }

  found
}

fn has_shared_mark(session: Session) -> Bool {
  session.findings.any((_, finding) => finding.others is not none)
}
