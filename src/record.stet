// One trainee's saved record. A skill's estimate is worked out from that skill's findings alone,
// and a finding never changes once it's entered, so no session reaches a skill that it didn't test.
import json { Json }
import time { Date }
import ./backing
import ./catalog { Catalog, Exercise, Skill, Traffic }
import ./estimate { Estimate }
import ./marking { Finding, Sheet }
import ./names { Id, Line }
import ./progress

part replay, proofs/replay

// It keeps what was tested and in what traffic, so a later edit of the catalog can't rewrite it.
pub data Session {
  number: Int,
  date: Date,
  exercise: Id,
  traffic: Traffic,
  instructor: Line?,
  findings: Map<Text, Finding>,
}

// A session as the instructor gives it.
pub data Entry { date: Date, traffic: Traffic, instructor: Line? = none, sheet: Sheet }

// A skill's estimate as it stood after its latest session.
pub data SavedEstimate { millionths: Estimate, date: Date }

// `sessions` are the numbers of the successes that it rests on.
pub data SignOff { instructor: Line, date: Date, sessions: List<Int> }

pub type Record {
  pub readonly sessions: List<Session>,  // in the order they were entered
  pub readonly estimates: Map<Text, SavedEstimate>,
  pub readonly sign_offs: Map<Text, SignOff>,
  last_number: Int,
}
  // Every estimate is the one that its own skill's marks give, even just after a read.
  claim every skill: Text {
    is_up_to_date(@estimates.get(skill), observed(@sessions, skill))
  }
  // A number is never given twice, or `remove` and a sign-off could mean the wrong session.
  claim @sessions.all_distinct(session => session.number)
  claim every session in @sessions { session.number <= @last_number }
  claim every method { @last_number >= old @last_number }
  // Nothing else signs a skill off, however good its marks are.
  claim every method except [sign_off] {
    every skill, _ in @sign_offs { (old @sign_offs).has(skill) }
  }
  // Nothing else loses or changes a session, or a sign-off.
  claim every method except [remove, correct] {
    (old @sessions).size <= @sessions.size
      and identical(@sessions[..(old @sessions).size], old @sessions)
  }
  claim every method except [withdraw] {
    every skill, sign_off in old @sign_offs { @sign_offs.get(skill) == sign_off }
  }
  // A sign-off never loses its evidence. `correct` has its own claim that enough of it still
  // counts.
  claim every method except [correct] {
    every _, sign_off in @sign_offs {
      every session in old @sessions {
        if sign_off.sessions.has(session.number) {
          any kept in @sessions { identical(kept, session) }
        }
      }
    }
  }

// What the file holds. Someone may have edited it, so it needn't keep a Record's claims.
pub type SavedRecord {
  sessions: List<Session>,
  estimates: Map<Text, SavedEstimate>,
  sign_offs: Map<Text, SignOff>,
  last_number: Int,
}

pub SavedRecord is Json { is_saved = true }

spec fn holds_the_same(saved: SavedRecord, record: Record) -> Bool {
  identical(saved.sessions, record.sessions)
    and identical(saved.sign_offs, record.sign_offs)
    and saved.last_number <= record.last_number
}

pub fn Record.into_saved(take self) -> SavedRecord {
  claim holds_the_same(result, old self) and result.last_number == old @last_number

  Record { sessions, estimates, sign_offs, last_number } = take self
  SavedRecord { sessions, estimates, sign_offs, last_number }
}

pub data RepeatedNumber { number: Int }

// Sessions that share a number aren't renumbered, since a sign-off could mean either.
pub fn Record.from_saved(take saved: SavedRecord) -> Record {
  claim succeeds == (old saved).sessions.all_distinct(session => session.number)
  claim if succeeds { holds_the_same(old saved, result) }

  SavedRecord { sessions, sign_offs, last_number, .. } = take saved
  if repeated_number(sessions) is some(number) { fail RepeatedNumber { number } }
  estimates = rebuild_estimates(sessions)
  highest = sessions.map(session => session.number).max() else 0
  Record { sessions, estimates, sign_offs, last_number: max(last_number, highest) }
}

fn repeated_number(sessions: [Session]) -> Int? {
  claim (result is none) == sessions.all_distinct(session => session.number)

  var seen = Set<Int>()
  for at, session in sessions {
    invariant every number: Int {
      seen.has(number) == any earlier in sessions[..at] { earlier.number == number }
    }

    invariant sessions[..at].all_distinct(earlier => earlier.number)

    if not seen.add(session.number) { return session.number }
  }

  none
}

// One session, as one skill saw it.
pub data Observation { session: Int, date: Date, exercise: Id, traffic: Traffic, finding: Finding }

pub fn Record.new() -> Record {
  Record { sessions: [], estimates: Map(), sign_offs: Map(), last_number: 0 }
}

pub fn Session.observation(self, skill: Str) -> Observation? {
  claim result?.finding == @findings.get(skill)
  claim if result is some(seen) { seen.date == @date and seen.traffic == @traffic }

  finding = try @findings.get(skill)
  Observation { session: @number, date: @date, exercise: @exercise, traffic: @traffic, finding }
}

// So what's proved of an estimate after one command is true of the one that the next command shows.
pub proof fn reading_keeps_estimates(record: Record, skill: Str) {
  claim Record.from_saved(record.into_saved()).estimates.get(skill) == record.estimates.get(skill)
}

// Oldest first. The sessions of one day are in the order they were entered.
pub fn Record.history(self, skill: Str) -> List<Observation> { history_in(@sessions, skill) }

// The skill's estimate on a day that isn't before its latest session.
pub fn Record.estimate_on(self, skill: Str, date: Date) -> Estimate {
  claim result == estimate_by(time.epoch_day(date), observed(@sessions, skill))

  proof only_fades(@estimates.get(skill), observed(@sessions, skill), time.epoch_day(date))
  faded(@estimates.get(skill), date)
}

pub fn Record.latest_session(self) -> read Session? {
  claim (result is none) == @sessions.is_empty()
  claim if result is some(latest) {
    any at, session in @sessions { is_latest(at, @sessions) and identical(session, latest) }
  }

  last_date = (try @sessions.max_by(session => session.date)).date
  @sessions.last_where(session => session.date == last_date)
}

// The skill's estimate on the day of the latest session, just before that session.
pub fn Record.estimate_before(self, latest: Session, skill: Str) -> Estimate {
  proved require every session in @sessions { session.date <= latest.date }
  spec day = time.epoch_day(latest.date)
  claim result == estimate_by(day, apart_from(latest.number, observed(@sessions, skill)))

  earlier = @history(skill).filter(seen => seen.session != latest.number)
  proof time.epoch_day_round_trip(latest.date)
  proof leaving_out_keeps_days(latest.number, @history(skill), observed(@sessions, skill))
  proof same_days(day, earlier, apart_from(latest.number, observed(@sessions, skill)))
  proof only_fades(replay(earlier), earlier, day)
  faded(replay(earlier), latest.date)
}

pub proof fn staying_away_never_helps(record: Record, skill: Str, today: Date, later: Date) {
  require none_after(today, observed(record.sessions, skill)), today <= later
  claim record.estimate_on(skill, later) <= record.estimate_on(skill, today)

  if record.estimates.get(skill) is some(latest) {
    estimate.more_nights_never_help(
      latest.millionths,
      time.days_between(latest.date, today),
      time.days_between(latest.date, later),
    )
  }
}

pub data OutOfNumbers {}

// Adds the session, and updates the estimates of the skills that it tested.
pub fn Record.enter(edit self, exercise: Exercise, entry: Entry) {
  claim succeeds == (marking.fits(entry.sheet, exercise) and old @last_number < Int.max_value())
  claim if fails { identical(self, old self) }
  claim identical(@sign_offs, old @sign_offs)
  claim if succeeds {
    @sessions.size == (old @sessions).size + 1
      and identical(@sessions[..@sessions.size - 1], old @sessions)
  }

  claim if succeeds and @sessions.last() is some(added) {
    added.number > old @last_number
      and added.date == entry.date
      and added.exercise == exercise.id
      and added.traffic == entry.traffic
      and added.instructor == entry.instructor
      and marking.has_the_marks(added.findings, exercise, entry.sheet)
  }

  // The result itself isn't saved, so a prompt or a failure has to show in some skill's mark.
  claim if succeeds and entry.sheet.result is not :pass and @sessions.last() is some(added) {
    any _, finding in added.findings { finding.mark is not :pass }
  }

  claim every skill: Text {
    marking.was_tested(skill, exercise, entry.sheet)
      or @estimates.get(skill) == (old @estimates).get(skill)
  }

  // However late it's entered, only an unprompted pass raises an estimate for any day, and it never
  // lowers one.
  claim every skill: Text {
    every day in first_day..=last_day {
      was = estimate_by(day, observed(old @sessions, skill))
      now = estimate_by(day, observed(@sessions, skill))
      if marking.went_well_unprompted(skill, entry.sheet) { now >= was } else { now <= was }
    }
  }

  entry.sheet.validate(exercise)

  // Marks may be entered late, so blame is shared by what was known on the session's own day.
  findings = entry.sheet.findings(exercise, entry.traffic, skill => {
    faded(replay(@history(skill).filter(seen => seen.date <= entry.date)), entry.date)
  })

  proof marking.poor_result_shows(findings, exercise, entry.sheet)
  @last_number = @last_number.checked_add(1) else fail OutOfNumbers {}
  @sessions.push(Session {
    number: @last_number,
    date: entry.date,
    exercise: exercise.id,
    traffic: entry.traffic,
    instructor: entry.instructor,
    findings,
  })

  proof session_pushes_one_way(old @sessions, @sessions[@sessions.size - 1])
  update_estimates(edit @estimates, @sessions, findings.keys())
}

pub type CannotChange = no_such_session | signed_off(skill: Text)

// Takes out a session that was entered by mistake. Its number isn't used again.
pub fn Record.remove(edit self, number: Int) -> Session {
  claim succeeds
    == ((any session in old @sessions { session.number == number })
      and every _, sign_off in old @sign_offs { not sign_off.sessions.has(number) })
  claim if fails { identical(self, old self) }

  // It takes out the session that was asked for, and leaves the others as they were, in order.
  claim if succeeds {
    result.number == number and any at, session in old @sessions {
      identical(session, result) and identical(@sessions, (old @sessions).without(at))
    }
  }

  claim if succeeds {
    every skill: Text {
      result.findings.has(skill) or @estimates.get(skill) == (old @estimates).get(skill)
    }
  }

  claim identical(@sign_offs, old @sign_offs)

  at = @sessions.find_where(session => session.number == number)
    else fail CannotChange.no_such_session
  for skill, sign_off in @sign_offs {
    if sign_off.sessions.has(number) { fail CannotChange.signed_off(skill) }
  }

  proof others_see_no_removal(@sessions, at)
  removed = @sessions.remove(at)
  update_estimates(edit @estimates, @sessions, removed.findings.keys())
  removed
}

// The session with that number has whichever of the date and the traffic was given. All else about
// it, and every other session, is as it was and where it was.
spec fn is_corrected(after: [Session], before: [Session], number: Int, fix: Correction) -> Bool {
  after.size == before.size and every at, was in before {
    date = fix.date else was.date
    traffic = fix.traffic else was.traffic
    identical(after[at], if was.number == number { Session { ..was, date, traffic } } else { was })
  }
}

// What isn't given stays as it is.
pub data Correction { date: Date? = none, traffic: Traffic? = none }

// Mends a slip in a session's date or traffic, and returns the session as it now is.
pub fn Record.correct(edit self, catalog: Catalog, number: Int, fix: Correction) -> Session {
  claim if fails { identical(self, old self) }
  claim if succeeds { is_corrected(@sessions, old @sessions, number, fix) }
  claim if succeeds {
    result.number == number and any session in @sessions { identical(session, result) }
  }

  claim identical(@sign_offs, old @sign_offs) and @last_number == old @last_number
  claim if succeeds {
    every skill: Text {
      result.findings.has(skill) or @estimates.get(skill) == (old @estimates).get(skill)
    }
  }

  // No skill is left signed off without its passes, and that's the only other reason to refuse.
  claim every skill, sign_off in @sign_offs {
    backing.keeps_its_passes(sign_off, skill, catalog, old self, self)
  }

  claim succeeds == match (old @sessions).find_where(session => session.number == number) {
    none => false
    some(at) => every skill, sign_off in old @sign_offs {
      backing.keeps_its_passes(
        sign_off,
        skill,
        catalog,
        old self,
        (old self).with_correction(at, fix),
      )
    }
  }

  at = @sessions.find_where(session => session.number == number)
    else fail CannotChange.no_such_session
  corrected = @with_correction(at, fix)
  for skill, sign_off in @sign_offs {
    if sign_off.sessions.has(number)
        and backing.loses_a_pass(sign_off, skill, catalog, self, corrected) {
      fail CannotChange.signed_off(skill)
    }
  }

  self = corrected
  @sessions[at]
}

fn Record.with_correction(self, at: Int, fix: Correction) -> Record {
  proved require 0 <= at < @sessions.size
  claim is_corrected(result.sessions, @sessions, @sessions[at].number, fix)
  claim identical(result.sign_offs, @sign_offs) and result.last_number == @last_number
  claim every skill: Text {
    @sessions[at].findings.has(skill) or result.estimates.get(skill) == @estimates.get(skill)
  }

  var sessions = copy @sessions, estimates = copy @estimates
  if fix.date is some(date) { sessions[at].date = date }
  if fix.traffic is some(traffic) { sessions[at].traffic = traffic }
  update_estimates(edit estimates, sessions, sessions[at].findings.keys())
  Record { sessions, estimates, sign_offs: @sign_offs, last_number: @last_number }
}

pub data NotReady {}

pub fn Record.sign_off(edit self, catalog: Catalog, skill: Skill, instructor: Line, today: Date) {
  claim succeeds == progress.is_due(catalog, old self, skill, today)
  claim if fails { identical(self, old self) } else { @sign_offs.has(skill.id) }
  claim every other: Text {
    other == skill.id or @sign_offs.get(other) == (old @sign_offs).get(other)
  }

  claim identical(self, Record { ..old self, sign_offs: @sign_offs })

  // It stores who signed and when, and the numbers of the successes that earned it.
  claim if succeeds {
    made = @sign_offs[skill.id]
    found = progress.standing(catalog, old self, skill, today)
    made.instructor == instructor
      and made.date == today
      and is_permutation(made.sessions, found.evidence().map(success => success.session))
      and found.skill == skill
      and progress.has_its_passes(found, catalog, self)
  }

  standing = progress.standing(catalog, self, skill, today)
  if standing.stage is not :ready { fail NotReady {} }
  sessions = standing.evidence().map(success => success.session).sorted()
  @sign_offs[skill.id] = SignOff { instructor, date: today, sessions }
}

// Returns the sign-off that it took back, if there was one.
pub fn Record.withdraw(edit self, skill: Str) -> SignOff? {
  claim result == (old @sign_offs).get(skill) and not @sign_offs.has(skill)
  claim every other: Text {
    other == skill or @sign_offs.get(other) == (old @sign_offs).get(other)
  }

  claim identical(self, Record { ..old self, sign_offs: @sign_offs })

  @sign_offs.swap_remove(skill)
}
