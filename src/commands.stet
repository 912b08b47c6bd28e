// Each command reads the school's folder, asks the rules, and returns the text to print.
import cli
import time { Date }
import ./advice
import ./catalog { Catalog, Traffic }
import ./estimate { Mark }
import ./marking { InvalidSheet, Sheet }
import ./names { Id, Line }
import ./progress
import ./reasons
import ./record { Correction, Entry, OutOfNumbers, Record }
import ./report
import ./school

// An earlier `--date` is taken for a slip in the year.
const first_year = 2000

// The request can't be done, and nothing has changed.
pub data Refused { message: Text }

pub data SessionOptions {
  passed: List<Id>,    // a skill that went well without prompting
  prompted: List<Id>,  // a skill that needed a prompt
  failed: List<Id>,    // a skill that went wrong
  untested: List<Id>,  // a skill that never came up
  traffic: Traffic?,   // the traffic, if it wasn't the catalog's
  date: Date?,         // the day of the session, if it wasn't today
  by: Line?,           // the instructor
  again: Bool,         // this exercise was run more than once that day
}

pub SessionOptions is cli.Cli {
  passed as "--pass SKILL"
  prompted as "--prompted SKILL"
  failed as "--fail SKILL"
  untested as "--untested SKILL"
  traffic as "--traffic"
  date as "--date DATE"
  by as "--by NAME"
}

pub data CorrectionOptions {
  date: Date?,        // the day that the session was run
  traffic: Traffic?,  // the traffic that it was run in
  again: Bool,        // this exercise was run more than once on the new day
} where date is not none or traffic is not none, "give --date, --traffic or both"

pub CorrectionOptions is cli.Cli { date as "--date DATE", traffic as "--traffic" }

pub data SignOffOptions {
  by: Line,  // the instructor who signs
}

pub SignOffOptions is cli.Cli { by as "--by NAME" }

pub fn check(folder: Path) -> Text { report.catalog_check(school.read_catalog(folder)) }

pub fn enroll(folder: Path, trainee: Id) -> Text {
  _ = school.read_catalog(folder)  // Without one, this is probably the wrong folder.
  school.enroll(folder, trainee)
  "Enrolled {trainee}.\n"
}

pub fn record_session(
  folder: Path,
  today: Date,
  trainee: Id,
  exercise_id: Id,
  result: Mark,
  options: SessionOptions,
) -> Text {
  catalog = school.read_catalog(folder)
  exercise = catalog.exercises.first_where(exercise => exercise.id == exercise_id)
    else fail Refused { message: "the catalog has no exercise called {exercise_id}" }
  if options.date is some(given) { refuse_if_out_of_range(given, today) }
  date = options.date else today
  SessionOptions { passed, prompted, failed, untested, .. } = options
  sheet = Sheet { result, passed, prompted, failed, untested }
  entry = Entry {
    date,
    traffic: options.traffic else exercise.traffic,
    instructor: options.by,
    sheet,
  }

  school.change_record(folder, trainee, (edit record) => {
    refuse_if_later(record, today)
    if not options.again { refuse_if_entered(record, exercise.id, date) }
    before = copy record
    record.enter(exercise, entry) catch e {
      message = match e {
        InvalidSheet(invalid) => report.invalid_sheet(invalid, exercise)
        OutOfNumbers(_) => "the record has run out of session numbers"
      }

      fail Refused { message }
    }

    "{report.entered(exercise, before, record, today)}\n{next_steps(catalog, record, today)}"
  })
}

pub fn next(folder: Path, today: Date, trainee: Id) -> Text {
  catalog = school.read_catalog(folder)
  record = school.read_record(folder, trainee)
  refuse_if_later(record, today)
  next_steps(catalog, record, today)
}

pub fn status(folder: Path, today: Date, trainee: Id) -> Text {
  catalog = school.read_catalog(folder)
  record = school.read_record(folder, trainee)
  refuse_if_later(record, today)
  report.status(progress.standings(catalog, record, today))
}

pub fn sign_off(folder: Path, today: Date, trainee: Id, skill_id: Id, instructor: Line) -> Text {
  catalog = school.read_catalog(folder)
  skill = catalog.skills.first_where(skill => skill.id == skill_id)
    else fail Refused { message: "the catalog has no skill called {skill_id}" }

  school.change_record(folder, trainee, (edit record) => {
    refuse_if_later(record, today)
    record.sign_off(catalog, skill, instructor, today) catch _ {
      reason = report.stage_text(progress.standing(catalog, record, skill, today))
      fail Refused { message: "{skill.id} isn't up for sign-off: {reason}" }
    }

    report.signed_off(catalog, record, skill.id, today)
  })
}

pub fn withdraw(folder: Path, trainee: Id, skill: Id) -> Text {
  school.change_record(folder, trainee, (edit record) => {
    sign_off = record.withdraw(skill) else fail Refused { message: "{skill} isn't signed off" }
    "Withdrew the sign-off of {skill} by {sign_off.instructor} on {sign_off.date}.\n"
  })
}

pub fn history(folder: Path, trainee: Id) -> Text {
  report.history(school.read_record(folder, trainee))
}

pub fn remove(folder: Path, trainee: Id, number: Int) -> Text {
  school.change_record(folder, trainee, (edit record) => {
    removed = record.remove(number) catch e {
      fail Refused { message: report.cannot_change(e, number) }
    }

    "Removed {report.session_heading(removed)}\n"
  })
}

// A record from the future isn't refused here, since that's one of the slips to mend.
pub fn correct(
  folder: Path,
  today: Date,
  trainee: Id,
  number: Int,
  options: CorrectionOptions,
) -> Text {
  catalog = school.read_catalog(folder)
  if options.date is some(date) { refuse_if_out_of_range(date, today) }
  fix = Correction { date: options.date, traffic: options.traffic }
  school.change_record(folder, trainee, (edit record) => {
    if record.sessions.first_where(session => session.number == number) is some(was)
        and options.date is some(date)
        and date != was.date
        and not options.again {
      refuse_if_entered(record, was.exercise, date)
    }

    corrected = record.correct(catalog, number, fix) catch e {
      fail Refused { message: report.cannot_change(e, number) }
    }

    "Corrected {report.session_heading(corrected)}\n"
  })
}

fn next_steps(catalog: Catalog, record: Record, today: Date) -> Text {
  standings = progress.standings(catalog, record, today)
  exercise = reasons.next_exercise(advice.recommend(catalog, record, today), standings)
  refreshes = report.refresh_list(advice.due_for_refresh(standings))
  "{exercise}{refreshes}\n{report.ready_list(standings)}"
}

fn refuse_if_out_of_range(date: Date, today: Date) {
  if date > today { fail Refused { message: "{date} is in the future" } }
  if date.year < first_year { fail Refused { message: "{date} is before {first_year}" } }
}

// A record from the future means that a clock or a date was wrong, so no estimate can be trusted.
fn refuse_if_later(record: Record, today: Date) {
  if record.sessions.first_where(session => session.date > today) is some(later) {
    fail Refused { message: "session {later.number} is dated {later.date}, but today is {today}" }
  }

  for skill, sign_off in record.sign_offs {
    if sign_off.date > today {
      fail Refused {
        message: "the sign-off of {skill} is dated {sign_off.date}, but today is {today}",
      }
    }
  }
}

// Marks that were typed twice would count as twice the evidence.
fn refuse_if_entered(record: Record, exercise: Id, date: Date) {
  same = record.sessions.first_where(
    session => session.exercise == exercise and session.date == date
  ) else return
  fail Refused {
    message: "session {same.number} is already {exercise} on {date}; add --again if this is another run",
  }
}
