// The wording of the commands' reports.
import time { Date }
import unicode
import ./catalog { Catalog, DeadEnd, Exercise, Traffic }
import ./estimate { Estimate }
import ./marking { Finding, InvalidSheet }
import ./names { Id }
import ./progress { Standing, Tally }
import ./record { CannotChange, Record, Session }

pub fn catalog_check(catalog: Catalog) -> Text {
  skills = catalog.skills.size.with_noun("skill")
  var text = "The catalog has {skills} and {catalog.exercises.size.with_noun("exercise")}.\n"
  for DeadEnd { skill, standard } in catalog.dead_ends() {
    needed = match standard {
      none => catalog.required(skill).with_noun("exercise")
      some(unmet) => "{unmet.successes.with_noun("exercise")} {in_traffic(unmet.traffic)}"
    }

    text.add("Warning: {skill.id} needs passes on {needed}, but not that many will ever open.\n")
  }

  text
}

pub fn invalid_sheet(invalid: InvalidSheet, exercise: Exercise) -> Text {
  match invalid {
    :not_in_exercise(skill) =>
      "{exercise.id} doesn't test {skill}; it tests {exercise.skills.join(", ")}"
    :marked_twice(skill) => "{skill} has two marks"
    :nothing_tested => "no skill was tested, so there's nothing to record"
    :all_passed(result) => "every tested skill is marked as passed, so the result can't be {result}"
  }
}

pub fn cannot_change(reason: CannotChange, number: Int) -> Text {
  match reason {
    :no_such_session => "there's no session {number}"
    :signed_off(skill) => "the sign-off of {skill} rests on session {number}; withdraw it first"
  }
}

// What the newest session did to each of the exercise's skills.
pub fn entered(exercise: Exercise, before: Record, after: Record, today: Date) -> Text {
  session = after.sessions.last() else panic("a session has just been entered")
  rows = exercise.skills.map(skill => {
    was = percent(before.estimate_on(skill, today))
    finding = session.findings.get(skill) else return row([skill, "no evidence", was])
    row([skill, finding_text(finding), was, "->", percent(after.estimate_on(skill, today))])
  })

  var text = "Recorded {session_heading(session)}\n"
  text.add(indented_table(rows, [:left, :left, :right, :left, :right]))
  missing = exercise.prerequisites.filter(
    skill => not progress.is_signed_off_by(session.date, skill, after)
  )
  if not missing.is_empty() {
    state = if session.date == today {
      "aren't signed off"
    } else {
      "weren't signed off on {session.date}"
    }

    text.add("Note: {exercise.id} has prerequisites that {state}: {missing.join(", ")}\n")
  }

  text
}

pub fn status(standings: [Standing]) -> Text {
  heading = row(["skill", "estimate", "successes", "last tested", "standing"])
  rows = standings.map(standing => row([
    standing.skill.id,
    percent(standing.estimate),
    "{standing.overall.counted.size} of {standing.overall.required}",
    if standing.latest is some(seen) { "{seen.date}" } else { "never" },
    status_text(standing),
  ]))

  table = unicode.format_table([heading] + rows, [:left, :right, :right, :left, :left])
  "{table}\n{ready_list(standings)}"
}

// A sign-off stands even if the standard has since been added or raised.
fn status_text(standing: Standing) -> Text {
  is_short = standing.stage is :signed_off(_) and standing.unmet_standard() is not none
  "{stage_text(standing)}{if is_short { ", short of the standard" } else { "" }}"
}

pub fn stage_text(standing: Standing) -> Text {
  match standing.stage {
    :not_tested => "not tested"
    :in_doubt => "in doubt after its latest mark"
    :short => "needs {missing_successes(standing)}"
    :not_secure => "needs an estimate of {progress.secure_percent}%"
    :ready => "ready for sign-off"
    :signed_off(sign_off) => "signed off by {sign_off.instructor} on {sign_off.date}"
  }
}

fn missing_successes(standing: Standing) -> Text {
  missing = standing.overall.missing()
  standard = standing.unmet_standard() else return more_successes(missing)
  traffic = in_traffic(standard.traffic)
  if missing > standard.missing() {
    return "{more_successes(missing)}, {standard.missing()} {traffic}"
  }

  "{more_successes(standard.missing())} {traffic}"
}

fn more_successes(count: Int) -> Text { count.with_noun("more success", "more successes") }

pub table in_traffic(lightest: Traffic) -> Str {
  :light    => "in any traffic"
  :moderate => "in moderate or heavy traffic"
  :heavy    => "in heavy traffic"
}

pub fn refresh_list(due: [Standing]) -> Text {
  if due.is_empty() { return "" }
  skills = due.map(standing => "{standing.skill.id} ({percent(standing.estimate)})")
  "Due for a refresh: {skills.join(", ")}\n"
}

pub fn ready_list(standings: [Standing]) -> Text {
  ready = standings.filter(standing => standing.stage is :ready)
  if ready.is_empty() { return "Ready for sign-off: none\n" }
  var text = "Ready for sign-off:\n"
  for standing in ready {
    var evidence = counted_passes(standing.overall)
    if standing.standard is some(standard) {
      evidence.add("; {in_traffic(standard.traffic)}, {counted_passes(standard)}")
    }

    text.add("  {standing.skill.id} ({percent(standing.estimate)}): passed {evidence}\n")
    if poor_marks_since_passes(standing) is some(warning) { text.add("    {warning}\n") }
  }

  text
}

// Old passes still count after a run of failures, so whoever signs is told of those.
fn poor_marks_since_passes(standing: Standing) -> Text? {
  since =
    standing.evidence().map(success => success.date).min() else panic("a ready skill has a pass")
  dates = standing.poor_marks.filter(date => date >= since)
  latest = try dates.max()
  "Poor marks since {since}: {dates.size}, the latest on {latest}"
}

fn counted_passes(tally: Tally) -> Text {
  tally.counted
    .sorted_by(success => success.date)
    .map(success => "{success.exercise} on {success.date}")
    .join(", ")
}

// Names the exercises that were waiting only for this skill.
pub fn signed_off(catalog: Catalog, record: Record, skill: Id, today: Date) -> Text {
  opened = catalog.exercises
    .filter(exercise => exercise.prerequisites.has(skill))
    .filter(exercise => progress.is_open(exercise, record, today))
    .map(exercise => exercise.id)
  "Signed off {skill}.{if opened.is_empty() { "" } else { " This opens {opened.join(", ")}." }}\n"
}

pub fn history(record: Record) -> Text {
  if record.sessions.is_empty() { return "No sessions yet.\n" }
  var text = ""
  for session in record.sessions.sorted_by(session => session.date) {
    rows = session.findings.map((skill, finding) => row([skill, finding_text(finding)]))
    text.add("{session_heading(session)}\n{indented_table(rows, [:left, :left])}")
  }

  text
}

pub fn session_heading(session: Session) -> Text {
  by = if session.instructor is some(name) { ", marked by {name}" } else { "" }
  "session {session.number}: {session.exercise} on {session.date}, {session.traffic} traffic{by}"
}

fn finding_text(finding: Finding) -> Text {
  if finding.others is none { "{finding.mark}" } else { "{finding.mark} (shared)" }
}

pub fn percent(chance: Estimate) -> Text { "{estimate.percent(chance)}%" }

fn row(cells: [Str]) -> List<Text> { cells.map(cell => "{cell}") }

fn indented_table(rows: [List<Text>], alignments: [unicode.Align]) -> Text {
  unicode.format_table(rows, alignments).lines().map(line => "  {line}\n").join("")
}
