// The wording of the commands' reports.
import time { Date }
import unicode
import ./catalog { Catalog, Exercise }
import ./estimate { Estimate }
import ./marking { Finding, InvalidSheet }
import ./record { Record, Session }

pub fn catalog_check(catalog: Catalog) -> Text {
  skills = catalog.skills.size.with_noun("skill")
  var text = "The catalog has {skills} and {catalog.exercises.size.with_noun("exercise")}.\n"
  for skill in catalog.dead_ends() {
    needed = catalog.required(skill).with_noun("exercise")
    text.add("Warning: {skill.id} needs passes on {needed}, but not that many will ever open.\n")
  }

  text
}

pub fn invalid_sheet(invalid: InvalidSheet, exercise: Exercise) -> Text {
  match invalid {
    :not_in_exercise(skill) =>
      "{exercise.id} doesn't test {skill}; it tests {exercise.skills.join(", ")}"
    :marked_twice(skill) => "{skill} has two marks"
    :nothing_tested => "no skill was tested, so there's nothing to record"
  }
}

// What the newest session did to each of the exercise's skills.
pub fn entered(exercise: Exercise, before: Record, after: Record, today: Date) -> Text {
  session = after.sessions.last() else panic("a session has just been entered")
  rows = exercise.skills.map(skill => {
    was = percent(before.estimate_on(skill, today))
    finding = session.findings.get(skill) else return row([skill, "no evidence", was])
    row([skill, finding_text(finding), was, "->", percent(after.estimate_on(skill, today))])
  })

  "Recorded {session_heading(session)}\n{indented_table(rows, [:left, :left, :right, :left, :right])}"
}

pub fn history(record: Record) -> Text {
  if record.sessions.is_empty() { return "No sessions yet.\n" }
  var text = ""
  for session in record.sessions.sorted_by(session => session.date) {
    rows = session.findings.map((skill, finding) => row([skill, finding_text(finding)]))
    text.add("{session_heading(session)}\n{indented_table(rows, [:left, :left])}")
  }

  text
}

fn session_heading(session: Session) -> Text {
  by = if session.instructor is some(name) { ", marked by {name}" } else { "" }
  "session {session.number}: {session.exercise} on {session.date}, {session.traffic} traffic{by}"
}

fn finding_text(finding: Finding) -> Text {
  if finding.others is none { "{finding.mark}" } else { "{finding.mark} (shared)" }
}

fn percent(chance: Estimate) -> Text { "{estimate.percent(chance)}%" }

fn row(cells: [Str]) -> List<Text> { cells.map(cell => "{cell}") }

fn indented_table(rows: [List<Text>], alignments: [unicode.Align]) -> Text {
  unicode.format_table(rows, alignments).lines().map(line => "  {line}\n").join("")
}
