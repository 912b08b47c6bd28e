// A scene runs the real main on a simulated machine. Each command has its scenes in scenes/. This
// file has the helpers that they share, and the refusals that several commands have in common.
import time { Date }
import server/scenarios { CommandResult, read_file, run_command }
import ./samples { day }

pub const example: [u8] = embed "../example/catalog.json"

// Radio, scan and vector each have two exercises of their own.
pub const radar_school: [u8] = embed "golden/radar.json"

// The school's standard is one pass in heavy traffic. Radio is let off it, and vector has its own.
pub const standards_school: [u8] = embed "golden/standards.json"

// It has just radio, and no exercises.
pub const bare_school: [u8] = embed "golden/bare.json"

// Every scene starts here, in a school that has this catalog and has just enrolled ann.
pub fn in_school(catalog_json: [u8], scene: fn()) {
  scenarios.run(main, autostart: false, files: [("catalog.json", catalog_json)], () => {
    expect output("enroll ann") == "Enrolled ann.\n"
    scene()
  })
}

// Runs a command that has to succeed, and returns what it prints.
pub fn output(arguments: Str) -> Text {
  result = run_command(arguments)
  expect (result.exit_code, result.stderr) == (0, "")
  result.stdout
}

pub fn expect_error(arguments: Str, exit_code: u8, message: Str) {
  before = read_file("trainees/ann.json")
  expect run_command(arguments) == CommandResult { exit_code, stderr: "trainee: {message}\n" }
  expect read_file("trainees/ann.json") == before
}

// In the example school, phraseology is then ready for sign-off.
pub fn first_two_days() {
  _ = output("record ann B4 fail --pass phraseology --today 2027-01-04")
  _ = output("record ann B2 pass --today 2027-01-05")
  _ = output("record ann B1 pass --today 2027-01-05")
}

// In the standards school, radio is then ready. Scan has its successes, but none in heavy traffic,
// and vector lacks one.
pub fn six_passes() {
  for at, exercise in ["R1", "R1", "R2", "S2", "V2", "V1"] {
    _ = output("record ann {exercise} pass --today {day(2 + at)}")
  }
}

test "every command tells the wrong folder from a trainee who isn't enrolled" with scenarios {
  in_school(example, () => {
    command = each(
      "record bob B1 pass",
      "next bob",
      "status bob",
      "sign-off bob scanning --by Ruiz",
      "withdraw bob scanning",
      "history bob",
      "remove bob 1",
      "correct bob 1 --traffic heavy",
    )

    expect_error(command, 1, "bob isn't enrolled")
    expect_error("{command} --school nowhere", 2, "nowhere/catalog.json: no such file or folder")
  })
}

test "a slip in the year is refused" with scenarios {
  in_school(example, () => {
    _ = output("record ann B4 pass --today 2027-01-04")
    (command, date) = each(("record ann B1 pass", "0027-01-04"), ("correct ann 1", "1999-12-31"))
    expect_error("{command} --date {date} --today 2027-01-05", 1, "{date} is before 2000")
  })
}

test "a --date is saved just when it's from 2000-01-01 to today" (drawn: Date) with scenarios {
  in_school(example, () => {
    _ = output("record ann B4 pass --today 2027-01-04")
    date = each("{drawn}", "1999-12-31", "2000-01-01", "2027-01-05", "2027-01-06")
    command = "{each("record ann B1 pass", "correct ann 1")} --date {date} --today 2027-01-05"
    if date < "2000" {
      expect_error(command, 1, "{date} is before 2000")
    } else if date > "2027-01-05" {
      expect_error(command, 1, "{date} is in the future")
    } else {
      _ = output(command)
      expect output("history ann").contains(" on {date}, ")
    }
  })
}
