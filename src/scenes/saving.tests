// What every command does with a trainee's file: old ones, edited ones, crashes and races.
import server/scenarios {
  check_all_or_nothing, check_concurrent, read_file, run_command, write_file,
}
import ../main { example, expect_error, first_two_days, in_school, output }

// The first version of the program wrote this.
const first_saved: [u8] = embed "../golden/ann.json"

const no_numbers_left = "the record has run out of session numbers"

table Change  | arguments: Str {
  enroll      | "enroll bob"
  record_pass | "record ann B3 pass --today 2027-01-05"
  record_fail | "record ann B4 fail --today 2027-01-05"
  sign_off    | "sign-off ann phraseology --by Ruiz --today 2027-01-05"
  remove      | "remove ann 1"
  correct     | "correct ann 1 --date 2027-01-05 --traffic heavy --today 2027-01-05"
}

const reads: List<Text> = ["history ann", "status ann --today 2027-01-05", "history bob"]

test "a record is never overwritten, even if it's damaged" with scenarios {
  in_school(example, () => {
    _ = output("record ann B1 pass --today 2027-01-05")
    expect_error("enroll ann", 1, "ann is already enrolled")
    expect_error(
      "record ann B2 pass --today 2027-01-04",
      1,
      "session 1 is dated 2027-01-05, but today is 2027-01-04",
    )
    expect run_command("enroll ../catalog").exit_code == 2
    write_file("trainees/ann.json", "\{}")
    expect_error("record ann B1 pass", 2, `trainees/ann.json is damaged: "sessions": is needed`)
  })
}

test "a record from the first version is read, and saved, as it was" with scenarios {
  in_school(example, () => {
    write_file("trainees/ann.json", first_saved)
    expect output("status ann --today 2027-01-05")
      .contains("phraseology       85%     2 of 2  2027-01-05   signed off by Ruiz on 2027-01-05")
    _ = output("withdraw ann phraseology")
    _ = output("sign-off ann phraseology --by Ruiz --today 2027-01-05")
    expect read_file("trainees/ann.json") == first_saved.utf8()
  })
}

test "a new session gets a new number, even if the file's count was set back" with scenarios {
  in_school(example, () => {
    write_file("trainees/ann.json", first_saved.replace(`"last_number": 3`, `"last_number": 2`))
    expect output("record ann B3 fail --today 2027-01-05").starts_with("Recorded session 4")
    expect output("remove ann 4") == "Removed session 4: B3 on 2027-01-05, light traffic\n"
  })
}

test "a record with two sessions of one number is refused, and neither is removed" with scenarios {
  in_school(example, () => {
    first_two_days()
    saved = read_file("trainees/ann.json") else panic("ann is enrolled")
    write_file("trainees/ann.json", saved.replace(`"number": 3`, `"number": 1`))
    expect_error("remove ann 1", 2, "trainees/ann.json is damaged: two sessions have the number 1")
  })
}

test "a session is refused if the file's count can't go any higher" with scenarios {
  in_school(example, () => {
    highest = `"last_number": 9223372036854775807`
    write_file("trainees/ann.json", first_saved.replace(`"last_number": 3`, highest))
    expect_error("record ann B3 fail --today 2027-01-05", 1, no_numbers_left)
  })
}

test "whatever numbers the file has, a session gets the next or is refused" (
  first: Int,
  second: Int,
  last: Int,
) with scenarios {
  in_school(example, () => {
    sessions = [first, second].map(number => {
      `{"date": "2027-01-04", "exercise": "B1", "traffic": "light", "findings": {}, "number": `
        + "{number}}"
    })

    rest = `"estimates": {}, "sign_offs": {}, "last_number": `
    write_file("trainees/ann.json", `{"sessions": [` + "{sessions.join(", ")}], {rest}{last}}")
    command = "record ann B3 fail --today 2027-01-05"
    if first == second {
      expect_error(command, 2, "trainees/ann.json is damaged: two sessions have the number {first}")
    } else if max(max(first, second), last).checked_add(1) is some(number) {
      expect output(command).starts_with("Recorded session {number}:")
    } else {
      expect_error(command, 1, no_numbers_left)
    }
  })
}

test "estimates follow the sessions, even if the file was edited by hand" with scenarios {
  in_school(example, () => {
    _ = output("record ann B1 pass --today 2027-01-05")
    saved = read_file("trainees/ann.json") else ""
    expect saved.contains(`"millionths": 553981`)
    write_file("trainees/ann.json", saved.replace(`"pass"`, `"fail"`))
    expect output("status ann --today 2027-01-05").contains("phraseology        3%")
  })
}

test "an estimate that's only in the file counts for nothing" with scenarios {
  in_school(example, () => {
    write_file("trainees/ann.json", first_saved)
    before = output("status ann --today 2027-01-05")
    forged = `"estimates": {"handoff": {"millionths": 950000, "date": "2027-01-05"},`
    write_file("trainees/ann.json", first_saved.replace(`"estimates": {`, forged))
    expect read_file("trainees/ann.json") != first_saved.utf8()
    expect output("status ann --today 2027-01-05") == before
  })
}

test "editing the catalog doesn't give a skill credit for an earlier session" with scenarios {
  in_school(example, () => {
    _ = output("record ann B1 pass --today 2027-01-05")
    before = output("status ann --today 2027-01-05")
    write_file(
      "catalog.json",
      example.replace(`"skills": ["phraseology"]`, `"skills": ["handoff"]`),
    )
    expect output("status ann --today 2027-01-05") == before
  })
}

test "two commands at once act as if one ran after the other" (first: Change, second: Change)
    with scenarios {
  in_school(example, () => {
    first_two_days()
    check_concurrent(first.arguments, second.arguments, reads: reads)
  })
}

test "after a crash or a disk failure, a change is whole or absent" (change: Change)
    with scenarios {
  in_school(example, () => {
    first_two_days()
    check_all_or_nothing(change.arguments, reads: reads)
  })
}

// The sign-off in the saved record rests on session 1, so `remove` depends on which goes first.
test "a withdrawal takes its turn with any other command" (other: Change) with scenarios {
  in_school(example, () => {
    write_file("trainees/ann.json", first_saved)
    check_concurrent("withdraw ann phraseology", other.arguments, reads: reads)
  })
}

test "after a crash or a disk failure, a withdrawal is whole or absent" with scenarios {
  in_school(example, () => {
    write_file("trainees/ann.json", first_saved)
    check_all_or_nothing("withdraw ann phraseology", reads: reads)
  })
}
