// The `correct` command.
import server/scenarios { read_file, run_command, write_file }
import ../main {
  example, expect_error, in_school, output, radar_school, six_passes, standards_school,
}

// Radio, scan and vector share its exercises, and only radio has one of its own.
const slips_school: [u8] = embed "../golden/slips.json"

// Radio has left it, and the school's standard is one pass in moderate or heavy traffic.
const dropped_school: [u8] = embed "../golden/dropped.json"

// In the slips school, the failure is session 1, though it's dated last.
fn failure_first() {
  _ = output("record ann B3 fail --today 2027-01-07")
  _ = output("record ann B2 pass --date 2027-01-04 --today 2027-01-07")
  _ = output("record ann B3 pass --date 2027-01-05 --today 2027-01-07")
}

test "a session that's given its right day counts on that day" with scenarios {
  in_school(slips_school, () => {
    _ = output("record ann B1 pass --today 2027-01-06")
    _ = output("record ann B2 pass --by 'J. Ruiz' --today 2027-01-06")
    expect output("correct ann 2 --date 2027-01-05 --today 2027-01-06")
      == "Corrected session 2: B2 on 2027-01-05, light traffic, marked by J. Ruiz\n"
    expect output("status ann --today 2027-01-06") == """
      skill   estimate  successes  last tested  standing
      radio        85%     2 of 2  2027-01-06   ready for sign-off
      scan         55%     1 of 2  2027-01-05   needs 1 more success
      vector       30%     0 of 2  never        not tested

      Ready for sign-off:
        radio (85%): passed B2 on 2027-01-05, B1 on 2027-01-06

      """
  })
}

test "a corrected session keeps its blame, and its place in the order of entry" with scenarios {
  in_school(slips_school, () => {
    failure_first()
    correct = "correct ann 1 --date 2027-01-05 --traffic heavy --today 2027-01-08"
    corrected = "Corrected session 1: B3 on 2027-01-05, heavy traffic\n"
    expect output("{correct} --again") == corrected
    expect output("status ann --today 2027-01-08") == """
      skill   estimate  successes  last tested  standing
      radio        54%     1 of 2  2027-01-04   needs 1 more success
      scan         66%     2 of 2  2027-01-05   needs an estimate of 85%
      vector       44%     1 of 2  2027-01-05   needs 1 more success

      Ready for sign-off: none

      """
    expect output("history ann")
      .contains("session 1: B3 on 2027-01-05, heavy traffic\n  scan    fail (shared)\n")

    // It doesn't move this time, so the other run of that day is no reason to refuse it.
    before = read_file("trainees/ann.json")
    expect output(each(correct, "correct ann 1 --traffic heavy")) == corrected
    expect read_file("trainees/ann.json") == before
  })
}

test "a correction that's refused changes nothing" with scenarios {
  in_school(slips_school, () => {
    failure_first()
    (arguments, message) = each(
      ("4 --traffic heavy", "there's no session 4"),
      ("1 --date 2027-01-09 --traffic moderate", "2027-01-09 is in the future"),
      (
        "1 --date 2027-01-05",
        "session 3 is already B3 on 2027-01-05; add --again if this is another run",
      ),
    )

    expect_error("correct ann {arguments} --today 2027-01-08", 1, message)
  })
}

test "a correction needs a date or a traffic" with scenarios {
  in_school(slips_school, () => {
    failure_first()
    result = run_command(each("correct ann 1", "correct ann 1 --again"))
    expect (result.exit_code, result.stdout) == (2, "")
    expect result.stderr.contains("give --date, --traffic or both")
  })
}

test "a record with a session from the future can be corrected" with scenarios {
  in_school(slips_school, () => {
    _ = output("record ann B1 pass --today 2027-01-04")
    _ = output("record ann B4 prompted --today 2027-01-25")
    today = "--today 2027-01-05"
    expect_error("correct ann 2 --date 2027-01-25 {today}", 1, "2027-01-25 is in the future")
    expect output("correct ann 2 --traffic moderate {today}")
      == "Corrected session 2: B4 on 2027-01-25, moderate traffic\n"
    expect output("correct ann 2 --date 2027-01-05 {today}")
      == "Corrected session 2: B4 on 2027-01-05, moderate traffic\n"
    expect output("next ann {today}").contains("to isolate vector")
  })
}

test "a record that has a date before 2000 still opens, and can be corrected" with scenarios {
  in_school(example, () => {
    _ = output("record ann B4 pass --today 2027-01-04")
    saved = read_file("trainees/ann.json") else panic("ann is enrolled")
    write_file("trainees/ann.json", saved.replace("2027-01-04", "0027-01-04"))
    _ = output("record ann B1 pass --today 2027-01-04")
    status = "status ann --today 2027-01-04"
    expect output(status).contains("2 of 2")
    expect output("correct ann 1 --traffic heavy")
      == "Corrected session 1: B4 on 0027-01-04, heavy traffic\n"
    expect output("correct ann 1 --date 2027-01-04")
      == "Corrected session 1: B4 on 2027-01-04, heavy traffic\n"
    expect not output(status).contains("2 of 2")
  })
}

test "a correction can't take away a pass that a sign-off needs" with scenarios {
  in_school(slips_school, () => {
    _ = output("record ann B1 pass --today 2027-01-04")
    _ = output("record ann B4 pass --today 2027-01-05")
    _ = output("sign-off ann radio --by Ruiz --today 2027-01-06")
    correct = "correct ann 2 --date {each("2027-01-04", "2027-01-07")} --again --today 2027-01-08"
    expect_error(correct, 1, "the sign-off of radio rests on session 2; withdraw it first")
    _ = output("withdraw ann radio")
    expect output(correct).starts_with("Corrected session 2")
  })
}

test "any other correction of a sign-off's session goes through, and it stands" with scenarios {
  in_school(slips_school, () => {
    _ = output("record ann B1 pass --today 2027-01-04")
    _ = output("record ann B4 pass --today 2027-01-05")
    _ = output("sign-off ann radio --by Ruiz --today 2027-01-06")
    (date, traffic) = each(
      ("2027-01-05", "moderate"),
      ("2027-01-05", "light"),
      ("2027-01-03", "heavy"),
      ("2027-01-06", "moderate"),
    )

    expect output("correct ann 2 --date {date} --traffic {traffic} --today 2027-01-08")
      == "Corrected session 2: B4 on {date}, {traffic} traffic\n"
    expect output("status ann --today 2027-01-08").contains("signed off by Ruiz on 2027-01-06\n")
  })
}

test "a pass that a sign-off needs for its standard can't be made too light" with scenarios {
  in_school(standards_school, () => {
    six_passes()
    _ = output("record ann S1 pass --traffic heavy --today 2027-01-08")
    _ = output("sign-off ann scan --by R --today 2027-01-08")
    expect_error(
      "correct ann 7 --traffic moderate",
      1,
      "the sign-off of scan rests on session 7; withdraw it first",
    )

    // The standard's passes are counted by themselves, so it may share a day with another success.
    _ = output("correct ann 7 --date 2027-01-05")
    _ = output("correct ann 3 --traffic light")
    expect output("status ann --today 2027-01-08").contains("signed off by R on 2027-01-08\n")
  })
}

test "a skill that has left the catalog keeps its pass for the school's standard" with scenarios {
  in_school(radar_school, () => {
    _ = output("record ann R1 pass --today 2027-01-04")
    _ = output("record ann R2 pass --today 2027-01-05")
    _ = output("sign-off ann radio --by Ruiz --today 2027-01-05")
    write_file("catalog.json", dropped_school)
    expect_error(
      "correct ann 2 --traffic light --today 2027-01-06",
      1,
      "the sign-off of radio rests on session 2; withdraw it first",
    )
    expect output("withdraw ann radio") == "Withdrew the sign-off of radio by Ruiz on 2027-01-05.\n"
    expect output("remove ann 2") == "Removed session 2: R2 on 2027-01-05, moderate traffic\n"
  })
}
