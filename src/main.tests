// These tests run the real main on a simulated machine.
import json
import server/scenarios {
  CommandResult, check_all_or_nothing, check_concurrent, read_file, run_command, write_file,
}
import time { Date }
import ./drills { add_exercise, add_skill, drill_school, too_many_to_take_turns }
import ./samples { day }

const example: [u8] = embed "../example/catalog.json"

// It has just radio, and no exercises.
const bare_school: [u8] = embed "golden/bare.json"

// Radio, scan and vector each have two exercises of their own.
const radar_school: [u8] = embed "golden/radar.json"

// It has the same three skills, in mixed exercises.
const slips_school: [u8] = embed "golden/slips.json"

// The school's standard is one pass in heavy traffic. Radio is let off it, and vector has its own.
const standards_school: [u8] = embed "golden/standards.json"

// Every scene starts here, in a school that has this catalog and has just enrolled ann.
fn in_school(catalog_json: [u8], scene: fn()) {
  scenarios.run(main, autostart: false, files: [("catalog.json", catalog_json)], () => {
    expect output("enroll ann") == "Enrolled ann.\n"
    scene()
  })
}

// Runs a command that has to succeed, and returns what it prints.
fn output(arguments: Str) -> Text {
  result = run_command(arguments)
  expect (result.exit_code, result.stderr) == (0, "")
  result.stdout
}

fn expect_error(arguments: Str, exit_code: u8, message: Str) {
  before = read_file("trainees/ann.json")
  expect run_command(arguments) == CommandResult { exit_code, stderr: "trainee: {message}\n" }
  expect read_file("trainees/ann.json") == before
}

test "check counts the catalog, and warns of a dead end" with scenarios {
  in_school(example, () => {
    expect output("check") == "The catalog has 6 skills and 11 exercises.\n"
    write_file("other/catalog.json", bare_school)
    expect output("check --school other") == """
      The catalog has 1 skill and 0 exercises.
      Warning: radio needs passes on 2 exercises, but not that many will ever open.

      """
  })
}

const unmet_school: [u8] = embed "golden/unmet.json"

test "check warns of a standard that can't be met, and of what waits for it" with scenarios {
  in_school(unmet_school, () => {
    expect output("check") == """
      The catalog has 4 skills and 5 exercises.
      Warning: radio needs passes on 1 exercise in heavy traffic, but not that many will ever open.
      Warning: scan needs passes on 2 exercises in moderate or heavy traffic, but not that many will ever open.
      Warning: vector needs passes on 2 exercises, but not that many will ever open.

      """
    write_file("catalog.json", unmet_school.replace(`"successes": 1}`, `"successes": 3}`))
    expect_error("check", 2, "catalog.json: radio's standard has 3 successes, but it only needs 2")
  })
}

test "a catalog that's missing or wrong stops the command" with scenarios {
  in_school(example, () => {
    expect_error("check --school nowhere", 2, "nowhere/catalog.json: no such file or folder")
    write_file("catalog.json", example.replace(`"B2"`, `"B1"`))
    expect_error("check", 2, "catalog.json: there are two exercises called B1")
  })
}

test "every command tells the wrong folder from a trainee who isn't enrolled" with scenarios {
  in_school(example, () => {
    command = each(
      "record bob B1 pass",
      "next bob",
      "status bob",
      "sign-off bob scanning --by Ruiz",
      "withdraw bob scanning",
      "history bob",
      "remove bob 1",
      "correct bob 1 --traffic heavy",
    )

    expect_error(command, 1, "bob isn't enrolled")
    expect_error("{command} --school nowhere", 2, "nowhere/catalog.json: no such file or folder")
  })
}

test "sessions are saved, and the history lists them by date" with scenarios {
  in_school(example, () => {
    expect output("history ann") == "No sessions yet.\n"
    expect output("record ann B4 fail --pass phraseology --by 'J. Ruiz' --today 2027-01-05") == """
      Recorded session 1: B4 on 2027-01-05, moderate traffic, marked by J. Ruiz
        phraseology  pass           30%  ->  68%
        scanning     fail (shared)  30%  ->  23%
        vectoring    fail (shared)  30%  ->  23%

      Next: B2, Quiet overflights (light traffic), to isolate scanning
        scanning is at 23%: it may be what went wrong in B4 on 2027-01-05.
        Of the open exercises that test it, B2 has the least else to go wrong: phraseology (68%).
        An unprompted pass would be success 1 of 3.
      Or: B3, Headings to the localizer (light traffic), to isolate vectoring
      Or, on another day: B1, Radio drill (light traffic), to confirm phraseology

      Ready for sign-off: none

      """
    expect output(
      "record ann B2 pass --untested scanning --traffic heavy --date 2027-01-04 --today 2027-01-05"
    ) == """
      Recorded session 2: B2 on 2027-01-04, heavy traffic
        phraseology  pass         68%  ->  94%
        scanning     no evidence  23%

      {output("next ann --today 2027-01-05")}
      """
    expect output("history ann") == """
      session 2: B2 on 2027-01-04, heavy traffic
        phraseology  pass
      session 1: B4 on 2027-01-05, moderate traffic, marked by J. Ruiz
        phraseology  pass
        scanning     fail (shared)
        vectoring    fail (shared)

      """
  })
}

// In the example school, phraseology is then ready for sign-off.
fn first_two_days() {
  _ = output("record ann B4 fail --pass phraseology --today 2027-01-04")
  _ = output("record ann B2 pass --today 2027-01-05")
  _ = output("record ann B1 pass --today 2027-01-05")
}

test "status shows each skill, and the evidence for those that are ready" with scenarios {
  in_school(example, () => {
    first_two_days()
    expect output("status ann --today 2027-01-05") == """
      skill        estimate  successes  last tested  standing
      phraseology       93%     2 of 2  2027-01-05   ready for sign-off
      scanning          48%     1 of 3  2027-01-05   needs 2 more successes
      vectoring         23%     0 of 3  2027-01-04   in doubt after its latest mark
      handoff           30%     0 of 2  never        not tested
      separation        30%     0 of 3  never        not tested
      sequencing        30%     0 of 2  never        not tested

      Ready for sign-off:
        phraseology (93%): passed B4 on 2027-01-04, B2 on 2027-01-05

      """
    later = output("status ann --today 2027-04-05")
    expect later.contains("61%     2 of 2  2027-01-05   needs an estimate of 85%")
    expect later.ends_with("Ready for sign-off: none\n")
    expect_error(
      "status ann --today 2027-01-04",
      1,
      "session 2 is dated 2027-01-05, but today is 2027-01-04",
    )
  })
}

test "next gives the exercise with its reasons, and the skills that are ready" with scenarios {
  in_school(example, () => {
    first_two_days()
    expect output("next ann --today 2027-01-06") == """
      Next: B3, Headings to the localizer (light traffic), to isolate vectoring
        vectoring is at 23%: it may be what went wrong in B4 on 2027-01-04.
        Of the open exercises that test it, B3 has the least else to go wrong: phraseology (93%).
        An unprompted pass would be success 1 of 3.
      Or: B4, Morning departures (moderate traffic), to confirm scanning

      Ready for sign-off:
        phraseology (93%): passed B4 on 2027-01-04, B2 on 2027-01-05

      """
  })
}

test "after two shared failures of an exercise, another one isolates" with scenarios {
  in_school(example, () => {
    for at, session in ["B1 pass", "B2 fail", "B2 fail"] {
      _ = output("record ann {session} --today {day(4 + at)}")
    }

    expect output("next ann --today 2027-01-07") == """
      Next: B1, Radio drill (light traffic), to isolate phraseology
        phraseology is at 32%: it may be what went wrong in B2 on 2027-01-06.
        B1 tests it alone, so the result will be clear.
        It has already counted toward the sign-off, so a pass adds no success.
      Or: B2, Quiet overflights (light traffic), to isolate scanning
      Or: B3, Headings to the localizer (light traffic), to introduce vectoring

      Ready for sign-off: none

      """
  })
}

test "of two inconclusive exercises, the one that was run longer ago isolates" with scenarios {
  in_school(example, () => {
    for at, exercise in ["B1", "B2", "B4", "B3", "S2", "S1", "C1", "C2", "C3"] {
      _ = output("record ann {exercise} pass --today {day(4 + at)}")
    }

    for skill in ["phraseology", "vectoring", "scanning", "handoff", "separation"] {
      _ = output("sign-off ann {skill} --by R --today 2027-01-12")
    }

    for at, session in ["B3 prompted", "B3 prompted", "B1 pass", "A1 fail", "A1 fail", "A1 fail"] {
      _ = output("record ann {session} --today {day(13 + at)}")
    }

    expect output("next ann --today 2027-01-19") == """
      Next: B3, Headings to the localizer (light traffic), to isolate vectoring
        vectoring is signed off, but is at 52%: it may be what went wrong in A1 on 2027-01-18.
        Of the open exercises that test it, B3 has the least else to go wrong: phraseology (86%).
      Or: A1, Two streams, one runway (moderate traffic), to isolate sequencing
      Due for a refresh: vectoring (52%)

      Ready for sign-off: none

      """
  })
}

// In the radar school, radio and scan are signed off by February, and vector hasn't been tested.
fn two_sign_offs() {
  _ = output("record ann R1 pass --today 2026-01-05")
  _ = output("record ann R2 pass --today 2026-01-06")
  _ = output("sign-off ann radio --by Ruiz --today 2026-01-06")
  _ = output("record ann S1 pass --today 2026-02-02")
  _ = output("record ann S2 pass --today 2026-02-03")
  _ = output("sign-off ann scan --by Ruiz --today 2026-02-03")
}

test "refreshes take turns with progress, and all that are due are listed" with scenarios {
  in_school(radar_school, () => {
    two_sign_offs()
    expect output("next ann --today 2026-07-01") == """
      Next: R1, Readbacks (light traffic), to refresh radio
        radio is signed off, but is at 44%: it was last passed in R2 on 2026-01-06.
        R1 tests it alone, so the result will be clear.
      Or: S1, Overflights (light traffic), to refresh scan
      Or: V1, Headings (light traffic), to introduce vector
      Due for a refresh: radio (44%), scan (47%)

      Ready for sign-off: none

      """
    expect output("record ann R1 pass --today 2026-07-01") == """
      Recorded session 5: R1 on 2026-07-01, light traffic
        radio  pass  44%  ->  68%

      Next: V1, Headings (light traffic), to introduce vector
        vector hasn't been tested yet.
        V1 tests it alone, so the result will be clear.
        An unprompted pass would be success 1 of 2.
      Or: S1, Overflights (light traffic), to refresh scan
      Due for a refresh: scan (47%)

      Ready for sign-off: none

      """
    _ = output("record ann V1 pass --today 2026-07-08")
    expect output("next ann --today 2026-08-07") == """
      Next: V2, Weather (moderate traffic), to confirm vector
        vector is at 50%: it was last passed in V1 on 2026-07-08.
        V2 tests it alone, so the result will be clear.
        An unprompted pass would be success 2 of 2.
      Or: S1, Overflights (light traffic), to refresh scan
      Or: R1, Readbacks (light traffic), to refresh radio
      Due for a refresh: radio (59%), scan (43%)

      Ready for sign-off: none

      """
  })
}

test "a skill is listed for a refresh even if none is recommended" with scenarios {
  in_school(radar_school, () => {
    two_sign_offs()
    expect output("record ann S1 fail --today 2026-02-04")
      .ends_with("to introduce vector\nDue for a refresh: scan (32%)\n\nReady for sign-off: none\n")
    expect not output("status ann --today 2026-02-04").contains("refresh")
    write_file("catalog.json", bare_school)
    nothing = "Next: nothing. Every skill is signed off.\n"
    expect output("next ann --today 2026-03-26") == "{nothing}\nReady for sign-off: none\n"
    expect output("next ann --today 2026-03-27")
      == "{nothing}Due for a refresh: radio (59%)\n\nReady for sign-off: none\n"
  })
}

test "only a skill that's ready can be signed off, and that can be withdrawn" with scenarios {
  in_school(example, () => {
    first_two_days()
    by = "--by Ruiz --today 2027-01-05"
    expect_error(
      "sign-off ann scanning {by}",
      1,
      "scanning isn't up for sign-off: needs 2 more successes",
    )
    expect_error("sign-off ann typing {by}", 1, "the catalog has no skill called typing")
    expect_error("withdraw ann phraseology", 1, "phraseology isn't signed off")
    expect run_command("sign-off ann phraseology --today 2027-01-05").exit_code == 2

    expect output("sign-off ann phraseology {by}") == "Signed off phraseology. This opens S1, S2.\n"
    expect_error(
      "sign-off ann phraseology {by}",
      1,
      "phraseology isn't up for sign-off: signed off by Ruiz on 2027-01-05",
    )
    expect output("status ann --today 2027-01-05").ends_with("Ready for sign-off: none\n")

    expect output("withdraw ann phraseology")
      == "Withdrew the sign-off of phraseology by Ruiz on 2027-01-05.\n"
    expect output("status ann --today 2027-01-05").contains("ready for sign-off")
  })
}

test "a skill that's put forward can be signed off for a week, though it fades" with scenarios {
  in_school(example, () => {
    _ = output("record ann B4 fail --pass phraseology --today 2027-01-05")
    _ = output("record ann B2 pass --today 2027-01-06")
    expect output("status ann --today 2027-01-07")
      .contains("phraseology       84%     2 of 2  2027-01-06   ready for sign-off")
    expect output("next ann --today 2027-01-13") == """
      Next: B3, Headings to the localizer (light traffic), to isolate vectoring
        vectoring is at 23%: it may be what went wrong in B4 on 2027-01-05.
        Of the open exercises that test it, B3 has the least else to go wrong: phraseology (82%).
        An unprompted pass would be success 1 of 3.
      Or: B4, Morning departures (moderate traffic), to confirm scanning

      Ready for sign-off:
        phraseology (82%): passed B4 on 2027-01-05, B2 on 2027-01-06

      """
    expect output("next ann --today 2027-01-14")
      .ends_with("to confirm phraseology\n\nReady for sign-off: none\n")
    expect_error(
      "sign-off ann phraseology --by Ruiz --today 2027-01-14",
      1,
      "phraseology isn't up for sign-off: needs an estimate of 85%",
    )
    expect output("sign-off ann phraseology --by Ruiz --today 2027-01-13")
      == "Signed off phraseology. This opens S1, S2.\n"
  })
}

test "the ready list tells of a month of failures since the passes that it gives" with scenarios {
  in_school(example, () => {
    _ = output("record ann B1 pass --today 2027-01-04")
    _ = output("record ann B2 pass --today 2027-01-05")
    for number in 6..=35 { _ = output("record ann B1 fail --today {day(number)}") }
    for _ in 0..4 { _ = output("record ann B1 pass --again --today 2027-02-05") }
    ready = """
      Ready for sign-off:
        phraseology (89%): passed B1 on 2027-01-04, B2 on 2027-01-05
          Poor marks since 2027-01-04: 30, the latest on 2027-02-04

      """
    expect output("record ann B1 pass --again --today 2027-02-05").ends_with(ready)
    expect output("next ann --today 2027-02-05").ends_with(ready)
    expect output("status ann --today 2027-02-05") == """
      skill        estimate  successes  last tested  standing
      phraseology       89%     2 of 2  2027-02-05   ready for sign-off
      scanning          49%     1 of 3  2027-01-05   needs 2 more successes
      vectoring         30%     0 of 3  never        not tested
      handoff           30%     0 of 2  never        not tested
      separation        30%     0 of 3  never        not tested
      sequencing        30%     0 of 2  never        not tested

      {ready}
      """
  })
}

// In the standards school, radio is then ready. Scan has its successes, but none in heavy traffic,
// and vector lacks one.
fn six_passes() {
  for at, exercise in ["R1", "R1", "R2", "S2", "V2", "V1"] {
    _ = output("record ann {exercise} pass --today {day(2 + at)}")
  }
}

test "a sign-off needs its standard's passes, and then rests on them" with scenarios {
  in_school(standards_school, () => {
    six_passes()
    sign_off = "sign-off ann scan --by R --today 2027-01-08"
    expect_error(sign_off, 1, "scan isn't up for sign-off: needs 1 more success in heavy traffic")
    expect output("record ann S1 pass --traffic heavy --today 2027-01-08") == """
      Recorded session 7: S1 on 2027-01-08, heavy traffic
        scan  pass  84%  ->  95%

      Next: H1, Busy sector (heavy traffic), to confirm vector
        vector is at 84%: it was last passed in V1 on 2027-01-07.
        Of the open exercises that would count soonest, H1 has the least else to go wrong: scan (95%).
        An unprompted pass would be success 2 of 2 in moderate or heavy traffic.

      Ready for sign-off:
        radio (87%): passed R1 on 2027-01-02, R2 on 2027-01-04
        scan (95%): passed R2 on 2027-01-04, S2 on 2027-01-05; in heavy traffic, S1 on 2027-01-08

      """
    expect output(sign_off) == "Signed off scan. This opens X1.\n"
    number = each(3, 4, 7)
    expect_error(
      "remove ann {number}",
      1,
      "the sign-off of scan rests on session {number}; withdraw it first",
    )
  })
}

test "a skill that lacks only its standard is confirmed in that traffic" with scenarios {
  in_school(standards_school, () => {
    six_passes()
    expect output("next ann --today 2027-01-08") == """
      Next: H1, Busy sector (heavy traffic), to confirm scan
        scan is at 84%: it was last passed in S2 on 2027-01-05.
        Of the open exercises that would count soonest, H1 has the least else to go wrong: vector (84%).
        An unprompted pass would be success 1 of 1 in heavy traffic.

      Ready for sign-off:
        radio (87%): passed R1 on 2027-01-02, R2 on 2027-01-04

      """
  })
}

test "a weakness is still isolated in light traffic, which can't meet the standard" with scenarios {
  in_school(standards_school, () => {
    six_passes()
    expect output("record ann S1 fail --today 2027-01-08") == """
      Recorded session 7: S1 on 2027-01-08, light traffic
        scan  fail  84%  ->  30%

      Next: S1, Strips (light traffic), to isolate scan
        scan is at 30%: it went wrong in S1 on 2027-01-08.
        S1 tests it alone, so the result will be clear.
        Its traffic is too light to meet the standard.
      Or: H1, Busy sector (heavy traffic), to confirm vector

      Ready for sign-off:
        radio (87%): passed R1 on 2027-01-02, R2 on 2027-01-04

      """
  })
}

test "a moderate standard takes heavy passes too, and lists them by date" with scenarios {
  in_school(standards_school, () => {
    six_passes()
    _ = output("record ann H1 pass --date 2027-01-01 --today 2027-01-08")
    expect output("status ann --today 2027-01-08").ends_with(
      "passed H1 on 2027-01-01, V2 on 2027-01-06, V1 on 2027-01-07; "
        + "in moderate or heavy traffic, H1 on 2027-01-01, V2 on 2027-01-06\n"
    )
  })
}

test "a refusal gives the missing successes, and those that the standard lacks" with scenarios {
  in_school(standards_school, () => {
    six_passes()
    (removed, needs) = each(
      (6, "2 more successes, 1 in moderate or heavy traffic"),
      (5, "2 more successes in moderate or heavy traffic"),
    )

    _ = output("remove ann {removed}")
    expect_error(
      "sign-off ann vector --by R --today 2027-01-08",
      1,
      "vector isn't up for sign-off: needs {needs}",
    )
  })
}

// Scan's only heavy exercise waits for radio's sign-off.
const locked_school: [u8] = embed "golden/locked.json"

test "with nothing to run, it gives the traffic that a standard is waiting for" with scenarios {
  in_school(locked_school, () => {
    _ = output("record ann R1 fail --today 2027-01-04")
    _ = output("record ann R1 prompted --today 2027-01-05")
    _ = output("record ann R1 pass --again --today 2027-01-05")
    _ = output("record ann R2 pass --today 2027-01-06")
    _ = output("record ann R1 pass --today 2027-01-07")
    _ = output("record ann S1 pass --today 2027-01-07")
    expect output("next ann --today 2027-01-08") == """
      Next: nothing. No open exercise would add a success for scan (in heavy traffic), vector.

      Ready for sign-off:
        radio (94%): passed R1 on 2027-01-05, R2 on 2027-01-06
          Poor marks since 2027-01-05: 1, the latest on 2027-01-05

      """
  })
}

const raised_school: [u8] = embed "golden/raised.json"

test "status says what each standard lacks, even after an earlier sign-off" with scenarios {
  in_school(radar_school, () => {
    _ = output("record ann R1 pass --traffic moderate --today 2027-01-01")
    _ = output("record ann R2 pass --today 2027-01-02")
    _ = output("sign-off ann radio --by R --today 2027-01-02")
    write_file("catalog.json", raised_school)
    for session in [
      "S1 pass --today 2027-01-03",
      "S2 pass --today 2027-01-03",
      "S1 pass --traffic light --today 2027-01-04",
      "V1 pass --today 2027-01-04",
      "B1 pass --traffic moderate --today 2027-01-05",
      "T1 pass --today 2027-01-05",
      "B2 pass --today 2027-01-06",
      "T2 pass --today 2027-01-06",
      "T1 pass --today 2027-01-07",
    ] {
      _ = output("record ann {session}")
    }

    expect output("status ann --today 2027-01-07") == """
      skill    estimate  successes  last tested  standing
      radio         88%     2 of 2  2027-01-02   signed off by R on 2027-01-02, short of the standard
      scan          93%     2 of 2  2027-01-04   needs 1 more success in heavy traffic
      vector        77%     1 of 3  2027-01-04   needs 2 more successes, 1 in moderate or heavy traffic
      handoff       90%     2 of 2  2027-01-06   needs 1 more success in heavy traffic
      strips        89%     2 of 2  2027-01-07   ready for sign-off

      Ready for sign-off:
        strips (89%): passed T1 on 2027-01-05, T2 on 2027-01-06

      """
    expect_error(
      "sign-off ann radio --by R --today 2027-01-07",
      1,
      "radio isn't up for sign-off: signed off by R on 2027-01-02",
    )
    _ = output("record ann R1 pass --traffic heavy --today 2027-01-07")
    expect output("status ann --today 2027-01-07").contains("signed off by R on 2027-01-02\n")
  })
}

test "with too many skills to take turns, the highest is confirmed first" with scenarios {
  var crowded = drill_school(too_many_to_take_turns, all: :light)
  crowded.successes = 1

  // This one stays untested, and doesn't come before the confirmations.
  add_skill(edit crowded)
  add_exercise(edit crowded, "Z", :heavy, [crowded.skills.size])
  in_school(json.encode(crowded), () => {
    _ = output("record ann All pass --today 2027-01-04")
    _ = output("record ann D30 pass --today 2027-01-05")
    expect output("next ann --today 2027-01-06") == """
      Next: D30, Drill (light traffic), to confirm k30
        k30 is at 76%, and needs 85%: it was last passed in D30 on 2027-01-05.
        D30 tests it alone, so the result will be clear.
      Or: D1, Drill (light traffic), to confirm k1
      Or: D2, Drill (light traffic), to confirm k2

      Ready for sign-off: none

      """
  })
}

test "a weekly trainee is kept on the skill that's nearest to 85%, and it gets there"
    with scenarios {
  in_school(json.encode(drill_school(7, all: :light)), () => {
    for week, exercise in ["D1", "All", "D2", "D3", "D4", "D5", "D6", "D7"] {
      _ = output("record ann {exercise} pass --today {day(4 + 7 * week)}")
    }

    expect output("next ann --today 2027-03-01") == """
      Next: D7, Drill (light traffic), to confirm k7
        k7 is at 69%, and needs 85%: it was last passed in D7 on 2027-02-22.
        D7 tests it alone, so the result will be clear.
      Or: D6, Drill (light traffic), to confirm k6
      Or: D5, Drill (light traffic), to confirm k5

      Ready for sign-off: none

      """
    expect output("record ann D7 pass --today 2027-03-01").contains("Ready for sign-off:\n  k7 (")
  })
}

test "a skill that lacks a pass is confirmed before those that have all of theirs" with scenarios {
  var three = drill_school(3)
  add_exercise(edit three, "M", :light, [1, 2])
  add_exercise(edit three, "E3", :light, [3])
  in_school(json.encode(three), () => {
    for week, exercise in ["D1", "M", "D2", "D3", "D3"] {
      _ = output("record ann {exercise} pass --today {day(4 + 7 * week)}")
    }

    expect output("next ann --today 2027-02-08") == """
      Next: E3, Drill (light traffic), to confirm k3
        k3 is at 73%: it was last passed in D3 on 2027-02-01.
        E3 tests it alone, so the result will be clear.
        An unprompted pass would be success 2 of 2.
      Or: D2, Drill (light traffic), to confirm k2
      Or: D1, Drill (light traffic), to confirm k1

      Ready for sign-off: none

      """
  })
}

// The simulated clock starts at 09:00 UTC on March 1. The wrong day could make two successes of
// one.
test "a session is dated by the school's own clock" with scenarios {
  in_school(example, () => {
    (zone_rule, date) = each(("HST10", "2027-02-28"), ("JST-9", "2027-03-01"))
    expect output("TZ={zone_rule} record ann B1 pass")
      .starts_with("Recorded session 1: B1 on {date}")
  })
}

test "an exercise that was run too early is recorded with a note" with scenarios {
  in_school(example, () => {
    expect output("record ann C1 pass --today 2027-01-05")
      .contains("Note: C1 has prerequisites that aren't signed off: scanning, vectoring\n")
  })
}

test "a session that's entered late has the note, if it was run before the sign-off"
    with scenarios {
  in_school(example, () => {
    first_two_days()
    _ = output("sign-off ann phraseology --by Ruiz --today 2027-01-08")
    expect output("record ann S1 pass --date 2027-01-07 --today 2027-01-09")
      .contains("Note: S1 has prerequisites that weren't signed off on 2027-01-07: phraseology\n")
    expect not output("record ann S1 pass --date 2027-01-08 --today 2027-01-09").contains("Note:")
  })
}

test "a sign-off that's dated after today is refused until it's withdrawn" with scenarios {
  in_school(example, () => {
    first_two_days()
    before = output("next ann --today 2027-01-06")
    _ = output("sign-off ann phraseology --by Ruiz --today 2027-01-07")
    command =
      each("next ann", "status ann", "record ann B3 pass", "sign-off ann scanning --by Ruiz")
    expect_error(
      "{command} --today 2027-01-06",
      1,
      "the sign-off of phraseology is dated 2027-01-07, but today is 2027-01-06",
    )
    _ = output("withdraw ann phraseology")
    expect output("next ann --today 2027-01-06") == before
  })
}

test "a session that was entered by mistake can be removed" with scenarios {
  in_school(example, () => {
    first_two_days()
    _ = output("sign-off ann phraseology --by Ruiz --today 2027-01-05")
    before = output("status ann --today 2027-01-05")
    _ = output("record ann B4 fail --today 2072-01-05")
    expect_error(
      "next ann --today 2027-01-05",
      1,
      "session 4 is dated 2072-01-05, but today is 2027-01-05",
    )
    expect output("remove ann 4") == "Removed session 4: B4 on 2072-01-05, moderate traffic\n"
    expect output("status ann --today 2027-01-05") == before
    expect output("record ann B4 fail --today 2027-01-05").starts_with("Recorded session 5")
    expect_error("remove ann 4", 1, "there's no session 4")
    expect_error(
      "remove ann 1",
      1,
      "the sign-off of phraseology rests on session 1; withdraw it first",
    )
  })
}

test "a session that's given its right day counts on that day" with scenarios {
  in_school(slips_school, () => {
    _ = output("record ann B1 pass --today 2027-01-06")
    _ = output("record ann B2 pass --by 'J. Ruiz' --today 2027-01-06")
    expect output("correct ann 2 --date 2027-01-05 --today 2027-01-06")
      == "Corrected session 2: B2 on 2027-01-05, light traffic, marked by J. Ruiz\n"
    expect output("status ann --today 2027-01-06") == """
      skill   estimate  successes  last tested  standing
      radio        85%     2 of 2  2027-01-06   ready for sign-off
      scan         55%     1 of 2  2027-01-05   needs 1 more success
      vector       30%     0 of 2  never        not tested

      Ready for sign-off:
        radio (85%): passed B2 on 2027-01-05, B1 on 2027-01-06

      """
  })
}

// In the slips school, the failure is session 1, though it's dated last.
fn failure_first() {
  _ = output("record ann B3 fail --today 2027-01-07")
  _ = output("record ann B2 pass --date 2027-01-04 --today 2027-01-07")
  _ = output("record ann B3 pass --date 2027-01-05 --today 2027-01-07")
}

test "a corrected session keeps its blame, and its place in the order of entry" with scenarios {
  in_school(slips_school, () => {
    failure_first()
    correct = "correct ann 1 --date 2027-01-05 --traffic heavy --today 2027-01-08"
    corrected = "Corrected session 1: B3 on 2027-01-05, heavy traffic\n"
    expect output("{correct} --again") == corrected
    expect output("status ann --today 2027-01-08") == """
      skill   estimate  successes  last tested  standing
      radio        54%     1 of 2  2027-01-04   needs 1 more success
      scan         66%     2 of 2  2027-01-05   needs an estimate of 85%
      vector       44%     1 of 2  2027-01-05   needs 1 more success

      Ready for sign-off: none

      """
    expect output("history ann")
      .contains("session 1: B3 on 2027-01-05, heavy traffic\n  scan    fail (shared)\n")

    // It doesn't move this time, so the other run of that day is no reason to refuse it.
    before = read_file("trainees/ann.json")
    expect output(each(correct, "correct ann 1 --traffic heavy")) == corrected
    expect read_file("trainees/ann.json") == before
  })
}

test "a correction that's refused changes nothing" with scenarios {
  in_school(slips_school, () => {
    failure_first()
    (arguments, message) = each(
      ("4 --traffic heavy", "there's no session 4"),
      ("1 --date 2027-01-09 --traffic moderate", "2027-01-09 is in the future"),
      (
        "1 --date 2027-01-05",
        "session 3 is already B3 on 2027-01-05; add --again if this is another run",
      ),
    )

    expect_error("correct ann {arguments} --today 2027-01-08", 1, message)
  })
}

test "a correction needs a date or a traffic" with scenarios {
  in_school(slips_school, () => {
    failure_first()
    result = run_command(each("correct ann 1", "correct ann 1 --again"))
    expect (result.exit_code, result.stdout) == (2, "")
    expect result.stderr.contains("give --date, --traffic or both")
  })
}

test "a record with a session from the future can be corrected" with scenarios {
  in_school(slips_school, () => {
    _ = output("record ann B1 pass --today 2027-01-04")
    _ = output("record ann B4 prompted --today 2027-01-25")
    today = "--today 2027-01-05"
    expect_error("correct ann 2 --date 2027-01-25 {today}", 1, "2027-01-25 is in the future")
    expect output("correct ann 2 --traffic moderate {today}")
      == "Corrected session 2: B4 on 2027-01-25, moderate traffic\n"
    expect output("correct ann 2 --date 2027-01-05 {today}")
      == "Corrected session 2: B4 on 2027-01-05, moderate traffic\n"
    expect output("next ann {today}").contains("to isolate vector")
  })
}

test "a slip in the year is refused" with scenarios {
  in_school(example, () => {
    _ = output("record ann B4 pass --today 2027-01-04")
    (command, date) = each(("record ann B1 pass", "0027-01-04"), ("correct ann 1", "1999-12-31"))
    expect_error("{command} --date {date} --today 2027-01-05", 1, "{date} is before 2000")
  })
}

test "a --date is saved just when it's from 2000-01-01 to today" (drawn: Date) with scenarios {
  in_school(example, () => {
    _ = output("record ann B4 pass --today 2027-01-04")
    date = each("{drawn}", "1999-12-31", "2000-01-01", "2027-01-05", "2027-01-06")
    command = "{each("record ann B1 pass", "correct ann 1")} --date {date} --today 2027-01-05"
    if date < "2000" {
      expect_error(command, 1, "{date} is before 2000")
    } else if date > "2027-01-05" {
      expect_error(command, 1, "{date} is in the future")
    } else {
      _ = output(command)
      expect output("history ann").contains(" on {date}, ")
    }
  })
}

test "a record that has a date before 2000 still opens, and can be corrected" with scenarios {
  in_school(example, () => {
    _ = output("record ann B4 pass --today 2027-01-04")
    saved = read_file("trainees/ann.json") else panic("ann is enrolled")
    write_file("trainees/ann.json", saved.replace("2027-01-04", "0027-01-04"))
    _ = output("record ann B1 pass --today 2027-01-04")
    status = "status ann --today 2027-01-04"
    expect output(status).contains("2 of 2")
    expect output("correct ann 1 --traffic heavy")
      == "Corrected session 1: B4 on 0027-01-04, heavy traffic\n"
    expect output("correct ann 1 --date 2027-01-04")
      == "Corrected session 1: B4 on 2027-01-04, heavy traffic\n"
    expect not output(status).contains("2 of 2")
  })
}

test "a correction can't take away a pass that a sign-off needs" with scenarios {
  in_school(slips_school, () => {
    _ = output("record ann B1 pass --today 2027-01-04")
    _ = output("record ann B4 pass --today 2027-01-05")
    _ = output("sign-off ann radio --by Ruiz --today 2027-01-06")
    correct = "correct ann 2 --date {each("2027-01-04", "2027-01-07")} --again --today 2027-01-08"
    expect_error(correct, 1, "the sign-off of radio rests on session 2; withdraw it first")
    _ = output("withdraw ann radio")
    expect output(correct).starts_with("Corrected session 2")
  })
}

test "any other correction of a sign-off's session goes through, and it stands" with scenarios {
  in_school(slips_school, () => {
    _ = output("record ann B1 pass --today 2027-01-04")
    _ = output("record ann B4 pass --today 2027-01-05")
    _ = output("sign-off ann radio --by Ruiz --today 2027-01-06")
    (date, traffic) = each(
      ("2027-01-05", "moderate"),
      ("2027-01-05", "light"),
      ("2027-01-03", "heavy"),
      ("2027-01-06", "moderate"),
    )

    expect output("correct ann 2 --date {date} --traffic {traffic} --today 2027-01-08")
      == "Corrected session 2: B4 on {date}, {traffic} traffic\n"
    expect output("status ann --today 2027-01-08").contains("signed off by Ruiz on 2027-01-06\n")
  })
}

test "a pass that a sign-off needs for its standard can't be made too light" with scenarios {
  in_school(standards_school, () => {
    six_passes()
    _ = output("record ann S1 pass --traffic heavy --today 2027-01-08")
    _ = output("sign-off ann scan --by R --today 2027-01-08")
    expect_error(
      "correct ann 7 --traffic moderate",
      1,
      "the sign-off of scan rests on session 7; withdraw it first",
    )

    // The standard's passes are counted by themselves, so it may share a day with another success.
    _ = output("correct ann 7 --date 2027-01-05")
    _ = output("correct ann 3 --traffic light")
    expect output("status ann --today 2027-01-08").contains("signed off by R on 2027-01-08\n")
  })
}

table BadRecord | arguments: Str                                | message: Str {
  trainee       | "bob B1 pass"                                 | "bob isn't enrolled"
  exercise      | "ann Z9 pass"                                 | "the catalog has no exercise called Z9"
  skill         | "ann B1 pass --pass handoff"                  | "B1 doesn't test handoff; it tests phraseology"
  twice         | "ann B2 pass --pass scanning --fail scanning" | "scanning has two marks"
  empty         | "ann B1 pass --untested phraseology"          | "no skill was tested, so there's nothing to record"
  future        | "ann B1 pass --date 2027-01-06"               | "2027-01-06 is in the future"
  repeat        | "ann B3 pass"                                 | "session 1 is already B3 on 2027-01-05; add --again if this is another run"
}

test "marks that are refused change nothing" (bad: BadRecord) with scenarios {
  in_school(example, () => {
    _ = output("record ann B3 pass --today 2027-01-05")
    expect_error("record {bad.arguments} --today 2027-01-05", 1, bad.message)
    expect output("record ann B3 pass --again --today 2027-01-05").starts_with("Recorded session 2")
  })
}

test "a poor result is refused if every tested skill is marked as passed" with scenarios {
  in_school(example, () => {
    all_passed = "every tested skill is marked as passed, so the result can't be"
    expect_error(
      "record ann B1 prompted --pass phraseology --today 2027-01-05",
      1,
      "{all_passed} prompted",
    )
    expect_error(
      "record ann B3 fail --pass phraseology --untested vectoring --today 2027-01-05",
      1,
      "{all_passed} fail",
    )
    expect_error(
      "record ann B1 fail --untested phraseology --today 2027-01-05",
      1,
      "no skill was tested, so there's nothing to record",
    )
  })
}

test "a record is never overwritten, even if it's damaged" with scenarios {
  in_school(example, () => {
    _ = output("record ann B1 pass --today 2027-01-05")
    expect_error("enroll ann", 1, "ann is already enrolled")
    expect_error(
      "record ann B2 pass --today 2027-01-04",
      1,
      "session 1 is dated 2027-01-05, but today is 2027-01-04",
    )
    expect run_command("enroll ../catalog").exit_code == 2
    write_file("trainees/ann.json", "\{}")
    expect_error("record ann B1 pass", 2, `trainees/ann.json is damaged: "sessions": is needed`)
  })
}

// The first version of the program wrote this.
const first_saved: [u8] = embed "golden/ann.json"

test "a record from the first version is read, and saved, as it was" with scenarios {
  in_school(example, () => {
    write_file("trainees/ann.json", first_saved)
    expect output("status ann --today 2027-01-05")
      .contains("phraseology       85%     2 of 2  2027-01-05   signed off by Ruiz on 2027-01-05")
    _ = output("withdraw ann phraseology")
    _ = output("sign-off ann phraseology --by Ruiz --today 2027-01-05")
    expect read_file("trainees/ann.json") == first_saved.utf8()
  })
}

test "a new session gets a new number, even if the file's count was set back" with scenarios {
  in_school(example, () => {
    write_file("trainees/ann.json", first_saved.replace(`"last_number": 3`, `"last_number": 2`))
    expect output("record ann B3 fail --today 2027-01-05").starts_with("Recorded session 4")
    expect output("remove ann 4") == "Removed session 4: B3 on 2027-01-05, light traffic\n"
  })
}

test "a record with two sessions of one number is refused, and neither is removed" with scenarios {
  in_school(example, () => {
    first_two_days()
    saved = read_file("trainees/ann.json") else panic("ann is enrolled")
    write_file("trainees/ann.json", saved.replace(`"number": 3`, `"number": 1`))
    expect_error("remove ann 1", 2, "trainees/ann.json is damaged: two sessions have the number 1")
  })
}

const no_numbers_left = "the record has run out of session numbers"

test "a session is refused if the file's count can't go any higher" with scenarios {
  in_school(example, () => {
    highest = `"last_number": 9223372036854775807`
    write_file("trainees/ann.json", first_saved.replace(`"last_number": 3`, highest))
    expect_error("record ann B3 fail --today 2027-01-05", 1, no_numbers_left)
  })
}

test "whatever numbers the file has, a session gets the next or is refused" (
  first: Int,
  second: Int,
  last: Int,
) with scenarios {
  in_school(example, () => {
    sessions = [first, second].map(number => {
      `{"date": "2027-01-04", "exercise": "B1", "traffic": "light", "findings": {}, "number": `
        + "{number}}"
    })

    rest = `"estimates": {}, "sign_offs": {}, "last_number": `
    write_file("trainees/ann.json", `{"sessions": [` + "{sessions.join(", ")}], {rest}{last}}")
    command = "record ann B3 fail --today 2027-01-05"
    if first == second {
      expect_error(command, 2, "trainees/ann.json is damaged: two sessions have the number {first}")
    } else if max(max(first, second), last).checked_add(1) is some(number) {
      expect output(command).starts_with("Recorded session {number}:")
    } else {
      expect_error(command, 1, no_numbers_left)
    }
  })
}

test "estimates follow the sessions, even if the file was edited by hand" with scenarios {
  in_school(example, () => {
    _ = output("record ann B1 pass --today 2027-01-05")
    saved = read_file("trainees/ann.json") else ""
    expect saved.contains(`"millionths": 553981`)
    write_file("trainees/ann.json", saved.replace(`"pass"`, `"fail"`))
    expect output("status ann --today 2027-01-05").contains("phraseology        3%")
  })
}

test "an estimate that's only in the file counts for nothing" with scenarios {
  in_school(example, () => {
    write_file("trainees/ann.json", first_saved)
    before = output("status ann --today 2027-01-05")
    forged = `"estimates": {"handoff": {"millionths": 950000, "date": "2027-01-05"},`
    write_file("trainees/ann.json", first_saved.replace(`"estimates": {`, forged))
    expect read_file("trainees/ann.json") != first_saved.utf8()
    expect output("status ann --today 2027-01-05") == before
  })
}

test "editing the catalog doesn't give a skill credit for an earlier session" with scenarios {
  in_school(example, () => {
    _ = output("record ann B1 pass --today 2027-01-05")
    before = output("status ann --today 2027-01-05")
    write_file(
      "catalog.json",
      example.replace(`"skills": ["phraseology"]`, `"skills": ["handoff"]`),
    )
    expect output("status ann --today 2027-01-05") == before
  })
}

table Change  | arguments: Str {
  enroll      | "enroll bob"
  record_pass | "record ann B3 pass --today 2027-01-05"
  record_fail | "record ann B4 fail --today 2027-01-05"
  sign_off    | "sign-off ann phraseology --by Ruiz --today 2027-01-05"
  remove      | "remove ann 1"
  correct     | "correct ann 1 --date 2027-01-05 --traffic heavy --today 2027-01-05"
}

const reads: List<Text> = ["history ann", "status ann --today 2027-01-05", "history bob"]

test "two commands at once act as if one ran after the other" (first: Change, second: Change)
    with scenarios {
  in_school(example, () => {
    first_two_days()
    check_concurrent(first.arguments, second.arguments, reads: reads)
  })
}

test "after a crash or a disk failure, a change is whole or absent" (change: Change)
    with scenarios {
  in_school(example, () => {
    first_two_days()
    check_all_or_nothing(change.arguments, reads: reads)
  })
}

// The sign-off in the saved record rests on session 1, so `remove` depends on which goes first.
test "a withdrawal takes its turn with any other command" (other: Change) with scenarios {
  in_school(example, () => {
    write_file("trainees/ann.json", first_saved)
    check_concurrent("withdraw ann phraseology", other.arguments, reads: reads)
  })
}

test "after a crash or a disk failure, a withdrawal is whole or absent" with scenarios {
  in_school(example, () => {
    write_file("trainees/ann.json", first_saved)
    check_all_or_nothing("withdraw ann phraseology", reads: reads)
  })
}
