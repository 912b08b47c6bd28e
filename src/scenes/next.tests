// The `next` command. `record` ends with the same advice.
import json
import server/scenarios { write_file }
import ../drills { add_exercise, add_skill, drill_school, too_many_to_take_turns }
import ../main {
  bare_school, example, first_two_days, in_school, output, radar_school, six_passes,
  standards_school,
}
import ../samples { day }

// Scan's only heavy exercise waits for radio's sign-off.
const locked_school: [u8] = embed "../golden/locked.json"

// Each of its three exercises tests two skills, which no other tests.
const pairs_school: [u8] = embed "../golden/pairs.json"

// Radio needs two passes in moderate or heavy traffic, and three exercises would give one.
const rush_school: [u8] = embed "../golden/rush.json"

// In the radar school, radio and scan are signed off by February, and vector hasn't been tested.
fn two_sign_offs() {
  _ = output("record ann R1 pass --today 2026-01-05")
  _ = output("record ann R2 pass --today 2026-01-06")
  _ = output("sign-off ann radio --by Ruiz --today 2026-01-06")
  _ = output("record ann S1 pass --today 2026-02-02")
  _ = output("record ann S2 pass --today 2026-02-03")
  _ = output("sign-off ann scan --by Ruiz --today 2026-02-03")
}

test "next gives the exercise with its reasons, and the skills that are ready" with scenarios {
  in_school(example, () => {
    first_two_days()
    expect output("next ann --today 2027-01-06") == """
      Next: B3, Headings to the localizer (light traffic), to isolate vectoring
        vectoring is at 23%: it may be what went wrong in B4 on 2027-01-04.
        Of the open exercises that test it, B3 has the least else to go wrong: phraseology (93%).
        An unprompted pass would be success 1 of 3.
      Or: B4, Morning departures (moderate traffic), to confirm scanning

      Ready for sign-off:
        phraseology (93%): passed B4 on 2027-01-04, B2 on 2027-01-05

      """
  })
}

test "after two shared failures of an exercise, another one isolates" with scenarios {
  in_school(example, () => {
    for at, session in ["B1 pass", "B2 fail", "B2 fail"] {
      _ = output("record ann {session} --today {day(4 + at)}")
    }

    expect output("next ann --today 2027-01-07") == """
      Next: B1, Radio drill (light traffic), to isolate phraseology
        phraseology is at 32%: it may be what went wrong in B2 on 2027-01-06.
        B1 tests it alone, so the result will be clear.
        It has already counted toward the sign-off, so a pass adds no success.
      Or: B2, Quiet overflights (light traffic), to isolate scanning
      Or: B3, Headings to the localizer (light traffic), to introduce vectoring

      Ready for sign-off: none

      """
  })
}

test "of two inconclusive exercises, the one that was run longer ago isolates" with scenarios {
  in_school(example, () => {
    for at, exercise in ["B1", "B2", "B4", "B3", "S2", "S1", "C1", "C2", "C3"] {
      _ = output("record ann {exercise} pass --today {day(4 + at)}")
    }

    for skill in ["phraseology", "vectoring", "scanning", "handoff", "separation"] {
      _ = output("sign-off ann {skill} --by R --today 2027-01-12")
    }

    for at, session in ["B3 prompted", "B3 prompted", "B1 pass", "A1 fail", "A1 fail", "A1 fail"] {
      _ = output("record ann {session} --today {day(13 + at)}")
    }

    expect output("next ann --today 2027-01-19") == """
      Next: B3, Headings to the localizer (light traffic), to isolate vectoring
        vectoring is signed off, but is at 52%: it may be what went wrong in A1 on 2027-01-18.
        Of the open exercises that test it, B3 has the least else to go wrong: phraseology (86%).
      Or: A1, Two streams, one runway (moderate traffic), to isolate sequencing
      Due for a refresh: vectoring (52%)

      Ready for sign-off: none

      """
  })
}

// R's last sessions to be entered are its earliest. P and Q tie on the date of their latest.
test "inconclusive exercises go by their latest dates, and then by the estimate" with scenarios {
  in_school(pairs_school, () => {
    for session in [
      "P fail --date 2027-01-05",
      "Q fail --date 2027-01-05",
      "P fail --date 2027-01-07",
      "Q fail --date 2027-01-07",
      "R prompted --date 2027-01-06",
      "R fail --date 2027-01-04",
      "R pass --untested speed --date 2027-01-02",
    ] {
      _ = output("record ann {session} --today 2027-01-08")
    }

    expect output("next ann --today 2027-01-08") == """
      Next: R, Arrivals (heavy traffic), to isolate speed
        speed is at 23%: it may be why a prompt was needed in R on 2027-01-06.
        Of the open exercises that test it, R has the least else to go wrong: strips (70%).
        An unprompted pass would be success 1 of 2.
      Or: Q, Weather (light traffic), to isolate vector
      Or: P, Overflights (moderate traffic), to isolate radio

      Ready for sign-off: none

      """
  })
}

test "a skill that lacks a pass is confirmed before those that have all of theirs" with scenarios {
  var three = drill_school(3)
  add_exercise(edit three, "M", :light, [1, 2])
  add_exercise(edit three, "E3", :light, [3])
  in_school(json.encode(three), () => {
    for week, exercise in ["D1", "M", "D2", "D3", "D3"] {
      _ = output("record ann {exercise} pass --today {day(4 + 7 * week)}")
    }

    expect output("next ann --today 2027-02-08") == """
      Next: E3, Drill (light traffic), to confirm k3
        k3 is at 73%: it was last passed in D3 on 2027-02-01.
        E3 tests it alone, so the result will be clear.
        An unprompted pass would be success 2 of 2.
      Or: D2, Drill (light traffic), to confirm k2
      Or: D1, Drill (light traffic), to confirm k1

      Ready for sign-off: none

      """
  })
}

test "a weekly trainee is kept on the skill that's nearest to 85%, and it gets there"
    with scenarios {
  in_school(json.encode(drill_school(7, all: :light)), () => {
    for week, exercise in ["D1", "All", "D2", "D3", "D4", "D5", "D6", "D7"] {
      _ = output("record ann {exercise} pass --today {day(4 + 7 * week)}")
    }

    expect output("next ann --today 2027-03-01") == """
      Next: D7, Drill (light traffic), to confirm k7
        k7 is at 69%, and needs 85%: it was last passed in D7 on 2027-02-22.
        D7 tests it alone, so the result will be clear.
      Or: D6, Drill (light traffic), to confirm k6
      Or: D5, Drill (light traffic), to confirm k5

      Ready for sign-off: none

      """
    expect output("record ann D7 pass --today 2027-03-01").contains("Ready for sign-off:\n  k7 (")
  })
}

test "with too many skills to take turns, the highest is confirmed first" with scenarios {
  var crowded = drill_school(too_many_to_take_turns, all: :light)
  crowded.successes = 1

  // This one stays untested, and doesn't come before the confirmations.
  add_skill(edit crowded)
  add_exercise(edit crowded, "Z", :heavy, [crowded.skills.size])
  in_school(json.encode(crowded), () => {
    _ = output("record ann All pass --today 2027-01-04")
    _ = output("record ann D30 pass --today 2027-01-05")
    expect output("next ann --today 2027-01-06") == """
      Next: D30, Drill (light traffic), to confirm k30
        k30 is at 76%, and needs 85%: it was last passed in D30 on 2027-01-05.
        D30 tests it alone, so the result will be clear.
      Or: D1, Drill (light traffic), to confirm k1
      Or: D2, Drill (light traffic), to confirm k2

      Ready for sign-off: none

      """
  })
}

test "refreshes take turns with progress, and all that are due are listed" with scenarios {
  in_school(radar_school, () => {
    two_sign_offs()
    expect output("next ann --today 2026-07-01") == """
      Next: R1, Readbacks (light traffic), to refresh radio
        radio is signed off, but is at 44%: it was last passed in R2 on 2026-01-06.
        R1 tests it alone, so the result will be clear.
      Or: S1, Overflights (light traffic), to refresh scan
      Or: V1, Headings (light traffic), to introduce vector
      Due for a refresh: radio (44%), scan (47%)

      Ready for sign-off: none

      """
    expect output("record ann R1 pass --today 2026-07-01") == """
      Recorded session 5: R1 on 2026-07-01, light traffic
        radio  pass  44%  ->  68%

      Next: V1, Headings (light traffic), to introduce vector
        vector hasn't been tested yet.
        V1 tests it alone, so the result will be clear.
        An unprompted pass would be success 1 of 2.
      Or: S1, Overflights (light traffic), to refresh scan
      Due for a refresh: scan (47%)

      Ready for sign-off: none

      """
    _ = output("record ann V1 pass --today 2026-07-08")
    expect output("next ann --today 2026-08-07") == """
      Next: V2, Weather (moderate traffic), to confirm vector
        vector is at 50%: it was last passed in V1 on 2026-07-08.
        V2 tests it alone, so the result will be clear.
        An unprompted pass would be success 2 of 2.
      Or: S1, Overflights (light traffic), to refresh scan
      Or: R1, Readbacks (light traffic), to refresh radio
      Due for a refresh: radio (59%), scan (43%)

      Ready for sign-off: none

      """
  })
}

test "a skill is listed for a refresh even if none is recommended" with scenarios {
  in_school(radar_school, () => {
    two_sign_offs()
    expect output("record ann S1 fail --today 2026-02-04")
      .ends_with("to introduce vector\nDue for a refresh: scan (32%)\n\nReady for sign-off: none\n")
    expect not output("status ann --today 2026-02-04").contains("refresh")
    write_file("catalog.json", bare_school)
    nothing = "Next: nothing. Every skill is signed off.\n"
    expect output("next ann --today 2026-03-26") == "{nothing}\nReady for sign-off: none\n"
    expect output("next ann --today 2026-03-27")
      == "{nothing}Due for a refresh: radio (59%)\n\nReady for sign-off: none\n"
  })
}

test "a skill that lacks only its standard is confirmed in that traffic" with scenarios {
  in_school(standards_school, () => {
    six_passes()
    expect output("next ann --today 2027-01-08") == """
      Next: H1, Busy sector (heavy traffic), to confirm scan
        scan is at 84%: it was last passed in S2 on 2027-01-05.
        Of the open exercises that would count soonest, H1 has the least else to go wrong: vector (84%).
        An unprompted pass would be success 1 of 1 in heavy traffic.

      Ready for sign-off:
        radio (87%): passed R1 on 2027-01-02, R2 on 2027-01-04

      """
  })
}

test "a confirmation that must wait takes the heaviest exercise that would count" with scenarios {
  in_school(rush_school, () => {
    _ = output("record ann R2 pass --today 2027-01-04")
    expect output("next ann --today 2027-01-04") == """
      Next: R4, Rush hour (heavy traffic), to confirm radio
        radio is at 68%: it was last passed in R2 on 2027-01-04.
        R4 tests it alone, so the result will be clear.
        On another day, an unprompted pass would be success 2 of 2 in moderate or heavy traffic. Today it adds none.

      Ready for sign-off: none

      """
  })
}

test "a weakness is still isolated in light traffic, which can't meet the standard" with scenarios {
  in_school(standards_school, () => {
    six_passes()
    expect output("record ann S1 fail --today 2027-01-08") == """
      Recorded session 7: S1 on 2027-01-08, light traffic
        scan  fail  84%  ->  30%

      Next: S1, Strips (light traffic), to isolate scan
        scan is at 30%: it went wrong in S1 on 2027-01-08.
        S1 tests it alone, so the result will be clear.
        Its traffic is too light to meet the standard.
      Or: H1, Busy sector (heavy traffic), to confirm vector

      Ready for sign-off:
        radio (87%): passed R1 on 2027-01-02, R2 on 2027-01-04

      """
  })
}

test "with nothing to run, it gives the traffic that a standard is waiting for" with scenarios {
  in_school(locked_school, () => {
    _ = output("record ann R1 fail --today 2027-01-04")
    _ = output("record ann R1 prompted --today 2027-01-05")
    _ = output("record ann R1 pass --again --today 2027-01-05")
    _ = output("record ann R2 pass --today 2027-01-06")
    _ = output("record ann R1 pass --today 2027-01-07")
    _ = output("record ann S1 pass --today 2027-01-07")
    expect output("next ann --today 2027-01-08") == """
      Next: nothing. No open exercise would add a success for scan (in heavy traffic), vector.

      Ready for sign-off:
        radio (94%): passed R1 on 2027-01-05, R2 on 2027-01-06
          Poor marks since 2027-01-05: 1, the latest on 2027-01-05

      """
  })
}
