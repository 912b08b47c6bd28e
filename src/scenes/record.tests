// The `record` command, and `history`, which shows what it saved.
import server/scenarios
import ../main { example, expect_error, first_two_days, in_school, output }

table BadRecord | arguments: Str                                | message: Str {
  trainee       | "bob B1 pass"                                 | "bob isn't enrolled"
  exercise      | "ann Z9 pass"                                 | "the catalog has no exercise called Z9"
  skill         | "ann B1 pass --pass handoff"                  | "B1 doesn't test handoff; it tests phraseology"
  twice         | "ann B2 pass --pass scanning --fail scanning" | "scanning has two marks"
  empty         | "ann B1 pass --untested phraseology"          | "no skill was tested, so there's nothing to record"
  future        | "ann B1 pass --date 2027-01-06"               | "2027-01-06 is in the future"
  repeat        | "ann B3 pass"                                 | "session 1 is already B3 on 2027-01-05; add --again if this is another run"
}

test "sessions are saved, and the history lists them by date" with scenarios {
  in_school(example, () => {
    expect output("history ann") == "No sessions yet.\n"
    expect output("record ann B4 fail --pass phraseology --by 'J. Ruiz' --today 2027-01-05") == """
      Recorded session 1: B4 on 2027-01-05, moderate traffic, marked by J. Ruiz
        phraseology  pass           30%  ->  68%
        scanning     fail (shared)  30%  ->  23%
        vectoring    fail (shared)  30%  ->  23%

      Next: B2, Quiet overflights (light traffic), to isolate scanning
        scanning is at 23%: it may be what went wrong in B4 on 2027-01-05.
        Of the open exercises that test it, B2 has the least else to go wrong: phraseology (68%).
        An unprompted pass would be success 1 of 3.
      Or: B3, Headings to the localizer (light traffic), to isolate vectoring
      Or, on another day: B1, Radio drill (light traffic), to confirm phraseology

      Ready for sign-off: none

      """
    expect output(
      "record ann B2 pass --untested scanning --traffic heavy --date 2027-01-04 --today 2027-01-05"
    ) == """
      Recorded session 2: B2 on 2027-01-04, heavy traffic
        phraseology  pass         68%  ->  94%
        scanning     no evidence  23%

      {output("next ann --today 2027-01-05")}
      """
    expect output("history ann") == """
      session 2: B2 on 2027-01-04, heavy traffic
        phraseology  pass
      session 1: B4 on 2027-01-05, moderate traffic, marked by J. Ruiz
        phraseology  pass
        scanning     fail (shared)
        vectoring    fail (shared)

      """
  })
}

// The simulated clock starts at 09:00 UTC on March 1. The wrong day could make two successes of
// one.
test "a session is dated by the school's own clock" with scenarios {
  in_school(example, () => {
    (zone_rule, date) = each(("HST10", "2027-02-28"), ("JST-9", "2027-03-01"))
    expect output("TZ={zone_rule} record ann B1 pass")
      .starts_with("Recorded session 1: B1 on {date}")
  })
}

test "--today is trusted, and isn't held to 2000" with scenarios {
  in_school(example, () => {
    expect output("record ann B1 pass --today 1999-12-31") == """
      Recorded session 1: B1 on 1999-12-31, light traffic
        phraseology  pass  30%  ->  55%

      Next: B2, Quiet overflights (light traffic), to introduce scanning
        scanning hasn't been tested yet.
        Of the open exercises that test it, B2 has the least else to go wrong: phraseology (55%).
        An unprompted pass would be success 1 of 3.
      Or: B3, Headings to the localizer (light traffic), to introduce vectoring

      Ready for sign-off: none

      """
  })
}

test "an exercise that was run too early is recorded with a note" with scenarios {
  in_school(example, () => {
    expect output("record ann C1 pass --today 2027-01-05")
      .contains("Note: C1 has prerequisites that aren't signed off: scanning, vectoring\n")
  })
}

test "a session that's entered late has the note, if it was run before the sign-off"
    with scenarios {
  in_school(example, () => {
    first_two_days()
    _ = output("sign-off ann phraseology --by Ruiz --today 2027-01-08")
    expect output("record ann S1 pass --date 2027-01-07 --today 2027-01-09")
      .contains("Note: S1 has prerequisites that weren't signed off on 2027-01-07: phraseology\n")
    expect not output("record ann S1 pass --date 2027-01-08 --today 2027-01-09").contains("Note:")
  })
}

test "a late session's marks, note and advice are all reported, and it's saved" with scenarios {
  in_school(example, () => {
    _ = output("record ann B1 pass --today 2027-01-04")
    _ = output("record ann B4 pass --today 2027-01-05")
    _ = output("sign-off ann phraseology --by Ruiz --today 2027-01-07")
    marks = "prompted --pass phraseology --untested handoff --by 'J. Ruiz'"
    expect output("record ann C3 {marks} --date 2027-01-03 --today 2027-01-08") == """
      Recorded session 3: C3 on 2027-01-03, heavy traffic, marked by J. Ruiz
        phraseology  pass               84%  ->  93%
        scanning     prompted (shared)  67%  ->  65%
        handoff      no evidence        30%
        separation   prompted (shared)  30%  ->  27%
      Note: C3 has prerequisites that weren't signed off on 2027-01-03: scanning, vectoring, handoff

      Next: B2, Quiet overflights (light traffic), to confirm scanning
        scanning is at 65%: it was last passed in B4 on 2027-01-05.
        Of the open exercises that would count soonest, B2 has the least else to go wrong: phraseology (93%).
        An unprompted pass would be success 2 of 3.
      Or: B3, Headings to the localizer (light traffic), to confirm vectoring
      Or: S2, Around the weather (moderate traffic), to introduce handoff

      Ready for sign-off: none

      """
    expect output("history ann") == """
      session 3: C3 on 2027-01-03, heavy traffic, marked by J. Ruiz
        phraseology  pass
        scanning     prompted (shared)
        separation   prompted (shared)
      session 1: B1 on 2027-01-04, light traffic
        phraseology  pass
      session 2: B4 on 2027-01-05, moderate traffic
        phraseology  pass
        scanning     pass
        vectoring    pass

      """
  })
}

test "marks that are refused change nothing" (bad: BadRecord) with scenarios {
  in_school(example, () => {
    _ = output("record ann B3 pass --today 2027-01-05")
    expect_error("record {bad.arguments} --today 2027-01-05", 1, bad.message)
    expect output("record ann B3 pass --again --today 2027-01-05").starts_with("Recorded session 2")
  })
}

test "a poor result is refused if every tested skill is marked as passed" with scenarios {
  in_school(example, () => {
    all_passed = "every tested skill is marked as passed, so the result can't be"
    expect_error(
      "record ann B1 prompted --pass phraseology --today 2027-01-05",
      1,
      "{all_passed} prompted",
    )
    expect_error(
      "record ann B3 fail --pass phraseology --untested vectoring --today 2027-01-05",
      1,
      "{all_passed} fail",
    )
    expect_error(
      "record ann B1 fail --untested phraseology --today 2027-01-05",
      1,
      "no skill was tested, so there's nothing to record",
    )
  })
}
