// The `sign-off` and `withdraw` commands.
import server/scenarios { run_command }
import ../main {
  example, expect_error, first_two_days, in_school, output, six_passes, standards_school,
}

test "only a skill that's ready can be signed off, and that can be withdrawn" with scenarios {
  in_school(example, () => {
    first_two_days()
    by = "--by Ruiz --today 2027-01-05"
    expect_error(
      "sign-off ann scanning {by}",
      1,
      "scanning isn't up for sign-off: needs 2 more successes",
    )
    expect_error("sign-off ann typing {by}", 1, "the catalog has no skill called typing")
    expect_error("withdraw ann phraseology", 1, "phraseology isn't signed off")
    expect run_command("sign-off ann phraseology --today 2027-01-05").exit_code == 2

    expect output("sign-off ann phraseology {by}") == "Signed off phraseology. This opens S1, S2.\n"
    expect_error(
      "sign-off ann phraseology {by}",
      1,
      "phraseology isn't up for sign-off: signed off by Ruiz on 2027-01-05",
    )
    expect output("status ann --today 2027-01-05").ends_with("Ready for sign-off: none\n")

    expect output("withdraw ann phraseology")
      == "Withdrew the sign-off of phraseology by Ruiz on 2027-01-05.\n"
    expect output("status ann --today 2027-01-05").contains("ready for sign-off")
  })
}

test "a skill that's put forward can be signed off for a week, though it fades" with scenarios {
  in_school(example, () => {
    _ = output("record ann B4 fail --pass phraseology --today 2027-01-05")
    _ = output("record ann B2 pass --today 2027-01-06")
    expect output("status ann --today 2027-01-07")
      .contains("phraseology       84%     2 of 2  2027-01-06   ready for sign-off")
    expect output("next ann --today 2027-01-13") == """
      Next: B3, Headings to the localizer (light traffic), to isolate vectoring
        vectoring is at 23%: it may be what went wrong in B4 on 2027-01-05.
        Of the open exercises that test it, B3 has the least else to go wrong: phraseology (82%).
        An unprompted pass would be success 1 of 3.
      Or: B4, Morning departures (moderate traffic), to confirm scanning

      Ready for sign-off:
        phraseology (82%): passed B4 on 2027-01-05, B2 on 2027-01-06

      """
    expect output("next ann --today 2027-01-14")
      .ends_with("to confirm phraseology\n\nReady for sign-off: none\n")
    expect_error(
      "sign-off ann phraseology --by Ruiz --today 2027-01-14",
      1,
      "phraseology isn't up for sign-off: needs an estimate of 85%",
    )
    expect output("sign-off ann phraseology --by Ruiz --today 2027-01-13")
      == "Signed off phraseology. This opens S1, S2.\n"
  })
}

test "a sign-off needs its standard's passes, and then rests on them" with scenarios {
  in_school(standards_school, () => {
    six_passes()
    sign_off = "sign-off ann scan --by R --today 2027-01-08"
    expect_error(sign_off, 1, "scan isn't up for sign-off: needs 1 more success in heavy traffic")
    expect output("record ann S1 pass --traffic heavy --today 2027-01-08") == """
      Recorded session 7: S1 on 2027-01-08, heavy traffic
        scan  pass  84%  ->  95%

      Next: H1, Busy sector (heavy traffic), to confirm vector
        vector is at 84%: it was last passed in V1 on 2027-01-07.
        Of the open exercises that would count soonest, H1 has the least else to go wrong: scan (95%).
        An unprompted pass would be success 2 of 2 in moderate or heavy traffic.

      Ready for sign-off:
        radio (87%): passed R1 on 2027-01-02, R2 on 2027-01-04
        scan (95%): passed R2 on 2027-01-04, S2 on 2027-01-05; in heavy traffic, S1 on 2027-01-08

      """
    expect output(sign_off) == "Signed off scan. This opens X1.\n"
    number = each(3, 4, 7)
    expect_error(
      "remove ann {number}",
      1,
      "the sign-off of scan rests on session {number}; withdraw it first",
    )
  })
}

test "a refusal gives the missing successes, and those that the standard lacks" with scenarios {
  in_school(standards_school, () => {
    six_passes()
    (removed, needs) = each(
      (6, "2 more successes, 1 in moderate or heavy traffic"),
      (5, "2 more successes in moderate or heavy traffic"),
    )

    _ = output("remove ann {removed}")
    expect_error(
      "sign-off ann vector --by R --today 2027-01-08",
      1,
      "vector isn't up for sign-off: needs {needs}",
    )
  })
}

test "a sign-off that's dated after today is refused until it's withdrawn" with scenarios {
  in_school(example, () => {
    first_two_days()
    before = output("next ann --today 2027-01-06")
    _ = output("sign-off ann phraseology --by Ruiz --today 2027-01-07")
    command =
      each("next ann", "status ann", "record ann B3 pass", "sign-off ann scanning --by Ruiz")
    expect_error(
      "{command} --today 2027-01-06",
      1,
      "the sign-off of phraseology is dated 2027-01-07, but today is 2027-01-06",
    )
    _ = output("withdraw ann phraseology")
    expect output("next ann --today 2027-01-06") == before
  })
}
