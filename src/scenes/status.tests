// The `status` command, and the ready list that it shares with `next` and `record`.
import server/scenarios { write_file }
import ../main {
  example, expect_error, first_two_days, in_school, output, radar_school, six_passes,
  standards_school,
}
import ../samples { day }

const raised_school: [u8] = embed "../golden/raised.json"

test "status shows each skill, and the evidence for those that are ready" with scenarios {
  in_school(example, () => {
    first_two_days()
    expect output("status ann --today 2027-01-05") == """
      skill        estimate  successes  last tested  standing
      phraseology       93%     2 of 2  2027-01-05   ready for sign-off
      scanning          48%     1 of 3  2027-01-05   needs 2 more successes
      vectoring         23%     0 of 3  2027-01-04   in doubt after its latest mark
      handoff           30%     0 of 2  never        not tested
      separation        30%     0 of 3  never        not tested
      sequencing        30%     0 of 2  never        not tested

      Ready for sign-off:
        phraseology (93%): passed B4 on 2027-01-04, B2 on 2027-01-05

      """
    later = output("status ann --today 2027-04-05")
    expect later.contains("61%     2 of 2  2027-01-05   needs an estimate of 85%")
    expect later.ends_with("Ready for sign-off: none\n")
    expect_error(
      "status ann --today 2027-01-04",
      1,
      "session 2 is dated 2027-01-05, but today is 2027-01-04",
    )
  })
}

test "status says what each standard lacks, even after an earlier sign-off" with scenarios {
  in_school(radar_school, () => {
    _ = output("record ann R1 pass --traffic moderate --today 2027-01-01")
    _ = output("record ann R2 pass --today 2027-01-02")
    _ = output("sign-off ann radio --by R --today 2027-01-02")
    write_file("catalog.json", raised_school)
    for session in [
      "S1 pass --today 2027-01-03",
      "S2 pass --today 2027-01-03",
      "S1 pass --traffic light --today 2027-01-04",
      "V1 pass --today 2027-01-04",
      "B1 pass --traffic moderate --today 2027-01-05",
      "T1 pass --today 2027-01-05",
      "B2 pass --today 2027-01-06",
      "T2 pass --today 2027-01-06",
      "T1 pass --today 2027-01-07",
    ] {
      _ = output("record ann {session}")
    }

    expect output("status ann --today 2027-01-07") == """
      skill    estimate  successes  last tested  standing
      radio         88%     2 of 2  2027-01-02   signed off by R on 2027-01-02, short of the standard
      scan          93%     2 of 2  2027-01-04   needs 1 more success in heavy traffic
      vector        77%     1 of 3  2027-01-04   needs 2 more successes, 1 in moderate or heavy traffic
      handoff       90%     2 of 2  2027-01-06   needs 1 more success in heavy traffic
      strips        89%     2 of 2  2027-01-07   ready for sign-off

      Ready for sign-off:
        strips (89%): passed T1 on 2027-01-05, T2 on 2027-01-06

      """
    expect_error(
      "sign-off ann radio --by R --today 2027-01-07",
      1,
      "radio isn't up for sign-off: signed off by R on 2027-01-02",
    )
    _ = output("record ann R1 pass --traffic heavy --today 2027-01-07")
    expect output("status ann --today 2027-01-07").contains("signed off by R on 2027-01-02\n")
  })
}

test "a moderate standard takes heavy passes too, and lists them by date" with scenarios {
  in_school(standards_school, () => {
    six_passes()
    _ = output("record ann H1 pass --date 2027-01-01 --today 2027-01-08")
    expect output("status ann --today 2027-01-08").ends_with(
      "passed H1 on 2027-01-01, V2 on 2027-01-06, V1 on 2027-01-07; "
        + "in moderate or heavy traffic, H1 on 2027-01-01, V2 on 2027-01-06\n"
    )
  })
}

test "the ready list tells of a month of failures since the passes that it gives" with scenarios {
  in_school(example, () => {
    _ = output("record ann B1 pass --today 2027-01-04")
    _ = output("record ann B2 pass --today 2027-01-05")
    for number in 6..=35 { _ = output("record ann B1 fail --today {day(number)}") }
    for _ in 0..4 { _ = output("record ann B1 pass --again --today 2027-02-05") }
    ready = """
      Ready for sign-off:
        phraseology (89%): passed B1 on 2027-01-04, B2 on 2027-01-05
          Poor marks since 2027-01-04: 30, the latest on 2027-02-04

      """
    expect output("record ann B1 pass --again --today 2027-02-05").ends_with(ready)
    expect output("next ann --today 2027-02-05").ends_with(ready)
    expect output("status ann --today 2027-02-05") == """
      skill        estimate  successes  last tested  standing
      phraseology       89%     2 of 2  2027-02-05   ready for sign-off
      scanning          49%     1 of 3  2027-01-05   needs 2 more successes
      vectoring         30%     0 of 3  never        not tested
      handoff           30%     0 of 2  never        not tested
      separation        30%     0 of 3  never        not tested
      sequencing        30%     0 of 2  never        not tested

      {ready}
      """
  })
}
