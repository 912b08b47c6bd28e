// The `remove` command.
import server/scenarios
import ../main { example, expect_error, first_two_days, in_school, output }

test "a session that was entered by mistake can be removed" with scenarios {
  in_school(example, () => {
    first_two_days()
    _ = output("sign-off ann phraseology --by Ruiz --today 2027-01-05")
    before = output("status ann --today 2027-01-05")
    _ = output("record ann B4 fail --today 2072-01-05")
    expect_error(
      "next ann --today 2027-01-05",
      1,
      "session 4 is dated 2072-01-05, but today is 2027-01-05",
    )
    expect output("remove ann 4") == "Removed session 4: B4 on 2072-01-05, moderate traffic\n"
    expect output("status ann --today 2027-01-05") == before
    expect output("record ann B4 fail --today 2027-01-05").starts_with("Recorded session 5")
    expect_error("remove ann 4", 1, "there's no session 4")
    expect_error(
      "remove ann 1",
      1,
      "the sign-off of phraseology rests on session 1; withdraw it first",
    )
  })
}
