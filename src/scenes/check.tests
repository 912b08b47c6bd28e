// The `check` command.
import server/scenarios { write_file }
import ../main { bare_school, example, expect_error, in_school, output }

const unmet_school: [u8] = embed "../golden/unmet.json"

test "check counts the catalog, and warns of a dead end" with scenarios {
  in_school(example, () => {
    expect output("check") == "The catalog has 6 skills and 11 exercises.\n"
    write_file("other/catalog.json", bare_school)
    expect output("check --school other") == """
      The catalog has 1 skill and 0 exercises.
      Warning: radio needs passes on 2 exercises, but not that many will ever open.

      """
  })
}

test "check warns of a standard that can't be met, and of what waits for it" with scenarios {
  in_school(unmet_school, () => {
    expect output("check") == """
      The catalog has 4 skills and 5 exercises.
      Warning: radio needs passes on 1 exercise in heavy traffic, but not that many will ever open.
      Warning: scan needs passes on 2 exercises in moderate or heavy traffic, but not that many will ever open.
      Warning: vector needs passes on 2 exercises, but not that many will ever open.

      """
    write_file("catalog.json", unmet_school.replace(`"successes": 1}`, `"successes": 3}`))
    expect_error("check", 2, "catalog.json: radio's standard has 3 successes, but it only needs 2")
  })
}

test "a catalog that's missing or wrong stops the command" with scenarios {
  in_school(example, () => {
    expect_error("check --school nowhere", 2, "nowhere/catalog.json: no such file or folder")
    write_file("catalog.json", example.replace(`"B2"`, `"B1"`))
    expect_error("check", 2, "catalog.json: there are two exercises called B1")
  })
}
