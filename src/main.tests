// These tests run the real main on a simulated machine.
import server/scenarios { CommandResult, run_command, write_file }

const example: [u8] = embed "../example/catalog.json"

fn in_example_school(scene: fn()) {
  scenarios.run(main, autostart: false, files: [("catalog.json", example)], scene)
}

// Runs a command that has to succeed, and returns what it prints.
fn output(arguments: Str) -> Text {
  result = run_command(arguments)
  expect (result.exit_code, result.stderr) == (0, "")
  result.stdout
}

fn expect_error(arguments: Str, exit_code: u8, message: Str) {
  expect run_command(arguments) == CommandResult { exit_code, stderr: "trainee: {message}\n" }
}

test "check counts the catalog, and warns of a dead end" with scenarios {
  in_example_school(() => {
    expect output("check") == "The catalog has 6 skills and 11 exercises.\n"
    write_file(
      "other/catalog.json",
      `{"successes": 2, "skills": [{"id": "a", "title": "A"}], "exercises": []}`,
    )
    expect output("check --school other") == """
      The catalog has 1 skill and 0 exercises.
      Warning: a needs passes on 2 exercises, but not that many will ever open.

      """
  })
}

test "a catalog that's missing or wrong stops the command" with scenarios {
  in_example_school(() => {
    expect_error("check --school nowhere", 2, "nowhere/catalog.json: no such file or folder")
    write_file("catalog.json", example.replace(`"B2"`, `"B1"`))
    expect_error("check", 2, "catalog.json: there are two exercises called B1")
  })
}
