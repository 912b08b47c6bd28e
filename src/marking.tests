fn mixed() -> Exercise {
  Exercise { id: "X", title: "Mixed", traffic: :moderate, skills: ["a", "b", "c"] }
}

// Skill a is strong, and the others aren't.
fn findings_for(sheet: Sheet) -> Map<Text, Finding> {
  sheet.findings(mixed(), :moderate, skill => if skill == "a" { 900_000 } else { 300_000 })
}

// A shared mark is shown with a question mark.
fn summary(sheet: Sheet) -> Text {
  findings_for(sheet)
    .map(
      (skill, finding) => "{skill}:{finding.mark}{if finding.others is none { "" } else { "?" }}"
    )
    .join(" ")
}

test "a pass covers the skills that have no mark of their own" {
  expect summary(Sheet { result: :pass }) == "a:pass b:pass c:pass"
  expect summary(Sheet { result: :pass, prompted: ["a"], failed: ["c"] })
    == "a:prompted b:pass c:fail"
  expect summary(Sheet { result: :pass, untested: ["b"] }) == "a:pass c:pass"
}

test "a poor result is shared by the skills that have no mark of their own" {
  expect summary(Sheet { result: :fail }) == "a:fail? b:fail? c:fail?"
  expect summary(Sheet { result: :prompted, passed: ["a"] }) == "a:pass b:prompted? c:prompted?"
  expect summary(Sheet { result: :fail, prompted: ["a"] }) == "a:prompted b:fail? c:fail?"
  expect summary(Sheet { result: :fail, passed: ["a"], untested: ["b"] }) == "a:pass c:fail"
}

test "a poor result that's explained says nothing about the other skills" {
  expect summary(Sheet { result: each(:fail, :prompted), failed: ["b"] }) == "b:fail"
  expect summary(Sheet { result: :prompted, prompted: ["b"] }) == "b:prompted"
}

// A skill at 90% goes well 78.5% of the time, and one at 30% goes well 39.5% of the time.
test "each skill's blame depends on the others that share it" {
  findings = findings_for(Sheet { result: :fail })
  expect findings.values().map(finding => finding.others else -1) == [156_025, 310_075, 310_075]
}

test "marks that don't fit the exercise are refused" {
  Sheet { result: :fail, passed: ["a"], untested: ["b"] }.validate(mixed())
  expect Sheet { result: :pass, passed: ["z"] }.validate(mixed()) fails :not_in_exercise("z")
  expect Sheet { result: :pass, passed: ["a"], failed: ["a"] }.validate(
    mixed()
  ) fails :marked_twice("a")
  expect Sheet { result: :pass, untested: ["a", "b", "c"] }.validate(mixed()) fails :nothing_tested
}

test "marks may disagree with the result, unless that would lose a poor one" {
  poor: Mark = each(:prompted, :fail)
  expect Sheet { result: poor, passed: ["a", "b", "c"] }.validate(mixed()) fails :all_passed(_)
  expect Sheet { result: poor, passed: ["a", "b"], prompted: ["c"] }.validate(mixed()) succeeds
  expect Sheet { result: poor, passed: ["a", "b"], failed: ["c"] }.validate(mixed()) succeeds
  expect Sheet { result: :pass, passed: ["a", "b", "c"] }.validate(mixed()) succeeds
  expect Sheet { result: :pass, failed: ["a", "b", "c"] }.validate(mixed()) succeeds
}
