// Turns an instructor's marks for a mixed exercise into a finding for each skill.
import json { Json }
import ./catalog { Exercise, Traffic }
import ./estimate { Chance, Estimate, Mark }
import ./names { Id }

// The result of the whole exercise, and the skills that the instructor marked one by one.
pub data Sheet {
  result: Mark,
  passed: List<Id> = [],
  prompted: List<Id> = [],
  failed: List<Id> = [],
  untested: List<Id> = [],  // the exercise lists them, but they never came up
}

// What one session showed about one skill. If the skill shares the blame for a poor result,
// `others` is the chance that the rest of those who share it went well.
pub data Finding { mark: Mark, others: Chance? = none }

pub Finding is Json

pub type InvalidSheet = not_in_exercise(Id) | marked_twice(Id) | nothing_tested | all_passed(Mark)

// It names only the exercise's skills, each at most once, and leaves something that was tested. A
// poor result needs a tested skill that isn't marked as passed.
pub spec fn fits(sheet: Sheet, exercise: Exercise) -> Bool {
  named = sheet.passed + sheet.prompted + sheet.failed + sheet.untested
  (every skill in named { exercise.skills.has(skill) })
    and named.all_distinct(skill => skill)
    and any skill in exercise.skills {
      not sheet.untested.has(skill) and (sheet.result is :pass or not sheet.passed.has(skill))
    }
}

pub fn Sheet.validate(self, exercise: Exercise) {
  claim succeeds == fits(self, exercise)

  var seen = Set<Text>()
  named = @passed + @prompted + @failed + @untested
  for at, skill in named {
    invariant every id: Text {
      seen.has(id) == any earlier in named[..at] { earlier == id }
    }

    invariant named[..at].all_distinct(id => id)

    if not exercise.skills.has(skill) { fail InvalidSheet.not_in_exercise(skill) }
    if not seen.add(skill) { fail InvalidSheet.marked_twice(skill) }
  }

  if exercise.skills.all(skill => @untested.has(skill)) { fail InvalidSheet.nothing_tested }
  if @result is not :pass
      and exercise.skills.all(skill => @untested.has(skill) or @passed.has(skill)) {
    fail InvalidSheet.all_passed(@result)
  }
}

pub spec fn was_tested(skill: Str, exercise: Exercise, sheet: Sheet) -> Bool {
  (any id in exercise.skills { id == skill }) and every id in sheet.untested { id != skill }
}

// The instructor said that it went well, by name or with the whole exercise, and nothing against
// it.
pub spec fn went_well_unprompted(skill: Str, sheet: Sheet) -> Bool {
  (sheet.result is :pass or any id in sheet.passed { id == skill })
    and (every id in sheet.prompted { id != skill })
    and every id in sheet.failed { id != skill }
}

// The mark that the instructor gave a tested skill, by name or with the whole exercise.
pub spec fn mark_given(skill: Str, sheet: Sheet) -> Mark? {
  if any id in sheet.failed { id == skill } { return :fail }
  if any id in sheet.prompted { id == skill } { return :prompted }
  if any id in sheet.passed { id == skill } { return :pass }
  match sheet.result {
    :pass => :pass
    :prompted => if sheet.failed.size + sheet.prompted.size == 0 { :prompted } else { none }
    :fail => if sheet.failed.size == 0 { :fail } else { none }
  }
}

// Every mark that was given is there, and there are no others.
pub spec fn has_the_marks(findings: Map<Text, Finding>, exercise: Exercise, sheet: Sheet) -> Bool {
  every skill: Text {
    findings.get(skill)?.mark
      == if was_tested(skill, exercise, sheet) { mark_given(skill, sheet) } else { none }
  }
}

pub proof fn poor_result_shows(findings: Map<Text, Finding>, exercise: Exercise, sheet: Sheet) {
  require fits(sheet, exercise), has_the_marks(findings, exercise, sheet)
  claim sheet.result is :pass or any _, finding in findings { finding.mark is not :pass }

  // Either a skill has a poor mark of its own, or one that isn't marked takes the result.
  prove every skill in sheet.failed + sheet.prompted { was_tested(skill, exercise, sheet) }

  if sheet.failed.size > 0 {
    prove findings.get(sheet.failed[0])?.mark == :fail
  } else if sheet.prompted.size > 0 {
    prove findings.get(sheet.prompted[0])?.mark == :prompted
  } else {
    prove every skill in exercise.skills {
      sheet.untested.has(skill)
        or sheet.passed.has(skill)
        or findings.get(skill)?.mark == sheet.result
    }
  }
}

// `estimate_of` gives a skill's estimate before the session, which decides its share of any blame.
pub fn Sheet.findings(
  self,
  exercise: Exercise,
  traffic: Traffic,
  estimate_of: pure fn(Str) -> Estimate,
) -> Map<Text, Finding> {
  claim has_the_marks(result, exercise, self)

  tested = exercise.skills.filter(skill => not @untested.has(skill))
  unmarked = tested.filter(skill => @own_mark(skill) is none)
  before = unmarked.map(skill => (skill, estimate_of(skill)))
  var findings = Map<Text, Finding>()
  for at, skill in tested {
    invariant every id: Text {
      findings.get(id)?.mark
        == if any done in tested[..at] { done == id } { mark_given(id, self) } else { none }
    }

    if @own_mark(skill) is some(mark) {
      findings[skill] = Finding { mark }
    } else if @result is :pass {
      findings[skill] = Finding { mark: :pass }
    } else if not @explains_result() {
      rest = before.filter_map(((id, estimate)) => if id == skill { none } else { estimate })
      others = if rest.is_empty() { none } else { estimate.chance_all_go_well(rest, traffic) }
      findings[skill] = Finding { mark: @result, others }
    }
  }

  findings
}

fn Sheet.own_mark(self, skill: Id) -> Mark? {
  if @failed.has(skill) { return :fail }
  if @prompted.has(skill) { return :prompted }
  if @passed.has(skill) { :pass } else { none }
}

// Once a skill's own mark accounts for a poor result, the result says nothing about the others.
fn Sheet.explains_result(self) -> Bool {
  not @failed.is_empty() or (@result is :prompted and not @prompted.is_empty())
}
