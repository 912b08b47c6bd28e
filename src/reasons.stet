// Words the recommendation, with the reasons for the skill and for the exercise.
import ./advice { Recommendation }
import ./names { Id }
import ./progress { Standing, Tally }
import ./record { Observation }
import ./report { percent }

const alternatives_shown = 2

// `recommendations` has the most urgent first.
pub fn next_exercise(recommendations: [Recommendation], standings: [Standing]) -> Text {
  best = recommendations.first() else return nothing_to_run(standings)
  focus = standing_of(best.focus, standings)
  var text = "Next: {heading(best)}\n"
  text.add("  {why_this_skill(best, focus)}\n  {why_this_exercise(best, standings)}\n")
  if what_a_pass_adds(best, focus) is some(reason) { text.add("  {reason}\n") }
  if not best.exercise.prerequisites.is_empty() {
    text.add("  Its prerequisites are signed off: {best.exercise.prerequisites.join(", ")}.\n")
  }

  var shown = Set.of([best.exercise.id])
  for other in recommendations {
    if shown.size > alternatives_shown { break }
    if not shown.add(other.exercise.id) { continue }
    opening = if other.urgency is :must_wait { "Or, on another day" } else { "Or" }
    text.add("{opening}: {heading(other)}\n")
  }

  text
}

fn heading(choice: Recommendation) -> Text {
  exercise = choice.exercise
  "{exercise.id}, {exercise.title} ({exercise.traffic} traffic), to {choice.purpose} {choice.focus}"
}

fn why_this_skill(choice: Recommendation, focus: Standing) -> Text {
  latest = focus.latest else return "{choice.focus} hasn't been tested yet."
  signed = if focus.stage is :signed_off(_) { "is signed off, but " } else { "" }
  opening = "{choice.focus} {signed}is at {percent(focus.estimate)}"
  if focus.stage is :not_secure {
    return "{opening}, and needs {progress.secure_percent}%: it {what_happened(latest)}."
  }

  "{opening}: it {what_happened(latest)}."
}

fn what_happened(seen: Observation) -> Text {
  is_shared = seen.finding.others is not none
  event = match seen.finding.mark {
    :pass => "was last passed in"
    :prompted => if is_shared { "may be why a prompt was needed in" } else { "needed a prompt in" }
    :fail => if is_shared { "may be what went wrong in" } else { "went wrong in" }
  }

  "{event} {seen.exercise} on {seen.date}"
}

fn why_this_exercise(choice: Recommendation, standings: [Standing]) -> Text {
  others = choice.exercise.skills
    .filter(skill => skill != choice.focus)
    .map(skill => "{skill} ({percent(standing_of(skill, standings).estimate)})")
  if others.is_empty() {
    return "{choice.exercise.id} tests it alone, so the result will be clear."
  }

  must_count = choice.urgency is :missing_pass | :must_wait
  rivals = if must_count { "that would count soonest" } else { "that test it" }
  "Of the open exercises {rivals}, {choice.exercise.id} has the least else to go wrong: {others.join(", ")}."
}

fn what_a_pass_adds(choice: Recommendation, focus: Standing) -> Text? {
  success = if choice.is_for_standard and focus.standard is some(standard) {
    "{next_success(standard)} {report.in_traffic(standard.traffic)}"
  } else {
    next_success(focus.overall)
  }

  match choice.gain {
    :today => "An unprompted pass would be {success}."
    :another_day => "On another day, an unprompted pass would be {success}. Today it adds none."
    :nothing => "It has already counted toward the sign-off, so a pass adds no success."
    :too_light => "Its traffic is too light to meet the standard."
    :not_needed => none
  }
}

fn next_success(tally: Tally) -> Text { "success {tally.counted.size + 1} of {tally.required}" }

fn nothing_to_run(standings: [Standing]) -> Text {
  if standings.all(standing => standing.stage is :signed_off(_)) {
    return "Next: nothing. Every skill is signed off.\n"
  }

  waiting = standings.filter_map(standing => {
    if standing.stage is :ready | :signed_off(_) { none } else { with_its_traffic(standing) }
  })

  if waiting.is_empty() { return "Next: nothing. Only sign-offs are left.\n" }
  "Next: nothing. No open exercise would add a success for {waiting.join(", ")}.\n"
}

// Lighter exercises may be open, and would add a success, though not one that the standard lacks.
fn with_its_traffic(standing: Standing) -> Text {
  standard = standing.unmet_standard() else return standing.skill.id
  "{standing.skill.id} ({report.in_traffic(standard.traffic)})"
}

fn standing_of(skill: Id, standings: [Standing]) -> Standing {
  standings.first_where(standing => standing.skill.id == skill)
    else panic("an exercise tests only the catalog's skills")
}
