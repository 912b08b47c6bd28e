// Chooses the next exercise: first the skill that most needs work, and then the open exercise whose
// result would say the most about it.
import time { Date }
import ./catalog { Catalog, Exercise }
import ./estimate { Chance, Estimate }
import ./last_runs { LastRun, is_inconclusive }
import ./names { Id }
import ./progress { Standing, Tally }
import ./record { Record, apart_from, estimate_by, is_latest, observed }

// A skill that's signed off is refreshed once its estimate is under this.
const rusty_percent = 60

pub type Purpose = isolate | refresh | confirm | introduce

// When an unprompted pass would add to the successes that count, from best to worst.
pub type Gain =
  | today
  | another_day
  | not_needed
  | nothing
  | too_light  // only a pass toward the standard would count, and the exercise is lighter than that

pub data Recommendation {
  exercise: Exercise,
  focus: Id,
  purpose: Purpose,
  gain: Gain,
  is_for_standard: Bool,  // the gain is one of the standard's passes
  others: Chance,         // that the exercise's other skills all go well
  last_run: LastRun?,
}

// Lower comes first.
table urgency(purpose: Purpose, gain: Gain, just_refreshed: Bool) -> Int {
  :isolate   | _            | _     => 0
  :confirm   | :another_day | _     => 5
  :confirm   | :not_needed  | _     => 2
  :confirm   | _            | _     => 1
  :refresh   | _            | false => 3
  :introduce | _            | false => 4
  :introduce | _            | true  => 3
  :refresh   | _            | true  => 4
}

// The latest session marked a skill that was signed off on an earlier day, and that was under 60%
// just before the session.
spec fn ends_with_refresh(record: Record) -> Bool {
  any at, session in record.sessions {
    is_latest(at, record.sessions) and any skill, _ in session.findings {
      earlier = apart_from(session.number, observed(record.sessions, skill))
      record.sign_offs.get(skill) is some(sign_off)
        and sign_off.date < session.date
        and estimate_by(time.epoch_day(session.date), earlier) < 600_000
    }
  }
}

// The best exercise for each skill that needs one, with the most urgent first.
pub fn recommend(catalog: Catalog, record: Record, today: Date) -> List<Recommendation> {
  claim every each in result { catalog.exercises.has(each.exercise) }
  claim every each in result { each.exercise.skills.has(each.focus) }
  claim every each in result {
    every skill in each.exercise.prerequisites {
      record.sign_offs.get(skill) is some(sign_off) and sign_off.date <= today
    }
  }

  // An inconclusive exercise gives way to any other that isolates.
  claim every at, first in result {
    every later in result[at..] {
      if later.purpose is :isolate and is_inconclusive(first.exercise.id, record.sessions) {
        is_inconclusive(later.exercise.id, record.sessions)
      }
    }
  }

  // Refreshing never holds up a confirmation that could be run today.
  claim every at, first in result {
    every later in result[at..] {
      if first.purpose is :refresh and later.purpose is :confirm { later.gain is :another_day }
    }
  }

  // It takes turns with the new skills, so neither shuts the other out.
  claim every at, first in result {
    every later in result[at..] {
      match (first.purpose, later.purpose) {
        (:refresh, :introduce) => not ends_with_refresh(record)
        (:introduce, :refresh) => ends_with_refresh(record)
        else => true
      }
    }
  }

  standings = progress.standings(catalog, record, today)
  estimates = Map.of(standings, standing => (standing.skill.id, standing.estimate))
  runs = last_runs.by_exercise(record.sessions)
  just_refreshed = latest_was_refresh(record)
  open = catalog.exercises.filter(exercise => progress.is_open(exercise, record, today))

  // Every recommendation is chosen from these.
  prove every exercise in open {
    every skill in exercise.prerequisites {
      record.sign_offs.get(skill) is some(sign_off) and sign_off.date <= today
    }
  }

  best = standings.filter_map(standing => best_for(standing, open, estimates, runs, today))

  best.sorted_by(each => {
    // Inconclusive exercises take turns, behind the others that isolate.
    turn = match each.last_run {
      some(run) if each.purpose is :isolate and run.is_inconclusive => run.date.day_number()
      else => Int.min_value()
    }

    // Skills that have all their passes are finished one at a time, from the highest. If they took
    // turns, each could fade between its turns by as much as a pass adds.
    chance = estimates[each.focus]
    rank = if each.purpose is :confirm and each.gain is :not_needed { -chance } else { chance }
    (urgency(each.purpose, each.gain, just_refreshed), turn, rank, -each.others)
  })
}

fn latest_was_refresh(record: Record) -> Bool {
  claim result == ends_with_refresh(record)

  latest = record.latest_session() else return false
  latest.findings.any((skill, _) => {
    record.sign_offs.get(skill) is some(sign_off)
      and sign_off.date < latest.date
      and is_rusty(record.estimate_before(latest, skill))
  })
}

// In the standings' order, whether or not an open exercise could refresh them.
pub fn due_for_refresh(standings: [Standing]) -> List<Standing> {
  standings.filter(standing => standing.stage is :signed_off(_) and is_rusty(standing.estimate))
}

fn is_rusty(chance: Estimate) -> Bool { estimate.percent(chance) < rusty_percent }

fn purpose_for(standing: Standing) -> Purpose? {
  latest = standing.latest else return :introduce
  if latest.finding.mark is not :pass and not progress.is_secure(standing.estimate) {
    return :isolate
  }

  match standing.stage {
    :not_tested | :in_doubt | :short | :not_secure => :confirm
    :signed_off(_) if is_rusty(standing.estimate) => :refresh
    :signed_off(_) | :ready => none
  }
}

fn best_for(
  standing: Standing,
  open: [Exercise],
  estimates: Map<Id, Estimate>,
  runs: Map<Id, LastRun>,
  today: Date,
) -> Recommendation? {
  claim if result is some(best) {
    open.has(best.exercise) and best.exercise.skills.has(best.focus)
  }

  claim if result is some(best) { best.last_run == runs.get(best.exercise.id) }

  purpose = try purpose_for(standing)
  focus = standing.skill.id
  candidates = open.filter_map(exercise => {
    if not exercise.skills.has(focus) { return none }
    (gain, is_for_standard) = gain_from(standing, exercise, today)
    if purpose is :confirm and gain is :nothing | :too_light { return none }
    rest = exercise.skills.filter(skill => skill != focus).map(skill => estimates[skill])
    others = estimate.chance_all_go_well(rest, exercise.traffic)
    last_run = runs.get(exercise.id)
    Recommendation { exercise, focus, purpose, gain, is_for_standard, others, last_run }
  })

  candidates.min_by(candidate => candidate.preference())
}

// Lower is better. A confirmation has to count toward the sign-off. Beyond that, the likelier the
// other skills are to go well, the more surely the result is down to this one.
fn Recommendation.preference(self) -> (Int, Int, Int, Int) {
  last_run = @last_run?.date.day_number() else Int.min_value()
  if @purpose is :confirm {
    (Int(@gain), -@others, -Int(@exercise.traffic), last_run)
  } else {
    (0, -@others, Int(@exercise.traffic), last_run)
  }
}

// When a pass would count, and whether it would then count toward the standard. The standard's
// passes are successes too, so others only count while more are missing than those will bring.
fn gain_from(standing: Standing, exercise: Exercise, today: Date) -> (Gain, Bool) {
  if standing.stage is :signed_off(_) { return (:not_needed, false) }
  needs_others = standing.overall.missing() > standing.missing_for_standard()
  overall: Gain = if needs_others {
    gain_in(standing.overall, exercise, today)
  } else {
    :not_needed
  }

  standard = standing.standard else return (overall, false)
  if standard.missing() == 0 { return (overall, false) }

  toward_standard = gain_in(standard, exercise, today)
  if needs_others and Int(overall) < Int(toward_standard) { return (overall, false) }
  (toward_standard, toward_standard is :today | :another_day)
}

fn gain_in(tally: Tally, exercise: Exercise, today: Date) -> Gain {
  if not exercise.traffic.is_at_least(tally.traffic) { return :too_light }
  if tally.would_gain(exercise.id, today) { return :today }
  if today.plus_days(1) is some(tomorrow) and tally.would_gain(exercise.id, tomorrow) {
    return :another_day
  }

  :nothing
}
