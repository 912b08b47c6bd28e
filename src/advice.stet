// Chooses the next exercise: first the skill that most needs work, and then the open exercise whose
// result would say the most about it.
import time { Date }
import ./catalog { Catalog, Exercise }
import ./estimate { Chance, Estimate }
import ./last_runs { LastRun, is_inconclusive }
import ./names { Id }
import ./progress { Standing, Tally }
import ./record { Record, apart_from, estimate_by, is_latest, observed }

// A skill that's signed off is refreshed once its estimate is under this.
const rusty_percent = 60

pub type Purpose = isolate | refresh | confirm | introduce

// When an unprompted pass would add to the successes that count, from best to worst.
pub type Gain =
  | today
  | another_day
  | not_needed
  | nothing
  | too_light  // only a pass toward the standard would count, and the exercise is lighter than that

// The order of the advice, from first to last.
pub type Urgency =
  | isolation                // of a skill that's under 85% after a poor mark
  | inconclusive_isolation   // the same, with an exercise that's inconclusive
  | missing_pass             // confirming a skill that lacks a pass, with one that counts today
  | has_its_passes           // confirming a skill that has them all
  | new_skill_after_refresh  // so that refreshes and new skills take turns
  | refresh                  // of a skill that's signed off, but under 60%
  | new_skill                // if the latest session wasn't a refresh
  | must_wait                // a confirmation that would only count on another day

// The rows are in that order. A confirmation that could never count isn't recommended at all.
table urgency_of(
  purpose: Purpose,
  gain: Gain,
  inconclusive: Bool,
  just_refreshed: Bool,
) -> Urgency? {
  :isolate   | _                      | false | _     => :isolation
  :isolate   | _                      | true  | _     => :inconclusive_isolation
  :confirm   | :today                 | _     | _     => :missing_pass
  :confirm   | :not_needed            | _     | _     => :has_its_passes
  :introduce | _                      | _     | true  => :new_skill_after_refresh
  :refresh   | _                      | _     | _     => :refresh
  :introduce | _                      | _     | false => :new_skill
  :confirm   | :another_day           | _     | _     => :must_wait
  :confirm   | :nothing or :too_light | _     | _     => none
}

pub data Recommendation {
  exercise: Exercise,
  focus: Id,
  estimate: Estimate,  // of that skill
  purpose: Purpose,
  urgency: Urgency,
  gain: Gain,
  is_for_standard: Bool,  // the gain is one of the standard's passes
  others: Chance,         // that the exercise's other skills all go well
  last_run: LastRun?,
}

// Which skill comes first. The fields are compared in turn, and lower is first.
data Priority { urgency: Int, turn: Int, estimate: Int, risk: Int }

Priority is Ordered

fn Recommendation.priority(self) -> Priority {
  Priority {
    urgency: Int(@urgency),
    // Inconclusive exercises take turns, from the one that was run longest ago.
    turn: if @urgency is :inconclusive_isolation { @last_run_day() } else { 0 },
    // The lowest goes first, but skills that have all their passes are finished one at a time, from
    // the highest. If they took turns, each could fade between its turns by as much as a pass adds.
    estimate: if @urgency is :has_its_passes { -@estimate } else { @estimate },
    risk: @risk(),
  }
}

// Which of a skill's exercises is chosen. The fields are compared in turn, and lower is better.
data Preference { must_wait: Bool, risk: Int, traffic: Int, last_run: Int }

Preference is Ordered

fn Recommendation.preference(self) -> Preference {
  traffic = Int(@exercise.traffic)
  Preference {
    must_wait: @urgency is :must_wait,
    risk: @risk(),
    // A confirmation takes the heaviest, where a pass says the most, and the rest the lightest.
    traffic: if @purpose is :confirm { -traffic } else { traffic },
    last_run: @last_run_day(),
  }
}

// The chance that another skill goes wrong. The lower it is, the more the result says of this one.
fn Recommendation.risk(self) -> Int { estimate.certain - @others }

// An exercise that has never been run comes before any that has.
fn Recommendation.last_run_day(self) -> Int { @last_run?.date.day_number() else Int.min_value() }

// The latest session marked a skill that was signed off on an earlier day, and that was under 60%
// just before the session.
spec fn ends_with_refresh(record: Record) -> Bool {
  any at, session in record.sessions {
    is_latest(at, record.sessions) and any skill, _ in session.findings {
      earlier = apart_from(session.number, observed(record.sessions, skill))
      record.sign_offs.get(skill) is some(sign_off)
        and sign_off.date < session.date
        and estimate_by(time.epoch_day(session.date), earlier) < 600_000
    }
  }
}

// The best exercise for each skill that needs one, with the most urgent first.
pub fn recommend(catalog: Catalog, record: Record, today: Date) -> List<Recommendation> {
  claim every each in result { catalog.exercises.has(each.exercise) }
  claim every each in result { each.exercise.skills.has(each.focus) }
  claim every each in result {
    every skill in each.exercise.prerequisites {
      record.sign_offs.get(skill) is some(sign_off) and sign_off.date <= today
    }
  }

  // An inconclusive exercise gives way to any other that isolates.
  claim every at, first in result {
    every later in result[at..] {
      if later.purpose is :isolate and is_inconclusive(first.exercise.id, record.sessions) {
        is_inconclusive(later.exercise.id, record.sessions)
      }
    }
  }

  // Refreshing never holds up a confirmation that could be run today.
  claim every at, first in result {
    every later in result[at..] {
      if first.purpose is :refresh and later.purpose is :confirm { later.gain is :another_day }
    }
  }

  // It takes turns with the new skills, so neither shuts the other out.
  claim every at, first in result {
    every later in result[at..] {
      match (first.purpose, later.purpose) {
        (:refresh, :introduce) => not ends_with_refresh(record)
        (:introduce, :refresh) => ends_with_refresh(record)
        else => true
      }
    }
  }

  standings = progress.standings(catalog, record, today)
  estimates = Map.of(standings, standing => (standing.skill.id, standing.estimate))
  runs = last_runs.by_exercise(record.sessions)
  just_refreshed = latest_was_refresh(record)
  open = catalog.exercises.filter(exercise => progress.is_open(exercise, record, today))

  // Every recommendation is chosen from these.
  prove every exercise in open {
    every skill in exercise.prerequisites {
      record.sign_offs.get(skill) is some(sign_off) and sign_off.date <= today
    }
  }

  best = standings.filter_map(
    standing => best_for(standing, open, estimates, runs, just_refreshed, today)
  )

  // With its urgency, each one has all that the claims about the order need.
  prove every each in best {
    inconclusive = is_inconclusive(each.exercise.id, record.sessions)
    each.urgency == urgency_of(each.purpose, each.gain, inconclusive, just_refreshed)
  }

  best.sorted_by(each => each.priority())
}

fn latest_was_refresh(record: Record) -> Bool {
  claim result == ends_with_refresh(record)

  latest = record.latest_session() else return false
  latest.findings.any((skill, _) => {
    record.sign_offs.get(skill) is some(sign_off)
      and sign_off.date < latest.date
      and is_rusty(record.estimate_before(latest, skill))
  })
}

// In the standings' order, whether or not an open exercise could refresh them.
pub fn due_for_refresh(standings: [Standing]) -> List<Standing> {
  standings.filter(standing => standing.stage is :signed_off(_) and is_rusty(standing.estimate))
}

fn is_rusty(chance: Estimate) -> Bool { estimate.percent(chance) < rusty_percent }

fn purpose_for(standing: Standing) -> Purpose? {
  latest = standing.latest else return :introduce
  if latest.finding.mark is not :pass and not progress.is_secure(standing.estimate) {
    return :isolate
  }

  match standing.stage {
    :not_tested | :in_doubt | :short | :not_secure => :confirm
    :signed_off(_) if is_rusty(standing.estimate) => :refresh
    :signed_off(_) | :ready => none
  }
}

fn best_for(
  standing: Standing,
  open: [Exercise],
  estimates: Map<Id, Estimate>,
  runs: Map<Id, LastRun>,
  just_refreshed: Bool,
  today: Date,
) -> Recommendation? {
  claim if result is some(best) {
    open.has(best.exercise) and best.exercise.skills.has(best.focus)
  }

  claim if result is some(best) {
    inconclusive = runs.get(best.exercise.id) is some(run) and run.is_inconclusive
    best.urgency == urgency_of(best.purpose, best.gain, inconclusive, just_refreshed)
  }

  purpose = try purpose_for(standing)
  focus = standing.skill.id
  candidates = open.filter_map(exercise => {
    if not exercise.skills.has(focus) { return none }
    (gain, is_for_standard) = gain_from(standing, exercise, today)
    last_run = runs.get(exercise.id)
    inconclusive = last_run is some(run) and run.is_inconclusive
    urgency = try urgency_of(purpose, gain, inconclusive, just_refreshed)
    rest = exercise.skills.filter(skill => skill != focus).map(skill => estimates[skill])
    others = estimate.chance_all_go_well(rest, exercise.traffic)
    Recommendation {
      exercise,
      focus,
      estimate: standing.estimate,
      purpose,
      urgency,
      gain,
      is_for_standard,
      others,
      last_run,
    }
  })

  candidates.min_by(candidate => candidate.preference())
}

// When a pass would count, and whether it would then count toward the standard. The standard's
// passes are successes too, so others only count while more are missing than those will bring.
fn gain_from(standing: Standing, exercise: Exercise, today: Date) -> (Gain, Bool) {
  if standing.stage is :signed_off(_) { return (:not_needed, false) }
  standard = standing.unmet_standard() else {
    if standing.overall.missing() == 0 { return (:not_needed, false) }
    return (gain_in(standing.overall, exercise, today), false)
  }

  toward_standard = gain_in(standard, exercise, today)
  if standing.overall.missing() > standard.missing() {
    overall = gain_in(standing.overall, exercise, today)
    if Int(overall) < Int(toward_standard) { return (overall, false) }
  }

  (toward_standard, toward_standard is :today | :another_day)
}

fn gain_in(tally: Tally, exercise: Exercise, today: Date) -> Gain {
  if not exercise.traffic.is_at_least(tally.traffic) { return :too_light }
  if tally.would_gain(exercise.id, today) { return :today }
  if today.plus_days(1) is some(tomorrow) and tally.would_gain(exercise.id, tomorrow) {
    return :another_day
  }

  :nothing
}
