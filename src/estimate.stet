// The model. An estimate is the chance that the trainee has mastered one skill, and each mark
// revises it by Bayes' rule. It's all in whole millionths, so that every machine gets the same
// answer.
import json { Json }
import ./catalog { Traffic }

part proofs/estimate

pub const certain = 1_000_000
const one_percent = certain / 100

// Before any marks. Time without practice fades an estimate back to this.
pub const starting = 30 * one_percent

// An estimate never goes higher, so that a long run of passes can't hide a new failure.
const highest = 95 * one_percent

pub type Chance = Int where 0 <= it <= certain
pub type Estimate = Int where 0 <= it <= highest

// `pass` means without any prompting.
pub type Mark = pass | prompted | fail

pub Mark is Json

type Percent = Int where 1 <= it <= 99

// How often a skill goes well. Heavy traffic makes a pass say more and a failure say less.
table pass_rate(traffic: Traffic, is_mastered: Bool) -> Percent {
  :light    | true  => 95
  :light    | false => 40
  :moderate | true  => 85
  :moderate | false => 20
  :heavy    | true  => 75
  :heavy    | false => 10
}

// Rounds down, so that an estimate that's under a threshold never looks as if it had reached it.
pub fn percent(chance: Chance) -> Int { chance / one_percent }

// The chance that all of these skills go well in one session.
pub fn chance_all_go_well(estimates: [Estimate], traffic: Traffic) -> Chance {
  var all: Chance = certain
  for estimate in estimates {
    one = estimate * pass_rate(traffic, true) + (certain - estimate) * pass_rate(traffic, false)
    all = all * (one / 100) / certain
  }

  all
}

// A poor mark may be shared by several skills. `others` is the chance that the rest of them went
// well, and the lower it is, the less this skill is blamed. It's `certain` for a skill's own mark.
pub fn after_mark(estimate: Estimate, mark: Mark, traffic: Traffic, others: Chance) -> Estimate {
  claim if mark is :pass { result >= estimate } else { result <= estimate }

  match mark {
    :pass => after_pass(estimate, traffic)
    :prompted => (estimate + after_failure(estimate, traffic, others)) / 2
    :fail => after_failure(estimate, traffic, others)
  }
}

fn after_pass(estimate: Estimate, traffic: Traffic) -> Estimate {
  claim result >= estimate

  shown = revised(estimate, pass_rate(traffic, true), pass_rate(traffic, false))

  // Trainees also learn, so a pass closes a tenth of the gap. That lets even 0 recover.
  min(shown + (certain - shown) / 10, highest)
}

fn after_failure(estimate: Estimate, traffic: Traffic, others: Chance) -> Estimate {
  claim result <= estimate

  if_mastered = certain - others * pass_rate(traffic, true) / 100
  if_not = certain - others * pass_rate(traffic, false) / 100
  revised(estimate, if_mastered, if_not)
}

type Likelihood = Int where 1 <= it <= certain

// Bayes' rule, given how likely what happened is with the skill and without it.
fn revised(chance: Chance, if_mastered: Likelihood, if_not: Likelihood) -> Chance {
  claim if if_mastered >= if_not { result >= chance }
  claim if if_mastered <= if_not { result <= chance }

  mastered = chance * if_mastered
  mastered * certain / (mastered + (certain - chance) * if_not)
}

pub spec fn after_nights(estimate: Estimate, nights: Int) -> Estimate {
  if nights <= 0 { return estimate }
  before = after_nights(estimate, nights - 1)
  if before <= starting { before } else { starting + (before - starting) * 129 / 130 }
}

// What's above the starting estimate loses 1/130 a day, and so halves in 90 days. A weak skill
// stays where it is, since time away doesn't mend it.
pub fn after_idle_days(estimate: Estimate, days: Size) -> Estimate {
  claim min(estimate, starting) <= result <= estimate
  claim result == after_nights(estimate, days)

  var faded = estimate
  for day in 0..days {
    invariant faded == after_nights(estimate, day)

    if faded <= starting { break }
    faded -= (faded - starting).ceil_div(130)
  }

  faded
}
