// The lemmas that carry the model's rules from one step to a whole record.
part of estimate

// A higher estimate is still at least as high after the same mark, even with the rounding. So a
// mark that's entered late pushes all the later estimates the same way.
pub proof fn marks_keep_order(
  low: Estimate,
  high: Estimate,
  mark: Mark,
  traffic: Traffic,
  others: Chance,
) {
  require low <= high
  claim after_mark(low, mark, traffic, others) <= after_mark(high, mark, traffic, others)

  revising_keeps_order(low, high, pass_rate(traffic, true), pass_rate(traffic, false))
  revising_keeps_order(
    low,
    high,
    certain - others * pass_rate(traffic, true) / 100,
    certain - others * pass_rate(traffic, false) / 100,
  )
}

proof fn revising_keeps_order(
  low: Chance,
  high: Chance,
  if_mastered: Likelihood,
  if_not: Likelihood,
) {
  require low <= high
  claim revised(low, if_mastered, if_not) <= revised(high, if_mastered, if_not)

  quotients_keep_order(
    low * if_mastered * certain,
    low * if_mastered + (certain - low) * if_not,
    high * if_mastered * certain,
    high * if_mastered + (certain - high) * if_not,
  )
}

proof fn quotients_keep_order(a: Int, b: Int, c: Int, d: Int) {
  require a >= 0, c >= 0, b > 0, d > 0, a * d <= c * b
  claim a / b <= c / d

  mul_monotonic(a / b * b, a, d)
}

pub proof fn more_nights_never_help(estimate: Estimate, fewer: Int, more: Int) {
  decreases more - fewer
  claim if fewer <= more {
    after_nights(estimate, more) <= after_nights(estimate, fewer)
  }

  if fewer < more { more_nights_never_help(estimate, fewer, more - 1) }
}
