fn percent_after(from: Int, mark: Mark, traffic: Traffic) -> Int {
  percent(after_mark(from * one_percent, mark, traffic, certain))
}

// These were worked out by hand. For example, a failure in light traffic leaves
// 0.3 * 0.05 / (0.3 * 0.05 + 0.7 * 0.6) = 3.4%.
test "a first mark, in light, moderate and heavy traffic" {
  expect Traffic.all.map(traffic => percent_after(30, :pass, traffic)) == [55, 68, 78]
  expect Traffic.all.map(traffic => percent_after(30, :prompted, traffic)) == [16, 18, 20]
  expect Traffic.all.map(traffic => percent_after(30, :fail, traffic)) == [3, 7, 10]
}

test "heavier traffic never leaves a lower estimate" (
  estimate: Estimate,
  mark: Mark,
  sharing: [Estimate],
) {
  after = Traffic.all.map(traffic => {
    after_mark(estimate, mark, traffic, chance_all_go_well(sharing, traffic))
  })

  expect after.is_sorted()
}

test "being prompted is between failing and passing" (
  estimate: Estimate,
  traffic: Traffic,
  others: Chance,
) {
  marks: List<Mark> = [:fail, :prompted, :pass]
  expect marks.map(mark => after_mark(estimate, mark, traffic, others)).is_sorted()
}

// The reference adds up all eight ways in which three skills can be mastered or not.
test "a shared failure is blamed as the joint probabilities say" (
  estimates: [Estimate; 3],
  traffic: Traffic,
) {
  var failed = 0.0, failed_with_first = 0.0
  for mastered in 0..8 {
    var prior = 1.0, goes_well = 1.0
    for at, estimate in estimates {
      is_mastered = ((mastered >> at) & 1) == 1
      prior *= F64(if is_mastered { estimate } else { certain - estimate }) / 1e6
      goes_well *= F64(pass_rate(traffic, is_mastered)) / 100.0
    }

    failed += prior * (1.0 - goes_well)
    if mastered % 2 == 1 { failed_with_first += prior * (1.0 - goes_well) }
  }

  found = after_mark(estimates[0], :fail, traffic, chance_all_go_well(estimates[1..], traffic))
  expect (F64(found) - 1e6 * failed_with_first / failed).abs() < 10.0
}

test "four passes in moderate traffic mend the worst estimate" {
  var estimate: Estimate = 0
  for _ in 0..4 { estimate = after_mark(estimate, :pass, :moderate, certain) }
  expect percent(estimate) == 93
}

test "an estimate fades halfway to the start in 90 days" {
  expect after_idle_days(highest, 0) == highest
  expect percent(after_idle_days(highest, 90)) == 62
  expect after_idle_days(highest, 3_000_000) == starting
  expect after_idle_days(one_percent, 3_000_000) == one_percent
}
