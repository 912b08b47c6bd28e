fn successes_of(passes: [(Id, Int)]) -> List<Success> {
  List.filled_by(passes.size, at => {
    date = Date.of(2027, 1, passes[at].1) else panic("the tests use days in January")
    Success { session: at + 1, exercise: passes[at].0, date }
  })
}

fn sessions_counted(passes: [(Id, Int)], required: Int = 9) -> List<Int> {
  counted(successes_of(passes), required).map(success => success.session).sorted()
}

expect sessions_counted([]).is_empty()
expect sessions_counted([("A", 1), ("A", 2), ("A", 3)]) == [1]
expect sessions_counted([("A", 1), ("B", 1), ("C", 1)]) == [1]
expect sessions_counted([("A", 1), ("B", 1), ("A", 2)]) == [2, 3]
expect sessions_counted([("A", 3), ("B", 2), ("C", 1)], required: 2) == [1, 2]

test "three exercises and three days may be only two successes" {
  expect sessions_counted([("A", 1), ("B", 1), ("C", 1), ("C", 2), ("C", 3)]).size == 2
}

// Tries both taking and leaving each success.
fn most_that_count(successes: [Success]) -> Int {
  first = successes.first() else return 0
  unrelated = successes.filter(each => each.exercise != first.exercise and each.date != first.date)
  max(1 + most_that_count(unrelated), most_that_count(successes[1..]))
}

test "it finds the most that can count, for every way to pass 4 exercises on 4 days" {
  exercises: List<Id> = ["A", "B", "C", "D"]
  for grid in 0..1 << 16 {
    var passes = List<(Id, Int)>()
    for cell in 0..16 {
      if ((grid >> cell) & 1) == 1 { passes.push((exercises[cell % 4], 1 + cell / 4)) }
    }

    successes = successes_of(passes)
    expect counted(successes, 4).size == most_that_count(successes)
  }
}
