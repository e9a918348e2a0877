// The warning about the queen on a day of season 5, after a look inside on each of `looks`.
fn about_queen(name: Name, today: Int, looks: [(Int, Name)] = []) -> Warning? {
  var now = Season(5, :third)
  for day in 1..=today {
    for (looked_on, looked_at) in looks {
      if looked_on == day { now.play(:tend(looked_at, :open)) }
    }

    if day < today { now.play(:end_day) }
  }

  warning(now, name, :give_queen)
}

// Clover's living cells come on day 3, and Alder's dead ones on day 14.
test "living cells and dead get one warning for four days, and then the truth" {
  for age in 1..=4 {
    expect about_queen(:clover, 2 + age) == :might_kill_her
    expect about_queen(:alder, 13 + age) == :might_kill_her
  }

  for age in 5..=7 {
    expect about_queen(:clover, 2 + age) == :would_kill_her
    expect about_queen(:alder, 13 + age) is none
  }
}

test "once she has looked at the cells, that day or earlier, she's told the truth" {
  days_since = each(0..4)
  expect about_queen(:clover, 3 + days_since, looks: [(3, :clover)]) == :would_kill_her
  expect about_queen(:alder, 14 + days_since, looks: [(14, :alder)]) is none
}

test "a look before the cells were built, or at another hive's, tells nothing" {
  looks: List<(Int, Name)> = [(3, :clover), (13, :alder), (14, :bramble)]
  expect about_queen(:alder, each(14, 15), looks: looks) == :might_kill_her
}
