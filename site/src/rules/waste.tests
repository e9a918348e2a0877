import ./fixtures { season_on }

fn about_queen(name: Name, today: Int, deeds: [(Int, Name, Deed)] = []) -> Warning? {
  warning(season_on(today, deeds: deeds), name, :give_queen)
}

// Clover's living cells come on day 3, and Alder's dead ones on day 14.
test "living cells and dead get one warning for four days, and then the truth" {
  for age in 1..=4 {
    expect about_queen(:clover, 2 + age) == :might_kill_her
    expect about_queen(:alder, 13 + age) == :might_kill_her
  }

  for age in 5..=7 {
    expect about_queen(:clover, 2 + age) == :would_kill_her
    expect about_queen(:alder, 13 + age) is none
  }
}

test "once she has looked at the cells, that day or earlier, she's told the truth" {
  days_since = each(0..4)
  expect about_queen(:clover, 3 + days_since, deeds: [(3, :clover, :open)]) == :would_kill_her
  expect about_queen(:alder, 14 + days_since, deeds: [(14, :alder, :open)]) is none
}

test "a look before the cells were built, or at another hive's, tells nothing" {
  looks: List<(Int, Name, Deed)> = [(3, :clover, :open), (13, :alder, :open), (14, :bramble, :open)]
  expect about_queen(:alder, each(14, 15), deeds: looks) == :might_kill_her
}
