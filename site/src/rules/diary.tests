import codec
import sha256

import ./fixtures { restless_season }
import ./jobs { Job }
import ./season { Name }

// Sums up every morning of every hive in a hundred seasons.
fn fingerprint(rules: Rules) -> Text {
  var told = ""
  for seed in u32(0)..100 {
    played = Diary { seed, rules, moves: restless_season(seed, rules: rules) }.replay()
    for name in Name.all {
      kept = played.hive(name)
      for bees in kept.recordings.map(day => day.morning) + [kept.bees] {
        swarm_cell_age = if bees.succession is :swarm_cells(age) { Int(age) } else { 0 }
        told += "{bees.workers.size} {bees.stores} {bees.temperature()} {swarm_cell_age}"
        for job in Job.all {
          // The earliest fingerprints were taken before there were searchers.
          if job != :searching or bees.count(job) > 0 { told += " {bees.count(job)}" }
        }

        told += "\n"
      }
    }
  }

  codec.hex(sha256.sha256(told))[..16]
}

// A save is only a seed and some moves, so if this fails, players' seasons have been rewritten.
test "seasons turn out as they did on the page that began them" {
  set_time_limit(120s)
  rules = each(Rules.all)
  expect fingerprint(rules) == match rules {
    :first => "5c6219333a596531"
    :second => "7f9041b3d3ed0b74"
    :third => "4265882ef6b2e5e2"
  }
}

test "a save is read with the rules that it names, and not at all if they're unknown" {
  expect json.decode<Diary>(`{"seed":5}`).rules == :first
  expect json.decode<Diary>(`{"seed":5,"rules":"first"}`).rules == :first
  expect json.decode<Diary>(`{"seed":5,"rules":"second"}`).rules == :second
  expect json.decode<Diary>(`{"seed":5,"rules":"third"}`).rules == :third
  unknown = each(`"hundredth"`, `""`, "100", "null")
  expect json.try_decode<Diary>(`{"seed":5,"rules":` + unknown + "}") is none
}
