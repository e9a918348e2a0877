fn jobs_of(size: Size) -> List<Job> {
  var workers = List.filled(size, Worker { age: 0 })
  share_out(edit workers, needs, :foraging)
  workers.map(worker => worker.job)
}

const needs = [
  Need { job: :guarding, workers: 1 },
  Need { job: :warming, workers: -3 },
  Need { job: :fanning, workers: 2 },
]

test "workers who aren't needed take the spare job" {
  expect jobs_of(5) == [:guarding, :fanning, :fanning, :foraging, :foraging]
}

test "the first needs are met when workers are short" {
  expect jobs_of(2) == [:guarding, :fanning]
  expect jobs_of(0).is_empty()
}
