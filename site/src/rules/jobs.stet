// How a colony's workers share out the day's jobs.
part proofs/one_job_each

pub type Job =
  | guarding
  | rearing
  | idling
  | begging
  | fanning
  | warming
  | nursing
  | dancing
  | foraging
  | searching

// A worker has one field for her job, so she can't have two jobs or none.
pub data Worker { age: Size, job: Job = :nursing }

pub spec fn ages(workers: [Worker]) -> [Int] { workers.map(worker => worker.age) }

// How many workers a job calls for.
pub data Need { job: Job, workers: Int }

// Meets the needs in order for as long as there are workers. Any who are left get the `spare` job.
pub fn share_out(edit workers: List<Worker>, needs: [Need], spare: Job) {
  claim workers.size == old workers.size
  claim ages(workers) == old ages(workers)
  claim every worker in workers {
    worker.job == spare or any need in needs { need.job == worker.job and need.workers > 0 }
  }

  claim if workers.size > 0 and needs.size > 0 and needs[0].workers > 0 {
    workers[0].job == needs[0].job
  }

  for rank in 0..workers.size { workers[rank].job = job_at(rank, needs) else spare }
}

fn job_at(rank: Size, needs: [Need]) -> Job? {
  claim if result is some(job) {
    any need in needs { need.job == job and need.workers > 0 }
  }

  claim if needs.size > 0 and rank < needs[0].workers { result == needs[0].job }

  var ahead: Size = rank
  for need in needs {
    if ahead < need.workers { return need.job }
    ahead -= max(need.workers, 0)
  }

  none
}

pub fn head_count(workers: [Worker], job: Job) -> Size {
  workers.count(worker => worker.job == job)
}
