// Each worker has one job at a time. This proves that counting job by job finds every worker
// exactly once. The page never calls it.
part of jobs

pub proof fn everyone_has_one_job(workers: [Worker]) {
  claim Job.all.sum(job => head_count(workers, job)) == workers.size

  if workers.size > 0 { everyone_has_one_job(workers[..workers.size - 1]) }
}
