import ../rules/colony { Colony }
import ../rules/examples { Example }
import ../rules/jobs { Job, Worker }
import ../rules/sound { Roar, Sound }

fn power(samples: [F32]) -> F64 {
  samples.sum(sample => F64(sample * sample)) / F64(samples.size)
}

// The power that's left after a band-pass filter around `pitch`, which is run three times.
fn power_near(samples: [F32], pitch: F64) -> F64 {
  tuning = 2.0 * (tau / 2.0 * pitch / rate).sin()
  var filtered: List<F32> = copy samples
  for _ in 0..3 {
    var low = 0.0, band = 0.0
    for edit sample in filtered {
      low += tuning * band
      band += tuning * (F64(sample) - low - 0.3 * band)
      sample = F32(0.3 * band)
    }
  }

  power(filtered)
}

fn hum_of(bees: Colony) -> List<F32> { hum(score.all_notes(Sound.of(bees))) }

fn knock_on(bees: Colony) -> List<F32> { knock(Roar.of(bees).voices, Roar.of(bees).seconds()) }

fn joined_by(take bees: Colony, count: Size, job: Job) -> Colony {
  bees.workers += List.filled(count, Worker { age: 0, job })
  bees
}

test "an empty hive makes no sound at all" {
  expect hum_of(Example.content.colony(size: 0)).all(sample => sample == 0.0)
}

test "the faintest warning that counts stands out of a big, hot, hungry colony's hum" {
  (job, count, pitch) = each((Job.idling, 22, 74.0), (Job.rearing, 9, 3000.0))
  noisy = joined_by(joined_by(Example.content.colony(size: 140), 100, :fanning), 40, :begging)
  expect noisy.count(job) == 0
  warning = joined_by(noisy, count, job)
  expect power_near(hum_of(warning), pitch) > 4.0 * power_near(hum_of(noisy), pitch)
}

test "hunger, heat and swarming are each loud in a register where the others are quiet" {
  hums = [Example.hungry, Example.hot, Example.swarming].map(example => hum_of(example.colony()))
  for own, pitch in [950.0, 1750.0, 74.0] {
    powers = hums.map(samples => power_near(samples, pitch))
    expect powers.count(other => 4.0 * other > powers[own]) == 1
  }
}

test "more bees at a job make its layer louder" {
  job = each(
    Job.idling, Job.begging, Job.fanning, Job.warming, Job.rearing, Job.dancing, Job.foraging,
    Job.nursing,
  )
  empty = Example.content.colony(size: 0)
  (few, many) = (hum_of(joined_by(empty, 1, job)), hum_of(joined_by(empty, 48, job)))
  expect 0.0 < 2.0 * power(few) < power(many)
}

test "the loop has no click where it comes round" {
  samples = hum(score.notes(Sound.of(Example.content.colony()), :nursing))
  steps = List.filled_by(samples.size - 1, at => (samples[at + 1] - samples[at]).abs())
  expect steps.any(step => step >= (samples[0] - samples[samples.size - 1]).abs())
  expect power(samples[..2400]) > 0.1 * power(samples)
}

test "two seconds after a knock, only a hungry colony is still roaring" {
  expect knock_on(Example.content.colony()).size < 2 * sample_rate
  hungry = Example.hungry.colony()
  expect power(knock_on(hungry)[48_000..52_000]) > power(hum_of(hungry))
}
