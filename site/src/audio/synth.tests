import ../rules/colony { Colony }
import ../rules/examples { Example }
import ../rules/jobs { Job, Worker }
import ../rules/sound { Roar, Sound }

fn power(samples: [F32]) -> F64 {
  samples.sum(sample => F64(sample * sample)) / F64(samples.size)
}

// The power that's left after a band-pass filter around `pitch`, which is run three times.
fn power_near(samples: [F32], pitch: F64) -> F64 {
  tuning = 2.0 * (tau / 2.0 * pitch / rate).sin()
  var filtered: List<F32> = copy samples
  for _ in 0..3 {
    var low = 0.0, band = 0.0
    for edit sample in filtered {
      low += tuning * band
      band += tuning * (F64(sample) - low - 0.3 * band)
      sample = F32(0.3 * band)
    }
  }

  power(filtered)
}

fn hum_of(bees: Colony) -> List<F32> { hum(score.all_notes(Sound.of(bees))) }

fn knock_on(bees: Colony) -> List<F32> { knock(Roar.of(bees).voices, Roar.of(bees).seconds()) }

fn joined_by(take bees: Colony, count: Size, job: Job) -> Colony {
  bees.workers += List.filled(count, Worker { age: 0, job })
  bees
}

test "an empty hive makes no sound at all" {
  expect hum_of(each(Example.all).colony(size: 0)).all(sample => sample == 0.0)
}

// Where each layer belongs, in hertz. These are written out, so that a slip in the score is
// noticed.
const registers = [74.0, 131.0, 196.0, 280.0, 392.0, 570.0, 950.0, 1750.0, 3000.0, 235.0]

test "one voice of any layer can be heard, and is loudest in its own register" {
  layer = each(Layer.all)
  samples = hum([Note { layer, voice: 0, voices: 1 }])
  expect power(samples).sqrt() > 0.005
  expect registers.max_by(pitch => power_near(samples, pitch)) == registers[Int(layer)]
}

test "every note of the score is in the samples" {
  notes = score.all_notes(Sound.of(Example.swarming.colony()))
  left_out = each(notes)
  expect hum(notes.filter(note => note != left_out)) != hum(notes)
}

test "the first queen to pipe stands out of a big, crowded, hot and hungry colony's hum" {
  piping = joined_by(joined_by(Example.swarming.colony(size: 200), 80, :fanning), 30, :begging)
  expect Sound.of(piping).voices(:piping) == 1
  day_before = Colony { ..piping, succession: :swarm_cells(2) }
  expect power_near(hum_of(piping), 570.0) > 3.0 * power_near(hum_of(day_before), 570.0)
}

test "a lone queen's toots stand out of the loudest moan" {
  living = Colony {
    ..Example.queenless.colony(size: 280),
    succession: :emergency_cells(:living, 5),
  }

  dead = Colony { ..living, succession: :emergency_cells(:dead, 5) }
  expect power_near(hum_of(living), 570.0) > 3.0 * power_near(hum_of(dead), 570.0)
}

test "the faintest warning that counts stands out of a big, hot, hungry colony's hum" {
  (job, count, pitch) = each((Job.idling, 22, 74.0), (Job.rearing, 9, 3000.0))
  noisy = joined_by(joined_by(Example.content.colony(size: 140), 100, :fanning), 40, :begging)
  expect noisy.count(job) == 0
  warning = joined_by(noisy, count, job)
  expect power_near(hum_of(warning), pitch) > 4.0 * power_near(hum_of(noisy), pitch)
}

test "hunger, heat and swarming are each loud in a register where the others are quiet" {
  hums = [Example.hungry, Example.hot, Example.swarming].map(example => hum_of(example.colony()))
  for own, pitch in [950.0, 1750.0, 74.0] {
    powers = hums.map(samples => power_near(samples, pitch))
    expect powers.count(other => 4.0 * other > powers[own]) == 1
  }
}

test "the moan, the growl and the whimpers are each loud where the other two are quiet" {
  examples = [Example.queenless, Example.crowded, Example.hungry]
  hums = examples.map(example => hum_of(example.colony()))
  for own, pitch in [235.0, 74.0, 950.0] {
    powers = hums.map(samples => power_near(samples, pitch))
    expect powers.count(other => 4.0 * other > powers[own]) == 1
  }
}

// The pitch of each tenth of a second in the middle of one note, by counting its cycles.
fn pitches_along(layer: Layer) -> List<Int> {
  note = Note { layer, voice: 0, voices: 1 }
  samples = hum([note])
  List.filled_by(12, tenth => {
    from = samples_in(note.start() + 0.6) + tenth * sample_rate / 10
    rises = List
      .filled_by(sample_rate / 10, at => from + at)
      .filter(at => samples[at] < 0.0 <= samples[at + 1])
    (rises.size - 1) * sample_rate / (rises[rises.size - 1] - rises[0])
  })
}

test "the moan's pitch keeps rising and falling, and the nurses' beside it is steady" {
  (moan, steady) = (pitches_along(:searching), pitches_along(:nursing))
  for waver in moan.chunks(4) {
    expect waver.any(pitch => pitch < 225) and waver.any(pitch => pitch > 245)
  }

  expect steady.all(pitch => (pitch - steady[0]).abs() <= 1)
}

test "more bees at a job make its layer louder" {
  job = each(
    Job.idling, Job.begging, Job.fanning, Job.warming, Job.rearing, Job.dancing, Job.foraging,
    Job.nursing, Job.searching,
  )
  empty = Example.content.colony(size: 0)
  (few, many) = (hum_of(joined_by(empty, 1, job)), hum_of(joined_by(empty, 48, job)))
  expect 0.0 < 2.0 * power(few) < power(many)
}

test "the loop has no click where it comes round" {
  samples = hum(score.notes(Sound.of(Example.content.colony()), :nursing))
  steps = List.filled_by(samples.size - 1, at => (samples[at + 1] - samples[at]).abs())
  expect steps.any(step => step >= (samples[0] - samples[samples.size - 1]).abs())
  expect power(samples[..2400]) > 0.1 * power(samples)
}

test "two seconds after a knock, only a hungry colony is still roaring" {
  expect knock_on(Example.content.colony()).size < 2 * sample_rate
  hungry = Example.hungry.colony()
  expect power(knock_on(hungry)[48_000..52_000]) > power(hum_of(hungry))
}

test "after the knuckle, a knock is only the sound of the guards" {
  after_knuckle = sample_rate / 5
  expect power(knock(0, 3.0)[..after_knuckle]).sqrt() > 0.05
  roars = [0, 1, 12].map(guards => power(knock(guards, 3.0)[after_knuckle..]))
  expect roars[0] == 0.0 and 0.0 < 4.0 * roars[1] < roars[2]
}

test "a roar dies away over the time that it's said to take" {
  seconds = each(1.0, 2.6, 5.0)
  quarters = knock(6, seconds)[..samples_in(seconds)].chunks(samples_in(seconds / 4.0)).map(power)
  expect quarters[0] > quarters[1] > quarters[2] > quarters[3] > 0.0
  expect quarters[3] < 0.1 * quarters[0]
}

test "the loudest colony doesn't clip" {
  var bees = Example.swarming.colony()
  for job in Job.all { bees = joined_by(bees, 60, job) }
  expect (hum_of(bees) + knock_on(bees)).all(sample => sample.abs() < 1.0)
}
