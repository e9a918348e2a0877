import random

test "every season has the same flowers and the same share of rain" (seed: u32) {
  var rng = random.new(seed)
  days = forecast(edit rng)
  expect days.size == season_days
  expect [0, 5, 6, 12, 23].map(day => days[day].bloom)
    == [:dandelion, :dandelion, :apple, :gap, :lime]
  expect days.count(day => day.sky == :rain) == 4
  expect days[0].sky == :sun
  expect days.all(day => 10 <= day.air <= 31)
}

expect Weather { bloom: :apple, sky: :cloud, air: 20 }.nectar() == 5
expect Weather { bloom: :apple, sky: :rain, air: 20 }.nectar() == 1
