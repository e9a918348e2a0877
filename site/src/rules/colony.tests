import ./examples { Example }
import ./fixtures { roll_call }

fn after(example: Example, care: Care) -> Colony {
  var bees = example.colony()
  bees.receive(care)
  bees
}

test "a content colony guards, nurses, dances and forages" {
  bees = Example.content.colony()
  expect roll_call(bees) == "6 guarding, 42 nursing, 5 dancing, 67 foraging"
  expect (bees.days_of_food(), bees.percent_full(), bees.temperature()) == (6, 72, 35)
}

test "a hungry colony begs until it's fed" {
  expect Example.hungry.colony().count(:begging) == 15
  expect after(:hungry, each(Care.add_box, Care.shade)).count(:begging) == 15
  expect after(:hungry, :feed).count(:begging) == 0
  expect after(:hungry, :feed).days_of_food() == 5
}

test "syrup is wasted on a colony that has plenty" {
  expect after(:content, :feed) == Example.content.colony()
}

test "a hot colony fans, and shade helps more than space" {
  expect Example.hot.colony().count(:fanning) == 34 and Example.hot.colony().temperature() == 37
  expect after(:hot, :add_box).count(:fanning) == 29
  expect after(:hot, :shade).count(:fanning) == 5 and not after(:hot, :shade).is_hot()
}

test "a crowded colony idles until it has space" {
  expect Example.crowded.colony().count(:idling) == 30
  expect after(:crowded, :feed).is_crowded()
  expect after(:crowded, :add_box).count(:idling) == 0
}

test "cutting out the queen cells ends the rearing and the piping" {
  (before, cut) = (Example.swarming.colony(), after(:swarming, :cut_cells))
  expect (before.count(:rearing), before.piping_queens()) == (16, 1)
  expect (cut.count(:rearing), cut.piping_queens()) == (0, 0)
}

test "opening a hive sets its foragers to warming the brood" {
  expect roll_call(after(:content, :open)) == "6 guarding, 72 warming, 42 nursing"
  expect after(:content, :open).temperature() == 29
}

test "half of a queenless colony searches, ahead of every other job, and nobody nurses" {
  expect roll_call(Example.queenless.colony(size: 121))
    == "7 guarding, 12 rearing, 5 dancing, 36 foraging, 61 searching"
  expect roll_call(Example.queenless.colony(size: 1)) == "1 searching"
  expect after(:queenless, each(Care.all)).count(:searching) == 60
}
