// The game rests on a look's having a price. This proves that it has one, by playing the same night
// with the look and without it. The page never calls it.
part of season

pub fn a_look_halves_the_brood(evening: Season, name: Name) -> ProofOnly<Bool> {
  require evening.rules != :first
  require evening.refusal(name, :open) is none and not evening.hive(name).bees.was_opened
  claim result

  var shut = copy evening
  var opened = copy evening
  opened.play(:tend(name, :open))
  prove night.eggs_hatched(opened.hive(name).bees, evening.rules)
    == night.eggs_hatched(shut.hive(name).bees, evening.rules) / 2
  shut.play(:end_day)
  opened.play(:end_day)

  // Nothing hatches in a colony that dies out, as a starving one may for want of the foraging.
  (left, looked_at) = (shut.hive(name).bees, opened.hive(name).bees)
  proof_only(
    not (left.is_alive() and looked_at.is_alive())
      or colony.newborn(looked_at.workers) == colony.newborn(left.workers) / 2
  )
}
