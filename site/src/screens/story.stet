// A past day at one hive, in a sentence or two.
import ../rules/season { Deed, Name, Season }
import ./vocabulary

table in_the_past(deed: Deed) -> Text {
  :listen     => "listened"
  :knock      => "knocked"
  :feed       => "fed it"
  :add_box    => "added a box"
  :shade      => "shaded it"
  :open       => "looked inside"
  :cut_cells  => "cut out the queen cells"
  :give_queen => "gave it the queen"
}

pub fn of_day(now: Season, name: Name, day: Size) -> Text {
  deeds = now.visit(day, name).deeds.map(in_the_past)
  outcome = now.hive(name).recordings[day].outcome
  var told = "You {vocabulary.listed(deeds) else "didn't visit"}."
  if outcome.has_swarmed { told += " It swarmed that evening." }
  if outcome.starved > 0 {
    told += " {outcome.starved.with_noun("bee", "bees")} starved that night."
  }

  told
}
