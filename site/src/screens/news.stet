// What the keeper can tell each morning without going near a hive.
import ../rules/season { Name, Season }
import ../rules/weather { Bloom, days_per_bloom }

table outlook(bloom: Bloom) -> Str {
  :dandelion => "A cold, thin start to the year. One of these hives came out of winter light."
  :apple     => "The orchard is in flower. Honey and young bees will soon fill the comb."
  :gap       => "The blossom is over and nothing has followed it. The bees must live on their stores."
  :lime      => "The limes are dripping with nectar, and the hottest days are here. This is the crop."
}

// Whatever went wrong yesterday.
pub fn mishaps(now: Season) -> List<Text> {
  var lines = List<Text>()
  for name in Name.all {
    hive = now.hive(name)
    yesterday = hive.recordings.last() else continue
    outcome = yesterday.outcome
    if outcome.has_swarmed {
      lines.push("{name.label} has swarmed. Half its bees have left, with half its honey.")
    }

    if outcome.starved > 0 and hive.bees.is_alive() {
      lines.push(
        "You find {outcome.starved.with_noun("starved bee", "starved bees")} under {name.label}."
      )
    } else if outcome.starved > 0 {
      lines.push("The last of {name.label}'s bees have starved.")
    } else if yesterday.morning.is_alive() and not hive.bees.is_alive() {
      lines.push(
        "{name.label} has died out. The last of its bees grew old, with none to follow them."
      )
    }
  }

  lines
}

// A bloom is introduced on its first day. On the others, the keeper looks to tomorrow.
pub fn almanac(now: Season) -> Text {
  if now.day % days_per_bloom == 0 { return outlook(now.weather().bloom) }
  tomorrow = now.forecast.get(now.day + 1) else return "This is the last day before the harvest."
  "Tomorrow: {tomorrow.sky.label.lower_ascii()}, {tomorrow.air}°C."
}
