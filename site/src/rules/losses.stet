// Which queens a season takes. It draws no random numbers, so a seed's weather and starting
// colonies are the same under any rules.
import ./colony { Viability }
import ./rulebook { Rules }

// If a hive loses its queen on that day's night, whether the emergency cells that it builds will be
// living. Hives count from 0, and days from 1.
pub fn on_night(seed: u32, rules: Rules, hive: Int, day: Int) -> Viability? {
  if not rules.has_losses() { return none }
  (first, second) = if seed % 2 == 0 {
    (Viability.dead, Viability.living)
  } else {
    (Viability.living, Viability.dead)
  }

  if hive == seed % 3 and day == 2 + seed % 5 { return first }
  if hive == (seed % 3 + 1) % 3 and day == 8 + seed % 7 { return second }
  none
}
