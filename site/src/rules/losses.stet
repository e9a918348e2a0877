// Which queens a season takes. It draws no random numbers, so a seed's weather and starting
// colonies are the same under any rules.
import ./colony { Cells }
import ./rulebook { Rules }

// The emergency cells that a hive will build, if it loses its queen on that day's night. Hives
// count from 0, and days from 1.
pub fn on_night(seed: u32, rules: Rules, hive: Int, day: Int) -> Cells? {
  if not rules.has_losses() { return none }
  (first, second) = if seed % 2 == 0 {
    (Cells.dead, Cells.living)
  } else {
    (Cells.living, Cells.dead)
  }

  if hive == seed % 3 and day == 2 + seed % 5 { return first }
  if hive == (seed % 3 + 1) % 3 and day == 8 + seed % 7 { return second }
  none
}
