// The season that's being played. Only its diary is kept, and the rest is worked out from that.
import storage

import ./rules/season { Diary, Move }

var first_seed = random_seed()

live diary = storage.slot("diary", Diary { seed: @first_seed })
pub live now = @diary.value.replay()

fn random_seed() -> u32 { u32.wrap(Random.below(1_000_000)) }

fn play(move: Move) { @diary.change(it => it.moves.push(move)) }

// The night takes a moment, which also keeps a double click from losing a day.
pub action end_day() {
  skip if running

  today = @now.day
  await sleep(700ms)

  // Another tab may have ended the day meanwhile.
  if @now.day == today { play(:end_day) }
}
