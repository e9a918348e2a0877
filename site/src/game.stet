// The season that's being played. Only its diary is kept, and the rest is worked out from that.
import storage

import ./rules/diary { Diary }
import ./rules/season { Deed, Move, Name }
import ./rules/weather { season_days }

var first_seed = random_seed()

live diary = storage.slot("diary", Diary(@first_seed))
pub live seed = @diary.value.seed
pub live now = @diary.value.replay()

// Her first move replaces a save that can't be read, and the news of it has to outlast that.
pub var is_telling_of_loss = false

task notice_loss {
  // A tab that already has a season keeps it, whatever another saves, so that one has lost nothing.
  run while @diary.is_unreadable and @diary.found is none

  // A screen reader announces an alert that's added to a page, but may not one that comes with it.
  await next_draw()
  @is_telling_of_loss = true
}

pub fn dismiss_loss() { @is_telling_of_loss = false }

// The hive that the keeper's ear is against.
pub var keeper_at: Name? = none

// The day on which she knocked at that hive, until its roar has settled.
var roaring_on: Int? = none

pub live is_roaring = @roaring_on == @now.day

// The day on which she last lifted a roof, until she puts it back.
var looking_on: Int? = none

pub live is_looking_inside =
  @looking_on == @now.day and @keeper_at is some(name) and @now.hive(name).bees.was_opened

// Once another tab has shut the hive it stays shut here, or it could reopen on top of a question.
task forget_look {
  run while @looking_on is not none and not @is_looking_inside

  close_hive()
}

pub fn random_seed() -> u32 { u32.wrap(Random.below(1_000_000)) }

// The diary of the season that's on the screen.
pub fn shown() -> Diary { @diary.value }

// A tab that was frozen may have missed what another has saved. Returns the diary as it now stands.
pub fn catch_up() -> Diary {
  @diary.read_again()
  @diary.value
}

fn play(move: Move) { @diary.change(it => it.moves.push(move)) }

// At night the day that's shown has been ended already, so the keeper can only listen.
pub fn allows(name: Name, deed: Deed) -> Bool {
  @now.refusal(name, deed) is none and (deed == :listen or not is_night())
}

// Returns whether the deed was done.
pub fn tend(name: Name, deed: Deed) -> Bool {
  if not allows(name, deed) { return false }
  play(:tend(name, deed))
  true
}

// Any control may come this way, since it can't change a hive. app.stet limits the other ways.
fn hear(name: Name, deed: Deed) -> Bool {
  proved require deed is :listen | :knock

  tend(name, deed)
}

pub fn listen(name: Name) {
  if @keeper_at != name { settle() }
  @keeper_at = name
  _ = hear(name, :listen)
}

pub fn step_back() {
  @keeper_at = none
  settle()
}

pub fn knock(name: Name) {
  if hear(name, :knock) { @roaring_on = @now.day }
}

pub fn settle() { @roaring_on = none }

// A second look on the same day costs nothing more.
pub fn look_inside(name: Name) {
  _ = tend(name, :open)
  @looking_on = @now.day
}

pub fn close_hive() { @looking_on = none }

// The night takes a moment, which also keeps a double click from losing a day.
pub action end_day() {
  skip if running

  today = @now.day
  await sleep(700ms)

  // Another tab may have ended the day meanwhile.
  if @now.day == today { play(:end_day) }
  if @keeper_at is some(name) { listen(name) }
}

pub fn is_night() -> Bool { end_day.running }

pub fn skip_to_harvest() {
  days_left = season_days - @now.day
  @diary.change(it => it.moves.grow_by(days_left, :end_day))
}

pub fn start(chosen_seed: u32) {
  end_day.stop()
  step_back()
  close_hive()
  dismiss_loss()
  @diary.change(it => it.start_over(chosen_seed))
}
