// Asks first. Another tab may be at the season while a question is open, so the season is noted
// before it, and the save is read again after a yes.
import widgets/dialog

import ../game
import ../rules/diary { Diary }

// What a yes counts for: the day that the diary had come to, or its whole season.
pub type Subject = day(Diary) | season(Diary)

// A deed's question goes by the hive as it really stands, so this first catches the tab up with the
// save. A tab that went by its screen might waste a jar on a hive that's no longer hungry, unasked.
pub fn day_as_saved() -> Subject { :day(game.catch_up()) }

// A skip or a new start is about the season that she could see, so this must not catch up. If it
// did, her yes might end or wipe a season that another tab has begun, and she has never seen.
pub fn season_as_shown() -> Subject { :season(game.shown()) }

// Whether she says yes, and the save is still of what she was asked about.
pub fn is_sure(
  about: Subject,
  question: Str,
  accept: Str,
  decline: Str? = none,
  detail: Str = "",
  is_destructive: Bool = false,
) -> Bool {
  is_yes = await dialog.confirm(
    question,
    detail: detail,
    accept: accept,
    decline: decline,
    is_destructive: is_destructive,
  )
  if not is_yes { return false }

  saved = game.catch_up()
  match about {
    :day(when_asked) => saved.is_same_day_as(when_asked)
    :season(when_asked) => saved.is_same_season_as(when_asked)
  }
}
