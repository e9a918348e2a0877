// The ways to cut a season short. None can be undone, so each asks first.
import icons { Icon }
import widgets/dialog
import widgets/menus

import ../game

// A yes is about the season that she could see, and another tab may have started one since.
fn is_sure(question: Text, detail: Text, accept: Text, is_destructive: Bool = false) -> Bool {
  when_asked = game.shown()
  is_yes =
    await dialog.confirm(question, detail: detail, accept: accept, is_destructive: is_destructive)
  is_yes and game.catch_up().is_same_season_as(when_asked)
}

pub action ask_to_start(is_new: Bool) {
  skip if running

  question = if is_new { "Start again with new bees?" } else { "Start again with the same bees?" }
  detail = "This season's recordings will be lost."
  if await is_sure(question, detail, "Start again", is_destructive: true) {
    game.start(if is_new { game.random_seed() } else { game.seed })
  }
}

pub action ask_to_skip() {
  skip if running

  detail = "The bees will fend for themselves for the rest of the season."
  if await is_sure("Skip to the harvest?", detail, "Leave them to it") { game.skip_to_harvest() }
}

pub view SeasonMenu() {
  <menus.Menu class="ghost">
    view label() { "Season"<Icon name={icons.chevron_down}/> }
    if not game.now.is_over() {
      <menus.MenuItem on.click={ask_to_skip()}>"Skip to the harvest"</menus.MenuItem>
    }
    <menus.MenuItem on.click={ask_to_start(is_new: false)}>"Try this season again"</menus.MenuItem>
    <menus.MenuItem on.click={ask_to_start(is_new: true)}>"Start a new season"</menus.MenuItem>
  </menus.Menu>
}
