// The ways to cut a season short. None can be undone, so each asks first.
import icons { Icon }
import widgets/menus

import ../game
import ./asking

pub action ask_to_start(is_new: Bool) {
  skip if running

  question = if is_new { "Start again with new bees?" } else { "Start again with the same bees?" }
  detail = "This season's recordings will be lost."
  season = asking.season_as_shown()
  if await asking.is_sure(season, question, "Start again", detail: detail, is_destructive: true) {
    game.start(if is_new { game.random_seed() } else { game.seed })
  }
}

pub action ask_to_skip() {
  skip if running

  detail = "The bees will fend for themselves for the rest of the season."
  season = asking.season_as_shown()
  if await asking.is_sure(season, "Skip to the harvest?", "Leave them to it", detail: detail) {
    game.skip_to_harvest()
  }
}

pub view SeasonMenu() {
  <menus.Menu class="ghost">
    view label() { "Season"<Icon name={icons.chevron_down}/> }
    if not game.now.is_over() {
      <menus.MenuItem on.click={ask_to_skip()}>"Skip to the harvest"</menus.MenuItem>
    }
    <menus.MenuItem on.click={ask_to_start(is_new: false)}>"Try this season again"</menus.MenuItem>
    <menus.MenuItem on.click={ask_to_start(is_new: true)}>"Start a new season"</menus.MenuItem>
  </menus.Menu>
}
