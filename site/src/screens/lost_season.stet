// Tells the player that it wasn't her doing, when her saved season has gone.
import icons { Icon }

import ../game

pub view LostSeason() {
  if game.is_telling_of_loss {
    <div class="alert warning lost">
      <p role="alert">"Your saved season couldn't be read, so this is a new one."</p>
      <button class="ghost small" on.click={game.dismiss_loss()}>
        <Icon name={icons.x}/>"Dismiss"
      </button>
    </div>
  }
}
