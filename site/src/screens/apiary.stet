// The main screen: the orchard, the day and its news.
import icons { Icon }

import ../game
import ../pictures/orchard { Orchard }
import ../rules/season { Name }
import ../rules/weather { Bloom, Sky, days_per_bloom, season_days }
import ./harvest_home { Honey, Ledger }
import ./hive_panel { HivePanel, Invitation }
import ./news

pub view Apiary(on.replay) {
  live is_over = game.now.is_over()

  <div class="apiary">
    <div class="scene" class.dusk={game.is_night()}>
      <Orchard now={game.now} keeper_at={if @is_over { none } else { game.keeper_at }}/>
      <Today/>
      if not @is_over {
        <div class="stands">
          for name in Name.all { <Stand name={name}/> }
        </div>
      }
    </div>
    <div class="beside">
      if @is_over {
        <Honey on.replay={on.replay()}/>
      } else if game.keeper_at is some(name) {
        <HivePanel name={name} key={name}/>
      } else {
        <Invitation/>
      }
    </div>
    if @is_over { <Ledger/> } else { <Almanac/> }
  </div>
}

view Almanac() {
  <section class="panel almanac" aria-label="Almanac">
    <Calendar/>
    <div class="news" role="status">
      for line in news.mishaps(game.now) { <p class="danger">{line}</p> }
      <p>{news.almanac(game.now)}</p>
    </div>
    <button class.primary={game.keeper_at is not none} on.click={game.end_day()}>
      <Icon name={icons.moon}/>"End the day"
    </button>
  </section>
}

// A button that covers one hive in the picture. A second press steps back from it.
view Stand(name: Name) {
  live is_here = game.keeper_at == name
  live was_heard = game.now.visit(game.now.day, name).deeds.has(:listen)

  <button
    class="plain stand"
    class.heard={@was_heard}
    aria-label="Listen to {name.label}"
    aria-pressed={@is_here}
    on.click={if @is_here { game.step_back() } else { game.listen(name) }}
  >
    <span>
      <Icon name={if @was_heard and not @is_here { icons.check } else { icons.ear }}/>{name.label}
    </span>
  </button>
}

table sky_icon(sky: Sky) -> icons.Drawing {
  :sun   => icons.sun
  :cloud => icons.cloud
  :rain  => icons.cloud_rain
}

view Today() {
  live today = game.now.weather()

  <div class="today">
    <h2>
      if game.now.is_over() { "Harvest" } else { "Day {game.now.day + 1} of {season_days}" }
    </h2>
    <p><Icon name={sky_icon(@today.sky)}/>"{@today.sky.label}, {@today.air}°C"</p>
  </div>
}

view Calendar() {
  <ol class="calendar">
    for bloom in Bloom.all {
      first = Int(bloom) * days_per_bloom
      <li aria-current={bloom == game.now.weather().bloom}>
        <span class="days">
          for day in first..first + days_per_bloom {
            <i class.past={day < game.now.day} class.present={day == game.now.day}></i>
          }
        </span>
        {bloom.label}
      </li>
    }
  </ol>
}
