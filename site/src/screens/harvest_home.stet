// The end of a season: the honey, and how each colony fared.
import icons { Icon }
import extra/data_table

import ../game
import ../rules/colony { Colony }
import ../rules/harvest
import ../rules/season { Name }
import ./season_menu

live reports = Name.all.map(name => harvest.report(game.now, name))

fn bad_ending(name: Name, bees: Colony) -> Text? {
  if not bees.is_alive() { return "{name.label} is dead, and gives no jars." }
  if bees.has_queen() { none } else { "{name.label} is queenless, and gives no jars." }
}

table verdict(has_lost: Bool, has_swarmed: Bool, has_starved: Bool, has_looked: Bool) -> Str {
  true | false | false | _     => "Not every colony came through. Replay the season, and listen for the moan."
  true | _     | _     | _     => "Not every colony came through. Replay the season, and listen for the warnings."
  _    | false | false | false => "No bee starved or swarmed, and you never lifted a roof. That's keeping by ear."
  _    | false | false | true  => "No bee starved or swarmed. Could you do it without lifting a roof?"
  _    | true  | false | _     => "Nobody starved, but a swarm got away. Replay the days before it, and listen for the growl."
  _    | false | true  | _     => "Nobody swarmed, but some bees starved. Replay the days before, and listen for whimpers."
  _    | true  | true  | _     => "Bees starved and bees swarmed. They told you first, and it's all in the recordings."
}

pub view Honey(on.replay) {
  live jars = harvest.jars(game.now)
  live jars_alone = harvest.jars_if_left_alone(game.seed, game.now.rules)
  live endings = Name.all.filter_map(name => bad_ending(name, game.now.hive(name).bees))

  <section class="panel honey" aria-label="The harvest">
    <h2>"{@jars.with_noun("jar", "jars")} of honey"</h2>
    <div class="shelf">
      for _ in 0..@jars { <Jar/> }
    </div>
    <p class="muted">"Left alone, these bees would have given {@jars_alone}."</p>
    for ending in @endings { <p class="ending danger">{ending}</p> }
    <p class="verdict">
      {verdict(
        not @endings.is_empty(),
        @reports.any(hive => hive.swarms > 0),
        @reports.any(hive => hive.starved > 0),
        @reports.any(hive => hive.looks > 0),
      )}
    </p>
    <button class="primary" autofocus on.click={on.replay()}>
      <Icon name={icons.disc_3}/>"Replay it beside the truth"
    </button>
    <button class="ghost" on.click={season_menu.ask_to_start(is_new: true)}>
      "Keep another season"
    </button>
  </section>
}

view Jar() {
  <svg class="jar" viewBox="0 0 24 30" aria-hidden="true">
    <rect x="2" y="5" width="20" height="24" rx="6" fill="#e39c1f"/>
    <rect x="4" y="1" width="16" height="5" rx="1.5" fill="#f7e7c3"/>
    <path d="M6 11v11" stroke="#ffe6a3" stroke-width="1.6" stroke-linecap="round"/>
  </svg>
}

fn figure(field: Str, label: Str) -> data_table.Column {
  data_table.column(field, label, width: 100, numeric: true)
}

pub view Ledger() {
  live columns = [
    data_table.column("hive", "Hive", width: 100),
    figure("jars", "Jars"),
    figure("workers", "Workers"),
    figure("swarms", "Swarms"),
    figure("starved", "Starved"),
    figure("listens", "Listens"),
    figure("looks", "Looks"),
  ]
  live table = data_table.table(@reports, row => row.hive, @columns, is_paged: false)

  <div class="panel ledger"><data_table.Table table={@table} label="How each colony fared"/></div>
}
