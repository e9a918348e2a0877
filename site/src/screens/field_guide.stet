// Teaches each layer of the hum, from example colonies whose bees are really doing that job.
import icons { Icon }

import ../game
import ../pictures/disc { Disc }
import ../rules/examples { Example }
import ../rules/sound { Layer, Roar, Sound }
import ./guidance
import ./knock { ReplayedKnock }
import ./turntable { Turntable }
import ./vocabulary { words }

data Entry { key layer: Layer, example: Example, meaning: Text }

// Hunger can come with any other sound, so this ends any advice to wait.
const still_feed = "A colony that whimpers still needs feeding."

const entries: List<Entry> = [
  Entry {
    layer: :begging,
    example: :hungry,
    meaning: "Hunger. They have under two days of food, and it's louder as that runs out. Feed them, whatever else you hear. A small colony's whimpers can be faint with no food left, but a knock tells.",
  },
  Entry {
    layer: :fanning,
    example: :hot,
    meaning: "Heat. Fanners can't forage, and a hot nest loses brood. Shade helps on a sunny day.",
  },
  Entry {
    layer: :warming,
    example: :chilled,
    meaning: "Cold, from the weather or a lifted roof. The cold will pass by itself. {still_feed}",
  },
  Entry {
    layer: :idling,
    example: :crowded,
    meaning: "Crowding. With no moan, it's the first warning of a swarm. They have no comb to work on. Add space once it's loud.",
  },
  Entry {
    layer: :rearing,
    example: :swarming,
    meaning: "Queen cells. With no moan, it's the second warning, and space still works until you hear toots. With a moan, it foretells no swarm.",
  },
  Entry {
    layer: :piping,
    example: :swarming,
    meaning: "With no moan, they swarm tonight or tomorrow, unless you look inside and cut out the cells. With a moan, a new queen is coming, so leave the cells alone. {still_feed}",
  },
  Entry {
    layer: :nursing,
    example: :content,
    meaning: "The steady note of brood being fed. The bigger the colony, the fuller it sounds.",
  },
  Entry {
    layer: :foraging,
    example: :content,
    meaning: "Traffic at the door. Every bee with a trouble to see to is one fewer bringing in honey.",
  },
  Entry {
    layer: :dancing,
    example: :content,
    meaning: "Good flowers have been found. When the dancing stops, little is coming in.",
  },
  Entry {
    layer: :searching,
    example: :queenless,
    meaning: "No queen. Half the workers are searching for her, and no brood hatches until there's another.",
  },
]

pub view FieldGuide() {
  var chosen: Entry? = none

  <div class="guide">
    <div class="entries">
      for entry in entries {
        <button
          class="plain entry {entry.layer.name}"
          aria-label={words(entry.layer).bees}
          aria-description={entry.meaning}
          aria-pressed={@chosen == entry}
          on.click={@chosen = if @chosen == entry { none } else { entry }}
        >
          <Disc heard={Sound.of(entry.example.colony()).only(entry.layer)} is_tinted={true}/>
          <span><i>{words(entry.layer).noise}</i><b>{words(entry.layer).bees}</b></span>
          <small>{entry.meaning}</small>
        </button>
      }
      <Choices/>
    </div>
    <section class="panel" aria-label="Listening bench">
      <div class="bench">
        if @chosen is some(entry) {
          <Sample entry={entry}/>
        } else {
          <Icon name={icons.audio_lines}/>
          <h2>"Ten sounds in one hum"</h2>
          <p>
            "Choose one to hear it. On a disc, time runs clockwise, and higher notes are nearer the rim."
          </p>
        }
      </div>
      <h3>"The knock"</h3>
      <p class="muted">
        "The guards roar for a second if they have five days of food, and for five seconds if they have none. It warns of hunger before anyone whimpers."
      </p>
      <ReplayedKnock label="Well fed" roar={Roar.of(Example.content.colony())}/>
      <ReplayedKnock label="Starving" roar={Roar.of(Example.hungry.colony())}/>
    </section>
  </div>
}

view Choices() {
  <section class="panel choices" aria-label="At a moan">
    <h3>"At a moan, you have three choices"</h3>
    <p class="muted">
      "The colony tries to rear a queen in emergency cells. Just one of a season's two losses has "
      "dead cells, and they tick as living ones do. A colony that ends queenless gives no jars."
    </p>
    <ul>
      <li>
        <b>"Look inside"</b>" to see whether the cells are alive. That holds them back a day. "
        "Cutting out living cells can doom the colony."
      </li>
      <li>
        <b>"Wait for toots."</b>" Living cells toot on the moan's fifth and sixth days, or a day "
        "later for each look, and then leave a queen. Dead ones never do. {still_feed}"
      </li>
      <li>
        <b>"Gamble your one spare queen."</b>" A colony with no queen and no living cells accepts "
        "her that night. Any other kills her."
      </li>
    </ul>
    if guidance.under(game.now.rules).caveat is some(caveat) { <p>{caveat}</p> }
  </section>
}

view Sample(entry: Entry) {
  var is_alone = true
  live whole = Sound.of(entry.example.colony())

  <Turntable
    heard={if @is_alone { @whole.only(entry.layer) } else { @whole }}
    aid={:trace}
    is_tinted={true}
  />
  <div class="segmented">
    <button aria-pressed={@is_alone} on.click={@is_alone = true}>"Alone"</button>
    <button aria-pressed={not @is_alone} on.click={@is_alone = false}>"In the whole hive"</button>
  </div>
}
