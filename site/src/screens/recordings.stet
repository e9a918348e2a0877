// Replays any morning of the season, beside the truth about that colony.
import icons { Icon }

import ../game
import ../pictures/comb { Comb }
import ../preferences
import ../rules/colony { Colony }
import ../rules/season { Name }
import ../rules/sound { Layer, Roar, Sound }
import ./knock { ReplayedKnock }
import ./story
import ./timeline { Timeline }
import ./truth { RollCall, Tally, Vitals }
import ./turntable { AidChooser, Turntable }
import ./vocabulary { words }

pub view Recordings() {
  var name = game.keeper_at else Name.alder
  var day: Size = 0
  var is_advancing = false
  var is_paused = false
  var singled_out: Layer? = none

  fn choose(take chosen: (Name, Size)) {
    (@name, @day) = chosen
    @singled_out = none
    @is_paused = false
  }

  fn play_through() {
    choose((@name, if @day + 1 < game.now.day { @day } else { 0 }))
    @is_advancing = true
  }

  // A season can start over, here or in another tab, and take away what was chosen.
  task go_back_to_the_start {
    run while @day >= game.now.day
      or (@singled_out is not none and not game.now.is_truth_known(@day, @name))

    choose((@name, 0))
  }

  task advance {
    run while @is_advancing and not @is_paused
    restart on @name, @day

    await sleep(3s)
    if @day + 1 < game.now.day { choose((@name, @day + 1)) } else { @is_advancing = false }
  }

  if game.now.hive(@name).recordings.get(@day) is some(recording) {
    is_known = game.now.is_truth_known(@day, @name)
    whole = Sound.of(recording.morning)
    <div class="recordings">
      <section class="panel takes" aria-label="The season's recordings">
        <Timeline chosen={(@name, @day)} on.choose={choose(value)}/>
      </section>
      <section class="panel player {@name.name}" aria-label="The recording">
        <header><h2>"{@name.label} on day {@day + 1}"</h2><AidChooser/></header>
        <Turntable
          heard={if @singled_out is some(layer) { whole.only(layer) } else { whole }}
          aid={preferences.aid}
          is_tinted={is_known}
          is_paused={@is_paused}
        />
        <div class="controls">
          <button on.click={@is_paused = not @is_paused}>
            if @is_paused {
              <Icon name={icons.play}/>"Play"
            } else {
              <Icon name={icons.pause}/>"Pause"
            }
          </button>
          <button
            aria-pressed={@is_advancing}
            on.click={if @is_advancing { @is_advancing = false } else { play_through() }}
          >
            <Icon name={icons.fast_forward}/>"Play day by day"
          </button>
        </div>
        if game.now.visit(@day, @name).deeds.has(:knock) {
          <ReplayedKnock
            label="The morning's knock"
            roar={Roar.of(recording.morning)}
            aid={preferences.aid}
            key="{@name.name} {@day}"
          />
        }
      </section>
      <Truth name={@name} day={@day} bees={recording.morning} singled_out={edit @singled_out}/>
    </div>
  } else {
    <section class="panel notice">
      <Icon name={icons.disc_3}/>
      <h2>"No recordings yet"</h2>
      <p>
        "Each hive is recorded every morning. End your first day, and they'll begin to appear here."
      </p>
    </section>
  }
}

view Truth(name: Name, day: Size, bees: Colony, edit singled_out: Layer?) {
  live is_known = game.now.is_truth_known(day, name)

  <section class="panel" aria-label="The truth">
    <hgroup>
      <h2>
        if @is_known { "It was {truth.diagnosis(bees)}" } else { "The truth is sealed" }
      </h2>
      <p class="story">
        "{bees.weather.sky.label}, {bees.weather.air}°C. {story.of_day(game.now, name, day)}"
      </p>
    </hgroup>
    if @is_known { <Revealed bees={bees} singled_out={edit @singled_out}/> } else { <Sealed/> }
  </section>
}

view Revealed(bees: Colony, edit singled_out: Layer?) {
  <div class="findings">
    <div><Comb bees={bees} singled_out={@singled_out}/><Vitals bees={bees}/></div>
    <div>
      <RollCall bees={bees}>
        view line(layer) {
          <button
            class="plain solo"
            aria-label="{words(layer).bees}: {layer.bees_in(bees)}"
            aria-pressed={@singled_out == layer}
            on.click={@singled_out = if @singled_out == layer { none } else { layer }}
          >
            <Tally bees={bees} layer={layer}/>
          </button>
        }
      </RollCall>
      if bees.is_alive() {
        <small class="muted hint">"Choose a job to hear it alone."</small>
      }
    </div>
  </div>
}

view Sealed() {
  <div class="notice">
    <Icon name={icons.lock}/>
    <p>
      "You didn't look inside that day. After the harvest, every recording is shown beside the bees who made it."
    </p>
  </div>
}
