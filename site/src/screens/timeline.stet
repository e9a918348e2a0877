// A row of recordings for each hive. Where the truth is known, a bar shows the workers at each job.
import icons { Icon }

import ../game
import ../rules/hive { Recording }
import ../rules/jobs { Job }
import ../rules/season { Deed, Name }
import ../rules/weather { season_days }
import ./story

// Everyday work is at the bottom of a bar, so that trouble shows along the top.
const stacking: List<Job> = [
  :guarding, :nursing, :foraging, :dancing, :warming, :fanning, :begging, :idling, :rearing,
  :searching,
]

const workers_per_percent = 2.8

table mark(deed: Deed) -> icons.Drawing? {
  :listen or :knock => none
  :feed             => icons.droplet
  :add_box          => icons.package_plus
  :shade            => icons.umbrella
  :open             => icons.eye
  :cut_cells        => icons.scissors
  :give_queen       => icons.crown
}

pub view Timeline(chosen: (Name, Size), on.choose: (Name, Size)) {
  <div class="timeline" style.--days={season_days}>
    <span class="muted">"Day"</span>
    for day in 1..=season_days { <small class="muted">"{day}"</small> }
    for name in Name.all {
      <h3 class="name {name.name}">{name.label}</h3>
      for day, recording in game.now.hive(name).recordings key day {
        <button
          class="plain take"
          aria-label="{name.label}, day {day + 1}"
          aria-pressed={chosen == (name, day)}
          data-tip={story.of_day(game.now, name, day)}
          on.click={on.choose((name, day))}
        >
          <Bar recording={recording} is_known={game.now.is_truth_known(day, name)}/>
          <span class="marks">
            for deed in game.now.visit(day, name).deeds {
              if mark(deed) is some(icon) { <Icon name={icon} class="mark"/> }
            }
            if recording.outcome.has_swarmed { <Icon name={icons.tornado} class="swarmed danger"/> }
            if recording.outcome.starved > 0 { <Icon name={icons.skull} class="starved danger"/> }
          </span>
        </button>
      }
    }
  </div>
}

view Bar(recording: Recording, is_known: Bool) {
  <span class="bar" class.sealed={not is_known}>
    if is_known {
      for job in stacking {
        percent = F64(recording.morning.count(job)) / workers_per_percent
        if percent > 0.0 {
          <i class="{job.name}" style.height="{percent.round_to(1)}%"></i>
        }
      }
    }
  </span>
}
