// A mystery colony to diagnose by sound alone.
import icons { Icon }

import ../preferences { Aid }
import ../rules/examples { Example }
import ../rules/sound { Sound }
import ./turntable { Turntable }

table Guess | label: Str  | example: Example | clue: Str {
  hungry    | "Hungry"    | :hungry          | "Those falling whimpers are workers begging for food."
  hot       | "Hot"       | :hot             | "That rush of air is workers fanning the nest."
  swarming  | "Swarming"  | :swarming        | "Idle workers growl, rearers tick, and a young queen toots, with no moan."
  queenless | "Queenless" | :queenless       | "That wavering moan is workers searching for their queen. With it, ticking foretells no swarm."
  content   | "Content"   | :content         | "There are only nurses, foragers and dancers."
}

// Colonies come in this many sizes, so that no answer can be learned by heart.
const sizes = 40

fn Guess.sound(self, extra_bees: Size) -> Sound {
  Sound.of(@example.colony(size: 100 + extra_bees))
}

data Round { answer: Guess, heard: Sound, guess: Guess? = none }

pub view EarTest() {
  var round: Round? = none
  var right = 0
  var asked = 0

  fn deal() {
    answer = Guess.all[Random.below(Guess.all.size)]
    @round = Round { answer, heard: answer.sound(Random.below(sizes)) }
  }

  fn make_guess(guess: Guess) {
    if edit @round is some(round) and round.guess is none {
      round.guess = guess
      @asked += 1
      if guess == round.answer { @right += 1 }
    }
  }

  <section class="panel ear-test" tabindex="-1">
    <h2>"What is this colony telling you?"</h2>
    if @round is some(round) {
      <Turntable heard={round.heard} aid={aid_for(round)} is_tinted={round.guess is not none}/>
      <div class="guesses">
        for guess in Guess.all {
          <button disabled={round.guess is not none} on.click={make_guess(guess)}>
            {guess.label}
          </button>
        }
      </div>
      <p class="outcome" role="status">{outcome(round)}</p>
      if round.guess is not none {
        <button class="primary" autofocus on.click={deal()}>"Next colony"</button>
      }
      if @asked > 0 { <p class="score muted">"{@right} of {@asked} right"</p> }
    } else {
      <Icon name={icons.ear}/>
      <p>
        "Tell hunger, heat, swarming and a lost queen apart, with no trace to help and no bees at stake."
      </p>
      <button class="primary" on.click={deal()}>"Play a colony"</button>
    }
  </section>
}

// The trace would give the answer away, but someone who relies on captions keeps them.
fn aid_for(round: Round) -> Aid {
  if preferences.aid == :words { :words } else if round.guess is none { :ears } else { :trace }
}

fn outcome(round: Round) -> Text {
  guess = round.guess else return ""
  "{if guess == round.answer { "Yes" } else { "No" }}, it's {round.answer.name}. {round.answer.clue}"
}

test "every mystery colony has its own clue's sounds, and no other's" {
  answer = each(Guess.all)
  heard = answer.sound(each(0..sizes))
  expect (heard.voices(:begging) > 0) == (answer == :hungry)
  expect (heard.voices(:fanning) > 0) == (answer == :hot)
  expect (heard.voices(:searching) > 0) == (answer == :queenless)
  expect (heard.voices(:rearing) > 0) == (answer is :swarming | :queenless)
  for layer in [sound.Layer.idling, :piping] {
    expect (heard.voices(layer) > 0) == (answer == :swarming)
  }
}
