// The buttons with which the keeper acts on what she's heard.
import icons { Icon }
import widgets/toasts

import ../game
import ../rules/season { Deed, Name, Refusal }
import ../rules/waste { Warning }
import ./asking { Subject }
import ./guidance

table excuse(refusal: Refusal) -> Str {
  :season_over    => "The season is over"
  :done_today     => "Done for today"
  :no_bees        => "There are no bees"
  :no_syrup       => "No syrup left"
  :no_boxes       => "No boxes left"
  :too_tall       => "It can't go higher"
  :already_shaded => "The parasol is here"
  :not_open       => "The hive is shut"
  :no_cells       => "There are none"
  :no_spare_queen => "No spare queen left"
}

// The question, and the label of its no.
table wording(warning: Warning, hive: Str) -> (Text, Text) {
  :takes_no_syrup   | _ => ("{hive} won't take any syrup. Feed it anyway?", "Keep it")
  :would_kill_her   | _ => ("{hive} would kill her. Give her anyway?", "Keep her")
  :might_kill_her   | _ => ("{hive} might kill her. Give her anyway?", "Keep her")
  :holds_next_queen | _ => ("{hive}'s next queen is in these cells. Cut them out anyway?", "Keep them")
}

// Does a deed at once, or asks first if it may be a waste.
pub fn request(name: Name, deed: Deed) {
  // A question, or a no, saves nothing. app.stet says when a deed may be carried out.
  claim never uses Storage.set except [carry_out]

  // This catches up with the save, so it comes before anything is read of the hive.
  today = asking.day_as_saved()
  if not game.allows(name, deed) { return }
  match waste.warning(game.now, name, deed) {
    some(warning) => ask_first(name, deed, warning, today)
    none => carry_out(name, deed)
  }
}

action ask_first(name: Name, deed: Deed, warning: Warning, today: Subject) {
  skip if running

  (question, no) = wording(warning, name.label)
  if await asking.is_sure(today, question, "Do it anyway", decline: no, is_destructive: true) {
    carry_out(name, deed)
  }
}

fn carry_out(name: Name, deed: Deed) {
  if not game.tend(name, deed) { return }
  notice = match deed {
    :feed => "You set a jar of syrup at {name.label}'s door."
    :add_box => "You slide an empty box under {name.label}."
    :shade => "You move the parasol over {name.label}."
    :give_queen => "You set the queen's cage at {name.label}'s door."
    else => return
  }

  toasts.show(notice, duration: 3s)
}

// Under its label is a `note`, or else the reason why it can't be done.
view DeedButton(label: Str, icon: icons.Drawing, tip: Str, note: Str, refusal: Refusal?, on.press) {
  live detail: Text = if refusal is some(why) { excuse(why) } else { note }

  <button
    class="deed"
    aria-label={label}
    data-tip={tip}
    aria-description={@detail}
    disabled={refusal is not none or game.is_night()}
    on.click={on.press()}
  >
    <Icon name={icon}/>
    <b>{label}</b>
    <small>{@detail}</small>
  </button>
}

pub view CareButtons(name: Name) {
  live bees = game.now.hive(name).bees
  live advice = guidance.under(game.now.rules)

  <div class="deeds">
    <DeedButton
      label="Feed"
      icon={icons.droplet}
      tip="For falling whimpers, or a roar that lingers"
      note="{game.now.syrup_left.with_noun("jar", "jars")} of syrup"
      refusal={game.now.refusal(name, :feed)}
      on.press={request(name, :feed)}
    />
    <DeedButton
      label="Add space"
      icon={icons.package_plus}
      tip={@advice.space_tip}
      note={game.now.boxes_left.with_noun("spare box", "spare boxes")}
      refusal={game.now.refusal(name, :add_box)}
      on.press={request(name, :add_box)}
    />
    <DeedButton
      label="Shade"
      icon={icons.umbrella}
      tip="For a rush of air on a sunny day"
      note="Your one parasol"
      refusal={game.now.refusal(name, :shade)}
      on.press={request(name, :shade)}
    />
    <DeedButton
      label="Look inside"
      icon={icons.eye}
      tip="{@advice.look_tip} It chills the hive, and costs {@advice.price_in_full}."
      note={
        if not @bees.is_alive() {
          "{excuse(:no_bees)}"
        } else if @bees.was_opened {
          "Already chilled today"
        } else {
          "Costs {@advice.price_in_brief}"
        }
      }
      refusal={none}
      on.press={game.look_inside(name)}
    />
    if game.now.rules.has_losses() {
      <DeedButton
        label="Give the queen"
        icon={icons.crown}
        tip="For a moan. A colony that has a queen, or living cells, kills her."
        note="Your one spare queen"
        refusal={game.now.refusal(name, :give_queen)}
        on.press={request(name, :give_queen)}
      />
    }
  </div>
}
