// A yes counts only for the season that was asked about. This proves that a diary tells whether
// it's still of that season, whatever has been done to it since. The page never calls it.
part of diary

pub type Change = made(Move) | started(seed: u32)

pub fn only_a_start_changes_the_season(asked_about: Diary, changes: [Change]) -> ProofOnly<Bool> {
  claim result

  var saved = copy asked_about
  var was_started = false
  for change in changes {
    invariant if was_started {
      saved.restarts > asked_about.restarts
    } else {
      saved.is_same_season_as(asked_about)
    }

    match change {
      :made(move) => saved.moves.push(move)
      :started(seed) => {
        saved.start_over(seed)
        was_started = true
      }
    }
  }

  proof_only(saved.is_same_season_as(asked_about) == not was_started)
}
