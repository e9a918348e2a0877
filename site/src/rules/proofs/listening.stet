// A listen changes only the keeper's notes, but a later move could still read those. This proves
// that none does so to any effect. The page never calls it.
part of season

// A season turns out the same with every listen and knock left out.
pub fn listening_makes_no_difference(seed: u32, rules: Rules, moves: [Move]) -> ProofOnly<Bool> {
  claim result

  var heard = Season(seed, rules)
  var unheard = copy heard
  for move in moves {
    // They agree after every move, and not only at the end.
    invariant are_alike(heard, unheard)

    play_both(edit heard, edit unheard, move)
  }

  proof_only(identical(heard, Season { ..unheard, visits: heard.visits }))
}

fn play_both(edit heard: Season, edit unheard: Season, move: Move) {
  proved require are_alike(heard, unheard)
  claim are_alike(heard, unheard)

  // The notes that differ decide no refusal but a listen's or a knock's.
  prove if move is :tend(name, deed) and deed is not :listen | :knock {
    heard.refusal(name, deed) == unheard.refusal(name, deed)
  }

  heard.play(move)
  if move is not :tend(_, :listen | :knock) { unheard.play(move) }
  prove identical(heard.hives, unheard.hives)
}

// The two seasons differ only in their notes of listens and knocks.
spec fn are_alike(one: Season, other: Season) -> Bool {
  identical(one, Season { ..other, visits: one.visits })
    and every day: Day, name: Name, deed: Deed {
      deed is :listen | :knock
        or one.visit(day, name).deeds.has(deed) == other.visit(day, name).deeds.has(deed)
    }
}
