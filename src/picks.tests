import ./sample_cards { sample, storm, thorn, wall }

fn with_deck() -> Workshop {
  var own = Workshop()
  own.forge("thorn", thorn, Tables())
  own.forge("wall", wall, Tables())
  own.set_deck(["wall", "thorn"], Tables())
  own
}

test "picks keep their order, and a draft may come twice, or use fragments that aren't owned" {
  mine: Picks = [:draft(storm), :own("thorn"), :draft(storm)]
  expect decks(with_deck(), Tables(), mine, [:own("thorn"), :own("wall")])
    == Decks { mine: [storm, thorn, storm], theirs: [thorn, wall] }
}

test "the current deck spars for as long as one of its cards fits" {
  var tables = Tables()
  tables.set_base_price(:effect(:shield), 8)
  expect decks(with_deck(), tables, none, []).mine == [wall, thorn]
  expect decks(with_deck(), tables, none, [:own("wall")]) fails :over_allowance(9, 8)

  tables.set_base_price(:effect(:strike), 5)
  expect decks(with_deck(), tables, none, []) fails NothingToField {}
}

test "the first refusal that applies is given, whichever list it's in" {
  dear: Picks = [:draft(sample(:knight, :hurt, :culprit, [:strike, :strike]))]
  faults: List<(Picks, Refusal)> = [
    ([:own("unknown")], :no_such_card),
    ([:own("thorn"), :own("thorn")], :repeated_card),
    (dear, :over_allowance(10, 8)),
  ]

  (a, b) = (each(0..3), each(0..3))
  (mine, theirs): (Picks, Picks) = if each(false, true) {
    (faults[a].0, faults[b].0)
  } else {
    (faults[a].0 + faults[b].0, [])
  }

  var refusal: Refusal? = none
  _ = decks(with_deck(), Tables(), mine, theirs) catch Refusal(given) { refusal = given }
  expect refusal == faults[min(a, b)].1
  expect decks(Workshop(), Tables(), none, dear) fails :over_allowance(10, 8)
}
