import ./sample_cards { medic, sample, storm, thorn, wall }

fn with_deck() -> Workshop {
  var own = Workshop()
  own.forge("thorn", thorn, Tables())
  own.forge("wall", wall, Tables())
  own.set_deck(["wall", "thorn"], Tables())
  own
}

test "picks keep their order, and a draft may come twice, or use fragments that aren't owned" {
  mine: Picks = [:draft(storm), :own("thorn"), :draft(storm)]
  expect decks(with_deck(), Tables(), mine, [:own("thorn"), :own("wall")])
    == Decks { mine: [storm, thorn, storm], theirs: [thorn, wall] }
}

test "the current deck spars for as long as one of its cards fits" {
  var tables = Tables()
  tables.set_base_price(:effect(:shield), 8)
  expect my_deck(with_deck(), tables, none) == [wall, thorn]
  expect decks(with_deck(), tables, none, [:own("thorn")]).mine == [wall, thorn]
  expect decks(with_deck(), tables, none, [:own("wall")]) fails :over_allowance(9, 8)

  tables.set_base_price(:effect(:strike), 5)
  expect my_deck(with_deck(), tables, none) fails NothingToField {}
  expect decks(with_deck(), tables, none, [:draft(medic)]) fails NothingToField {}
}

fn refusal_of(pick: fn() -> Deck fails Refusal | NothingToField) -> Refusal? {
  _ = pick() catch Refusal(given) { return given }
  none
}

test "the first refusal that applies is given, whichever list it's in" {
  dear: Picks = [:draft(sample(:knight, :hurt, :culprit, [:strike, :strike]))]
  faults: List<(Picks, Refusal)> = [
    ([:own("unknown")], :no_such_card),
    ([:own("thorn"), :own("thorn")], :repeated_card),
    (dear, :over_allowance(10, 8)),
  ]

  (a, b) = (each(0..3), each(0..3))
  (one, other) = (faults[a].0, faults[b].0)
  first = faults[min(a, b)].1
  expect refusal_of(() => decks(with_deck(), Tables(), one, other).mine) == first
  expect refusal_of(() => decks(with_deck(), Tables(), one + other, [:own("wall")]).mine) == first
  expect refusal_of(() => my_deck(with_deck(), Tables(), one + other)) == first
  expect decks(Workshop(), Tables(), none, dear) fails :over_allowance(10, 8)
}
