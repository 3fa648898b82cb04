import ./sample_cards { first_tables, medic, sample }

test "a card that costs more than its frame allows is refused" {
  var workshop = Workshop()
  expect workshop.forge(
    "a",
    sample(:golem, :hurt, :opposite, [:strike]),
    first_tables,
  ) fails :over_allowance(7, 6)
  expect workshop == Workshop()
  workshop.forge("a", sample(:knight, :hurt, :opposite, [:strike]), first_tables)
}

test "a fragment is in one card at a time, and comes back when that's dismantled" {
  var workshop = Workshop()
  workshop.forge("a", medic, first_tables)
  expect workshop.spare(:trigger(:ally_falls)) == 0 and workshop.spare(:effect(:heal)) == 1
  expect workshop.forge("b", medic, first_tables) fails :not_enough(:trigger(:ally_falls))

  workshop.dismantle("a")
  expect workshop == Workshop()
  expect workshop.dismantle("a") fails :no_such_card
}

test "an effect that's used twice takes two fragments" {
  var workshop = Workshop()
  expect workshop.forge(
    "a",
    sample(:wisp, :falls, :culprit, [:weaken, :weaken]),
    first_tables,
  ) fails :not_enough(:effect(:weaken))
}

test "a workshop holds 60 cards" {
  var workshop = Workshop { collected: Map.of(all_fragments, fragment => (fragment, Size(99))) }
  for i in 0..60 { workshop.forge("{i}", medic, first_tables) }
  expect workshop.forge("60", medic, first_tables) fails :too_many_cards
}

fn with_two_cards() -> Workshop {
  var workshop = Workshop()
  workshop.forge("a", medic, first_tables)
  workshop.forge("b", sample(:knight, :hurt, :opposite, [:strike]), first_tables)
  workshop
}

test "a deck keeps its order, and loses a card that's dismantled" {
  var workshop = with_two_cards()
  workshop.set_deck(["b", "a"], first_tables)
  expect workshop.deck().map(each => each.frame) == [:knight, :golem]
  workshop.dismantle("b")
  expect workshop.deck_ids == ["a"]
}

test "a deck is refused for an unknown card, a repeat or a card that no longer fits" {
  var workshop = with_two_cards(), dearer = Tables()
  dearer.set_base_price(:effect(:strike), 5)
  expect workshop.set_deck(["a", "c"], first_tables) fails :no_such_card
  expect workshop.set_deck(["a", "b", "a"], first_tables) fails :repeated_card
  expect workshop.set_deck(["a", "b"], dearer) fails :over_allowance(9, 8)
  expect workshop == with_two_cards()
}

test "a changed card keeps its id and its places, and frees what it no longer uses" {
  var workshop = with_two_cards()
  workshop.set_deck(["b", "a"], first_tables)
  workshop.change("a", CardChanges { target: :itself, effects: [:heal, :heal] }, first_tables)
  expect workshop.cards.map(forged => forged.id) == ["a", "b"]
  expect workshop.deck() == [
    sample(:knight, :hurt, :opposite, [:strike]),
    Card { ..medic, target: :itself, effects: [:heal, :heal] },
  ]

  expect workshop.spare(:target(:neighbor)) == 2 and workshop.spare(:effect(:heal)) == 0
}

test "a change is refused for an unknown card, then a missing fragment, then its cost" {
  var workshop = with_two_cards()
  rare_and_dear = CardChanges { name: "New", effects: [:strike, :stun] }
  expect workshop.change("c", rare_and_dear, first_tables) fails :no_such_card
  expect workshop.change("b", rare_and_dear, first_tables) fails :not_enough(:effect(:stun))

  (taken, cramped) =
    (CardChanges { trigger: :ally_falls }, CardChanges { name: "New", frame: :golem })
  expect workshop.change("b", taken, first_tables) fails :not_enough(:trigger(:ally_falls))
  expect workshop.change("b", cramped, first_tables) fails :over_allowance(7, 6)
  expect workshop == with_two_cards()
}

test "a workshop with 60 cards can still change them" {
  var workshop = Workshop { collected: Map.of(all_fragments, fragment => (fragment, Size(60))) }
  for i in 0..60 { workshop.forge("{i}", medic, first_tables) }
  workshop.change("30", CardChanges { target: :itself }, first_tables)
  expect workshop.cards.size == 60
  expect workshop.cards[30] == Forged { id: "30", card: Card { ..medic, target: :itself } }
}
