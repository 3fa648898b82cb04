import ./card { Deck }
import ./duel { Duel, Entry }
import ./sample_cards { sample, thorn }
import ./tables { Tables }

// The deck's report, after it has taken that side against `theirs`.
fn report_on(deck: Deck, side: Side, theirs: Deck) -> Report {
  (own, other) = (Entry { player: "ann", deck }, Entry { player: "bob", deck: theirs })
  duel = if side is :host { Duel(Tables(), own, other) } else { Duel(Tables(), other, own) }
  var report = Report(duel.lineup(side), Workshop())
  report.add(side, duel.battle.log)
  report
}

test "rows close up over a benched card, and leave out blocked damage and overkill" {
  dear = sample(:golem, :hurt, :culprit, [:strike])

  // It has 7 health and 2 shield, and is hit for 10 in all.
  guard = sample(:wisp, :duel_begins, :itself, [:shield])
  expect report_on([dear, thorn], each(Side.all), [guard]).rows
    == [Row { slot: 0, name: "Thorn", reactions: 2, damage: 7 }]
}

test "a card's healing includes its own, but not what's past full health" {
  mender = sample(:knight, :hurt, :itself, [:heal])

  // It goes first, and lands three blows of 1 before it falls.
  gnat = sample(:wisp, :falls, :itself, [:heal])
  expect report_on([mender], each(Side.all), [gnat]).rows
    == [Row { slot: 0, name: "Sample", reactions: 3, damage: 7, healing: 3 }]
}

test "a shortfall counts each use in each card, less what has been collected" {
  triple = sample(:wisp, :falls, :opposite, [:strike, :strike, :strike])
  var own = Workshop()
  own.collect(:effect(:strike))
  expect missing([triple, triple], own)
    == [Shortfall { name: "falls", count: 1 }, Shortfall { name: "strike", count: 2 }]
}
