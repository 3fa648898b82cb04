import ./card { Card, Deck }
import ./duel { Entry }
import ./events { ChangeKind }
import ./first_duels { Matchup, matchup }
import ./sample_cards { guest, host, sample, thorn }
import ./tables { Tables }

test "a log reads as a story" {
  guard = Card { ..sample(:wisp, :duel_begins, :itself, [:shield]), name: "Guard" }
  duel =
    Duel(Tables(), Entry { player: "ann", deck: [thorn] }, Entry { player: "bob", deck: [guard] })
  expect of(duel, duel.battle.log).map(line => "{line.line} {line.text}").join("\n") == """
    0 The duel begins.
    1 Guard (guest 0) reacts to line 0.
    2 Guard (guest 0) gains 2 shield, and has 2.
    3 Round 1 begins.
    4 Guard (guest 0) attacks Thorn (host 0).
    5 Thorn (host 0) takes 1 damage, and has 11 health.
    6 Thorn (host 0) reacts to line 5.
    7 Guard (guest 0) blocks 2 damage, and has 0 shield.
    8 Thorn (host 0) attacks Guard (guest 0).
    9 Guard (guest 0) takes 3 damage, and has 4 health.
    10 Round 2 begins.
    11 Guard (guest 0) attacks Thorn (host 0).
    12 Thorn (host 0) takes 1 damage, and has 10 health.
    13 Thorn (host 0) reacts to line 12.
    14 Guard (guest 0) takes 2 damage, and has 2 health.
    15 Thorn (host 0) attacks Guard (guest 0).
    16 Guard (guest 0) takes 2 damage, and has 0 health.
    17 Guard (guest 0) falls.
    """
}

fn words(kind: ChangeKind, amount: Size, now: Size) -> Text {
  change_words(Change { kind, card: host(0), by: guest(0), amount, now })
}

test words {
  :hurt, 0, 5      => "is unharmed"
  :healed, 0, 5    => "is already at full health"
  :healed, 2, 5    => "is healed for 2, and has 5 health"
  :empowered, 1, 3 => "gains 1 attack, and has 3"
  :weakened, 0, 0  => "has no attack to lose"
  :weakened, 1, 2  => "loses 1 attack, and has 2"
  :stunned, 1, 2   => "is stunned, and will miss 2 attacks"
}

// Each card is named for where it stands.
fn named(deck: Deck, side: Str) -> Deck {
  List.filled_by(deck.size, slot => Card { ..deck[slot], name: "{side}-{slot}" })
}

test "each line has its event's fields, and names its card" (seed: u32) {
  Matchup { tables, host: hosts, guest: guests } = matchup(seed)
  duel = Duel(
    tables,
    Entry { player: "ann", deck: named(hosts, "host") },
    Entry { player: "bob", deck: named(guests, "guest") },
  )

  for at, line in of(duel, duel.battle.log) {
    var expected = Line { line: at, kind: "", text: line.text }
    (expected.kind, expected.card, expected.other) = match duel.battle.log[at] {
      :duel_begins => ("duel_begins", none, none)
      :round_begins(_) => ("round_begins", none, none)
      :attacks(card, target) => ("attacks", card, target)
      :misses_turn(card) => ("misses_turn", card, none)
      :reacts(card, _) => ("reacts", card, none)
      :out_of_charges(card) => ("out_of_charges", card, none)
      :changes(change) => (change.kind.name, change.card, change.by)
      :falls(card, by) => ("falls", card, by)
    }

    if duel.battle.log[at] is :reacts(_, cause) { expected.cause = cause }
    if duel.battle.log[at] is :changes(it) { (expected.amount, expected.now) = (it.amount, it.now) }
    expect line == expected
    if line.card is some(card) {
      expect line.text.starts_with("{card.side.name}-{card.slot} (")
    }
  }
}
