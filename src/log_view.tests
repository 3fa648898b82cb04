import ./card { Card }
import ./duel { Entry }
import ./sample_cards { sample }
import ./tables { Tables }

test "a log reads as a story" {
  thorn = Card { ..sample(:knight, :hurt, :culprit, [:strike]), name: "Thorn" }
  guard = Card { ..sample(:wisp, :duel_begins, :itself, [:shield]), name: "Guard" }
  duel =
    Duel(Tables(), Entry { player: "ann", deck: [thorn] }, Entry { player: "bo", deck: [guard] })
  expect of(duel, duel.battle.log).map(line => "{line.line} {line.text}").join("\n") == """
    0 The duel begins.
    1 Guard (guest 0) reacts to line 0.
    2 Guard (guest 0) gains 2 shield, and has 2.
    3 Round 1 begins.
    4 Guard (guest 0) attacks Thorn (host 0).
    5 Thorn (host 0) takes 1 damage, and has 11 health.
    6 Thorn (host 0) reacts to line 5.
    7 Guard (guest 0) blocks 2 damage, and has 0 shield.
    8 Thorn (host 0) attacks Guard (guest 0).
    9 Guard (guest 0) takes 3 damage, and has 4 health.
    10 Round 2 begins.
    11 Guard (guest 0) attacks Thorn (host 0).
    12 Thorn (host 0) takes 1 damage, and has 10 health.
    13 Thorn (host 0) reacts to line 12.
    14 Guard (guest 0) takes 2 damage, and has 2 health.
    15 Thorn (host 0) attacks Guard (guest 0).
    16 Guard (guest 0) takes 2 damage, and has 0 health.
    17 Guard (guest 0) falls.
    """
}
