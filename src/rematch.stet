// What a spar may take from a past duel.
import server/members { Members }
import ./card { Deck }
import ./duel { Duel, Outcome, outcome_for }
import ./events { Side }

// `side` is the one that the player had, and `cards` are those that fought them. `opponent` is a
// name, or none if that player has left.
pub data Rematch { duel_id: Text, opponent: Text?, was: Outcome, side: Side, cards: Deck }

// It's none for someone else's duel.
pub fn of(duel_id: Str, duel: Duel, player: Str, accounts: Members) -> Rematch? {
  claim (result is not none) == (player == duel.host.player or player == duel.guest.player)
  claim if result is some(rematch) {
    if player == duel.host.player {
      rematch.side is :host and rematch.cards == duel.guest.fielded
    } else {
      rematch.side is :guest and rematch.cards == duel.host.fielded
    }
  }

  side = try duel.side_of(player)
  theirs = if side is :host { duel.guest } else { duel.host }
  opponent = accounts.get(theirs.player)?.name
  Rematch { duel_id, opponent, was: outcome_for(side, duel.battle), side, cards: theirs.fielded }
}

// No part of a rematch depends on the cards that were benched in the duel.
pub proof fn takes_only_what_fought(
  duel_id: Str,
  a: Duel,
  b: Duel,
  player: Str,
  accounts: Members,
) {
  require a.host.player == b.host.player and a.guest.player == b.guest.player
  require a.host.fielded == b.host.fielded and a.guest.fielded == b.guest.fielded
  require a.battle.winner == b.battle.winner

  claim if of(duel_id, a, player, accounts) returns of_a {
    if of(duel_id, b, player, accounts) returns of_b { of_a == of_b }
  }
}
