// A practice duel. It's fought by the same code as a night's, and is never saved.
import ./card { Deck, is_within_allowance }
import ./duel { Duel, Entry }
import ./events { Side }
import ./tables { Tables }

// A spar is refused if one of its sides has no card that fits.
pub data NothingToField {}

// `mine` takes `side`. It's none if the other side has no card that fits.
//
// Both entries are in the player's name, so a view of the duel shows them both benches.
pub fn fight(tables: Tables, player: Str, side: Side, mine: Deck, theirs: Deck) -> Duel? {
  claim terminates
  claim never panics
  claim (result is not none) == theirs.any(card => is_within_allowance(card, tables))
  claim if result is some(duel) {
    duel.host.fielded.all(card => is_within_allowance(card, tables))
      and duel.guest.fielded.all(card => is_within_allowance(card, tables))
  }

  if not theirs.any(card => card.fits(tables)) { return none }
  (own, other) = (Entry { player, deck: mine }, Entry { player, deck: theirs })
  if side is :host { Duel(tables, own, other) } else { Duel(tables, other, own) }
}

// From either side, a spar goes as the duel that a night would make of the same decks and tables.
pub proof fn goes_as_a_duel(tables: Tables, host: Entry, guest: Entry, player: Str, side: Side) {
  spec mine = if side is :host { host.deck } else { guest.deck }
  spec theirs = if side is :host { guest.deck } else { host.deck }
  claim if fight(tables, player, side, mine, theirs) is some(sparred) {
    go_alike(sparred, Duel(tables, host, guest))
  }
}

spec fn go_alike(a: Duel, b: Duel) -> Bool {
  a.battle == b.battle
    and a.host.fielded == b.host.fielded
    and a.host.benched == b.host.benched
    and a.guest.fielded == b.guest.fielded
    and a.guest.benched == b.guest.benched
}
