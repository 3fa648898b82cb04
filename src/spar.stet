// A practice duel. It's fought by the same code as a night's, and is never saved.
import ./card { Deck }
import ./duel { Duel, Entry }
import ./events { Side }
import ./tables { Tables }

// `mine` takes `side`. It's none if the other side has no card that fits.
//
// Both entries are in the player's name, so a view of the duel shows them both benches.
pub fn fight(tables: Tables, player: Str, side: Side, mine: Deck, theirs: Deck) -> Duel? {
  if not theirs.any(card => card.fits(tables)) { return none }
  (own, other) = (Entry { player, deck: mine }, Entry { player, deck: theirs })
  if side is :host { Duel(tables, own, other) } else { Duel(tables, other, own) }
}
