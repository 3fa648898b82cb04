// All that one player has: the fragments that they've collected, and the cards made from them.
import server/store
import ./card { Card, is_within_allowance }
import ./fragments { all_fragments, Fragment }
import ./tables { Tables }

pub const max_cards = 60

pub data Forged { id: Text, card: Card }

// Forging takes nothing out of `collected`. What's spare is worked out from the cards, so that
// there's no second count to keep in step.
pub type Workshop {
  pub readonly collected: Map<Fragment, Size>,
  pub readonly cards: List<Forged> = [],
}
  claim @cards.size <= max_cards

  // No fragment is in two cards at once.
  claim every fragment in all_fragments {
    @cards.sum(forged => forged.card.uses(fragment)) <= (@collected.get(fragment) else 0)
  }

pub Workshop is store.Row, Equal

pub type Refusal =
  | over_allowance(cost: Int, allowance: Int)
  | not_enough(Fragment)
  | too_many_cards
  | no_such_card

pub fn Workshop.new() -> Workshop {
  Workshop { collected: Map.of(all_fragments, fragment => (fragment, fragment.in_kit())) }
}

// How many of this fragment the player has collected.
pub fn Workshop.owned(self, fragment: Fragment) -> Size { @collected.get(fragment) else 0 }

// How many of those aren't in a card.
pub fn Workshop.spare(self, fragment: Fragment) -> Int {
  @owned(fragment) - @cards.sum(forged => forged.card.uses(fragment))
}

pub fn Workshop.card(self, id: Str) -> Card? { @cards.first_where(forged => forged.id == id)?.card }

fn check_allowance(card: Card, tables: Tables) {
  if not card.fits(tables) {
    fail Refusal.over_allowance(card.cost(tables), tables.stats(card.frame).allowance)
  }
}

pub fn Workshop.forge(edit self, id: Str, card: Card, tables: Tables) {
  claim succeeds
    == (is_within_allowance(card, tables)
      and (old @cards).size < max_cards
      and every fragment in all_fragments { card.uses(fragment) <= (old self).spare(fragment) })
  claim @cards == if succeeds { old @cards + [Forged { id, card }] } else { old @cards }
  claim identical(@collected, old @collected)

  check_allowance(card, tables)
  if @cards.size >= max_cards { fail Refusal.too_many_cards }
  for fragment in all_fragments {
    if card.uses(fragment) > @spare(fragment) { fail Refusal.not_enough(fragment) }
  }

  @cards.push(Forged { id, card })
}

// Takes a card apart, so that its fragments are spare again.
pub fn Workshop.dismantle(edit self, id: Str) {
  claim succeeds == (old @cards).any(forged => forged.id == id)
  claim @cards == (old @cards).filter(forged => forged.id != id)
  claim identical(@collected, old @collected)

  if @card(id) is none { fail Refusal.no_such_card }
  @cards.retain(forged => forged.id != id)
}
