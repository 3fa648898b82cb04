// All that one player has: the fragments that they've collected, the cards made from them, and
// their deck.
import server/store
import ./card { Card, CardChanges, Deck, is_within_allowance, max_deck_size }
import ./fragments { all_fragments, Fragment }
import ./tables { Tables }

pub const max_cards = 60

pub data Forged { id: Text, card: Card }

pub type CardIds = List<Text> where it.size <= max_deck_size, "can have at most 5 cards"

// Forging takes nothing out of `collected`. What's spare is worked out from the cards, so that
// there's no second count to keep in step.
pub type Workshop {
  pub readonly collected: Map<Fragment, Size>,
  pub readonly cards: List<Forged> = [],
  pub readonly deck_ids: CardIds = [],
}
  claim @cards.size <= max_cards

  // No fragment is in two cards at once.
  claim every fragment in all_fragments {
    @cards.sum(forged => forged.card.uses(fragment)) <= (@collected.get(fragment) else 0)
  }

  // The deck has only the player's own cards, and none of them twice.
  claim every id in @deck_ids { @cards.any(forged => forged.id == id) }
  claim every id in @deck_ids { @deck_ids.count(each => each == id) == 1 }

pub Workshop is store.Row, Equal

pub type Refusal =
  | over_allowance(cost: Int, allowance: Int)
  | not_enough(Fragment)
  | too_many_cards
  | no_such_card
  | repeated_card

pub fn Workshop.new() -> Workshop {
  Workshop { collected: Map.of(all_fragments, fragment => (fragment, fragment.in_kit())) }
}

// How many of this fragment the player has collected.
pub fn Workshop.owned(self, fragment: Fragment) -> Size { @collected.get(fragment) else 0 }

// How many of those aren't in a card.
pub fn Workshop.spare(self, fragment: Fragment) -> Int {
  claim 0 <= result <= @owned(fragment)

  @owned(fragment) - @cards.sum(forged => forged.card.uses(fragment))
}

pub fn Workshop.collect(edit self, prize: Fragment) {
  claim every fragment: Fragment {
    @owned(fragment) == (old self).owned(fragment) + if fragment == prize { 1 } else { 0 }
  }

  claim @cards == old @cards and @deck_ids == old @deck_ids

  @collected[prize] = @owned(prize) + 1
}

pub fn Workshop.card(self, id: Str) -> Card? {
  claim (result is not none) == @cards.any(forged => forged.id == id)
  claim if result is some(card) {
    @cards.any(forged => forged.id == id and forged.card == card)
  }

  @cards.first_where(forged => forged.id == id)?.card
}

pub fn check_allowance(card: Card, tables: Tables) {
  if not card.fits(tables) {
    fail Refusal.over_allowance(card.cost(tables), tables.stats(card.frame).allowance)
  }
}

pub fn Workshop.forge(edit self, id: Str, card: Card, tables: Tables) {
  claim succeeds
    == (is_within_allowance(card, tables)
      and (old @cards).size < max_cards
      and every fragment in all_fragments { card.uses(fragment) <= (old self).spare(fragment) })
  claim @cards == if succeeds { old @cards + [Forged { id, card }] } else { old @cards }
  claim identical(@collected, old @collected) and @deck_ids == old @deck_ids

  check_allowance(card, tables)
  if @cards.size >= max_cards { fail Refusal.too_many_cards }
  for fragment in all_fragments {
    if card.uses(fragment) > @spare(fragment) { fail Refusal.not_enough(fragment) }
  }

  @cards.push(Forged { id, card })
}

// Whether the player owns enough for all of their cards, with `card` in place of `was`.
spec fn has_parts_for(workshop: Workshop, card: Card, was: Card) -> Bool {
  every fragment in all_fragments {
    in_others = workshop.cards.sum(forged => forged.card.uses(fragment)) - was.uses(fragment)
    in_others + card.uses(fragment) <= workshop.owned(fragment)
  }
}

// Changes a card where it is. The fragments that are already in it are free for it to use.
pub fn Workshop.change(edit self, id: Str, changes: CardChanges, tables: Tables) {
  claim if (old self).card(id) is some(before) {
    wanted = before.with_changes(changes)
    if not has_parts_for(old self, wanted, before) {
      fails :not_enough(_)
    } else if is_within_allowance(wanted, tables) or wanted == before {
      succeeds and @card(id) == wanted
    } else {
      fails :over_allowance(_, _)
    }
  } else {
    fails :no_such_card
  }

  claim if fails { identical(self, old self) }

  // No other card is touched, and none is moved, added or dropped.
  claim @cards.size == (old @cards).size and every place, forged in old @cards {
    @cards[place].id == forged.id and (forged.id == id or @cards[place] == forged)
  }

  claim identical(@collected, old @collected) and @deck_ids == old @deck_ids

  at = @cards.find_where(forged => forged.id == id) else fail Refusal.no_such_card
  was = @cards[at].card
  card = was.with_changes(changes)
  for fragment in all_fragments {
    if card.uses(fragment) > @spare(fragment) + was.uses(fragment) {
      fail Refusal.not_enough(fragment)
    }
  }

  if card != was { check_allowance(card, tables) }
  @cards[at].card = card
}

// Takes a card apart, so that its fragments are spare again. If it's in the deck, the others close
// up.
pub fn Workshop.dismantle(edit self, id: Str) {
  claim succeeds == (old @cards).any(forged => forged.id == id)
  claim @cards == (old @cards).filter(forged => forged.id != id)
  claim @deck_ids == (old @deck_ids).filter(each => each != id)
  claim identical(@collected, old @collected)

  if @card(id) is none { fail Refusal.no_such_card }
  @deck_ids.retain(each => each != id)
  @cards.retain(forged => forged.id != id)
}

pub fn Workshop.set_deck(edit self, ids: CardIds, tables: Tables) {
  claim succeeds == every id in ids {
    ids.count(each => each == id) == 1
      and (old self).card(id) is some(card)
      and ((old @deck_ids).has(id) or is_within_allowance(card, tables))
  }

  // Whatever the prices, a player can keep their deck, put it in another order or take cards out.
  claim if ids.all(id => (old @deck_ids).has(id) and ids.count(each => each == id) == 1) {
    succeeds
  }

  claim @deck_ids == if succeeds { ids } else { old @deck_ids }
  claim identical(@collected, old @collected) and @cards == old @cards

  for id in ids {
    card = @card(id) else fail Refusal.no_such_card
    if not @deck_ids.has(id) { check_allowance(card, tables) }
    if ids.count(each => each == id) > 1 { fail Refusal.repeated_card }
  }

  @deck_ids = ids
}

pub fn Workshop.deck(self) -> Deck {
  claim never panics
  claim result.size == @deck_ids.size
  claim every slot, id in @deck_ids { @card(id) == result[slot] }

  @deck_ids.map(id => @card(id) else panic("the deck has only the workshop's cards"))
}
