// The cards that a player picks for a spar, and when that's refused.
import ./card { Card, Deck, is_within_allowance, max_deck_size }
import ./spar { NothingToField }
import ./tables { Tables }
import ./workshop { check_allowance, Refusal, Workshop }

// One of the player's own cards, by its id, or a draft, whose fragments they needn't own.
pub type Pick = own(Text) | draft(Card)
pub type Picks = List<Pick> where it.size <= max_deck_size

fn Pick.card(self, workshop: Workshop) -> Card? {
  match self {
    :own(id) => workshop.card(id)
    :draft(card) => card
  }
}

fn cards_of(picks: Picks, workshop: Workshop) -> Deck {
  picks.map(pick => pick.card(workshop) else fail Refusal.no_such_card)
}

// Equal drafts are fine.
fn repeats_a_card(picks: Picks) -> Bool {
  picks.any(pick => pick is :own(_) and picks.count(each => each == pick) > 1)
}

// The ticket's rule, for claims alone.
spec fn are_allowed(picks: Picks, workshop: Workshop, tables: Tables) -> Bool {
  every pick in picks {
    match pick {
      :own(id) => picks.count(each => each == pick) == 1
        and workshop.card(id) is some(card)
        and is_within_allowance(card, tables)
      :draft(card) => is_within_allowance(card, tables)
    }
  }
}

spec fn are_picked(cards: Deck, picks: Picks, workshop: Workshop) -> Bool {
  cards.size == picks.size and every slot, pick in picks {
    match pick {
      :own(id) => workshop.card(id) == cards[slot]
      :draft(card) => card == cards[slot]
    }
  }
}

pub data Decks { mine: Deck, theirs: Deck }

// Without `mine`, the player's current deck spars. `theirs` is empty for a rematch. Each refusal is
// tried on both lists before the next is.
pub fn decks(workshop: Workshop, tables: Tables, mine: Picks?, theirs: Picks) -> Decks {
  claim succeeds
    == (are_allowed(theirs, workshop, tables) and match mine {
      some(picks) => not picks.is_empty() and are_allowed(picks, workshop, tables)
      none => workshop.deck().any(card => is_within_allowance(card, tables))
    })

  claim if succeeds {
    are_picked(result.theirs, theirs, workshop) and match mine {
      some(picks) => are_picked(result.mine, picks, workshop)
      none => result.mine == workshop.deck()
    }
  }

  listed: Picks = mine else []
  (my_cards, their_cards) = (cards_of(listed, workshop), cards_of(theirs, workshop))
  if repeats_a_card(listed) or repeats_a_card(theirs) { fail Refusal.repeated_card }
  for card in my_cards { check_allowance(card, tables) }
  for card in their_cards { check_allowance(card, tables) }

  my_deck = if mine is none { workshop.deck() } else { my_cards }
  if not my_deck.any(card => card.fits(tables)) { fail NothingToField {} }
  Decks { mine: my_deck, theirs: their_cards }
}
