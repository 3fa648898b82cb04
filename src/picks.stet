// The cards that a player picks for a spar, and when that's refused.
import ./card { Card, Deck, is_within_allowance, max_deck_size }
import ./spar { NothingToField }
import ./tables { Tables }
import ./workshop { check_allowance, Refusal, Workshop }

// One of the player's own cards, by its id, or a draft, whose fragments they needn't own.
pub type Pick = own(Text) | draft(Card)
pub type Picks = List<Pick> where it.size <= max_deck_size

fn Pick.card(self, workshop: Workshop) -> Card? {
  match self {
    :own(id) => workshop.card(id)
    :draft(card) => card
  }
}

fn cards_of(picks: Picks, workshop: Workshop) -> Deck {
  picks.map(pick => pick.card(workshop) else fail Refusal.no_such_card)
}

// Equal drafts are fine.
fn repeats_a_card(picks: Picks) -> Bool {
  picks.any(pick => pick is :own(_) and picks.count(each => each == pick) > 1)
}

fn if_any_fits(take deck: Deck, tables: Tables) -> Deck {
  if not deck.any(card => card.fits(tables)) { fail NothingToField {} }
  deck
}

// README.md's rule for a list of cards, under Sparring. It's for claims alone, so keep it apart
// from the code that it checks.
spec fn are_allowed(picks: Picks, workshop: Workshop, tables: Tables) -> Bool {
  every pick in picks {
    match pick {
      :own(id) => picks.count(each => each == pick) == 1
        and workshop.card(id) is some(card)
        and is_within_allowance(card, tables)
      :draft(card) => is_within_allowance(card, tables)
    }
  }
}

spec fn are_picked(cards: Deck, picks: Picks, workshop: Workshop) -> Bool {
  cards.size == picks.size and every slot, pick in picks {
    match pick {
      :own(id) => workshop.card(id) == cards[slot]
      :draft(card) => card == cards[slot]
    }
  }
}

// Without `mine`, the player's current deck spars.
spec fn may_spar_with(mine: Picks?, workshop: Workshop, tables: Tables) -> Bool {
  match mine {
    some(picks) => not picks.is_empty() and are_allowed(picks, workshop, tables)
    none => workshop.deck().any(card => is_within_allowance(card, tables))
  }
}

spec fn is_my_deck(deck: Deck, mine: Picks?, workshop: Workshop) -> Bool {
  match mine {
    some(picks) => are_picked(deck, picks, workshop)
    none => deck == workshop.deck()
  }
}

// The player's side of a rematch, which is their current deck if they picked no cards.
pub fn my_deck(workshop: Workshop, tables: Tables, mine: Picks?) -> Deck {
  claim succeeds == may_spar_with(mine, workshop, tables)
  claim if succeeds { is_my_deck(result, mine, workshop) }

  picks = mine else return if_any_fits(workshop.deck(), tables)
  cards = cards_of(picks, workshop)
  if repeats_a_card(picks) { fail Refusal.repeated_card }
  for card in cards { check_allowance(card, tables) }
  if_any_fits(cards, tables)
}

pub data Decks { mine: Deck, theirs: Deck }

// Both sides of a spar against listed cards.
// Each refusal is tried on both lists before the next is.
pub fn decks(workshop: Workshop, tables: Tables, mine: Picks?, theirs: Picks) -> Decks {
  claim succeeds
    == (are_allowed(theirs, workshop, tables) and may_spar_with(mine, workshop, tables))
  claim if succeeds {
    are_picked(result.theirs, theirs, workshop) and is_my_deck(result.mine, mine, workshop)
  }

  listed: Picks = mine else []
  (my_cards, their_cards) = (cards_of(listed, workshop), cards_of(theirs, workshop))
  if repeats_a_card(listed) or repeats_a_card(theirs) { fail Refusal.repeated_card }
  for card in my_cards { check_allowance(card, tables) }
  for card in their_cards { check_allowance(card, tables) }

  deck = if mine is none { workshop.deck() } else { my_cards }
  Decks { mine: if_any_fits(deck, tables), theirs: their_cards }
}
