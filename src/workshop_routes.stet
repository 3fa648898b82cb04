// The routes by which a player works on their own fragments, cards and deck.
import error
import format
import json { Json }
import server/http { Request, Response, SignedIn }
import server/saved_state { Tx }
import server/verbs { Verbs }
import ./card { Card, CardChanges }
import ./card_view { CardView }
import ./fragments { all_fragments }
import ./refusals
import ./state { database, State }
import ./tables { Tables }
import ./workshop { CardIds, Refusal, Workshop }

pub fn add_routes(edit router: http.Router<Text>) {
  router.read("GET /fragments", list_fragments)
  router.read("GET /cards", list_cards)
  router.write("POST /cards", forge)
  router.write("PATCH /cards/:id", change_card)
  router.write("DELETE /cards/:id", dismantle)
  router.read("GET /deck", show_deck)
  router.write("PUT /deck", set_deck)
}

// Edits the workshop of the player whom the change is for.
fn edit_own(edit state: State, tx: Tx, work: fn(edit Workshop, Tables) fails Refusal) {
  var workshop = state.workshop_of(tx.user_id)
  work(edit workshop, state.tables) catch refusal { fail refusals.as_error(refusal) }
  state.workshops.put(tx.user_id, workshop)
}

data OwnedView is Json { name: Text, kind: Text, owned: Int, spare: Int }
data CollectionView is Json { fragments: List<OwnedView> }

fn collection_view(state: State, player: Str) -> CollectionView {
  workshop = state.workshop_of(player)
  CollectionView {
    fragments: all_fragments.map(fragment => OwnedView {
      name: fragment.name(),
      kind: fragment.kind(),
      owned: workshop.owned(fragment),
      spare: workshop.spare(fragment),
    }),
  }
}

fn list_fragments(caller: SignedIn<Text>, request: Request) -> CollectionView {
  database.read(request, state => collection_view(state, caller.id))
}

data ForgedView is Json { id: Text, card: format.Flat<CardView> }
data CardsView is Json { cards: List<ForgedView> }

fn forged_view(id: Str, card: Card, tables: Tables) -> ForgedView {
  ForgedView { id, card: format.Flat(card_view.of(card, tables)) }
}

fn cards_view(state: State, player: Str) -> CardsView {
  cards = state.workshop_of(player).cards
  CardsView { cards: cards.map(forged => forged_view(forged.id, forged.card, state.tables)) }
}

fn list_cards(caller: SignedIn<Text>, request: Request) -> CardsView {
  database.read(request, state => cards_view(state, caller.id))
}

fn forge(caller: SignedIn<Text>, request: Request, card: Card) -> Response {
  database.write(request, caller, (state, tx) => {
    id = tx.new_id()
    edit_own(edit state, tx, (workshop, tables) => workshop.forge(id, card, tables))
    http.json_of(201, forged_view(id, card, state.tables))
  })
}

fn change_card(
  caller: SignedIn<Text>,
  request: Request,
  id: Str,
  changes: CardChanges,
) -> Response {
  if changes == (CardChanges {}) {
    fail error.bad_request("send at least one of name, frame, trigger, target and effects")
  }

  database.write(request, caller, (state, tx) => {
    edit_own(edit state, tx, (workshop, tables) => workshop.change(id, changes, tables))
    card = state.workshop_of(tx.user_id).card(id) else panic("a changed card keeps its id")
    http.json_of(200, forged_view(id, card, state.tables))
  })
}

fn dismantle(caller: SignedIn<Text>, request: Request, id: Str) -> Response {
  database.write(request, caller, (state, tx) => {
    edit_own(edit state, tx, (workshop, _) => workshop.dismantle(id))
    http.empty(204)
  })
}

fn deck_cards(workshop: Workshop, tables: Tables) -> List<ForgedView> {
  var cards = List<ForgedView>()
  for slot, card in workshop.deck() {
    cards.push(forged_view(workshop.deck_ids[slot], card, tables))
  }

  cards
}

fn deck_view(state: State, player: Str) -> CardsView {
  CardsView { cards: deck_cards(state.workshop_of(player), state.tables) }
}

fn show_deck(caller: SignedIn<Text>, request: Request) -> CardsView {
  database.read(request, state => deck_view(state, caller.id))
}

data NewDeck is Json { cards: CardIds }

fn set_deck(caller: SignedIn<Text>, request: Request, new: NewDeck) -> Response {
  database.write(request, caller, (state, tx) => {
    edit_own(edit state, tx, (workshop, tables) => workshop.set_deck(new.cards, tables))
    http.json_of(200, deck_view(state, tx.user_id))
  })
}

// Whatever is in someone else's workshop makes no difference to what a player reads of their own.
// Nothing calls this. It's here to be proved.
pub fn reads_keep_secret(
  edit state: State,
  player: Str,
  other: Str,
  secret: Workshop,
) -> ProofOnly<Bool> fails nothing {
  claim result

  if other == player { return proof_only(true) }
  before = (collection_view(state, player), cards_view(state, player), deck_view(state, player))
  state.workshops.put(other, secret)
  after = (collection_view(state, player), cards_view(state, player), deck_view(state, player))
  proof_only(identical(before, after))
}
