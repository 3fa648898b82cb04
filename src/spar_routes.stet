// Sparring: practice duels that are fought at once, with today's tables.
import error
import server/http { Request, Response, SignedIn }
import server/members { Members }
import server/verbs { Verbs }
import ./picks { Decks, Picks }
import ./refusals
import ./rematch { Rematch }
import ./spar { NothingToField }
import ./spar_request { NewSpar, Opposition }
import ./spar_view
import ./state { database, PastDuel, State }
import ./workshop { Refusal }

pub fn add_routes(edit router: http.Router<Text>) {
  // It's added as a read, so the compiler checks that it saves nothing.
  router.read("POST /spars", post_spar)
}

// Someone else's duel gets 404, as if it didn't exist.
fn find_rematch(id: Str, past: PastDuel, player: Str, accounts: Members) -> Rematch {
  claim succeeds == (player == past.duel.host.player or player == past.duel.guest.player)

  error.found(rematch.of(id, past.duel, player, accounts))
}

fn hold_spar(
  state: State,
  player: Str,
  listed: Picks?,
  against: Opposition,
  accounts: Members,
) -> Response {
  (workshop, tables) = (state.workshop_of(player), state.tables)
  match against {
    :cards(others) => {
      Decks { mine, theirs } = picks.decks(workshop, tables, listed, others)
      http.json_of(200, spar_view.of_one(workshop, tables, player, :host, mine, theirs))
    }
    :duel(id) => {
      past = error.found(state.duels.get(id))
      Rematch { side, cards, .. } = find_rematch(id, past, player, accounts)
      mine = picks.my_deck(workshop, tables, listed)
      http.json_of(200, spar_view.of_one(workshop, tables, player, side, mine, cards))
    }
    :recent(count) => {
      mine = picks.my_deck(workshop, tables, listed)
      latest = state.duels.all_with_key(it => it.player, player).reversed().limit(count)
      rematches = latest.to_list().map(((id, past)) => find_rematch(id, past, player, accounts))
      http.json_of(200, spar_view.of_series(workshop, tables, player, mine, rematches))
    }
  }
}

fn post_spar(caller: SignedIn<Text>, request: Request, new: NewSpar) -> Response {
  (listed, against, accounts) = (new.my_picks(), new.opposition(), database.members())
  database.read(request, state => {
    hold_spar(state, caller.id, listed, against, accounts) catch failure {
      fail match failure {
        Refusal(refusal) => refusals.as_error(refusal)
        NothingToField(_) =>
          error.new(422, "a side has no card that fits", code: "nothing_to_field")
        error.Error(other) => other
      }
    }
  })
}
