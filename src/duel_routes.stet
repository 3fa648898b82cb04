// A player's past duels. Only the two who fought one can see it.
import error
import json { Json }
import server/http { Request, SignedIn }
import server/verbs { Verbs }
import ./duel_view { DuelView, Summary }
import ./paging { Wanted }
import ./state { database }

pub fn add_routes(edit router: http.Router<Text>) {
  router.read("GET /duels", list)
  router.read("GET /duels/:id", show)
  router.read("GET /duels/:id/replay", replay)
}

data DuelsView { duels: List<Summary>, next: Text? }
DuelsView is Json { writes_null = true }

fn list(caller: SignedIn<Text>, request: Request, wanted: Wanted) -> DuelsView {
  accounts = database.members()
  database.read(request, state => {
    own = state.duels.all_with_key(it => it.player, caller.id)
    page = paging.newest_first(own, wanted, (id, past) => {
      duel_view.summary(id, past, past.duel.battle, caller.id, accounts)
    })

    DuelsView { duels: page.items, next: page.next }
  })
}

// With the log that was saved on the night.
fn show(caller: SignedIn<Text>, request: Request, id: Str) -> DuelView {
  accounts = database.members()
  database.read(request, state => {
    past = error.found(state.duels.get(id))
    duel_view.of(id, past, past.duel.battle, caller.id, accounts)
  })
}

// The same, but fought again just now.
fn replay(caller: SignedIn<Text>, request: Request, id: Str) -> DuelView {
  accounts = database.members()
  database.read(request, state => {
    past = error.found(state.duels.get(id))
    _ = error.found(past.duel.side_of(caller.id))  // First, so that others always get 404.
    battle = past.duel.replay() else fail error.other("duel {id} doesn't replay as it was fought")
    duel_view.of(id, past, battle, caller.id, accounts)
  })
}
