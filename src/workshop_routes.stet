// The routes by which a player works on their own fragments, cards and deck.
import json { Json }
import server/http { Request, SignedIn }
import server/verbs { Verbs }
import ./fragments { all_fragments }
import ./state { database }

pub fn add_routes(edit router: http.Router<Text>) { router.read("GET /fragments", list_fragments) }

data OwnedView is Json { name: Text, kind: Text, owned: Int }
data CollectionView is Json { fragments: List<OwnedView> }

fn list_fragments(caller: SignedIn<Text>, request: Request) -> CollectionView {
  database.read(request, state => {
    workshop = state.workshop_of(caller.id)
    CollectionView {
      fragments: all_fragments.map(fragment => OwnedView {
        name: fragment.name(),
        kind: fragment.kind(),
        owned: workshop.owned(fragment),
      }),
    }
  })
}
