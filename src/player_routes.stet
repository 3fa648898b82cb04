// The designer's routes for finding junk accounts.
import json { Json }
import server/http { Staff }
import server/verbs { Verbs }
import ./paging { Wanted }
import ./state { database }

pub fn add_routes(edit router: http.Router<Text>) { router.read("GET /players", list) }

data PlayerView is Json { id: Text, name: Text }
data PlayersView { players: List<PlayerView>, next: Text? }
PlayersView is Json { writes_null = true }

fn list(_: Staff<Text>, wanted: Wanted) -> PlayersView {
  page = paging.in_order_of_joining(database.members(), wanted)
  players = page.items.map(member => PlayerView { id: member.id, name: member.name })
  PlayersView { players, next: page.next }
}
