// The designer's routes for finding and removing junk accounts.
import json { Json }
import server/http { Request, Response, Staff }
import server/members
import server/verbs { Verbs }
import ./paging { Wanted }
import ./state { database }

pub fn add_routes(edit router: http.Router<Text>) {
  router.read("GET /players", list)
  router.write("DELETE /players/:id", remove)
}

data PlayerView is Json { id: Text, name: Text }
data PlayersView { players: List<PlayerView>, next: Text? }
PlayersView is Json { writes_null = true }

fn list(_: Staff<Text>, wanted: Wanted) -> PlayersView {
  page = paging.in_order_of_joining(database.members(), wanted)
  players = page.items.map(member => PlayerView { id: member.id, name: member.name })
  PlayersView { players, next: page.next }
}

// The library gives 404 for an unknown id, and 403 for a designer's. As after `DELETE /me`, it then
// calls `State.remove_member`.
fn remove(designer: Staff<Text>, request: Request, id: Str) -> Response {
  database.write(request, designer, (_, tx) => {
    members.remove_account(edit tx, id, members.as_staff(designer), database)
    http.empty(204)
  })
}
