// What the players and the designer do, and what they look up.
import json
import server/scenarios { Reply, TestClient, anonymous, as_user, becomes_true }
import ./replies { row_named, rows_of }

// Ann's password is "ann password", and so on.
fn send_login(path: Str, name: Str) -> Reply {
  anonymous().post(path, "name={name}&password={name}+password", :form)
}

pub fn join(name: Str) -> Reply { send_login("/join", name) }
pub fn sign_up(name: Str) -> TestClient { as_user(name).with_login(join(name)) }
pub fn log_in(name: Str) -> TestClient { as_user(name).with_login(send_login("/login", name)) }

pub fn with_key(player: TestClient, key: Int) -> TestClient {
  player.with_header("idempotency-key", "key-{key}")
}

pub fn leave_with(player: TestClient, password: Str) -> Int {
  player.call("DELETE", "/me", json.object().put("password", password).finish()).status()
}

// Returns the new card's id.
pub fn forge(player: TestClient, card: Str) -> Text { player.post("/cards", card).text_at("id") }

pub fn set_deck(player: TestClient, ids: List<Text>) -> Reply {
  player.put("/deck", json.object().put("cards", ids).finish())
}

// Forges the cards, and makes them the player's deck.
pub fn build_deck(player: TestClient, cards: [Text]) {
  expect set_deck(player, cards.map(card => forge(player, card))).status() == 200
}

pub fn wait_for_night(number: Int) {
  expect becomes_true(2m, () => anonymous().get("/nights/{number}").contains(`"is_over":true`))
}

// Returns the night as anyone can read it.
pub fn run_night(designer: TestClient) -> ignorable Reply {
  number = designer.post("/nights", "").int_at("number")
  wait_for_night(number)
  anonymous().get("/nights/{number}")
}

// With no cards in `deck`, that's left out of the request.
pub fn spar(player: TestClient, deck: [Text], against: Str) -> Reply {
  listed: Text = if deck.is_empty() { "" } else { `"deck":[` + deck.join(",") + "]," }
  player.post("/spars", `{` + listed + `"against":` + against + `}`)
}

pub const kit_size = 27

pub fn fragments_owned(player: TestClient) -> Int {
  collection = player.get("/fragments")
  rows_of(collection, "fragments").sum(row => collection.int_at("{row}.owned"))
}

// Each of the player's duels, as it was saved and as it's replayed.
pub fn duels_and_replays(player: TestClient) -> List<Reply> {
  duels = player.get("/duels")
  rows_of(duels, "duels")
    .map(row => "/duels/{duels.text_at("{row}.id")}")
    .flat_map(path => [player.get(path), player.get("{path}/replay")])
}

pub fn all_read_by(player: TestClient) -> List<Text> {
  pages = ["/cards", "/deck", "/fragments", "/duels", "/nights", "/tables"]
  (pages.map(path => player.get(path)) + duels_and_replays(player)).map(reply => reply.body)
}

// The path by which the designer removes this player.
pub fn path_of(designer: TestClient, name: Str) -> Text {
  page = designer.get("/players?limit=50")
  "/players/{page.text_at("{row_named(page, "players", name)}.id")}"
}
