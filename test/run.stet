// Tries the built server at its largest: a full workshop, the longest kind of duel, a full page of
// those, a night of nothing else, nonstop rematches of them, a night for a crowd that's cut short
// by a kill, and the removal of that crowd.
import exec
import json { Json }
import tasks
import unix
import web
import ./built_server { log_in, send, sign_up, start }

data Card is Json { name: Text, frame: Text, trigger: Text, target: Text, effects: List<Text> }
data Deck is Json { cards: List<Text> }

const spars_at_once = 16
const crowd = 60
const rivals = 10  // As many duels as a night holds in one step.

fn forge(player: web.Client, card: Card) -> Text {
  send(player, "POST", "/cards", json.encode(card)).at("id").text()
}

fn set_deck(player: web.Client, take cards: List<Text>) {
  _ = send(player, "PUT", "/deck", json.encode(Deck { cards }))
}

fn field_medic(player: web.Client) -> Text {
  medic = Card {
    name: "Medic",
    frame: "golem",
    trigger: "ally_falls",
    target: "neighbor",
    effects: ["heal"],
  }

  id = forge(player, medic)
  set_deck(player, [id])
  id
}

fn begin_night(designer: web.Client) -> Int {
  send(designer, "POST", "/nights", "").at("number").int()
}

// Returns how many duels it had.
fn wait_for_night(client: web.Client, number: Int) -> Int {
  for _ in 0..12_000 {
    night = client.get("/nights/{number}").json()
    if night.at("is_over").bool() { return night.at("duels").int() }
    _ = tasks.sleep(5ms)
  }

  panic("the night didn't end")
}

fn run_night(designer: web.Client) { _ = wait_for_night(designer, begin_night(designer)) }

// The spare fragments of one kind, each as often as it's spare.
fn spares(player: web.Client, kind: Str) -> List<Text> {
  var names = List<Text>()
  collection = player.get("/fragments").json()
  for fragment in collection.at("fragments").items() {
    if fragment.at("kind").text() != kind { continue }
    for _ in 0..fragment.at("spare").int() { names.push(fragment.at("name").text()) }
  }

  names
}

// With these tables, five of the card below never fall, and use every charge in every round.
const endless_tables = `{"strengths":{"shield":1,"strike":2,"heal":99},`
  + `"frames":{"wisp":{"allowance":99,"attack":2,"health":99,"charges":5}}}`

const storm = Card {
  name: "🌩".repeat(40),
  frame: "wisp",
  trigger: "ally_hurt",
  target: "all_enemies",
  effects: ["shield", "strike", "heal"],
}

const kinds: List<Text> = ["trigger", "target", "effect"]

fn can_forge_storms(player: web.Client) -> Bool {
  all_spares = kinds.flat_map(kind => spares(player, kind))
  parts = storm.effects + [storm.trigger, storm.target]
  parts.all(part => all_spares.count(name => name == part) >= 5)
}

fn can_fill_workshop(player: web.Client) -> Bool {
  kinds.all(kind => spares(player, kind).size >= 70) and can_forge_storms(player)
}

fn field_storms(player: web.Client) {
  set_deck(player, List.filled_by(5, _ => forge(player, storm)))
}

fn rematch_twenty(player: web.Client) {
  series = send(player, "POST", "/spars", `{"against":{"recent":20}}`)
  if series.at("results").items().count() != 20 or series.at("skipped").int() != 0 {
    panic("a rematch wasn't fought")
  }
}

fn within_two_seconds<E>(what: Literal, work: fn() fails E) {
  began = Clock.monotonic()
  work()
  if Clock.monotonic() - began > 2s { panic("{what} took over two seconds") }
}

// A full page of the longest duels isn't timed. It's about as much work as twenty rematches, and
// shares its core with them.
fn try_other_requests(designer: web.Client, player: web.Client, duel: Str) {
  reads: List<Url> = ["/cards", "/nights", "/duels?limit=1", "/duels/{duel}/replay"]
  for path in reads {
    within_two_seconds("a read among spars", () => { _ = player.get(path) })
  }

  within_two_seconds("a write among spars", () => { _ = send(designer, "PATCH", "/tables", `{}`) })
  within_two_seconds("a login among spars", () => { _ = log_in("rival0") })
}

// The player's deck and their latest duels are of the longest kind.
fn try_sparring(designer: web.Client, player: web.Client, duel: Str) {
  rematch = send(player, "POST", "/spars", `{"against":{"duel":"` + duel + `"}}`)
  if rematch.at("log").json() != player.get("/duels/{duel}").json().at("log").json() {
    panic("the rematch differs")
  }

  within_two_seconds("twenty rematches", () => rematch_twenty(player))

  until = Clock.monotonic() + 3s
  tasks.each_index(spars_at_once + 1, task => {
    while Clock.monotonic() < until {
      if task < spars_at_once {
        rematch_twenty(player)
      } else {
        within_two_seconds("a night among spars", () => run_night(designer))
        try_other_requests(designer, player, duel)
      }
    }
  })
}

// The workshop is full, and each of its cards is sent all five fields, with a new name.
fn try_changing(player: web.Client) {
  (before, name) = (player.get("/cards").json(), "🌪".repeat(40))
  for shown in before.at("cards").items() {
    card = Card { ..json.decode<Card>(shown.json()), name }
    _ = send(player, "PATCH", "/cards/{shown.at("id").text()}", json.encode(card))
  }

  expected = before.at("cards").json().replace(storm.name, name).replace("Medic", name)
  if player.get("/cards").json().at("cards").json() != expected { panic("a change went wrong") }
}

// A player who is alone duels their own deck, so prices stay put while they collect fragments.
fn try_largest_player(designer: web.Client) {
  ann = sign_up("ann")
  _ = field_medic(ann)
  while not can_fill_workshop(ann) { run_night(designer) }

  field_storms(ann)
  (triggers, targets, effects) =
    (spares(ann, "trigger"), spares(ann, "target"), spares(ann, "effect"))
  for i in 0..54 {
    _ = forge(ann, Card {
      ..storm,
      trigger: triggers[i],
      target: targets[i],
      effects: [effects[i]],
    })
  }

  if ann.get("/cards").json().at("cards").items().count() != 60 { panic("a card is missing") }
  try_changing(ann)

  for _ in 0..50 { run_night(designer) }
  page = ann.get("/duels?limit=50").json()
  id = page.at("duels").item(49).at("id").text()
  (saved, replayed) = (ann.get("/duels/{id}"), ann.get("/duels/{id}/replay"))
  if saved.json().at("log").items().count() < 12_000 { panic("the duel wasn't a long one") }
  if saved.body != replayed.body { panic("the replay differs") }
  try_sparring(designer, ann, id)
}

// A step that passed the store's limits on time or size would fail for good, and so would the
// night.
fn try_longest_step(designer: web.Client) {
  players = List.filled_by(rivals, i => sign_up("rival{i}"))
  for player in players { _ = field_medic(player) }
  for player in players {
    while not can_forge_storms(player) { run_night(designer) }
  }

  for player in players { field_storms(player) }
  if wait_for_night(designer, begin_night(designer)) != rivals { panic("a storm stayed home") }
  for player in players {
    id = player.get("/duels?limit=1").json().at("duels").item(0).at("id").text()
    lines = player.get("/duels/{id}").json().at("log").items().count()
    if lines < 12_000 { panic("the duel wasn't a long one") }
    set_deck(player, [])
  }

  for _ in 0..2 { run_night(designer) }  // The last rises wear off.
}

// The designer goes through the list in full pages, and removes each player on the way.
fn try_removing_everyone(designer: web.Client) {
  var from = "", removed = 0
  loop {
    page = designer.get("/players?limit=50&from={from}").json()
    for player in page.at("players").items() {
      if player.at("name").text() == "dee" { continue }
      _ = designer.request("/players/{player.at("id").text()}", web.Request { method: "DELETE" })
      removed += 1
    }

    from = page.at("next").opt_text() else break
  }

  if removed != rivals + 1 + crowd { panic("a player was skipped") }
  if wait_for_night(designer, begin_night(designer)) != 0 { panic("a removed player dueled") }
}

fn main() {
  var server = start()
  designer = log_in("dee")
  _ = send(designer, "PATCH", "/tables", endless_tables)
  try_longest_step(designer)
  try_largest_player(designer)

  players = List.filled_by(crowd, i => sign_up("player{i}"))
  for player in players { _ = field_medic(player) }
  number = begin_night(designer)
  _ = exec.stop(server, :kill, 0s)
  server = start()
  if wait_for_night(designer, number) != crowd + 1 { panic("a duel was lost or repeated") }
  for player in players {
    if player.get("/duels").json().at("duels").items().count() != 2 {
      panic("a deck didn't duel twice")
    }
  }

  try_removing_everyone(designer)

  // On Windows, :term is a kill.
  stopped = exec.stop(server, :term, 10s)
  if stopped is not :exited(0) and Process.system() is not :windows {
    panic("the server didn't stop cleanly")
  }
}
