// Tests that make up their own requests, to keep players apart and to look for a broken rule.
import json
import server/access_test { Customer, Exception }
import server/request_search
import server/scenarios { TestClient }
import ../main { with_server }
import ../tables { Stats }
import ./helpers/bodies { against_cards, against_duel, against_recent, card_json, medic, own }
import ./helpers/steps { build_deck, log_in, path_of, run_night, sign_up, spar }

// No one set-up suits every route, so there are two tests of access. One has veterans, who have
// dueled, and the other has newcomers, who haven't. Both try every route that isn't listed here.
const tried_by_neither: List<Text> = [
  "POST /cards",  // Its requests soon use up a player's fragments. It takes no id.
]

// A newcomer has no nights or duels, and their set-up sends nothing to these.
const only_for_veterans: List<Text> = ["PATCH /tables", "/nights/*", "/duels/*", "POST /spars"]

const only_for_newcomers: List<Text> = [
  "PATCH /cards/:id",     // Which changes work for a veteran depends on their prizes.
  "DELETE /players/:id",  // The designer would remove a veteran's leaver before they're tried.
]

fn untested(routes: [Text]) -> List<Exception> { routes.map(route => :untested(route)) }

fn set_scout_allowance(designer: TestClient, allowance: Int) {
  scout = json.encode(Stats { allowance, attack: 2, health: 10, charges: 2 })
  changes = `{"prices":{"heal":2,"stun":4},"strengths":{"heal":2,"stun":1},`
    + `"frames":{"golem":{"allowance":6,"attack":2,"health":20,"charges":1},"scout":`
    + "{scout}}}"

  expect designer.patch("/tables", changes).status() == 200
}

// The tests below find each route by themselves. If one can't make a request work, send that route
// one here.
fn set_up_veteran(name: Str) -> Customer {
  (owner, spare, designer) = (sign_up(name), log_in(name), log_in("dee"))

  // Opponents see each other's cards, so each player duels alone, with a wisp. The deck that they
  // keep is of scouts, which sit out the next player's night.
  build_deck(owner, [card_json(name, "wisp", "hurt", "itself", ["heal"])])
  set_scout_allowance(designer, 0)
  for _ in 0..2 { run_night(designer) }
  set_scout_allowance(designer, 11)
  build_deck(owner, [
    card_json("{name} left", "scout", "falls", "opposite", ["strike"]),
    card_json("{name} right", "scout", "attacks", "neighbor", ["shield"]),
  ])

  id = owner.get("/deck").text_at("cards.0.id")
  changed = card_json("{name} changed", "scout", "falls", "culprit", ["strike"])
  expect owner.patch("/cards/{id}", changed).status() == 200

  cards = [own(id), medic()]
  expect spar(owner, cards, against_cards(cards)).status() == 200
  expect spar(owner, [], against_duel(owner.get("/duels").text_at("duels.0.id"))).status() == 200
  expect spar(owner, [], against_recent(2)).status() == 200

  for (reader, list) in [(owner, "duels"), (owner, "nights"), (designer, "players")] {
    next = reader.get("/{list}?limit=1").text_at("next")
    expect reader.get("/{list}?from={next}").status() == 200
  }

  expect sign_up("{name}-leaver").delete("/me").status() == 204

  // Without this, request_search takes minutes to find a removal that works.
  _ = sign_up("{name}-junk")
  expect designer.delete(path_of(designer, "{name}-junk")).status() == 204

  Customer {
    people: [owner],
    leavers: [(spare, spare.new_request("POST", "/logout", ""))],
    staff: [designer],
    staff_only: ["PATCH /tables", "POST /nights", "GET /players"],
  }
}

fn set_up_newcomer(name: Str) -> Customer {
  owner = sign_up(name)
  build_deck(owner, [card_json(name, "wisp", "hurt", "itself", ["heal"])])
  changed = card_json("{name} changed", "wisp", "falls", "culprit", ["strike"])
  expect owner.patch("/cards/{owner.get("/deck").text_at("cards.0.id")}", changed).status() == 200
  expect sign_up("{name}-leaver").delete("/me").status() == 204
  Customer { people: [owner], staff: [log_in("dee")], staff_only: ["/players/*"] }
}

test "each route keeps veterans apart" with scenarios {
  set_time_limit(5m)
  public: List<Exception> = [:shared_reply("GET /tables"), :shared("GET /nights/*")]
  left_out = untested(tried_by_neither + only_for_newcomers)
  access_test.run(with_server, set_up_veteran, public + left_out)
}

test "each route keeps newcomers apart" with scenarios {
  set_time_limit(5m)
  public: List<Exception> = [:shared_reply("GET /tables")]
  left_out = untested(tried_by_neither + only_for_veterans)
  access_test.run(with_server, set_up_newcomer, public + left_out)
}

test "no sequence of requests breaks a rule" (seed: request_search.Seed) with scenarios {
  set_time_limit(120s)
  request_search.run(with_server, seed, set_up_veteran)
}
