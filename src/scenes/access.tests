// Tests that make up their own requests, to keep players apart and to look for a broken rule.
import json
import server/access_test { Customer }
import server/request_search
import server/scenarios { TestClient }
import ../tables { Stats }
import ../main { with_server }
import ./helpers/bodies { against_cards, against_duel, against_recent, card_json, medic, own }
import ./helpers/steps { build_deck, log_in, path_of, run_night, sign_up, spar }

fn set_scout_allowance(designer: TestClient, allowance: Int) {
  scout = json.encode(Stats { allowance, attack: 2, health: 10, charges: 2 })
  changes = `{"prices":{"heal":2,"stun":4},"strengths":{"heal":2,"stun":1},`
    + `"frames":{"golem":{"allowance":6,"attack":2,"health":20,"charges":1},"scout":`
    + "{scout}}}"

  expect designer.patch("/tables", changes).status() == 200
}

// The tests below find each route by themselves. If one can't make a request work, send that route
// one here.
fn set_up_customer(name: Str) -> Customer {
  (owner, spare, designer) = (sign_up(name), log_in(name), log_in("dee"))

  // Opponents see each other's cards, so each player duels alone, with a wisp. The deck that they
  // keep is of scouts, which sit out the next player's night.
  build_deck(owner, [card_json(name, "wisp", "hurt", "itself", ["heal"])])
  set_scout_allowance(designer, 0)
  for _ in 0..2 { run_night(designer) }
  set_scout_allowance(designer, 11)
  build_deck(owner, [
    card_json("{name} left", "scout", "falls", "opposite", ["strike"]),
    card_json("{name} right", "scout", "attacks", "neighbor", ["shield"]),
  ])

  id = owner.get("/deck").text_at("cards.0.id")
  changed = card_json("{name} changed", "scout", "falls", "culprit", ["strike"])
  expect owner.patch("/cards/{id}", changed).status() == 200

  cards = [own(id), medic()]
  expect spar(owner, cards, against_cards(cards)).status() == 200
  expect spar(owner, [], against_duel(owner.get("/duels").text_at("duels.0.id"))).status() == 200
  expect spar(owner, [], against_recent(2)).status() == 200

  for (reader, list) in [(owner, "duels"), (owner, "nights"), (designer, "players")] {
    next = reader.get("/{list}?limit=1").text_at("next")
    expect reader.get("/{list}?from={next}").status() == 200
  }

  expect sign_up("{name}-leaver").delete("/me").status() == 204

  // Without this, request_search takes minutes to find a removal that works.
  _ = sign_up("{name}-junk")
  expect designer.delete(path_of(designer, "{name}-junk")).status() == 204

  Customer {
    people: [owner],
    leavers: [(spare, spare.new_request("POST", "/logout", ""))],
    staff: [designer],
    staff_only: ["PATCH /tables", "POST /nights", "GET /players"],
  }
}

test "each route keeps players apart" with scenarios {
  set_time_limit(5m)
  access_test.run(with_server, set_up_customer, [
    :shared_reply("GET /tables"),
    :shared("GET /nights/*"),

    // Its requests soon use up a player's fragments. It takes no id, and the tests below try it.
    :untested("POST /cards"),

    // Which changes work depends on a player's prizes, so the next test tries it with no nights.
    :untested("PATCH /cards/:id"),

    // The designer would remove the leaver before they're tried. The next test has no leavers.
    :untested("DELETE /players/:id"),
  ])
}

fn set_up_newcomer(name: Str) -> Customer {
  owner = sign_up(name)
  build_deck(owner, [card_json(name, "wisp", "hurt", "itself", ["heal"])])
  changed = card_json("{name} changed", "wisp", "falls", "culprit", ["strike"])
  expect owner.patch("/cards/{owner.get("/deck").text_at("cards.0.id")}", changed).status() == 200
  expect sign_up("{name}-leaver").delete("/me").status() == 204
  Customer { people: [owner], staff: [log_in("dee")], staff_only: ["/players/*"] }
}

test "changing cards and removing accounts keep players apart" with scenarios {
  set_time_limit(5m)
  access_test.run(with_server, set_up_newcomer, [
    :shared_reply("GET /tables"),
    :untested("POST /cards"),

    // The test above tries these.
    :untested("PATCH /tables"),
    :untested("/nights/*"),
    :untested("/duels/*"),
    :untested("POST /spars"),
  ])
}

test "no sequence of requests breaks a rule" (seed: request_search.Seed) with scenarios {
  set_time_limit(120s)
  request_search.run(with_server, seed, set_up_customer)
}
