// These tests run the real server on a simulated network, disk and clock.
import json
import server/access_test { Customer }
import server/request_search
import server/scenarios { TestClient, anonymous }
import server/two_worlds
import ./tables { Stats }
import ./scenes/helpers/bodies {
  against_cards, against_duel, against_recent, card_json, medic, nurse, own, spite, thorn, wall,
}
import ./scenes/helpers/replies { rows_of }
import ./scenes/helpers/setups { with_thorn_and_wall }
import ./scenes/helpers/steps {
  build_deck, duels_and_replays, log_in, path_of, run_night, sign_up, spar,
}

pub fn with_server(scenario: fn()) {
  scenarios.run(main, settings: ["DESIGNER_NAME=dee", "DESIGNER_PASSWORD=dee password"], scenario)
}

fn set_scout_allowance(designer: TestClient, allowance: Int) {
  scout = json.encode(Stats { allowance, attack: 2, health: 10, charges: 2 })
  changes = `{"prices":{"heal":2,"stun":4},"strengths":{"heal":2,"stun":1},`
    + `"frames":{"golem":{"allowance":6,"attack":2,"health":20,"charges":1},"scout":`
    + "{scout}}}"

  expect designer.patch("/tables", changes).status() == 200
}

// The tests below find each route by themselves. If one can't make a request work, send that route
// one here.
fn set_up_customer(name: Str) -> Customer {
  (owner, spare, designer) = (sign_up(name), log_in(name), log_in("dee"))

  // Opponents see each other's cards, so each player duels alone, with a wisp. The deck that they
  // keep is of scouts, which sit out the next player's night.
  build_deck(owner, [card_json(name, "wisp", "hurt", "itself", ["heal"])])
  set_scout_allowance(designer, 0)
  for _ in 0..2 { run_night(designer) }
  set_scout_allowance(designer, 11)
  build_deck(owner, [
    card_json("{name} left", "scout", "falls", "opposite", ["strike"]),
    card_json("{name} right", "scout", "attacks", "neighbor", ["shield"]),
  ])

  id = owner.get("/deck").text_at("cards.0.id")
  changed = card_json("{name} changed", "scout", "falls", "culprit", ["strike"])
  expect owner.patch("/cards/{id}", changed).status() == 200

  cards = [own(id), medic()]
  expect spar(owner, cards, against_cards(cards)).status() == 200
  expect spar(owner, [], against_duel(owner.get("/duels").text_at("duels.0.id"))).status() == 200
  expect spar(owner, [], against_recent(2)).status() == 200

  for (reader, list) in [(owner, "duels"), (owner, "nights"), (designer, "players")] {
    next = reader.get("/{list}?limit=1").text_at("next")
    expect reader.get("/{list}?from={next}").status() == 200
  }

  expect sign_up("{name}-leaver").delete("/me").status() == 204

  // Without this, request_search takes minutes to find a removal that works.
  _ = sign_up("{name}-junk")
  expect designer.delete(path_of(designer, "{name}-junk")).status() == 204

  Customer {
    people: [owner],
    leavers: [(spare, spare.new_request("POST", "/logout", ""))],
    staff: [designer],
    staff_only: ["PATCH /tables", "POST /nights", "GET /players"],
  }
}

test "each route keeps players apart" with scenarios {
  set_time_limit(5m)
  access_test.run(with_server, set_up_customer, [
    :shared_reply("GET /tables"),
    :shared("GET /nights/*"),

    // Its requests soon use up a player's fragments. It takes no id, and the tests below try it.
    :untested("POST /cards"),

    // Which changes work depends on a player's prizes, so the next test tries it with no nights.
    :untested("PATCH /cards/:id"),

    // The designer would remove the leaver before they're tried. The next test has no leavers.
    :untested("DELETE /players/:id"),
  ])
}

fn set_up_newcomer(name: Str) -> Customer {
  owner = sign_up(name)
  build_deck(owner, [card_json(name, "wisp", "hurt", "itself", ["heal"])])
  changed = card_json("{name} changed", "wisp", "falls", "culprit", ["strike"])
  expect owner.patch("/cards/{owner.get("/deck").text_at("cards.0.id")}", changed).status() == 200
  expect sign_up("{name}-leaver").delete("/me").status() == 204
  Customer { people: [owner], staff: [log_in("dee")], staff_only: ["/players/*"] }
}

test "changing cards and removing accounts keep players apart" with scenarios {
  set_time_limit(5m)
  access_test.run(with_server, set_up_newcomer, [
    :shared_reply("GET /tables"),
    :untested("POST /cards"),

    // The test above tries these.
    :untested("PATCH /tables"),
    :untested("/nights/*"),
    :untested("/duels/*"),
    :untested("POST /spars"),
  ])
}

test "no sequence of requests breaks a rule" (seed: request_search.Seed) with scenarios {
  set_time_limit(120s)
  request_search.run(with_server, seed, set_up_customer)
}

// two_worlds can't make up a spar, so an outsider tries each kind, with the id of a secret card.
fn pry_by_sparring(outsider: TestClient, card: Str) {
  duels = outsider.get("/duels")
  rematches = rows_of(duels, "duels").map(row => against_duel(duels.text_at("{row}.id")))
  for against in rematches + [against_recent(20), against_cards([own(card)])] {
    for deck in [spite(), own(card)] { _ = spar(outsider, [deck], against) }
    _ = spar(anonymous(), [spite()], against)
  }
}

test "nobody else can tell what Ann has forged, or what's in her deck" with scenarios {
  two_worlds.run(with_server, worlds => {
    (ann, bob) = (sign_up("ann"), sign_up("bob"))
    deck = worlds.secretly(owner: ann, outsiders: [bob, anonymous()], () => {
      build_deck(ann, [medic()])
      ann.get("/deck")
    })

    pry_by_sparring(bob, deck.text_at("cards.0.id"))
  })
}

test "a night doesn't tell even her opponent of the cards that Ann left out of her deck"
    with scenarios {
  two_worlds.run(with_server, worlds => {
    (ann, bob, cat, dee) = (sign_up("ann"), sign_up("bob"), sign_up("cat"), log_in("dee"))
    for player in [ann, bob] { build_deck(player, [thorn()]) }
    card = worlds.secretly(owner: ann, outsiders: [bob, cat, anonymous()], () => {
      ann.post("/cards", medic())
    })

    run_night(dee)
    for outsider in [bob, cat] { pry_by_sparring(outsider, card.text_at("id")) }
  })
}

test "not even her opponent can tell that Ann's deck has a benched card" with scenarios {
  set_time_limit(120s)
  two_worlds.run(with_server, worlds => {
    (ann, bob, dee) = (sign_up("ann"), sign_up("bob"), log_in("dee"))
    build_deck(bob, [wall()])
    deck = worlds.secretly_either(
      owner: ann,
      outsiders: [bob, anonymous()],
      () => {
        build_deck(ann, [medic("Secret"), thorn()])
        ann.get("/deck")
      },
      () => {
        build_deck(ann, [thorn()])
        ann.get("/deck")
      },
    )

    expect dee.patch("/tables", `{"prices":{"heal":5}}`).status() == 200
    run_night(dee)
    expect duels_and_replays(bob).size == 4

    // Nor can he by a rematch, whether or not the card fits again.
    pry_by_sparring(bob, deck.text_at("cards.0.id"))
    expect dee.patch("/tables", `{"prices":{"heal":2}}`).status() == 200
    pry_by_sparring(bob, deck.text_at("cards.0.id"))
  })
}

test "a night tells onlookers which fragments were fielded, and not in what cards, or by whom"
    with scenarios {
  set_time_limit(120s)
  two_worlds.run(with_server, worlds => {
    (ann, bob, cat, dee) = (sign_up("ann"), sign_up("bob"), sign_up("cat"), log_in("dee"))

    // Both worlds field the same fragments. The decks change hands, and the larger one has other
    // names, frames and pairings. In one world it also has a card that a rise has benched.
    deck = worlds.secretly_either(
      owner: ann,
      outsiders: [cat, anonymous()],
      () => {
        build_deck(ann, [
          thorn(),
          medic(),
          card_json("Bench", "wisp", "falls", "itself", ["strike", "weaken"]),
        ])
        build_deck(bob, [thorn()])
        ann.get("/deck")
      },
      () => {
        build_deck(ann, [thorn()])
        build_deck(bob, [
          card_json("Avenger", "scout", "ally_falls", "culprit", ["strike"]),
          card_json("Nurse", "wisp", "hurt", "neighbor", ["heal"]),
        ])
        ann.get("/deck")
      },
    )

    expect dee.patch("/tables", `{"prices":{"weaken":50}}`).status() == 200
    run_night(dee)
    expect anonymous().get("/nights/1").int_at("price_changes.size") == 3
    pry_by_sparring(cat, deck.text_at("cards.0.id"))
  })
}

test "when only one deck duels, nobody else can tell what was in it" with scenarios {
  two_worlds.run(with_server, worlds => {
    (ann, bob, dee) = (sign_up("ann"), sign_up("bob"), log_in("dee"))
    for player in [ann, bob] { build_deck(player, [spite()]) }
    run_night(dee)
    build_deck(bob, [])

    // In one world she fields the three fragments that rose, and in the other none of them.
    deck = worlds.secretly_either(
      owner: ann,
      outsiders: [bob, anonymous()],
      () => ann.get("/deck"),
      () => {
        build_deck(ann, [wall(), medic()])
        ann.get("/deck")
      },
    )

    night = run_night(dee)
    expect night.int_at("duels") == 1 and night.int_at("price_changes.size") == 3
    pry_by_sparring(bob, deck.text_at("cards.0.id"))
  })
}

test "not even her past opponent can tell that Ann has changed a card" with scenarios {
  set_time_limit(120s)
  two_worlds.run(with_server, worlds => {
    (ann, _, wall_path) = with_thorn_and_wall()
    bob = sign_up("bob")
    build_deck(bob, [spite()])
    run_night(log_in("dee"))
    card = worlds.secretly(owner: ann, outsiders: [bob, anonymous()], () => {
      ann.patch(wall_path, nurse())
    })

    pry_by_sparring(bob, card.text_at("id"))
  })
}
