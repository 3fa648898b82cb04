// Each test runs two worlds that differ in a secret, and outsiders have to see the same in both.
import server/scenarios { TestClient, anonymous }
import server/two_worlds
import ../main { with_server }
import ./helpers/bodies {
  against_cards, against_duel, against_recent, card_json, medic, nurse, own, spite, thorn, wall,
}
import ./helpers/replies { rows_of }
import ./helpers/setups { with_thorn_and_wall }
import ./helpers/steps { build_deck, duels_and_replays, log_in, run_night, sign_up, spar }

// two_worlds can't make up a spar, so an outsider tries each kind, with the id of a secret card.
fn pry_by_sparring(outsider: TestClient, card: Str) {
  duels = outsider.get("/duels")
  rematches = rows_of(duels, "duels").map(row => against_duel(duels.text_at("{row}.id")))
  for against in rematches + [against_recent(20), against_cards([own(card)])] {
    for deck in [spite(), own(card)] { _ = spar(outsider, [deck], against) }
    _ = spar(anonymous(), [spite()], against)
  }
}

test "nobody else can tell what Ann has forged, or what's in her deck" with scenarios {
  two_worlds.run(with_server, worlds => {
    (ann, bob) = (sign_up("ann"), sign_up("bob"))
    deck = worlds.secretly(owner: ann, outsiders: [bob, anonymous()], () => {
      build_deck(ann, [medic()])
      ann.get("/deck")
    })

    pry_by_sparring(bob, deck.text_at("cards.0.id"))
  })
}

test "a night doesn't tell even her opponent of the cards that Ann left out of her deck"
    with scenarios {
  set_time_limit(120s)
  two_worlds.run(with_server, worlds => {
    (ann, bob, cat, dee) = (sign_up("ann"), sign_up("bob"), sign_up("cat"), log_in("dee"))
    for player in [ann, bob] { build_deck(player, [thorn()]) }
    card = worlds.secretly(owner: ann, outsiders: [bob, cat, anonymous()], () => {
      ann.post("/cards", medic())
    })

    run_night(dee)
    for outsider in [bob, cat] { pry_by_sparring(outsider, card.text_at("id")) }
  })
}

test "not even her opponent can tell that Ann's deck has a benched card" with scenarios {
  set_time_limit(120s)
  two_worlds.run(with_server, worlds => {
    (ann, bob, dee) = (sign_up("ann"), sign_up("bob"), log_in("dee"))
    build_deck(bob, [wall()])
    deck = worlds.secretly_either(
      owner: ann,
      outsiders: [bob, anonymous()],
      () => {
        build_deck(ann, [medic("Secret"), thorn()])
        ann.get("/deck")
      },
      () => {
        build_deck(ann, [thorn()])
        ann.get("/deck")
      },
    )

    expect dee.patch("/tables", `{"prices":{"heal":5}}`).status() == 200
    run_night(dee)
    expect duels_and_replays(bob).size == 4

    // Nor can he by a rematch, whether or not the card fits again.
    pry_by_sparring(bob, deck.text_at("cards.0.id"))
    expect dee.patch("/tables", `{"prices":{"heal":2}}`).status() == 200
    pry_by_sparring(bob, deck.text_at("cards.0.id"))
  })
}

test "a night tells onlookers which fragments were fielded, and not in what cards, or by whom"
    with scenarios {
  set_time_limit(120s)
  two_worlds.run(with_server, worlds => {
    (ann, bob, cat, dee) = (sign_up("ann"), sign_up("bob"), sign_up("cat"), log_in("dee"))

    // Both worlds field the same fragments. The decks change hands, and the larger one has other
    // names, frames and pairings. In one world it also has a card that a rise has benched.
    deck = worlds.secretly_either(
      owner: ann,
      outsiders: [cat, anonymous()],
      () => {
        build_deck(ann, [
          thorn(),
          medic(),
          card_json("Bench", "wisp", "falls", "itself", ["strike", "weaken"]),
        ])
        build_deck(bob, [thorn()])
        ann.get("/deck")
      },
      () => {
        build_deck(ann, [thorn()])
        build_deck(bob, [
          card_json("Avenger", "scout", "ally_falls", "culprit", ["strike"]),
          card_json("Nurse", "wisp", "hurt", "neighbor", ["heal"]),
        ])
        ann.get("/deck")
      },
    )

    expect dee.patch("/tables", `{"prices":{"weaken":50}}`).status() == 200
    run_night(dee)
    expect anonymous().get("/nights/1").int_at("price_changes.size") == 3
    pry_by_sparring(cat, deck.text_at("cards.0.id"))
  })
}

test "when only one deck duels, nobody else can tell what was in it" with scenarios {
  two_worlds.run(with_server, worlds => {
    (ann, bob, dee) = (sign_up("ann"), sign_up("bob"), log_in("dee"))
    for player in [ann, bob] { build_deck(player, [spite()]) }
    run_night(dee)
    build_deck(bob, [])

    // In one world she fields the three fragments that rose, and in the other none of them.
    deck = worlds.secretly_either(
      owner: ann,
      outsiders: [bob, anonymous()],
      () => ann.get("/deck"),
      () => {
        build_deck(ann, [wall(), medic()])
        ann.get("/deck")
      },
    )

    night = run_night(dee)
    expect night.int_at("duels") == 1 and night.int_at("price_changes.size") == 3
    pry_by_sparring(bob, deck.text_at("cards.0.id"))
  })
}

test "not even her past opponent can tell that Ann has changed a card" with scenarios {
  set_time_limit(120s)
  two_worlds.run(with_server, worlds => {
    (ann, _, wall_path) = with_thorn_and_wall()
    bob = sign_up("bob")
    build_deck(bob, [spite()])
    run_night(log_in("dee"))
    card = worlds.secretly(owner: ann, outsiders: [bob, anonymous()], () => {
      ann.patch(wall_path, nurse())
    })

    pry_by_sparring(bob, card.text_at("id"))
  })
}
