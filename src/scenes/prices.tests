// How nights move prices, and which totals they show.
import server/scenarios { Reply, anonymous }
import ../main { with_server }
import ./helpers/bodies { against_recent, card_json, medic, spite, thorn, wall }
import ./helpers/replies { column, refusal }
import ./helpers/steps { build_deck, log_in, run_night, set_deck, sign_up, spar }

fn moves_in(night: Reply) -> Text {
  "{column(night, "price_changes", "before")} to {column(night, "price_changes", "after")}"
}

test "players wake to raised prices, and to a card that no longer fits" with scenarios {
  with_server(() => {
    (ann, bob, cat) = (sign_up("ann"), sign_up("bob"), sign_up("cat"))
    for player in [ann, bob] { build_deck(player, [thorn()]) }
    run_night(log_in("dee"))

    night = anonymous().get("/nights/1")
    expect night.int_at("price_changes.size") == 3
    expect night.json_at("price_changes.2")
      == `{"fragment":"strike","before":3,"after":4,"copies":2,"decks":2}`

    deck = ann.get("/deck")
    expect deck.int_at("cards.0.cost") == 10 and deck.json_at("cards.0.fits") == "false"
    expect cat.post("/cards", thorn()).status() == 422

    duel = ann.get("/duels/{ann.get("/duels").text_at("duels.0.id")}/replay")
    expect duel.int_at("host.cards.0.cost") == 7 and duel.int_at("tables.effects.0.price") == 3
  })
}

test "a rise that benches all but one deck wears off, and the others duel again" with scenarios {
  with_server(() => {
    for (name, frame) in [("ann", "knight"), ("bob", "knight"), ("cat", "wisp")] {
      build_deck(sign_up(name), [card_json("Rash", frame, "round_begins", "itself", ["strike"])])
    }

    dee = log_in("dee")
    for _ in 0..2 {
      crowded = run_night(dee)
      expect crowded.int_at("duels") == 3 and moves_in(crowded) == "4, 1, 3 to 5, 2, 4"
      expect column(crowded, "price_changes", "copies") == "3, 3, 3"
      expect column(crowded, "price_changes", "decks") == "3, 3, 3"

      lone = run_night(dee)
      expect lone.int_at("duels") == 1 and moves_in(lone) == "5, 2, 4 to 4, 1, 3"
      expect column(lone, "price_changes", "copies") == "null, null, null"
      expect column(lone, "price_changes", "decks") == "null, null, null"
    }
  })
}

test "when a rise benches every deck, a night with no duels lets it wear off" with scenarios {
  with_server(() => {
    (ann, bob, dee) = (sign_up("ann"), sign_up("bob"), log_in("dee"))
    for player in [ann, bob] { build_deck(player, [thorn()]) }
    expect run_night(dee).int_at("duels") == 2
    refused = spar(ann, [], against_recent(1))
    expect refusal(refused) == "422 nothing_to_field"
    expect refused.text_at("message") == "a side has no card that fits"

    collection = ann.get("/fragments").body
    empty = run_night(dee)
    expect empty.int_at("duels") == 0 and ann.get("/fragments").body == collection
    expect column(empty, "price_changes", "fragment") == "hurt, culprit, strike"
    expect moves_in(empty) == "4, 2, 4 to 3, 1, 3"
    for total in ["copies", "decks"] {
      expect column(empty, "price_changes", total) == "null, null, null"
    }

    expect run_night(dee).int_at("duels") == 2
    for number in [0, 4] { expect anonymous().get("/nights/{number}").status() == 404 }
  })
}

test "rises stop at 2 above the designer's price" with scenarios {
  with_server(() => {
    (ann, bob, dee) = (sign_up("ann"), sign_up("bob"), log_in("dee"))
    for player in [ann, bob] { build_deck(player, [spite()]) }
    expect moves_in(run_night(dee)) == "3, 1, 3 to 4, 2, 4"
    expect moves_in(run_night(dee)) == "4, 2, 4 to 5, 3, 5"
    for _ in 0..2 {
      night = run_night(dee)
      expect night.int_at("duels") == 2 and night.json_at("price_changes") == "[]"
    }

    deck = ann.get("/deck")
    expect deck.int_at("cards.0.cost") == 13 and deck.json_at("cards.0.fits") == "true"
  })
}

test "the tables show a rise, which stays on top of the designer's next price" with scenarios {
  with_server(() => {
    (ann, bob, dee) = (sign_up("ann"), sign_up("bob"), log_in("dee"))
    build_deck(ann, [thorn()])
    build_deck(bob, [card_json("Twice", "wisp", "falls", "opposite", ["strike", "strike"])])
    run_night(dee)
    expect anonymous().get("/nights/1").json_at("price_changes")
      == `[{"fragment":"strike","before":3,"after":4,"copies":3,"decks":2}]`

    expect anonymous().get("/tables").int_at("effects.0.price") == 4
    tables = dee.patch("/tables", `{"prices":{"strike":7}}`)
    expect tables.int_at("effects.0.price") == 8 and tables.int_at("effects.0.surcharge") == 1
  })
}

test "totals are shown for each fragment that two decks fielded, and for no other" with scenarios {
  with_server(() => {
    (ann, bob, dee) = (sign_up("ann"), sign_up("bob"), log_in("dee"))
    for player in [ann, bob] { build_deck(player, [spite()]) }
    run_night(dee)
    build_deck(ann, [card_json("Twice", "wisp", "hurt", "itself", ["strike", "strike"])])
    build_deck(bob, [card_json("Once", "wisp", "falls", "opposite", ["strike"])])

    night = run_night(dee)
    expect night.int_at("duels") == 2 and moves_in(night) == "4, 2, 4 to 3, 1, 5"
    expect column(night, "price_changes", "copies") == "null, null, 3"
    expect column(night, "price_changes", "decks") == "null, null, 2"
  })
}

test "when one deck duels alone, every rise wears off, and no counts are shown" with scenarios {
  with_server(() => {
    (ann, bob, dee) = (sign_up("ann"), sign_up("bob"), log_in("dee"))
    for player in [ann, bob] { build_deck(player, [medic()]) }
    run_night(dee)
    expect set_deck(bob, []).status() == 200
    expect ann.delete("/cards/{ann.get("/cards").text_at("cards.0.id")}").status() == 204

    // Of the three fragments that rose, she keeps `heal`, which is a sixth of her effects, and
    // `neighbor`, which is half of her targets.
    build_deck(ann, [
      card_json("One", "wisp", "duel_begins", "neighbor", ["heal", "shield", "shield"]),
      card_json("Two", "wisp", "falls", "opposite", ["strike", "strike", "strike"]),
    ])

    run_night(dee)
    night = anonymous().get("/nights/2")
    expect night.int_at("duels") == 1
    expect night.json_at("price_changes")
      == `[{"fragment":"ally_falls","before":2,"after":1,"copies":null,"decks":null},`
        + `{"fragment":"neighbor","before":2,"after":1,"copies":null,"decks":null},`
        + `{"fragment":"heal","before":3,"after":2,"copies":null,"decks":null}]`
  })
}

test "a lone deck's night reads the same whether or not it fields what had risen" with scenarios {
  with_server(() => {
    (ann, bob, dee) = (sign_up("ann"), sign_up("bob"), log_in("dee"))
    first_tables = anonymous().get("/tables").body
    for player in [ann, bob] { build_deck(player, [spite()]) }
    run_night(dee)
    build_deck(bob, [])
    if each(false, true) { build_deck(ann, [wall()]) }

    night = run_night(dee)
    expect night.int_at("duels") == 1
    expect night.json_at("price_changes")
      == `[{"fragment":"hurt","before":4,"after":3,"copies":null,"decks":null},`
        + `{"fragment":"culprit","before":2,"after":1,"copies":null,"decks":null},`
        + `{"fragment":"strike","before":4,"after":3,"copies":null,"decks":null}]`

    expect anonymous().get("/nights").json_at("nights.0") == night.body
    expect anonymous().get("/tables").body == first_tables
  })
}
