// Setting a deck.
import server/scenarios
import ../main { with_server }
import ./helpers/bodies { against_cards, medic, own, thorn, wall }
import ./helpers/replies { column, refusal }
import ./helpers/setups { with_thorn_benched }
import ./helpers/steps {
  build_deck, duels_and_replays, forge, log_in, run_night, set_deck, sign_up, spar,
}

test "a deck takes only the player's own cards, and can be emptied" with scenarios {
  with_server(() => {
    (ann, bob) = (sign_up("ann"), sign_up("bob"))
    build_deck(ann, [medic()])
    id = ann.get("/deck").text_at("cards.0.id")
    expect set_deck(bob, [id]).status() == 404
    expect set_deck(ann, ["a", "b", "c", "d", "e", "f"]).status() == 400
    expect set_deck(ann, []).int_at("cards.size") == 0
  })
}

test "a deck is refused for its leftmost fault, and a spar for an unknown card wherever that is"
    with scenarios {
  with_server(() => {
    ann = sign_up("ann")
    build_deck(ann, [thorn()])
    before = ann.get("/deck")
    id = before.text_at("cards.0.id")
    (repeat_first, unknown_first): (List<Text>, List<Text>) =
      ([id, id, "unknown"], ["unknown", id, id])

    expect refusal(set_deck(ann, repeat_first)) == "422 repeated_card"
    expect set_deck(ann, unknown_first).status() == 404
    for ids in [repeat_first, unknown_first] {
      expect spar(ann, ids.map(it => own(it)), against_cards([wall()])).status() == 404
    }

    expect ann.get("/deck").body == before.body
  })
}

test "a deck is shown in its order, and is judged at today's prices" with scenarios {
  with_server(() => {
    (ann, dee) = (sign_up("ann"), log_in("dee"))
    forged = [medic(), thorn()].map(card => ann.post("/cards", card))
    deck = forged.reversed().map(card => card.text_at("id"))

    expect dee.patch("/tables", `{"prices":{"strike":5}}`).status() == 200
    expect refusal(set_deck(ann, deck)) == "422 over_allowance"
    expect ann.get("/deck").int_at("cards.size") == 0

    expect dee.patch("/tables", `{"prices":{"strike":3}}`).status() == 200
    expect set_deck(ann, deck).status() == 200
    expect ann.get("/deck").json_at("cards") == "[{forged[1].body},{forged[0].body}]"
  })
}

test "a benched card may stay in its deck, in any slot, and duels again once it fits"
    with scenarios {
  with_server(() => {
    (ann, dee, thorn_id, medic_id) = with_thorn_benched()
    wall_id = forge(ann, wall())
    same = set_deck(ann, [thorn_id, medic_id])
    expect same.status() == 200 and same.json_at("cards.0.fits") == "false"
    longer = set_deck(ann, [wall_id, thorn_id, medic_id])
    expect column(longer, "cards", "name") == "Wall, Thorn, Medic"
      and longer.json_at("cards.1.fits") == "false"

    expect run_night(dee).int_at("duels") == 1
    alone = duels_and_replays(ann)[0]
    expect alone.int_at("night") == 2 and alone.text_at("opponent") == "ann"
    expect column(alone, "host.cards", "name") == "Wall, Medic"
    expect column(alone, "host.benched", "name") == "Thorn"

    run_night(dee)
    duel = duels_and_replays(ann)[0]
    cards = "{duel.text_at("side")}.cards"
    expect duel.int_at("night") == 3 and column(duel, cards, "name") == "Wall, Thorn, Medic"
    expect duel.int_at("{cards}.1.cost") == 7
  })
}

test "a benched card can't be in its deck twice, or come back once it has left" with scenarios {
  with_server(() => {
    (ann, _, thorn_id, medic_id) = with_thorn_benched()
    expect refusal(set_deck(ann, [thorn_id, thorn_id])) == "422 repeated_card"
    expect column(set_deck(ann, [thorn_id]), "cards", "name") == "Thorn"
    expect column(set_deck(ann, [medic_id]), "cards", "name") == "Medic"
    expect refusal(set_deck(ann, [thorn_id, medic_id])) == "422 over_allowance"
    expect column(ann.get("/deck"), "cards", "name") == "Medic"
  })
}
