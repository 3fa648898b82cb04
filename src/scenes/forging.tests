// Forging, showing and dismantling cards.
import tasks
import server/scenarios { anonymous, kill, start }
import ../main { with_server }
import ./helpers/bodies { card_json, medic, thorn }
import ./helpers/steps { build_deck, log_in, run_night, sign_up }

test "a new player has the starter kit" with scenarios {
  with_server(() => {
    kit = sign_up("ann").get("/fragments")
    expect kit.int_at("fragments.size") == 25
    expect kit.text_at("fragments.3.name") == "hurt" and kit.int_at("fragments.3.owned") == 2
    expect anonymous().get("/fragments").status() == 401
  })
}

test "a card is forged, priced, kept through a crash and dismantled" with scenarios {
  with_server(() => {
    ann = sign_up("ann")
    forged = ann.post("/cards", medic())
    expect forged.status() == 201 and forged.int_at("cost") == 4 and forged.int_at("allowance") == 6
    expect forged.text_at("text") == "Whenever an ally falls, heal a neighbor for 2."

    kill()
    start([])
    expect ann.get("/cards").json_at("cards.0") == forged.body
    expect ann.get("/fragments").int_at("fragments.7.spare") == 0

    path = "/cards/{forged.text_at("id")}"
    expect sign_up("bob").delete(path).status() == 404
    expect ann.delete(path).status() == 204
    expect ann.get("/fragments").int_at("fragments.7.spare") == 1
  })
}

test "a card is shown with today's prices, strengths and frame" with scenarios {
  with_server(() => {
    (ann, bob, dee) = (sign_up("ann"), sign_up("bob"), log_in("dee"))
    for player in [ann, bob] { build_deck(player, [thorn()]) }
    run_night(dee)
    changes = `{"prices":{"culprit":0},"strengths":{"strike":7},`
      + `"frames":{"knight":{"allowance":9,"attack":4,"health":5,"charges":3}}}`

    expect dee.patch("/tables", changes).status() == 200
    cards = ann.get("/cards")
    expect cards.json_at("cards.0")
      == `{"id":"`
        + cards.text_at("cards.0.id")
        + `","name":"Thorn",`
        + `"text":"Whenever this is hurt, strike the culprit for 7.","frame":"knight",`
        + `"allowance":9,"attack":4,"health":5,"charges":3,`
        + `"trigger":"hurt","target":"culprit","effects":["strike"],`
        + `"parts":[{"name":"hurt","price":4},{"name":"culprit","price":1},`
        + `{"name":"strike","price":4}],"cost":9,"fits":true}`
  })
}

test "a refused card is told why, and isn't saved" with scenarios {
  with_server(() => {
    ann = sign_up("ann")
    dear = ann.post("/cards", card_json("Dear", "golem", "hurt", "opposite", ["strike"]))
    expect dear.status() == 422
    expect dear.text_at("message") == "the card's parts cost 7, and its frame allows 6"

    rare = ann.post("/cards", card_json("Rare", "wisp", "hurt", "opposite", ["stun"]))
    expect rare.status() == 409
    expect rare.text_at("message") == "you have too few spare stun fragments"

    expect ann.post("/cards", card_json("Dud", "wisp", "hurt", "itself", [])).status() == 400
    expect ann.post("/cards", card_json("Odd", "wisp", "heal", "itself", ["heal"])).status() == 400
    expect ann.get("/cards").int_at("cards.size") == 0
  })
}

test "a card with a field too many, a null or a field too few isn't forged" with scenarios {
  with_server(() => {
    ann = sign_up("ann")
    for bad in [
      medic().replace(`{`, `{"cost":4,`),
      medic().replace(`{`, `{"id":"mine",`),
      medic().replace(`"Medic"`, "null"),
      medic().replace(`"frame":"golem",`, ""),
    ] {
      expect ann.post("/cards", bad).status() == 400
    }

    expect ann.get("/cards").json_at("cards") == "[]"
  })
}

test "when two requests want the last of a fragment, only one gets it" with scenarios {
  with_server(() => {
    ann = sign_up("ann")
    statuses =
      simulate(only: [], () => tasks.map_index(2, _ => ann.post("/cards", medic()).status()))
    expect statuses.sorted() == [201, 409]
  })
}
