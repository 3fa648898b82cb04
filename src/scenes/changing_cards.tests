// Changing a card in place.
import tasks
import server/scenarios { Reply, TestClient, anonymous, kill, set_disk_fault, start, wait }
import ../main { with_server }
import ./helpers/bodies { against_cards, card_json, nurse, thorn, wall }
import ./helpers/replies { column, refusal, row_named }
import ./helpers/setups { with_thorn_and_wall, with_thorn_benched }
import ./helpers/steps {
  all_read_by, duels_and_replays, forge, log_in, run_night, sign_up, spar, wait_for_night,
}

// What a card costs after a change that worked.
fn new_cost(changed: Reply) -> Int {
  expect changed.status() == 200
  changed.int_at("cost")
}

// How many of a fragment are spare, and how many are owned, as in "0 of 1".
fn spare(player: TestClient, fragment: Str) -> Text {
  collection = player.get("/fragments")
  row = row_named(collection, "fragments", fragment)
  "{collection.int_at("{row}.spare")} of {collection.int_at("{row}.owned")}"
}

test "a renamed card keeps its id, its parts and its places, through a restart" with scenarios {
  with_server(() => {
    (ann, thorn_path, _) = with_thorn_and_wall()
    briar = ann.get("/cards").json_at("cards.0").replace("Thorn", "Briar")
    collection = ann.get("/fragments").body
    for _ in 0..2 {
      renamed = ann.patch(thorn_path, `{"name":"Briar"}`)
      expect new_cost(renamed) == 7 and renamed.body == briar
    }

    expect ann.get("/cards").json_at("cards.0") == briar
    expect column(ann.get("/cards"), "cards", "name") == "Briar, Wall"
    expect column(ann.get("/deck"), "cards", "name") == "Wall, Briar"
    expect ann.get("/fragments").body == collection

    before = all_read_by(ann)
    kill()
    start([])
    expect all_read_by(ann) == before
  })
}

test "a new target takes its fragment, and frees the old one" with scenarios {
  with_server(() => {
    (ann, thorn_path, _) = with_thorn_and_wall()
    expect spare(ann, "culprit") == "0 of 1" and spare(ann, "weakest_enemy") == "1 of 1"
    changed = ann.patch(thorn_path, `{"target":"weakest_enemy"}`)
    expect new_cost(changed) == 8
    expect changed.text_at("text") == "Whenever this is hurt, strike the weakest enemy for 2."
    expect spare(ann, "culprit") == "1 of 1" and spare(ann, "weakest_enemy") == "0 of 1"
  })
}

test "a card may keep its own fragments, and new effects replace all of the old" with scenarios {
  with_server(() => {
    (ann, thorn_path, _) = with_thorn_and_wall()
    twice = `{"frame":"scout","target":"culprit","effects":["strike","strike"]}`
    expect new_cost(ann.patch(thorn_path, twice)) == 10
    expect spare(ann, "strike") == "1 of 3"

    weakening = ann.patch(thorn_path, `{"effects":["weaken"]}`)
    expect new_cost(weakening) == 7 and weakening.text_at("frame") == "scout"
    expect weakening.json_at("effects") == `["weaken"]`
    expect spare(ann, "strike") == "3 of 3" and spare(ann, "weaken") == "0 of 1"
  })
}

test "a card can't take a fragment from another, until that one gives it up" with scenarios {
  with_server(() => {
    (ann, thorn_path, wall_path) = with_thorn_and_wall()
    (before, early) = (all_read_by(ann), `{"name":"Briar","trigger":"duel_begins"}`)
    expect refusal(ann.patch(thorn_path, early)) == "409 not_enough_fragments"
    expect all_read_by(ann) == before

    expect ann.patch(wall_path, `{"trigger":"ally_falls"}`).status() == 200
    expect new_cost(ann.patch(thorn_path, early)) == 4
  })
}

test "a changed card spars and duels in its slot, and past duels keep the card that they had"
    with scenarios {
  with_server(() => {
    (ann, _, wall_path) = with_thorn_and_wall()
    changed = ann.patch(wall_path, nurse())
    sparred = spar(ann, [], against_cards([wall()]))
    run_night(log_in("dee"))
    duels = duels_and_replays(ann)
    expect duels.size == 2
    for fought in duels + [sparred] {
      expect column(fought, "host.cards", "name") == "Nurse, Thorn"
      expect fought.text_at("host.cards.0.text") == changed.text_at("text")
    }

    expect ann.patch(wall_path, wall()).status() == 200
    expect duels_and_replays(ann).map(duel => duel.body) == duels.map(duel => duel.body)
  })
}

test "a malformed change gets 400, even for a card that isn't there" with scenarios {
  with_server(() => {
    (ann, thorn_path, _) = with_thorn_and_wall()
    before = all_read_by(ann)
    for bad in [
      "",
      `{}`,
      `{"name":null}`,
      `{"name":""}`,
      `{"effects":[]}`,
      `{"trigger":"strike"}`,
      `{"name":"Briar","cost":1}`,
      `{"name":"Briar","frame":null}`,
      `{"effects":["stun","stun","stun","stun"]}`,
    ] {
      expect ann.patch(thorn_path, bad).status() == 400
      expect ann.patch("/cards/unknown", bad).status() == 400
    }

    expect all_read_by(ann) == before
  })
}

test "another player's card can't be changed, just as one that's gone can't" with scenarios {
  with_server(() => {
    (ann, thorn_path, _) = with_thorn_and_wall()
    (bob, before) = (sign_up("bob"), all_read_by(ann))
    changes = each(`{"name":"Mine"}`, `{"effects":["stun","stun"]}`)
    (hers, unknown) = (bob.patch(thorn_path, changes), bob.patch("/cards/unknown", changes))
    expect hers.status() == 404 and unknown.status() == 404 and hers.body == unknown.body
    expect anonymous().patch(thorn_path, changes).status() == 401
    expect all_read_by(ann) == before

    expect ann.delete(thorn_path).status() == 204
    gone = ann.patch(thorn_path, changes)
    expect gone.status() == 404 and gone.body == unknown.body
  })
}

test "a change that's over the allowance today is refused, after one that lacks a fragment"
    with scenarios {
  with_server(() => {
    (ann, thorn_path, _) = with_thorn_and_wall()
    expect log_in("dee").patch("/tables", `{"prices":{"weakest_enemy":3}}`).status() == 200
    before = all_read_by(ann)
    for dear in [
      `{"name":"Briar","effects":["strike","strike"]}`,
      `{"frame":"golem"}`,
      `{"target":"weakest_enemy"}`,
    ] {
      expect refusal(ann.patch(thorn_path, dear)) == "422 over_allowance"
    }

    expect refusal(ann.patch(thorn_path, `{"target":"all_enemies"}`)) == "409 not_enough_fragments"
    expect all_read_by(ann) == before
  })
}

test "forging gives the cost as its reason first, and a change gives the missing fragment"
    with scenarios {
  with_server(() => {
    ann = sign_up("ann")
    (id, dear_and_rare) = (forge(ann, thorn()), thorn().replace("culprit", "all_enemies"))
    forged = ann.post("/cards", dear_and_rare)
    expect refusal(forged) == "422 over_allowance"
    expect forged.text_at("message") == "the card's parts cost 13, and its frame allows 8"

    changed = ann.patch("/cards/{id}", dear_and_rare)
    expect refusal(changed) == "409 not_enough_fragments"
    expect changed.text_at("message") == "you have too few spare all_enemies fragments"
  })
}

test "putting a card's effects in another order alters it" with scenarios {
  with_server(() => {
    ann = sign_up("ann")
    id = forge(ann, card_json("Duo", "scout", "hurt", "culprit", ["strike", "weaken"]))
    (path, swap) = ("/cards/{id}", `{"effects":["weaken","strike"]}`)
    swapped = ann.patch(path, swap)
    expect new_cost(swapped) == 10
    expect swapped.text_at("text")
      == "Whenever this is hurt, give the culprit -1 attack, then strike it for 2."

    expect log_in("dee").patch("/tables", `{"prices":{"strike":5}}`).status() == 200
    expect refusal(ann.patch(path, `{"effects":["strike","weaken"]}`)) == "422 over_allowance"
    unaltered = ann.patch(path, swap)
    expect new_cost(unaltered) == 12 and unaltered.json_at("fits") == "false"
  })
}

test "a card that no longer fits can't be altered, and sits out until a change makes it fit"
    with scenarios {
  with_server(() => {
    (ann, thorn_path, _) = with_thorn_and_wall()
    expect log_in("dee").patch("/tables", `{"prices":{"strike":7}}`).status() == 200
    unaltered = ann.patch(thorn_path, thorn())
    expect new_cost(unaltered) == 11 and unaltered.json_at("fits") == "false"

    // This is cheaper, but not by enough.
    expect refusal(ann.patch(thorn_path, `{"trigger":"ally_falls"}`)) == "422 over_allowance"
    expect column(spar(ann, [], against_cards([wall()])), "host.benched", "name") == "Thorn"

    expect new_cost(ann.patch(thorn_path, `{"trigger":"falls"}`)) == 8
    expect column(spar(ann, [], against_cards([wall()])), "host.cards", "name") == "Wall, Thorn"
  })
}

test "a benched card is only renamed by a change that makes it fit" with scenarios {
  with_server(() => {
    (ann, _, thorn_id, _) = with_thorn_benched()
    path = "/cards/{thorn_id}"
    expect refusal(ann.patch(path, `{"name":"Briar"}`)) == "422 over_allowance"
    expect column(ann.get("/cards"), "cards", "name") == "Thorn, Medic"

    unaltered = ann.patch(path, `{"name":"Thorn"}`)
    expect new_cost(unaltered) == 10 and unaltered.json_at("fits") == "false"

    roomier = ann.patch(path, `{"name":"Briar","frame":"scout"}`)
    expect new_cost(roomier) == 10 and roomier.json_at("fits") == "true"
    expect column(ann.get("/cards"), "cards", "name") == "Briar, Medic"
  })
}

test "when changes race, each is whole, and only one gets the last of a fragment" with scenarios {
  with_server(() => {
    (ann, thorn_path, wall_path) = with_thorn_and_wall()
    grab = `{"name":"Winner","trigger":"ally_falls"}`
    statuses = simulate(only: [], () => tasks.map_index(3, i => match i {
      0 => ann.patch(thorn_path, grab).status()
      1 => ann.patch(wall_path, grab).status()
      else => ann.patch(thorn_path, `{"frame":"scout"}`).status()
    }))

    cards = ann.get("/cards")
    expect statuses == [200, 409, 200] or statuses == [409, 200, 200]
    expect column(cards, "cards", "name")
      == if statuses[0] == 200 { "Winner, Wall" } else { "Thorn, Winner" }
    expect cards.text_at("cards.0.frame") == "scout" and spare(ann, "ally_falls") == "0 of 1"
  })
}

test "whatever fails, a change is saved whole or not at all" with scenarios {
  with_server(() => {
    (ann, _, wall_path) = with_thorn_and_wall()
    before = all_read_by(ann)
    reply = simulate(() => ann.patch(wall_path, nurse()))
    survived = all_read_by(ann)

    expect ann.patch(wall_path, nurse()).status() == 200
    expect survived == all_read_by(ann) or (survived == before and reply.end is not :status(200))
  })
}

test "a card that's changed once its deck has been entered duels as it was" with scenarios {
  with_server(() => {
    (ann, _, wall_path) = with_thorn_and_wall()
    dee = log_in("dee")
    set_disk_fault(:slow(1s))
    expect dee.post("/nights", "").status() == 202
    wait(500ms)
    expect ann.patch(wall_path, nurse()).status() == 200
    expect anonymous().get("/nights/1").int_at("duels") == 0

    wait_for_night(1)
    expect column(duels_and_replays(ann)[0], "host.cards", "name") == "Wall, Thorn"
    expect column(ann.get("/deck"), "cards", "name") == "Nurse, Thorn"
  })
}
