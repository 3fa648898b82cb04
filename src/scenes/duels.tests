// What players read of their past duels.
import json
import server/scenarios { power_loss, start, wait }
import ../main { with_server }
import ./helpers/bodies { medic, thorn, wall }
import ./helpers/replies { sides_in }
import ./helpers/steps {
  build_deck, duels_and_replays, fragments_owned, kit_size, log_in, run_night, sign_up,
}

test "both players see a duel, newest first, and nobody else does" with scenarios {
  with_server(() => {
    (ann, bob, cat, dee) = (sign_up("ann"), sign_up("bob"), sign_up("cat"), log_in("dee"))
    build_deck(ann, [thorn()])
    run_night(dee)
    build_deck(bob, [medic()])
    run_night(dee)

    page = ann.get("/duels?limit=2")
    expect page.int_at("duels.1.night") == 2 and page.text_at("duels.1.opponent") == "bob"
    rest = ann.get("/duels?from={page.text_at("next")}")
    expect rest.int_at("duels.size") == 1 and rest.text_at("duels.0.opponent") == "ann"

    path = "/duels/{page.text_at("duels.0.id")}"
    expect ann.get(path).text_at("outcome") == "won" and bob.get(path).text_at("outcome") == "lost"
    expect ann.get(path).text_at("first_to_move") == bob.get(path).text_at("side")
    expect ann.get(path).json_at("log") == bob.get(path).json_at("log")
    expect cat.get(path).status() == 404 and cat.get("{path}/replay").status() == 404
    expect cat.get("/duels").int_at("duels.size") == 0
  })
}

test "a player's duels name their opponent, and just the fragments that they found" with scenarios {
  with_server(() => {
    (ann, bob) = (sign_up("ann"), sign_up("bob"))
    build_deck(ann, [thorn()])
    build_deck(bob, [medic()])
    kit = ann.get("/fragments")
    run_night(log_in("dee"))

    for (player, opponent) in [(ann, "bob"), (bob, "ann")] {
      (duels, collection) = (player.get("/duels"), player.get("/fragments"))
      var prizes = List<Text>()
      for at in 0..2 {
        expect duels.text_at("duels.{at}.opponent") == opponent
        prizes.append(json.decode<List<Text>>(duels.json_at("duels.{at}.prizes")))
      }

      for at in 0..kit.int_at("fragments.size") {
        (name, owned) = (kit.text_at("fragments.{at}.name"), "fragments.{at}.owned")
        expect collection.int_at(owned) == kit.int_at(owned) + prizes.count(prize => prize == name)
      }
    }
  })
}

test "a deck that draws with itself finds both sides' prizes" with scenarios {
  with_server(() => {
    (ann, dee) = (sign_up("ann"), log_in("dee"))
    build_deck(ann, [medic()])
    peaceful = `{"frames":{"golem":{"allowance":6,"attack":0,"health":20,"charges":1}}}`
    expect dee.patch("/tables", peaceful).status() == 200
    run_night(dee)

    duels = ann.get("/duels")
    expect duels.int_at("duels.size") == 1 and duels.text_at("duels.0.outcome") == "drew"
    expect duels.int_at("duels.0.prizes.size") == 2 and fragments_owned(ann) == kit_size + 2
  })
}

test "a duel replays as it was, after its cards, its prices and a player have gone" with scenarios {
  with_server(() => {
    (ann, bob, dee) = (sign_up("ann"), sign_up("bob"), log_in("dee"))
    build_deck(ann, [thorn()])
    build_deck(bob, [medic()])
    run_night(dee)
    path = "/duels/{ann.get("/duels").text_at("duels.0.id")}"
    original = ann.get(path).body

    changes = `{"prices":{"strike":0,"heal":50},"strengths":{"strike":9},`
      + `"frames":{"knight":{"allowance":9,"attack":9,"health":1,"charges":5}}}`

    expect dee.patch("/tables", changes).status() == 200
    run_night(dee)
    expect ann.delete("/cards/{ann.get("/cards").text_at("cards.0.id")}").status() == 204
    expect bob.delete("/me").status() == 204
    wait(1m)
    power_loss()
    start([])

    expected = original.replace(`"opponent":"bob"`, `"opponent":null`)
    expect ann.get(path).body == expected and ann.get("{path}/replay").body == expected
  })
}

test "a duel shows both decks and my benched cards, and goes on showing them" with scenarios {
  with_server(() => {
    (ann, bob, dee) = (sign_up("ann"), sign_up("bob"), log_in("dee"))
    build_deck(ann, [thorn(), medic("Ann's medic")])
    build_deck(bob, [medic("Bob's medic")])
    expect dee.patch("/tables", `{"prices":{"strike":5}}`).status() == 200
    run_night(dee)
    expect dee.patch("/tables", `{"prices":{"strike":0}}`).status() == 200

    for at in 0..2 {
      summary = ann.get("/duels")
      (id, side) = (summary.text_at("duels.{at}.id"), summary.text_at("duels.{at}.side"))
      other = if side == "host" { "guest" } else { "host" }
      (anns, bobs) =
        ([ann.get("/duels/{id}"), ann.get("/duels/{id}/replay")], bob.get("/duels/{id}"))
      expect bobs.json_at("{side}.benched") == "null" and bobs.json_at("{other}.benched") == "[]"
      for duel in anns {
        expect duel.int_at("{side}.benched.size") == 1
        expect duel.text_at("{side}.benched.0.name") == "Thorn"
        expect duel.int_at("{side}.benched.0.cost") == 9
        expect duel.json_at("{side}.benched.0.fits") == "false"
        expect duel.json_at("{other}.benched") == "null"
      }

      for duel in [anns[0], anns[1], bobs] {
        expect duel.int_at("{side}.cards.size") == 1
        expect duel.text_at("{side}.cards.0.name") == "Ann's medic"
        expect duel.text_at("{other}.cards.0.name") == "Bob's medic"
        expect duel.text_at("first_to_move") == "host"
      }
    }
  })
}

test "a player sees their own benched cards, and null for their opponent's" with scenarios {
  with_server(() => {
    (ann, bob, dee) = (sign_up("ann"), sign_up("bob"), log_in("dee"))
    build_deck(ann, [thorn(), medic("Secret")])
    build_deck(bob, [wall()])
    expect dee.patch("/tables", `{"prices":{"heal":5}}`).status() == 200
    run_night(dee)

    (anns, bobs) = (duels_and_replays(ann), duels_and_replays(bob))
    expect anns.size == 4 and bobs.size == 4
    for duel in bobs {
      (own, other) = sides_in(duel)
      expect not duel.contains("Secret")
      expect duel.text_at("{other}.cards.0.name") == "Thorn"
      expect duel.json_at("{other}.benched") == "null"
      expect duel.text_at("{own}.cards.0.name") == "Wall" and duel.json_at("{own}.benched") == "[]"
    }

    for duel in anns {
      (own, other) = sides_in(duel)
      expect duel.text_at("{own}.benched.0.name") == "Secret"
      expect duel.json_at("{other}.benched") == "null"
    }
  })
}

test "a player who duels their own deck sees its benched cards on both sides" with scenarios {
  with_server(() => {
    (ann, _, dee) = (sign_up("ann"), sign_up("bob"), log_in("dee"))
    build_deck(ann, [thorn(), medic("Secret")])
    expect dee.patch("/tables", `{"prices":{"heal":5}}`).status() == 200
    run_night(dee)

    duels = duels_and_replays(ann)
    expect duels.size == 2
    for duel in duels {
      expect duel.text_at("host.benched.0.name") == "Secret"
      expect duel.text_at("guest.benched.0.name") == "Secret"
    }
  })
}
