// Spars against listed cards, and what holds for every kind of spar.
import tasks
import server/scenarios { anonymous, kill, set_disk_fault, start, wait }
import ../main { with_server }
import ./helpers/bodies {
  against_cards, against_duel, against_recent, card_json, nurse, own, storm, thorn, wall,
}
import ./helpers/replies { ending, refusal, report_in }
import ./helpers/setups { after_two_nights }
import ./helpers/steps { all_read_by, forge, sign_up, spar, with_key }

test "a new player spars with drafts, and is left as they were" with scenarios {
  with_server(() => {
    ann = sign_up("ann")
    kit = ann.get("/fragments").body
    thorns = spar(ann, [thorn()], against_cards([wall()]))
    expect ending(thorns) == "won in 25 lines"
    expect thorns.text_at("side") == "host" and thorns.text_at("first_to_move") == "guest"
    expect thorns.text_at("host.cards.0.name") == "Thorn" and thorns.json_at("host.benched") == "[]"
    expect thorns.text_at("guest.cards.0.name") == "Wall"
    expect thorns.json_at("guest.benched") == "[]"
    expect thorns.json_at("tables") == ann.get("/tables").body
    expect thorns.json_at("missing") == "[]"
    expect thorns.json_at("report")
      == `[{"slot":0,"name":"Thorn","reactions":3,"damage":12,"healing":0,"falls":0}]`

    fool = card_json("Fool", "knight", "round_begins", "itself", ["strike"])
    fools = spar(ann, [fool], against_cards([wall()]))
    expect fools.text_at("outcome") == "lost" and report_in(fools) == ["3, 4, 0, 1"]

    kind = card_json("Kind", "scout", "round_begins", "opposite", ["heal"])
    kinds = spar(ann, [kind], against_cards([wall()]))
    expect kinds.text_at("outcome") == "lost" and report_in(kinds) == ["4, 4, 0, 1"]

    expect ann.get("/cards").json_at("cards") == "[]" and ann.get("/duels").json_at("duels") == "[]"
    expect ann.get("/fragments").body == kit
  })
}

test "a forged card spars beside drafts, and the report says which fragments are missing"
    with scenarios {
  with_server(() => {
    ann = sign_up("ann")
    forged = own(forge(ann, thorn()))
    mixed = spar(ann, [forged, thorn(), storm()], against_cards([wall(), nurse()]))
    expect ending(mixed) == "won in 39 lines"
    expect report_in(mixed) == ["2, 10, 0, 0", "1, 7, 0, 0", "2, 7, 0, 0"]
    expect mixed.int_at("report.2.slot") == 2 and mixed.text_at("report.2.name") == "Storm"
    expect mixed.json_at("missing")
      == `[{"name":"culprit","count":1},{"name":"all_enemies","count":1}]`

    // Her only culprit is in the forged card.
    expect spar(ann, [thorn()], against_cards([wall(), nurse()])).json_at("missing") == "[]"
  })
}

test "a malformed spar gets 400, even if it also names a card that isn't there" with scenarios {
  with_server(() => {
    (ann, unknown) = (sign_up("ann"), own("unknown"))
    bad_lists: List<List<Text>> = [
      List.filled(6, thorn()),
      [unknown, `{}`],
      [`{"id":"unknown","name":"Thorn"}`],
      [`{"id":"unknown","effects":null}`],
      [thorn().replace(`{`, `{"id":"unknown",`)],
      [thorn().replace(`"frame":"knight",`, "")],
      [thorn().replace(`"strike"`, "")],
      [thorn().replace("Thorn", "")],
    ]

    for bad in bad_lists {
      expect spar(ann, bad, against_cards([unknown])).status() == 400
      expect spar(ann, [unknown], against_cards(bad)).status() == 400
    }

    for against in [
      `{}`,
      `null`,
      `{"cards":[]}`,
      `{"cards":null}`,
      `{"cards":[{"id":"unknown"}],"duel":"unknown"}`,
      `{"cards":[{"id":"unknown"}],"recent":1}`,
      `{"duel":"unknown","recent":1}`,
    ] {
      expect spar(ann, [unknown], against).status() == 400
    }

    for deck in [`{"deck":[],"against":`, `{"deck":null,"against":`] {
      expect ann.post("/spars", deck + against_cards([unknown]) + `}`).status() == 400
    }

    expect ann.post("/spars", `{}`).status() == 400
  })
}

test "a spar is refused for an unknown card, then a repeated one, then one that's too dear"
    with scenarios {
  with_server(() => {
    ann = sign_up("ann")
    forged = own(forge(ann, thorn()))
    dear = card_json("Thorn", "knight", "hurt", "culprit", ["strike", "strike"])
    expect refusal(spar(ann, [dear], against_cards([forged]))) == "422 over_allowance"
    expect refusal(spar(ann, [forged], against_cards([dear]))) == "422 over_allowance"
    expect refusal(spar(ann, [dear], against_cards([forged, forged]))) == "422 repeated_card"
    expect spar(ann, [dear], against_cards([own("unknown")])).status() == 404
    expect refusal(spar(ann, [], against_cards([forged]))) == "422 nothing_to_field"
    expect spar(ann, [forged], against_cards([forged])).status() == 200
  })
}

test "spars change nothing that anyone can read, and need no room on the disk" with scenarios {
  with_server(() => {
    (ann, bob, _) = after_two_nights()
    before = [ann, bob].map(all_read_by)
    set_disk_fault(each(:ok, :full), optional: true)  // No spar should run into it.
    latest = against_duel(ann.get("/duels").text_at("duels.0.id"))
    for against in [against_cards([wall()]), latest, against_recent(20)] {
      expect spar(ann, [], against).status() == 200
      expect spar(with_key(ann, 0), [storm()], against).status() == 200
    }

    set_disk_fault(:ok)
    expect [ann, bob].map(all_read_by) == before
    kill()
    start([])
    expect [ann, bob].map(all_read_by) == before
  })
}

test "players spar at once while a night runs, and it takes no notice" with scenarios {
  with_server(() => {
    (ann, bob, dee) = after_two_nights()
    (players, draft) = ([ann, bob], [storm()])
    expected = spar(ann, draft, against_cards(draft)).body
    set_disk_fault(:slow(1s))
    expect dee.post("/nights", "").status() == 202

    var rounds = 0
    while anonymous().get("/nights/3").json_at("is_over") == "false" {
      tasks.each_index(4, i => {
        expect spar(players[i % 2], draft, against_cards(draft)).body == expected
        expect spar(players[i % 2], draft, against_recent(4)).int_at("results.size") == 4
      })

      wait(500ms)
      rounds += 1
      expect rounds < 60
    }

    // Had their drafts counted as two decks, prices would have risen.
    night = anonymous().get("/nights/3")
    expect rounds > 0 and night.int_at("duels") == 2 and night.json_at("price_changes") == "[]"
  })
}

test "during a night, a spar has today's tables and not the night's" with scenarios {
  with_server(() => {
    (ann, _, dee) = after_two_nights()
    set_disk_fault(:slow(1s))
    expect dee.post("/nights", "").status() == 202
    today = dee.patch("/tables", `{"strengths":{"strike":9}}`).body
    expect spar(ann, [], against_cards([wall()])).json_at("tables") == today
    expect anonymous().get("/nights/3").json_at("is_over") == "false"
  })
}
