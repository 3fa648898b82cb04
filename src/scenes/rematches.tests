// Spars against the cards of a past duel, or of the latest few.
import server/scenarios { Reply, anonymous, wait }
import ../main { with_server }
import ./helpers/bodies {
  against_cards, against_duel, against_recent, medic, nurse, own, storm, thorn, wall,
}
import ./helpers/replies { column, ending, refusal, report_in, sides_in }
import ./helpers/setups { after_two_nights }
import ./helpers/steps { build_deck, duels_and_replays, log_in, run_night, sign_up, spar }

fn counts_in(series: Reply) -> List<Int> {
  ["won", "lost", "drew", "skipped"].map(field => series.int_at(field))
}

test "a rematch with the same cards and tables goes as the duel did" with scenarios {
  with_server(() => {
    (ann, bob, _) = after_two_nights()
    expect bob.delete("/cards/{bob.get("/deck").text_at("cards.0.id")}").status() == 204

    duels = duels_and_replays(ann)
    expect duels.size == 8
    for duel in duels {
      rematch = spar(ann, [], against_duel(duel.text_at("id")))
      (_, other) = sides_in(duel)
      for field in ["side", "outcome", "first_to_move", "log", "tables"] {
        expect rematch.json_at(field) == duel.json_at(field)
      }

      expect rematch.json_at("{other}.cards") == duel.json_at("{other}.cards")
    }
  })
}

test "cards that no longer fit sit out of a rematch, on either side" with scenarios {
  with_server(() => {
    (ann, bob, dee) = after_two_nights()
    (duels, before) = (ann.get("/duels"), duels_and_replays(ann).map(duel => duel.body))
    expect dee.patch("/tables", `{"prices":{"shield":8}}`).status() == 200

    for at in 0..2 {
      against = against_duel(duels.text_at("duels.{at}.id"))
      (anns, bobs) = (spar(ann, [], against), spar(bob, [], against))
      expect ending(anns) == "won in 16 lines" and ending(bobs) == "lost in 16 lines"
      (her_side, his_side) = sides_in(anns)
      for rematch in [anns, bobs] {
        expect rematch.text_at("{his_side}.cards.0.name") == "Nurse"
        expect rematch.text_at("{his_side}.benched.0.name") == "Wall"
        expect rematch.int_at("{his_side}.benched.0.cost") == 9
        expect rematch.json_at("{her_side}.benched") == "[]"
      }

      expect bobs.int_at("report.size") == 1 and bobs.text_at("report.0.name") == "Nurse"
    }

    for at in 2..4 {
      against = against_duel(duels.text_at("duels.{at}.id"))
      expect refusal(spar(ann, [], against)) == "422 nothing_to_field"
      expect refusal(spar(ann, [wall()], against)) == "422 over_allowance"
    }

    series = spar(ann, [], against_recent(20))
    expect column(series, "results", "outcome") == "won, won, null, null"
    expect counts_in(series) == [2, 0, 0, 2] and report_in(series) == ["4, 20, 0, 0"]

    expect duels_and_replays(ann).map(duel => duel.body) == before
  })
}

test "a rematch leaves out what was benched then, and others' cards and duels aren't found"
    with scenarios {
  with_server(() => {
    (ann, bob, dee) = (sign_up("ann"), sign_up("bob"), log_in("dee"))
    build_deck(ann, [thorn()])
    build_deck(bob, [wall(), medic("Secret")])
    expect dee.patch("/tables", `{"prices":{"heal":5}}`).status() == 200
    run_night(dee)
    expect dee.patch("/tables", `{"prices":{"heal":2}}`).status() == 200

    against = against_duel(ann.get("/duels").text_at("duels.{each(0, 1)}.id"))
    rematch = spar(ann, [], against)
    (_, other) = sides_in(rematch)
    expect ending(rematch) == "won in 25 lines" and not rematch.contains("Secret")
    expect rematch.int_at("{other}.cards.size") == 1 and rematch.json_at("{other}.benched") == "[]"
    expect rematch.text_at("{other}.cards.0.name") == "Wall"

    cat = sign_up("cat")
    refused = spar(cat, [], against)
    expect refused.status() == 404 and refused.body == spar(cat, [], against_duel("unknown")).body

    no_such_card = spar(ann, [own("unknown")], against_cards([thorn()]))
    his = [own(bob.get("/deck").text_at("cards.0.id"))]
    for reply in [spar(ann, his, against_cards([thorn()])), spar(ann, [], against_cards(his))] {
      expect reply.status() == 404 and reply.body == no_such_card.body
    }
  })
}

test "a player who dueled their own deck hosts the rematch" with scenarios {
  with_server(() => {
    ann = sign_up("ann")
    build_deck(ann, [wall()])
    run_night(log_in("dee"))
    rematch = spar(ann, [thorn()], against_duel(ann.get("/duels").text_at("duels.0.id")))
    expect rematch.text_at("side") == "host"
    expect rematch.body == spar(ann, [thorn()], against_cards([wall()])).body
    expect column(spar(ann, [], against_recent(20)), "results", "opponent") == "ann"
  })
}

test "recent duels are fought again newest first, and the report sums them" with scenarios {
  with_server(() => {
    (ann, _, _) = after_two_nights()
    (series, duels) = (spar(ann, [], against_recent(20)), ann.get("/duels"))
    expect column(series, "results", "duel") == column(duels, "duels", "id")
    expect column(series, "results", "opponent") == "bob, bob, bob, bob"
    for field in ["was", "outcome"] {
      expect column(series, "results", field) == "lost, lost, won, won"
    }

    expect counts_in(series) == [2, 2, 0, 0] and report_in(series) == ["14, 54, 0, 2"]

    latest = spar(ann, [], against_recent(1))
    expect latest.json_at("results") == "[{series.json_at("results.0")}]"
    expect counts_in(latest) == [0, 1, 0, 0] and report_in(latest) == ["4, 15, 0, 1"]
  })
}

test "a player who has left can still be sparred against" with scenarios {
  with_server(() => {
    (ann, bob, _) = after_two_nights()
    expect bob.delete("/me").status() == 204
    wait(each(0s, 1m))

    series = spar(ann, [own(ann.get("/deck").text_at("cards.0.id")), nurse()], against_recent(4))
    expect counts_in(series) == [4, 0, 0, 0]
    expect column(series, "results", "opponent") == "null, null, null, null"
    expect column(series, "results", "was") == "lost, lost, won, won"
    expect report_in(series) == ["12, 56, 0, 0", "14, 24, 20, 0"]
  })
}

test "rematches have today's frames, and their draws are counted" with scenarios {
  with_server(() => {
    (ann, _, dee) = after_two_nights()
    peaceful = `{"frames":{"knight":{"allowance":8,"attack":0,"health":12,"charges":2}}}`
    expect dee.patch("/tables", peaceful).status() == 200

    series = spar(ann, [], against_recent(3))
    expect column(series, "results", "outcome") == "lost, lost, drew"
    expect column(series, "results", "was") == "lost, lost, won"
      and counts_in(series) == [0, 2, 1, 0]
  })
}

test "a player with no duels gets no results, and a report of zeros" with scenarios {
  with_server(() => {
    ann = sign_up("ann")
    series = spar(ann, [thorn()], against_recent(5))
    expect series.status() == 200 and series.json_at("results") == "[]"
    expect counts_in(series) == [0, 0, 0, 0] and report_in(series) == ["0, 0, 0, 0"]
    expect spar(ann, [storm()], against_recent(5)).text_at("missing.0.name") == "all_enemies"

    expect refusal(spar(ann, [], against_recent(5))) == "422 nothing_to_field"
    for count in [0, 21] {
      expect spar(ann, [thorn()], against_recent(count)).status() == 400
    }

    expect spar(anonymous(), [thorn()], against_recent(5)).status() == 401
  })
}
