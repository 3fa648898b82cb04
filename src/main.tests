// These tests run the real server on a simulated network, disk and clock.
import json
import tasks
import server/access_test { Customer }
import server/request_search
import server/scenarios {
  Reply, TestClient, anonymous, count_files_containing, day, kill, set_disk_fault, start, wait,
}
import server/two_worlds
import ./tables { Stats }
import ./scenes/helpers/bodies {
  against_cards, against_duel, against_recent, card_json, medic, nurse, own, spite, storm, thorn,
  wall,
}
import ./scenes/helpers/replies { column, ending, prizes_in, refusal, report_in, rows_of, sides_in }
import ./scenes/helpers/setups { after_two_nights, with_thorn_and_wall }
import ./scenes/helpers/steps {
  all_read_by, build_deck, duels_and_replays, forge, fragments_owned, join, kit_size, leave_with,
  log_in, path_of, run_night, set_deck, sign_up, spar, wait_for_night, with_key,
}

pub fn with_server(scenario: fn()) {
  scenarios.run(main, settings: ["DESIGNER_NAME=dee", "DESIGNER_PASSWORD=dee password"], scenario)
}

test "a player can have 1,000 replies a day saved for retries, and no more" with scenarios {
  with_server(() => {
    (ann, bob) = (sign_up("ann"), sign_up("bob"))

    // That's enough to forge and dismantle a full workshop's cards eight times over.
    for round in 0..500 {
      id = forge(with_key(ann, 2 * round), medic())
      expect with_key(ann, 2 * round + 1).delete("/cards/{id}").status() == 204
    }

    expect set_deck(with_key(ann, 1000), []).status() == 429

    // Her retries and her writes without a key still work, and so do other players' keys.
    expect with_key(ann, 0).post("/cards", medic()).status() == 201
    expect ann.get("/cards").int_at("cards.size") == 0
    expect set_deck(ann, []).status() == 200
    expect set_deck(with_key(bob, 1000), []).status() == 200

    wait(day + 1h)
    expect set_deck(with_key(ann, 1000), []).status() == 200
  })
}

test "nights are listed newest first, a page at a time" with scenarios {
  with_server(() => {
    dee = log_in("dee")
    for _ in 0..3 { run_night(dee) }
    page = anonymous().get("/nights?limit=2")
    expect page.int_at("nights.0.number") == 3 and page.int_at("nights.1.number") == 2
    rest = anonymous().get("/nights?from={page.text_at("next")}")
    expect rest.int_at("nights.size") == 1 and rest.int_at("nights.0.number") == 1
    expect rest.json_at("next") == "null"
  })
}

test "only a missing or empty `from` gives the newest page" with scenarios {
  with_server(() => {
    (ann, dee) = (sign_up("ann"), log_in("dee"))
    (list, number, other) = each(("nights", "number", "duels"), ("duels", "night", "nights"))
    build_deck(ann, [wall()])
    for _ in 0..5 { run_night(dee) }
    first = ann.get("/{list}?limit=2")
    expect column(first, list, number) == "5, 4"
      and ann.get("/{list}?limit=2&from=").body == first.body

    run_night(dee)
    second = ann.get("/{list}?limit=2&from={first.text_at("next")}")
    last = ann.get("/{list}?limit=2&from={second.text_at("next")}")
    expect column(second, list, number) == "3, 2" and column(last, list, number) == "1"

    for from in ["zz", "1", "null", ann.get("/{other}?limit=2").text_at("next")] {
      expect ann.get("/{list}?from={from}").status() == 400
    }

    expect sign_up("bob").get("/duels?from=zz").status() == 400
  })
}

type Garbling = replaced(Text) | cut(u8) | extended(Text) | mistyped(at: u8, char: Char)

fn garbled(next: Str, garbling: Garbling) -> Text {
  match garbling {
    :replaced(text) => text
    :cut(size) => next[..size % next.size]
    :extended(text) => next + text
    :mistyped(at, char) => "{next[..at % next.size]}{char}{next[at % next.size + 1..]}"
  }
}

// Follows `next` to the end of a list, and returns each row's JSON. On the way it sends each `next`
// in each garbled form, which has to be refused. `between_pages` may change the list.
fn read_all(
  reader: TestClient,
  list: Str,
  limit: Int,
  garblings: [Garbling],
  between_pages: fn(Reply),
) -> List<Text> {
  var rows = List<Text>(), from = ""
  loop {
    page = reader.get("/{list}?limit={limit}&from={from}")
    rows.append(rows_of(page, list).map(row => page.json_at(row)))
    if page.json_at("next") == "null" { return rows }
    from = page.text_at("next")
    between_pages(page)
    for bad in garblings.map(it => garbled(from, it)).filter(it => it != from and it != "") {
      expect reader.get("/{list}?from={bad.percent_encode()}").status() == 400
    }
  }
}

type SmallCount = Int where 1 <= it <= 4

test "following `next` gives each night and each duel once, and no other `from` gives any" (
  nights: SmallCount,
  limit: SmallCount,
  garbling: Garbling,
) with scenarios {
  with_server(() => {
    (ann, bob, dee) = (sign_up("ann"), sign_up("bob"), log_in("dee"))
    build_deck(ann, [wall()])
    build_deck(bob, [spite()])
    for _ in 0..=nights { run_night(dee) }

    for list in ["duels", "nights"] {
      on_one_page = read_all(ann, list, 50, [], _ => panic("they fit on one page"))
      expect on_one_page.size > nights
      expect read_all(ann, list, limit, [garbling], _ => { run_night(dee) }) == on_one_page
    }

    // They fought the same duels, but his list isn't hers.
    expect ann.get("/duels?from={bob.get("/duels?limit=1").text_at("next")}").status() == 400
  })
}

test "a deleted account's deck stays home from then on" with scenarios {
  with_server(() => {
    (ann, bob) = (sign_up("ann"), sign_up("bob"))
    for player in [ann, bob] { build_deck(player, [medic()]) }
    expect bob.delete("/me").status() == 204
    wait(1m)
    run_night(log_in("dee"))
    expect anonymous().get("/nights/1").int_at("duels") == 1
  })
}

test "a deleted account's cards are erased from the disk" with scenarios {
  with_server(() => {
    ann = sign_up("ann")
    build_deck(ann, [medic("Quixotic")])
    expect count_files_containing("Quixotic") > 0
    expect ann.delete("/me").status() == 204
    wait(day + 1h)
    expect count_files_containing("Quixotic") == 0
  })
}

// Workshops are removed in the background, one at a time, so a night can get to them first.
test "a night that begins just after players have left has none of their decks" with scenarios {
  with_server(() => {
    (players, dee) = (List.filled_by(8, i => sign_up("player{i}")), log_in("dee"))
    for player in players { build_deck(player, [medic()]) }
    set_disk_fault(:slow(1s))
    expect tasks.map(players, player => player.delete("/me").status()).all(status => status == 204)
    run_night(dee)
    expect anonymous().get("/nights/1").int_at("duels") == 0
  })
}

test "an old session needs the password to delete the account" with scenarios {
  with_server(() => {
    ann = sign_up("ann")
    wait(day)
    expect ann.delete("/me").status() == 403
    expect ann.call("DELETE", "/me", `{"password":"ann password"}`).status() == 204
  })
}

test "a wrong password deletes no account, even just after logging in" with scenarios {
  with_server(() => {
    (ann, bob) = (sign_up("ann"), sign_up("bob"))
    expect leave_with(ann, "a wrong password") == 403 and ann.get("/cards").status() == 200
    expect leave_with(ann, "ann password") == 204
    expect bob.delete("/me").status() == 204
  })
}

test "the designer always needs their password to leave" with scenarios {
  with_server(() => {
    dee = log_in("dee")
    expect dee.delete("/me").status() == 403
    expect leave_with(dee, "a wrong password") == 403
    expect leave_with(dee, "dee password") == 204
  })
}

type Sent = no_password | right | wrong

// Each is what the body says of the password, the body, and whether it's a form.
fn ways_to_leave(name: Str) -> List<(Sent, Text, Bool)> {
  var ways: List<(Sent, Text, Bool)> = [
    (:no_password, "", false),
    (:no_password, `{}`, false),
    (:no_password, `{"password":null}`, false),
    (:right, `{"password":"` + name + ` password"}`, false),
    (:right, "password={name}+password", true),
  ]

  for wrong in ["", "bob password", "{name} Password", "{name} password "] {
    ways.push((:wrong, json.object().put("password", wrong).finish(), false))
    ways.push((:wrong, "password={wrong.replace(" ", "+")}", true))
  }

  for not_text in ["12345678", "false", "[]", `{}`, `["` + name + ` password"]`] {
    ways.push((:wrong, `{"password":` + not_text + `}`, false))
  }

  ways
}

test "an account goes just for its own password, or for none from a player who has just logged in"
    with scenarios {
  with_server(() => {
    for name in ["ann", "bob"] { _ = sign_up(name) }
    (name, age) = (each("ann", "dee"), each(0s, 599s, 601s))
    (sent, body, is_form) = each(ways_to_leave(name))
    caller = log_in(name)
    wait(age)

    is_removed = sent is :right or (sent is :no_password and name == "ann" and age < 10m)
    reply = caller.call("DELETE", "/me", body, if is_form { :form } else { :json })
    expect reply.status() == if is_removed { 204 } else { 403 }
    expect caller.get("/cards").status() == if is_removed { 401 } else { 200 }
  })
}

fn set_scout_allowance(designer: TestClient, allowance: Int) {
  scout = json.encode(Stats { allowance, attack: 2, health: 10, charges: 2 })
  changes = `{"prices":{"heal":2,"stun":4},"strengths":{"heal":2,"stun":1},`
    + `"frames":{"golem":{"allowance":6,"attack":2,"health":20,"charges":1},"scout":`
    + "{scout}}}"

  expect designer.patch("/tables", changes).status() == 200
}

// The tests below find each route by themselves. If one can't make a request work, send that route
// one here.
fn set_up_customer(name: Str) -> Customer {
  (owner, spare, designer) = (sign_up(name), log_in(name), log_in("dee"))

  // Opponents see each other's cards, so each player duels alone, with a wisp. The deck that they
  // keep is of scouts, which sit out the next player's night.
  build_deck(owner, [card_json(name, "wisp", "hurt", "itself", ["heal"])])
  set_scout_allowance(designer, 0)
  for _ in 0..2 { run_night(designer) }
  set_scout_allowance(designer, 11)
  build_deck(owner, [
    card_json("{name} left", "scout", "falls", "opposite", ["strike"]),
    card_json("{name} right", "scout", "attacks", "neighbor", ["shield"]),
  ])

  id = owner.get("/deck").text_at("cards.0.id")
  changed = card_json("{name} changed", "scout", "falls", "culprit", ["strike"])
  expect owner.patch("/cards/{id}", changed).status() == 200

  cards = [own(id), medic()]
  expect spar(owner, cards, against_cards(cards)).status() == 200
  expect spar(owner, [], against_duel(owner.get("/duels").text_at("duels.0.id"))).status() == 200
  expect spar(owner, [], against_recent(2)).status() == 200

  for (reader, list) in [(owner, "duels"), (owner, "nights"), (designer, "players")] {
    next = reader.get("/{list}?limit=1").text_at("next")
    expect reader.get("/{list}?from={next}").status() == 200
  }

  expect sign_up("{name}-leaver").delete("/me").status() == 204

  // Without this, request_search takes minutes to find a removal that works.
  _ = sign_up("{name}-junk")
  expect designer.delete(path_of(designer, "{name}-junk")).status() == 204

  Customer {
    people: [owner],
    leavers: [(spare, spare.new_request("POST", "/logout", ""))],
    staff: [designer],
    staff_only: ["PATCH /tables", "POST /nights", "GET /players"],
  }
}

test "each route keeps players apart" with scenarios {
  set_time_limit(5m)
  access_test.run(with_server, set_up_customer, [
    :shared_reply("GET /tables"),
    :shared("GET /nights/*"),

    // Its requests soon use up a player's fragments. It takes no id, and the tests below try it.
    :untested("POST /cards"),

    // Which changes work depends on a player's prizes, so the next test tries it with no nights.
    :untested("PATCH /cards/:id"),

    // The designer would remove the leaver before they're tried. The next test has no leavers.
    :untested("DELETE /players/:id"),
  ])
}

fn set_up_newcomer(name: Str) -> Customer {
  owner = sign_up(name)
  build_deck(owner, [card_json(name, "wisp", "hurt", "itself", ["heal"])])
  changed = card_json("{name} changed", "wisp", "falls", "culprit", ["strike"])
  expect owner.patch("/cards/{owner.get("/deck").text_at("cards.0.id")}", changed).status() == 200
  expect sign_up("{name}-leaver").delete("/me").status() == 204
  Customer { people: [owner], staff: [log_in("dee")], staff_only: ["/players/*"] }
}

test "changing cards and removing accounts keep players apart" with scenarios {
  set_time_limit(5m)
  access_test.run(with_server, set_up_newcomer, [
    :shared_reply("GET /tables"),
    :untested("POST /cards"),

    // The test above tries these.
    :untested("PATCH /tables"),
    :untested("/nights/*"),
    :untested("/duels/*"),
    :untested("POST /spars"),
  ])
}

test "no sequence of requests breaks a rule" (seed: request_search.Seed) with scenarios {
  set_time_limit(120s)
  request_search.run(with_server, seed, set_up_customer)
}

// two_worlds can't make up a spar, so an outsider tries each kind, with the id of a secret card.
fn pry_by_sparring(outsider: TestClient, card: Str) {
  duels = outsider.get("/duels")
  rematches = rows_of(duels, "duels").map(row => against_duel(duels.text_at("{row}.id")))
  for against in rematches + [against_recent(20), against_cards([own(card)])] {
    for deck in [spite(), own(card)] { _ = spar(outsider, [deck], against) }
    _ = spar(anonymous(), [spite()], against)
  }
}

test "nobody else can tell what Ann has forged, or what's in her deck" with scenarios {
  two_worlds.run(with_server, worlds => {
    (ann, bob) = (sign_up("ann"), sign_up("bob"))
    deck = worlds.secretly(owner: ann, outsiders: [bob, anonymous()], () => {
      build_deck(ann, [medic()])
      ann.get("/deck")
    })

    pry_by_sparring(bob, deck.text_at("cards.0.id"))
  })
}

test "a night doesn't tell even her opponent of the cards that Ann left out of her deck"
    with scenarios {
  two_worlds.run(with_server, worlds => {
    (ann, bob, cat, dee) = (sign_up("ann"), sign_up("bob"), sign_up("cat"), log_in("dee"))
    for player in [ann, bob] { build_deck(player, [thorn()]) }
    card = worlds.secretly(owner: ann, outsiders: [bob, cat, anonymous()], () => {
      ann.post("/cards", medic())
    })

    run_night(dee)
    for outsider in [bob, cat] { pry_by_sparring(outsider, card.text_at("id")) }
  })
}

test "not even her opponent can tell that Ann's deck has a benched card" with scenarios {
  set_time_limit(120s)
  two_worlds.run(with_server, worlds => {
    (ann, bob, dee) = (sign_up("ann"), sign_up("bob"), log_in("dee"))
    build_deck(bob, [wall()])
    deck = worlds.secretly_either(
      owner: ann,
      outsiders: [bob, anonymous()],
      () => {
        build_deck(ann, [medic("Secret"), thorn()])
        ann.get("/deck")
      },
      () => {
        build_deck(ann, [thorn()])
        ann.get("/deck")
      },
    )

    expect dee.patch("/tables", `{"prices":{"heal":5}}`).status() == 200
    run_night(dee)
    expect duels_and_replays(bob).size == 4

    // Nor can he by a rematch, whether or not the card fits again.
    pry_by_sparring(bob, deck.text_at("cards.0.id"))
    expect dee.patch("/tables", `{"prices":{"heal":2}}`).status() == 200
    pry_by_sparring(bob, deck.text_at("cards.0.id"))
  })
}

test "a night tells onlookers which fragments were fielded, and not in what cards, or by whom"
    with scenarios {
  set_time_limit(120s)
  two_worlds.run(with_server, worlds => {
    (ann, bob, cat, dee) = (sign_up("ann"), sign_up("bob"), sign_up("cat"), log_in("dee"))

    // Both worlds field the same fragments. The decks change hands, and the larger one has other
    // names, frames and pairings. In one world it also has a card that a rise has benched.
    deck = worlds.secretly_either(
      owner: ann,
      outsiders: [cat, anonymous()],
      () => {
        build_deck(ann, [
          thorn(),
          medic(),
          card_json("Bench", "wisp", "falls", "itself", ["strike", "weaken"]),
        ])
        build_deck(bob, [thorn()])
        ann.get("/deck")
      },
      () => {
        build_deck(ann, [thorn()])
        build_deck(bob, [
          card_json("Avenger", "scout", "ally_falls", "culprit", ["strike"]),
          card_json("Nurse", "wisp", "hurt", "neighbor", ["heal"]),
        ])
        ann.get("/deck")
      },
    )

    expect dee.patch("/tables", `{"prices":{"weaken":50}}`).status() == 200
    run_night(dee)
    expect anonymous().get("/nights/1").int_at("price_changes.size") == 3
    pry_by_sparring(cat, deck.text_at("cards.0.id"))
  })
}

test "when only one deck duels, nobody else can tell what was in it" with scenarios {
  two_worlds.run(with_server, worlds => {
    (ann, bob, dee) = (sign_up("ann"), sign_up("bob"), log_in("dee"))
    for player in [ann, bob] { build_deck(player, [spite()]) }
    run_night(dee)
    build_deck(bob, [])

    // In one world she fields the three fragments that rose, and in the other none of them.
    deck = worlds.secretly_either(
      owner: ann,
      outsiders: [bob, anonymous()],
      () => ann.get("/deck"),
      () => {
        build_deck(ann, [wall(), medic()])
        ann.get("/deck")
      },
    )

    night = run_night(dee)
    expect night.int_at("duels") == 1 and night.int_at("price_changes.size") == 3
    pry_by_sparring(bob, deck.text_at("cards.0.id"))
  })
}

test "a new player spars with drafts, and is left as they were" with scenarios {
  with_server(() => {
    ann = sign_up("ann")
    kit = ann.get("/fragments").body
    thorns = spar(ann, [thorn()], against_cards([wall()]))
    expect ending(thorns) == "won in 25 lines"
    expect thorns.text_at("side") == "host" and thorns.text_at("first_to_move") == "guest"
    expect thorns.text_at("host.cards.0.name") == "Thorn" and thorns.json_at("host.benched") == "[]"
    expect thorns.text_at("guest.cards.0.name") == "Wall"
    expect thorns.json_at("guest.benched") == "[]"
    expect thorns.json_at("tables") == ann.get("/tables").body
    expect thorns.json_at("missing") == "[]"
    expect thorns.json_at("report")
      == `[{"slot":0,"name":"Thorn","reactions":3,"damage":12,"healing":0,"falls":0}]`

    fool = card_json("Fool", "knight", "round_begins", "itself", ["strike"])
    fools = spar(ann, [fool], against_cards([wall()]))
    expect fools.text_at("outcome") == "lost" and report_in(fools) == ["3, 4, 0, 1"]

    kind = card_json("Kind", "scout", "round_begins", "opposite", ["heal"])
    kinds = spar(ann, [kind], against_cards([wall()]))
    expect kinds.text_at("outcome") == "lost" and report_in(kinds) == ["4, 4, 0, 1"]

    expect ann.get("/cards").json_at("cards") == "[]" and ann.get("/duels").json_at("duels") == "[]"
    expect ann.get("/fragments").body == kit
  })
}

test "a forged card spars beside drafts, and the report says which fragments are missing"
    with scenarios {
  with_server(() => {
    ann = sign_up("ann")
    forged = own(forge(ann, thorn()))
    mixed = spar(ann, [forged, thorn(), storm()], against_cards([wall(), nurse()]))
    expect ending(mixed) == "won in 39 lines"
    expect report_in(mixed) == ["2, 10, 0, 0", "1, 7, 0, 0", "2, 7, 0, 0"]
    expect mixed.int_at("report.2.slot") == 2 and mixed.text_at("report.2.name") == "Storm"
    expect mixed.json_at("missing")
      == `[{"name":"culprit","count":1},{"name":"all_enemies","count":1}]`

    // Her only culprit is in the forged card.
    expect spar(ann, [thorn()], against_cards([wall(), nurse()])).json_at("missing") == "[]"
  })
}

test "a malformed spar gets 400, even if it also names a card that isn't there" with scenarios {
  with_server(() => {
    (ann, unknown) = (sign_up("ann"), own("unknown"))
    bad_lists: List<List<Text>> = [
      List.filled(6, thorn()),
      [unknown, `{}`],
      [`{"id":"unknown","name":"Thorn"}`],
      [`{"id":"unknown","effects":null}`],
      [thorn().replace(`{`, `{"id":"unknown",`)],
      [thorn().replace(`"frame":"knight",`, "")],
      [thorn().replace(`"strike"`, "")],
      [thorn().replace("Thorn", "")],
    ]

    for bad in bad_lists {
      expect spar(ann, bad, against_cards([unknown])).status() == 400
      expect spar(ann, [unknown], against_cards(bad)).status() == 400
    }

    for against in [
      `{}`,
      `null`,
      `{"cards":[]}`,
      `{"cards":null}`,
      `{"cards":[{"id":"unknown"}],"duel":"unknown"}`,
      `{"cards":[{"id":"unknown"}],"recent":1}`,
      `{"duel":"unknown","recent":1}`,
    ] {
      expect spar(ann, [unknown], against).status() == 400
    }

    for deck in [`{"deck":[],"against":`, `{"deck":null,"against":`] {
      expect ann.post("/spars", deck + against_cards([unknown]) + `}`).status() == 400
    }

    expect ann.post("/spars", `{}`).status() == 400
  })
}

test "a spar is refused for an unknown card, then a repeated one, then one that's too dear"
    with scenarios {
  with_server(() => {
    ann = sign_up("ann")
    forged = own(forge(ann, thorn()))
    dear = card_json("Thorn", "knight", "hurt", "culprit", ["strike", "strike"])
    expect refusal(spar(ann, [dear], against_cards([forged]))) == "422 over_allowance"
    expect refusal(spar(ann, [forged], against_cards([dear]))) == "422 over_allowance"
    expect refusal(spar(ann, [dear], against_cards([forged, forged]))) == "422 repeated_card"
    expect spar(ann, [dear], against_cards([own("unknown")])).status() == 404
    expect refusal(spar(ann, [], against_cards([forged]))) == "422 nothing_to_field"
    expect spar(ann, [forged], against_cards([forged])).status() == 200
  })
}

test "a rematch with the same cards and tables goes as the duel did" with scenarios {
  with_server(() => {
    (ann, bob, _) = after_two_nights()
    expect bob.delete("/cards/{bob.get("/deck").text_at("cards.0.id")}").status() == 204

    duels = duels_and_replays(ann)
    expect duels.size == 8
    for duel in duels {
      rematch = spar(ann, [], against_duel(duel.text_at("id")))
      (_, other) = sides_in(duel)
      for field in ["side", "outcome", "first_to_move", "log", "tables"] {
        expect rematch.json_at(field) == duel.json_at(field)
      }

      expect rematch.json_at("{other}.cards") == duel.json_at("{other}.cards")
    }
  })
}

test "cards that no longer fit sit out of a rematch, on either side" with scenarios {
  with_server(() => {
    (ann, bob, dee) = after_two_nights()
    (duels, before) = (ann.get("/duels"), duels_and_replays(ann).map(duel => duel.body))
    expect dee.patch("/tables", `{"prices":{"shield":8}}`).status() == 200

    for at in 0..2 {
      against = against_duel(duels.text_at("duels.{at}.id"))
      (anns, bobs) = (spar(ann, [], against), spar(bob, [], against))
      expect ending(anns) == "won in 16 lines" and ending(bobs) == "lost in 16 lines"
      (her_side, his_side) = sides_in(anns)
      for rematch in [anns, bobs] {
        expect rematch.text_at("{his_side}.cards.0.name") == "Nurse"
        expect rematch.text_at("{his_side}.benched.0.name") == "Wall"
        expect rematch.int_at("{his_side}.benched.0.cost") == 9
        expect rematch.json_at("{her_side}.benched") == "[]"
      }

      expect bobs.int_at("report.size") == 1 and bobs.text_at("report.0.name") == "Nurse"
    }

    for at in 2..4 {
      against = against_duel(duels.text_at("duels.{at}.id"))
      expect refusal(spar(ann, [], against)) == "422 nothing_to_field"
      expect refusal(spar(ann, [wall()], against)) == "422 over_allowance"
    }

    series = spar(ann, [], against_recent(20))
    expect column(series, "results", "outcome") == "won, won, null, null"
    expect counts_in(series) == [2, 0, 0, 2] and report_in(series) == ["4, 20, 0, 0"]

    expect duels_and_replays(ann).map(duel => duel.body) == before
  })
}

test "a rematch leaves out what was benched then, and others' cards and duels aren't found"
    with scenarios {
  with_server(() => {
    (ann, bob, dee) = (sign_up("ann"), sign_up("bob"), log_in("dee"))
    build_deck(ann, [thorn()])
    build_deck(bob, [wall(), medic("Secret")])
    expect dee.patch("/tables", `{"prices":{"heal":5}}`).status() == 200
    run_night(dee)
    expect dee.patch("/tables", `{"prices":{"heal":2}}`).status() == 200

    against = against_duel(ann.get("/duels").text_at("duels.{each(0, 1)}.id"))
    rematch = spar(ann, [], against)
    (_, other) = sides_in(rematch)
    expect ending(rematch) == "won in 25 lines" and not rematch.contains("Secret")
    expect rematch.int_at("{other}.cards.size") == 1 and rematch.json_at("{other}.benched") == "[]"
    expect rematch.text_at("{other}.cards.0.name") == "Wall"

    cat = sign_up("cat")
    refused = spar(cat, [], against)
    expect refused.status() == 404 and refused.body == spar(cat, [], against_duel("unknown")).body

    no_such_card = spar(ann, [own("unknown")], against_cards([thorn()]))
    his = [own(bob.get("/deck").text_at("cards.0.id"))]
    for reply in [spar(ann, his, against_cards([thorn()])), spar(ann, [], against_cards(his))] {
      expect reply.status() == 404 and reply.body == no_such_card.body
    }
  })
}

test "a player who dueled their own deck hosts the rematch" with scenarios {
  with_server(() => {
    ann = sign_up("ann")
    build_deck(ann, [wall()])
    run_night(log_in("dee"))
    rematch = spar(ann, [thorn()], against_duel(ann.get("/duels").text_at("duels.0.id")))
    expect rematch.text_at("side") == "host"
    expect rematch.body == spar(ann, [thorn()], against_cards([wall()])).body
    expect column(spar(ann, [], against_recent(20)), "results", "opponent") == "ann"
  })
}

fn counts_in(series: Reply) -> List<Int> {
  ["won", "lost", "drew", "skipped"].map(field => series.int_at(field))
}

test "recent duels are fought again newest first, and the report sums them" with scenarios {
  with_server(() => {
    (ann, _, _) = after_two_nights()
    (series, duels) = (spar(ann, [], against_recent(20)), ann.get("/duels"))
    expect column(series, "results", "duel") == column(duels, "duels", "id")
    expect column(series, "results", "opponent") == "bob, bob, bob, bob"
    for field in ["was", "outcome"] {
      expect column(series, "results", field) == "lost, lost, won, won"
    }

    expect counts_in(series) == [2, 2, 0, 0] and report_in(series) == ["14, 54, 0, 2"]

    latest = spar(ann, [], against_recent(1))
    expect latest.json_at("results") == "[{series.json_at("results.0")}]"
    expect counts_in(latest) == [0, 1, 0, 0] and report_in(latest) == ["4, 15, 0, 1"]
  })
}

test "a player who has left can still be sparred against" with scenarios {
  with_server(() => {
    (ann, bob, _) = after_two_nights()
    expect bob.delete("/me").status() == 204
    wait(each(0s, 1m))

    series = spar(ann, [own(ann.get("/deck").text_at("cards.0.id")), nurse()], against_recent(4))
    expect counts_in(series) == [4, 0, 0, 0]
    expect column(series, "results", "opponent") == "null, null, null, null"
    expect column(series, "results", "was") == "lost, lost, won, won"
    expect report_in(series) == ["12, 56, 0, 0", "14, 24, 20, 0"]
  })
}

test "rematches have today's frames, and their draws are counted" with scenarios {
  with_server(() => {
    (ann, _, dee) = after_two_nights()
    peaceful = `{"frames":{"knight":{"allowance":8,"attack":0,"health":12,"charges":2}}}`
    expect dee.patch("/tables", peaceful).status() == 200

    series = spar(ann, [], against_recent(3))
    expect column(series, "results", "outcome") == "lost, lost, drew"
    expect column(series, "results", "was") == "lost, lost, won"
      and counts_in(series) == [0, 2, 1, 0]
  })
}

test "a player with no duels gets no results, and a report of zeros" with scenarios {
  with_server(() => {
    ann = sign_up("ann")
    series = spar(ann, [thorn()], against_recent(5))
    expect series.status() == 200 and series.json_at("results") == "[]"
    expect counts_in(series) == [0, 0, 0, 0] and report_in(series) == ["0, 0, 0, 0"]
    expect spar(ann, [storm()], against_recent(5)).text_at("missing.0.name") == "all_enemies"

    expect refusal(spar(ann, [], against_recent(5))) == "422 nothing_to_field"
    for count in [0, 21] {
      expect spar(ann, [thorn()], against_recent(count)).status() == 400
    }

    expect spar(anonymous(), [thorn()], against_recent(5)).status() == 401
  })
}

test "spars change nothing that anyone can read, and need no room on the disk" with scenarios {
  with_server(() => {
    (ann, bob, _) = after_two_nights()
    before = [ann, bob].map(all_read_by)
    set_disk_fault(each(:ok, :full), optional: true)  // No spar should run into it.
    latest = against_duel(ann.get("/duels").text_at("duels.0.id"))
    for against in [against_cards([wall()]), latest, against_recent(20)] {
      expect spar(ann, [], against).status() == 200
      expect spar(with_key(ann, 0), [storm()], against).status() == 200
    }

    set_disk_fault(:ok)
    expect [ann, bob].map(all_read_by) == before
    kill()
    start([])
    expect [ann, bob].map(all_read_by) == before
  })
}

test "players spar at once while a night runs, and it takes no notice" with scenarios {
  with_server(() => {
    (ann, bob, dee) = after_two_nights()
    (players, draft) = ([ann, bob], [storm()])
    expected = spar(ann, draft, against_cards(draft)).body
    set_disk_fault(:slow(1s))
    expect dee.post("/nights", "").status() == 202

    var rounds = 0
    while anonymous().get("/nights/3").json_at("is_over") == "false" {
      tasks.each_index(4, i => {
        expect spar(players[i % 2], draft, against_cards(draft)).body == expected
        expect spar(players[i % 2], draft, against_recent(4)).int_at("results.size") == 4
      })

      wait(500ms)
      rounds += 1
      expect rounds < 60
    }

    // Had their drafts counted as two decks, prices would have risen.
    night = anonymous().get("/nights/3")
    expect rounds > 0 and night.int_at("duels") == 2 and night.json_at("price_changes") == "[]"
  })
}

test "during a night, a spar has today's tables and not the night's" with scenarios {
  with_server(() => {
    (ann, _, dee) = after_two_nights()
    set_disk_fault(:slow(1s))
    expect dee.post("/nights", "").status() == 202
    today = dee.patch("/tables", `{"strengths":{"strike":9}}`).body
    expect spar(ann, [], against_cards([wall()])).json_at("tables") == today
    expect anonymous().get("/nights/3").json_at("is_over") == "false"
  })
}

test "not even her past opponent can tell that Ann has changed a card" with scenarios {
  set_time_limit(120s)
  two_worlds.run(with_server, worlds => {
    (ann, _, wall_path) = with_thorn_and_wall()
    bob = sign_up("bob")
    build_deck(bob, [spite()])
    run_night(log_in("dee"))
    card = worlds.secretly(owner: ann, outsiders: [bob, anonymous()], () => {
      ann.patch(wall_path, nurse())
    })

    pry_by_sparring(bob, card.text_at("id"))
  })
}

test "the designer lists the players in the order that they joined, and nobody else can"
    with scenarios {
  with_server(() => {
    joined = join("zed")
    (ann, _, dee) = (sign_up("ann"), sign_up("cat"), log_in("dee"))
    all = dee.get("/players")
    expect column(all, "players", "name") == "dee, zed, ann, cat" and all.json_at("next") == "null"
    expect all.json_at("players.1") == `{"id":"` + joined.text_at("id") + `","name":"zed"}`
    expect ann.get("/players").status() == 403 and anonymous().get("/players").status() == 401

    first = dee.get("/players?limit=2")
    rest = dee.get("/players?limit=2&from={first.text_at("next")}")
    expect column(first, "players", "name") == "dee, zed"
      and column(rest, "players", "name") == "ann, cat"
    expect rest.json_at("next") == "null" and dee.get("/players?from=").body == all.body

    for _ in 0..2 { run_night(dee) }
    for from in ["zz", "1", "null", dee.get("/nights?limit=1").text_at("next")] {
      expect dee.get("/players?from={from}").status() == 400
    }

    for limit in [0, 51] { expect dee.get("/players?limit={limit}").status() == 400 }
  })
}

// Ann, Bob and Cat join in that order, and each fields a Wall. Returns them, and the designer.
fn with_three_walls() -> (TestClient, TestClient, TestClient, TestClient) {
  (ann, bob, cat) = (sign_up("ann"), sign_up("bob"), sign_up("cat"))
  for player in [ann, bob, cat] { build_deck(player, [wall()]) }
  (ann, bob, cat, log_in("dee"))
}

test "a player whom the designer removes duels no more, and others keep all that they had"
    with scenarios {
  with_server(() => {
    (ann, bob, cat, dee) = with_three_walls()
    expect run_night(dee).int_at("duels") == 3
    (path, before) = (path_of(dee, "cat"), [ann, bob].flat_map(all_read_by))
    expect before.any(body => body.contains(`"opponent":"cat"`))
    expect dee.delete(path).status() == 204
    expect dee.delete(path).status() == 404 and dee.delete("/players/unknown").status() == 404
    expect cat.get("/cards").status() == 401
    expect column(dee.get("/players"), "players", "name") == "dee, ann, bob"

    expected = before.map(body => body.replace(`"opponent":"cat"`, `"opponent":null`))
    expect [ann, bob].flat_map(all_read_by) == expected
    kill()
    start([])
    wait(1m)
    expect [ann, bob].flat_map(all_read_by) == expected

    expect run_night(dee).int_at("duels") == 2
    duels = ann.get("/duels?limit=2")
    expect column(duels, "duels", "night") == "2, 2"
    for at in 0..2 { expect duels.text_at("duels.{at}.opponent") == "bob" }

    // The name is free again, and nothing comes with it.
    expect sign_up("cat").get("/duels").json_at("duels") == "[]"
  })
}

test "only the designer removes a player, and nobody removes a designer" with scenarios {
  with_server(() => {
    (ann, _, _, dee) = with_three_walls()
    kill()
    start(["DESIGNER_NAME=eve", "DESIGNER_PASSWORD=eve password"])
    for path in ["ann", "bob", "dee"].map(name => path_of(dee, name)) + ["/players/unknown"] {
      expect ann.delete(path).status() == 403 and anonymous().delete(path).status() == 401
    }

    for name in ["dee", "eve"] { expect dee.delete(path_of(dee, name)).status() == 403 }
    first = dee.get("/players?limit=2")
    expect column(dee.get("/players"), "players", "name") == "dee, ann, bob, cat, eve"

    expect dee.delete(path_of(dee, "ann")).status() == 204
    expect column(dee.get("/players?limit=2&from={first.text_at("next")}"), "players", "name")
      == "bob, cat"
  })
}

// The designer joins last here, so a `next` may lead to what has become the first page.
test "removing players between pages skips nobody else" (
  limit: SmallCount,
  is_junk: [Bool; 5],
  garbling: Garbling,
) with scenarios {
  with_server(() => {
    for i in 0..5 {
      _ = sign_up(if is_junk[i] { "junk{i}" } else { "player{i}" })
    }

    expect leave_with(log_in("dee"), "dee password") == 204
    kill()
    start(["DESIGNER_NAME=eve", "DESIGNER_PASSWORD=eve password"])
    eve = log_in("eve")

    on_one_page = read_all(eve, "players", 50, [], _ => panic("they fit on one page"))
    expect on_one_page.size == 6
    expect on_one_page == read_all(eve, "players", limit, [garbling], page => {
      for at in 0..limit {
        if page.text_at("players.{at}.name").starts_with("junk") {
          expect eve.delete("/players/{page.text_at("players.{at}.id")}").status() == 204
        }
      }
    })
  })
}

test "during a night, being removed is just like leaving" with scenarios {
  with_server(() => {
    (ann, bob, cat, dee) = with_three_walls()
    (remover, path) = each((cat, "/me"), (dee, path_of(dee, "cat")))
    is_entered = each(false, true)
    set_disk_fault(:slow(1s))
    statuses = tasks.map_index(2, i => {
      if i == 0 {
        wait(100ms)
        dee.post("/nights", "").status()
      } else {
        if is_entered { wait(1600ms) }
        remover.delete(path).status()
      }
    })

    expect statuses == [202, 204] and anonymous().get("/nights/1").int_at("duels") == 0
    wait_for_night(1)

    // A deck that's already entered still duels.
    expect anonymous().get("/nights/1").int_at("duels") == if is_entered { 3 } else { 2 }
    for player in [ann, bob] {
      duels = player.get("/duels")
      expect duels.int_at("duels.size") == 2 and duels.contains(`"opponent":null`) == is_entered
      prizes = prizes_in(duels)
      expect fragments_owned(player) == kit_size + prizes
    }

    expect run_night(dee).int_at("duels") == 2
  })
}

test "a player who is removed twice at once, while they forge, goes once and leaves no card behind"
    with scenarios {
  with_server(() => {
    (ann, dee) = (sign_up("ann"), log_in("dee"))
    build_deck(ann, [medic("Quixotic")])
    path = path_of(dee, "ann")
    statuses = simulate(only: [], () => tasks.map_index(3, i => {
      if i < 2 { return dee.delete(path).status() }
      ann.post("/cards", wall().replace("Wall", "Quixotic")).status()
    }))

    expect statuses[..2].sorted() == [204, 404]
    wait(day + 1h)
    expect count_files_containing("Quixotic") == 0
  })
}

test "whatever fails, a removed player stays removed, and nobody else loses anything"
    with scenarios {
  with_server(() => {
    (ann, _, cat, dee) = with_three_walls()
    (path, before) = (path_of(dee, "cat"), all_read_by(ann))
    reply = simulate(() => dee.delete(path))
    is_gone = cat.get("/cards").status() == 401
    expect is_gone
      or (reply.end is not :status(204) and column(cat.get("/deck"), "cards", "name") == "Wall")
    expect all_read_by(ann) == before
    expect run_night(dee).int_at("duels") == if is_gone { 2 } else { 3 }
  })
}

test "one address may make 600 accounts at once, and then one every 6 seconds" with scenarios {
  set_time_limit(120s)
  with_server(() => {
    statuses = tasks.map_index(601, i => join("junk{i}").status())
    expect statuses.count(status => status == 200) == 600 and statuses.has(429)
    wait(6s)
    expect join("late").status() == 200 and join("later").status() == 429
  })
}
