// These tests run the real server on a simulated network, disk and clock.
import json
import tasks
import server/access_test { Customer }
import server/request_search
import server/scenarios {
  Reply, TestClient, anonymous, count_files_containing, day, kill, set_disk_fault, start, wait,
}
import server/two_worlds
import ./tables { Stats }
import ./scenes/helpers/bodies {
  against_cards, against_duel, against_recent, card_json, medic, nurse, own, spite, thorn, wall,
}
import ./scenes/helpers/replies { column, prizes_in, rows_of }
import ./scenes/helpers/setups { with_thorn_and_wall }
import ./scenes/helpers/steps {
  all_read_by, build_deck, duels_and_replays, forge, fragments_owned, join, kit_size, leave_with,
  log_in, path_of, run_night, set_deck, sign_up, spar, wait_for_night, with_key,
}

pub fn with_server(scenario: fn()) {
  scenarios.run(main, settings: ["DESIGNER_NAME=dee", "DESIGNER_PASSWORD=dee password"], scenario)
}

test "a player can have 1,000 replies a day saved for retries, and no more" with scenarios {
  with_server(() => {
    (ann, bob) = (sign_up("ann"), sign_up("bob"))

    // That's enough to forge and dismantle a full workshop's cards eight times over.
    for round in 0..500 {
      id = forge(with_key(ann, 2 * round), medic())
      expect with_key(ann, 2 * round + 1).delete("/cards/{id}").status() == 204
    }

    expect set_deck(with_key(ann, 1000), []).status() == 429

    // Her retries and her writes without a key still work, and so do other players' keys.
    expect with_key(ann, 0).post("/cards", medic()).status() == 201
    expect ann.get("/cards").int_at("cards.size") == 0
    expect set_deck(ann, []).status() == 200
    expect set_deck(with_key(bob, 1000), []).status() == 200

    wait(day + 1h)
    expect set_deck(with_key(ann, 1000), []).status() == 200
  })
}

test "nights are listed newest first, a page at a time" with scenarios {
  with_server(() => {
    dee = log_in("dee")
    for _ in 0..3 { run_night(dee) }
    page = anonymous().get("/nights?limit=2")
    expect page.int_at("nights.0.number") == 3 and page.int_at("nights.1.number") == 2
    rest = anonymous().get("/nights?from={page.text_at("next")}")
    expect rest.int_at("nights.size") == 1 and rest.int_at("nights.0.number") == 1
    expect rest.json_at("next") == "null"
  })
}

test "only a missing or empty `from` gives the newest page" with scenarios {
  with_server(() => {
    (ann, dee) = (sign_up("ann"), log_in("dee"))
    (list, number, other) = each(("nights", "number", "duels"), ("duels", "night", "nights"))
    build_deck(ann, [wall()])
    for _ in 0..5 { run_night(dee) }
    first = ann.get("/{list}?limit=2")
    expect column(first, list, number) == "5, 4"
      and ann.get("/{list}?limit=2&from=").body == first.body

    run_night(dee)
    second = ann.get("/{list}?limit=2&from={first.text_at("next")}")
    last = ann.get("/{list}?limit=2&from={second.text_at("next")}")
    expect column(second, list, number) == "3, 2" and column(last, list, number) == "1"

    for from in ["zz", "1", "null", ann.get("/{other}?limit=2").text_at("next")] {
      expect ann.get("/{list}?from={from}").status() == 400
    }

    expect sign_up("bob").get("/duels?from=zz").status() == 400
  })
}

type Garbling = replaced(Text) | cut(u8) | extended(Text) | mistyped(at: u8, char: Char)

fn garbled(next: Str, garbling: Garbling) -> Text {
  match garbling {
    :replaced(text) => text
    :cut(size) => next[..size % next.size]
    :extended(text) => next + text
    :mistyped(at, char) => "{next[..at % next.size]}{char}{next[at % next.size + 1..]}"
  }
}

// Follows `next` to the end of a list, and returns each row's JSON. On the way it sends each `next`
// in each garbled form, which has to be refused. `between_pages` may change the list.
fn read_all(
  reader: TestClient,
  list: Str,
  limit: Int,
  garblings: [Garbling],
  between_pages: fn(Reply),
) -> List<Text> {
  var rows = List<Text>(), from = ""
  loop {
    page = reader.get("/{list}?limit={limit}&from={from}")
    rows.append(rows_of(page, list).map(row => page.json_at(row)))
    if page.json_at("next") == "null" { return rows }
    from = page.text_at("next")
    between_pages(page)
    for bad in garblings.map(it => garbled(from, it)).filter(it => it != from and it != "") {
      expect reader.get("/{list}?from={bad.percent_encode()}").status() == 400
    }
  }
}

type SmallCount = Int where 1 <= it <= 4

test "following `next` gives each night and each duel once, and no other `from` gives any" (
  nights: SmallCount,
  limit: SmallCount,
  garbling: Garbling,
) with scenarios {
  with_server(() => {
    (ann, bob, dee) = (sign_up("ann"), sign_up("bob"), log_in("dee"))
    build_deck(ann, [wall()])
    build_deck(bob, [spite()])
    for _ in 0..=nights { run_night(dee) }

    for list in ["duels", "nights"] {
      on_one_page = read_all(ann, list, 50, [], _ => panic("they fit on one page"))
      expect on_one_page.size > nights
      expect read_all(ann, list, limit, [garbling], _ => { run_night(dee) }) == on_one_page
    }

    // They fought the same duels, but his list isn't hers.
    expect ann.get("/duels?from={bob.get("/duels?limit=1").text_at("next")}").status() == 400
  })
}

test "a deleted account's deck stays home from then on" with scenarios {
  with_server(() => {
    (ann, bob) = (sign_up("ann"), sign_up("bob"))
    for player in [ann, bob] { build_deck(player, [medic()]) }
    expect bob.delete("/me").status() == 204
    wait(1m)
    run_night(log_in("dee"))
    expect anonymous().get("/nights/1").int_at("duels") == 1
  })
}

test "a deleted account's cards are erased from the disk" with scenarios {
  with_server(() => {
    ann = sign_up("ann")
    build_deck(ann, [medic("Quixotic")])
    expect count_files_containing("Quixotic") > 0
    expect ann.delete("/me").status() == 204
    wait(day + 1h)
    expect count_files_containing("Quixotic") == 0
  })
}

// Workshops are removed in the background, one at a time, so a night can get to them first.
test "a night that begins just after players have left has none of their decks" with scenarios {
  with_server(() => {
    (players, dee) = (List.filled_by(8, i => sign_up("player{i}")), log_in("dee"))
    for player in players { build_deck(player, [medic()]) }
    set_disk_fault(:slow(1s))
    expect tasks.map(players, player => player.delete("/me").status()).all(status => status == 204)
    run_night(dee)
    expect anonymous().get("/nights/1").int_at("duels") == 0
  })
}

test "an old session needs the password to delete the account" with scenarios {
  with_server(() => {
    ann = sign_up("ann")
    wait(day)
    expect ann.delete("/me").status() == 403
    expect ann.call("DELETE", "/me", `{"password":"ann password"}`).status() == 204
  })
}

test "a wrong password deletes no account, even just after logging in" with scenarios {
  with_server(() => {
    (ann, bob) = (sign_up("ann"), sign_up("bob"))
    expect leave_with(ann, "a wrong password") == 403 and ann.get("/cards").status() == 200
    expect leave_with(ann, "ann password") == 204
    expect bob.delete("/me").status() == 204
  })
}

test "the designer always needs their password to leave" with scenarios {
  with_server(() => {
    dee = log_in("dee")
    expect dee.delete("/me").status() == 403
    expect leave_with(dee, "a wrong password") == 403
    expect leave_with(dee, "dee password") == 204
  })
}

type Sent = no_password | right | wrong

// Each is what the body says of the password, the body, and whether it's a form.
fn ways_to_leave(name: Str) -> List<(Sent, Text, Bool)> {
  var ways: List<(Sent, Text, Bool)> = [
    (:no_password, "", false),
    (:no_password, `{}`, false),
    (:no_password, `{"password":null}`, false),
    (:right, `{"password":"` + name + ` password"}`, false),
    (:right, "password={name}+password", true),
  ]

  for wrong in ["", "bob password", "{name} Password", "{name} password "] {
    ways.push((:wrong, json.object().put("password", wrong).finish(), false))
    ways.push((:wrong, "password={wrong.replace(" ", "+")}", true))
  }

  for not_text in ["12345678", "false", "[]", `{}`, `["` + name + ` password"]`] {
    ways.push((:wrong, `{"password":` + not_text + `}`, false))
  }

  ways
}

test "an account goes just for its own password, or for none from a player who has just logged in"
    with scenarios {
  with_server(() => {
    for name in ["ann", "bob"] { _ = sign_up(name) }
    (name, age) = (each("ann", "dee"), each(0s, 599s, 601s))
    (sent, body, is_form) = each(ways_to_leave(name))
    caller = log_in(name)
    wait(age)

    is_removed = sent is :right or (sent is :no_password and name == "ann" and age < 10m)
    reply = caller.call("DELETE", "/me", body, if is_form { :form } else { :json })
    expect reply.status() == if is_removed { 204 } else { 403 }
    expect caller.get("/cards").status() == if is_removed { 401 } else { 200 }
  })
}

fn set_scout_allowance(designer: TestClient, allowance: Int) {
  scout = json.encode(Stats { allowance, attack: 2, health: 10, charges: 2 })
  changes = `{"prices":{"heal":2,"stun":4},"strengths":{"heal":2,"stun":1},`
    + `"frames":{"golem":{"allowance":6,"attack":2,"health":20,"charges":1},"scout":`
    + "{scout}}}"

  expect designer.patch("/tables", changes).status() == 200
}

// The tests below find each route by themselves. If one can't make a request work, send that route
// one here.
fn set_up_customer(name: Str) -> Customer {
  (owner, spare, designer) = (sign_up(name), log_in(name), log_in("dee"))

  // Opponents see each other's cards, so each player duels alone, with a wisp. The deck that they
  // keep is of scouts, which sit out the next player's night.
  build_deck(owner, [card_json(name, "wisp", "hurt", "itself", ["heal"])])
  set_scout_allowance(designer, 0)
  for _ in 0..2 { run_night(designer) }
  set_scout_allowance(designer, 11)
  build_deck(owner, [
    card_json("{name} left", "scout", "falls", "opposite", ["strike"]),
    card_json("{name} right", "scout", "attacks", "neighbor", ["shield"]),
  ])

  id = owner.get("/deck").text_at("cards.0.id")
  changed = card_json("{name} changed", "scout", "falls", "culprit", ["strike"])
  expect owner.patch("/cards/{id}", changed).status() == 200

  cards = [own(id), medic()]
  expect spar(owner, cards, against_cards(cards)).status() == 200
  expect spar(owner, [], against_duel(owner.get("/duels").text_at("duels.0.id"))).status() == 200
  expect spar(owner, [], against_recent(2)).status() == 200

  for (reader, list) in [(owner, "duels"), (owner, "nights"), (designer, "players")] {
    next = reader.get("/{list}?limit=1").text_at("next")
    expect reader.get("/{list}?from={next}").status() == 200
  }

  expect sign_up("{name}-leaver").delete("/me").status() == 204

  // Without this, request_search takes minutes to find a removal that works.
  _ = sign_up("{name}-junk")
  expect designer.delete(path_of(designer, "{name}-junk")).status() == 204

  Customer {
    people: [owner],
    leavers: [(spare, spare.new_request("POST", "/logout", ""))],
    staff: [designer],
    staff_only: ["PATCH /tables", "POST /nights", "GET /players"],
  }
}

test "each route keeps players apart" with scenarios {
  set_time_limit(5m)
  access_test.run(with_server, set_up_customer, [
    :shared_reply("GET /tables"),
    :shared("GET /nights/*"),

    // Its requests soon use up a player's fragments. It takes no id, and the tests below try it.
    :untested("POST /cards"),

    // Which changes work depends on a player's prizes, so the next test tries it with no nights.
    :untested("PATCH /cards/:id"),

    // The designer would remove the leaver before they're tried. The next test has no leavers.
    :untested("DELETE /players/:id"),
  ])
}

fn set_up_newcomer(name: Str) -> Customer {
  owner = sign_up(name)
  build_deck(owner, [card_json(name, "wisp", "hurt", "itself", ["heal"])])
  changed = card_json("{name} changed", "wisp", "falls", "culprit", ["strike"])
  expect owner.patch("/cards/{owner.get("/deck").text_at("cards.0.id")}", changed).status() == 200
  expect sign_up("{name}-leaver").delete("/me").status() == 204
  Customer { people: [owner], staff: [log_in("dee")], staff_only: ["/players/*"] }
}

test "changing cards and removing accounts keep players apart" with scenarios {
  set_time_limit(5m)
  access_test.run(with_server, set_up_newcomer, [
    :shared_reply("GET /tables"),
    :untested("POST /cards"),

    // The test above tries these.
    :untested("PATCH /tables"),
    :untested("/nights/*"),
    :untested("/duels/*"),
    :untested("POST /spars"),
  ])
}

test "no sequence of requests breaks a rule" (seed: request_search.Seed) with scenarios {
  set_time_limit(120s)
  request_search.run(with_server, seed, set_up_customer)
}

// two_worlds can't make up a spar, so an outsider tries each kind, with the id of a secret card.
fn pry_by_sparring(outsider: TestClient, card: Str) {
  duels = outsider.get("/duels")
  rematches = rows_of(duels, "duels").map(row => against_duel(duels.text_at("{row}.id")))
  for against in rematches + [against_recent(20), against_cards([own(card)])] {
    for deck in [spite(), own(card)] { _ = spar(outsider, [deck], against) }
    _ = spar(anonymous(), [spite()], against)
  }
}

test "nobody else can tell what Ann has forged, or what's in her deck" with scenarios {
  two_worlds.run(with_server, worlds => {
    (ann, bob) = (sign_up("ann"), sign_up("bob"))
    deck = worlds.secretly(owner: ann, outsiders: [bob, anonymous()], () => {
      build_deck(ann, [medic()])
      ann.get("/deck")
    })

    pry_by_sparring(bob, deck.text_at("cards.0.id"))
  })
}

test "a night doesn't tell even her opponent of the cards that Ann left out of her deck"
    with scenarios {
  two_worlds.run(with_server, worlds => {
    (ann, bob, cat, dee) = (sign_up("ann"), sign_up("bob"), sign_up("cat"), log_in("dee"))
    for player in [ann, bob] { build_deck(player, [thorn()]) }
    card = worlds.secretly(owner: ann, outsiders: [bob, cat, anonymous()], () => {
      ann.post("/cards", medic())
    })

    run_night(dee)
    for outsider in [bob, cat] { pry_by_sparring(outsider, card.text_at("id")) }
  })
}

test "not even her opponent can tell that Ann's deck has a benched card" with scenarios {
  set_time_limit(120s)
  two_worlds.run(with_server, worlds => {
    (ann, bob, dee) = (sign_up("ann"), sign_up("bob"), log_in("dee"))
    build_deck(bob, [wall()])
    deck = worlds.secretly_either(
      owner: ann,
      outsiders: [bob, anonymous()],
      () => {
        build_deck(ann, [medic("Secret"), thorn()])
        ann.get("/deck")
      },
      () => {
        build_deck(ann, [thorn()])
        ann.get("/deck")
      },
    )

    expect dee.patch("/tables", `{"prices":{"heal":5}}`).status() == 200
    run_night(dee)
    expect duels_and_replays(bob).size == 4

    // Nor can he by a rematch, whether or not the card fits again.
    pry_by_sparring(bob, deck.text_at("cards.0.id"))
    expect dee.patch("/tables", `{"prices":{"heal":2}}`).status() == 200
    pry_by_sparring(bob, deck.text_at("cards.0.id"))
  })
}

test "a night tells onlookers which fragments were fielded, and not in what cards, or by whom"
    with scenarios {
  set_time_limit(120s)
  two_worlds.run(with_server, worlds => {
    (ann, bob, cat, dee) = (sign_up("ann"), sign_up("bob"), sign_up("cat"), log_in("dee"))

    // Both worlds field the same fragments. The decks change hands, and the larger one has other
    // names, frames and pairings. In one world it also has a card that a rise has benched.
    deck = worlds.secretly_either(
      owner: ann,
      outsiders: [cat, anonymous()],
      () => {
        build_deck(ann, [
          thorn(),
          medic(),
          card_json("Bench", "wisp", "falls", "itself", ["strike", "weaken"]),
        ])
        build_deck(bob, [thorn()])
        ann.get("/deck")
      },
      () => {
        build_deck(ann, [thorn()])
        build_deck(bob, [
          card_json("Avenger", "scout", "ally_falls", "culprit", ["strike"]),
          card_json("Nurse", "wisp", "hurt", "neighbor", ["heal"]),
        ])
        ann.get("/deck")
      },
    )

    expect dee.patch("/tables", `{"prices":{"weaken":50}}`).status() == 200
    run_night(dee)
    expect anonymous().get("/nights/1").int_at("price_changes.size") == 3
    pry_by_sparring(cat, deck.text_at("cards.0.id"))
  })
}

test "when only one deck duels, nobody else can tell what was in it" with scenarios {
  two_worlds.run(with_server, worlds => {
    (ann, bob, dee) = (sign_up("ann"), sign_up("bob"), log_in("dee"))
    for player in [ann, bob] { build_deck(player, [spite()]) }
    run_night(dee)
    build_deck(bob, [])

    // In one world she fields the three fragments that rose, and in the other none of them.
    deck = worlds.secretly_either(
      owner: ann,
      outsiders: [bob, anonymous()],
      () => ann.get("/deck"),
      () => {
        build_deck(ann, [wall(), medic()])
        ann.get("/deck")
      },
    )

    night = run_night(dee)
    expect night.int_at("duels") == 1 and night.int_at("price_changes.size") == 3
    pry_by_sparring(bob, deck.text_at("cards.0.id"))
  })
}

test "not even her past opponent can tell that Ann has changed a card" with scenarios {
  set_time_limit(120s)
  two_worlds.run(with_server, worlds => {
    (ann, _, wall_path) = with_thorn_and_wall()
    bob = sign_up("bob")
    build_deck(bob, [spite()])
    run_night(log_in("dee"))
    card = worlds.secretly(owner: ann, outsiders: [bob, anonymous()], () => {
      ann.patch(wall_path, nurse())
    })

    pry_by_sparring(bob, card.text_at("id"))
  })
}

test "the designer lists the players in the order that they joined, and nobody else can"
    with scenarios {
  with_server(() => {
    joined = join("zed")
    (ann, _, dee) = (sign_up("ann"), sign_up("cat"), log_in("dee"))
    all = dee.get("/players")
    expect column(all, "players", "name") == "dee, zed, ann, cat" and all.json_at("next") == "null"
    expect all.json_at("players.1") == `{"id":"` + joined.text_at("id") + `","name":"zed"}`
    expect ann.get("/players").status() == 403 and anonymous().get("/players").status() == 401

    first = dee.get("/players?limit=2")
    rest = dee.get("/players?limit=2&from={first.text_at("next")}")
    expect column(first, "players", "name") == "dee, zed"
      and column(rest, "players", "name") == "ann, cat"
    expect rest.json_at("next") == "null" and dee.get("/players?from=").body == all.body

    for _ in 0..2 { run_night(dee) }
    for from in ["zz", "1", "null", dee.get("/nights?limit=1").text_at("next")] {
      expect dee.get("/players?from={from}").status() == 400
    }

    for limit in [0, 51] { expect dee.get("/players?limit={limit}").status() == 400 }
  })
}

// Ann, Bob and Cat join in that order, and each fields a Wall. Returns them, and the designer.
fn with_three_walls() -> (TestClient, TestClient, TestClient, TestClient) {
  (ann, bob, cat) = (sign_up("ann"), sign_up("bob"), sign_up("cat"))
  for player in [ann, bob, cat] { build_deck(player, [wall()]) }
  (ann, bob, cat, log_in("dee"))
}

test "a player whom the designer removes duels no more, and others keep all that they had"
    with scenarios {
  with_server(() => {
    (ann, bob, cat, dee) = with_three_walls()
    expect run_night(dee).int_at("duels") == 3
    (path, before) = (path_of(dee, "cat"), [ann, bob].flat_map(all_read_by))
    expect before.any(body => body.contains(`"opponent":"cat"`))
    expect dee.delete(path).status() == 204
    expect dee.delete(path).status() == 404 and dee.delete("/players/unknown").status() == 404
    expect cat.get("/cards").status() == 401
    expect column(dee.get("/players"), "players", "name") == "dee, ann, bob"

    expected = before.map(body => body.replace(`"opponent":"cat"`, `"opponent":null`))
    expect [ann, bob].flat_map(all_read_by) == expected
    kill()
    start([])
    wait(1m)
    expect [ann, bob].flat_map(all_read_by) == expected

    expect run_night(dee).int_at("duels") == 2
    duels = ann.get("/duels?limit=2")
    expect column(duels, "duels", "night") == "2, 2"
    for at in 0..2 { expect duels.text_at("duels.{at}.opponent") == "bob" }

    // The name is free again, and nothing comes with it.
    expect sign_up("cat").get("/duels").json_at("duels") == "[]"
  })
}

test "only the designer removes a player, and nobody removes a designer" with scenarios {
  with_server(() => {
    (ann, _, _, dee) = with_three_walls()
    kill()
    start(["DESIGNER_NAME=eve", "DESIGNER_PASSWORD=eve password"])
    for path in ["ann", "bob", "dee"].map(name => path_of(dee, name)) + ["/players/unknown"] {
      expect ann.delete(path).status() == 403 and anonymous().delete(path).status() == 401
    }

    for name in ["dee", "eve"] { expect dee.delete(path_of(dee, name)).status() == 403 }
    first = dee.get("/players?limit=2")
    expect column(dee.get("/players"), "players", "name") == "dee, ann, bob, cat, eve"

    expect dee.delete(path_of(dee, "ann")).status() == 204
    expect column(dee.get("/players?limit=2&from={first.text_at("next")}"), "players", "name")
      == "bob, cat"
  })
}

// The designer joins last here, so a `next` may lead to what has become the first page.
test "removing players between pages skips nobody else" (
  limit: SmallCount,
  is_junk: [Bool; 5],
  garbling: Garbling,
) with scenarios {
  with_server(() => {
    for i in 0..5 {
      _ = sign_up(if is_junk[i] { "junk{i}" } else { "player{i}" })
    }

    expect leave_with(log_in("dee"), "dee password") == 204
    kill()
    start(["DESIGNER_NAME=eve", "DESIGNER_PASSWORD=eve password"])
    eve = log_in("eve")

    on_one_page = read_all(eve, "players", 50, [], _ => panic("they fit on one page"))
    expect on_one_page.size == 6
    expect on_one_page == read_all(eve, "players", limit, [garbling], page => {
      for at in 0..limit {
        if page.text_at("players.{at}.name").starts_with("junk") {
          expect eve.delete("/players/{page.text_at("players.{at}.id")}").status() == 204
        }
      }
    })
  })
}

test "during a night, being removed is just like leaving" with scenarios {
  with_server(() => {
    (ann, bob, cat, dee) = with_three_walls()
    (remover, path) = each((cat, "/me"), (dee, path_of(dee, "cat")))
    is_entered = each(false, true)
    set_disk_fault(:slow(1s))
    statuses = tasks.map_index(2, i => {
      if i == 0 {
        wait(100ms)
        dee.post("/nights", "").status()
      } else {
        if is_entered { wait(1600ms) }
        remover.delete(path).status()
      }
    })

    expect statuses == [202, 204] and anonymous().get("/nights/1").int_at("duels") == 0
    wait_for_night(1)

    // A deck that's already entered still duels.
    expect anonymous().get("/nights/1").int_at("duels") == if is_entered { 3 } else { 2 }
    for player in [ann, bob] {
      duels = player.get("/duels")
      expect duels.int_at("duels.size") == 2 and duels.contains(`"opponent":null`) == is_entered
      prizes = prizes_in(duels)
      expect fragments_owned(player) == kit_size + prizes
    }

    expect run_night(dee).int_at("duels") == 2
  })
}

test "a player who is removed twice at once, while they forge, goes once and leaves no card behind"
    with scenarios {
  with_server(() => {
    (ann, dee) = (sign_up("ann"), log_in("dee"))
    build_deck(ann, [medic("Quixotic")])
    path = path_of(dee, "ann")
    statuses = simulate(only: [], () => tasks.map_index(3, i => {
      if i < 2 { return dee.delete(path).status() }
      ann.post("/cards", wall().replace("Wall", "Quixotic")).status()
    }))

    expect statuses[..2].sorted() == [204, 404]
    wait(day + 1h)
    expect count_files_containing("Quixotic") == 0
  })
}

test "whatever fails, a removed player stays removed, and nobody else loses anything"
    with scenarios {
  with_server(() => {
    (ann, _, cat, dee) = with_three_walls()
    (path, before) = (path_of(dee, "cat"), all_read_by(ann))
    reply = simulate(() => dee.delete(path))
    is_gone = cat.get("/cards").status() == 401
    expect is_gone
      or (reply.end is not :status(204) and column(cat.get("/deck"), "cards", "name") == "Wall")
    expect all_read_by(ann) == before
    expect run_night(dee).int_at("duels") == if is_gone { 2 } else { 3 }
  })
}

test "one address may make 600 accounts at once, and then one every 6 seconds" with scenarios {
  set_time_limit(120s)
  with_server(() => {
    statuses = tasks.map_index(601, i => join("junk{i}").status())
    expect statuses.count(status => status == 200) == 600 and statuses.has(429)
    wait(6s)
    expect join("late").status() == 200 and join("later").status() == 429
  })
}
