// How the designer lists and removes players.
import tasks
import server/scenarios {
  TestClient, anonymous, count_files_containing, day, kill, set_disk_fault, start, wait,
}
import ../main { with_server }
import ./helpers/bodies { medic, wall }
import ./helpers/replies { column, prizes_in }
import ./helpers/steps {
  all_read_by, build_deck, fragments_owned, join, kit_size, log_in, path_of, run_night, sign_up,
  wait_for_night,
}

// Ann, Bob and Cat join in that order, and each fields a Wall. Returns them, and the designer.
fn with_three_walls() -> (TestClient, TestClient, TestClient, TestClient) {
  (ann, bob, cat) = (sign_up("ann"), sign_up("bob"), sign_up("cat"))
  for player in [ann, bob, cat] { build_deck(player, [wall()]) }
  (ann, bob, cat, log_in("dee"))
}

test "the designer lists the players in the order that they joined, and nobody else can"
    with scenarios {
  with_server(() => {
    joined = join("zed")
    (ann, _, dee) = (sign_up("ann"), sign_up("cat"), log_in("dee"))
    all = dee.get("/players")
    expect column(all, "players", "name") == "dee, zed, ann, cat" and all.json_at("next") == "null"
    expect all.json_at("players.1") == `{"id":"` + joined.text_at("id") + `","name":"zed"}`
    expect ann.get("/players").status() == 403 and anonymous().get("/players").status() == 401

    first = dee.get("/players?limit=2")
    rest = dee.get("/players?limit=2&from={first.text_at("next")}")
    expect column(first, "players", "name") == "dee, zed"
      and column(rest, "players", "name") == "ann, cat"
    expect rest.json_at("next") == "null" and dee.get("/players?from=").body == all.body

    for _ in 0..2 { run_night(dee) }
    for from in ["zz", "1", "null", dee.get("/nights?limit=1").text_at("next")] {
      expect dee.get("/players?from={from}").status() == 400
    }

    for limit in [0, 51] { expect dee.get("/players?limit={limit}").status() == 400 }
  })
}

test "a player whom the designer removes duels no more, and others keep all that they had"
    with scenarios {
  with_server(() => {
    (ann, bob, cat, dee) = with_three_walls()
    expect run_night(dee).int_at("duels") == 3
    (path, before) = (path_of(dee, "cat"), [ann, bob].flat_map(all_read_by))
    expect before.any(body => body.contains(`"opponent":"cat"`))
    expect dee.delete(path).status() == 204
    expect dee.delete(path).status() == 404 and dee.delete("/players/unknown").status() == 404
    expect cat.get("/cards").status() == 401
    expect column(dee.get("/players"), "players", "name") == "dee, ann, bob"

    expected = before.map(body => body.replace(`"opponent":"cat"`, `"opponent":null`))
    expect [ann, bob].flat_map(all_read_by) == expected
    kill()
    start([])
    wait(1m)
    expect [ann, bob].flat_map(all_read_by) == expected

    expect run_night(dee).int_at("duels") == 2
    duels = ann.get("/duels?limit=2")
    expect column(duels, "duels", "night") == "2, 2"
    for at in 0..2 { expect duels.text_at("duels.{at}.opponent") == "bob" }

    // The name is free again, and nothing comes with it.
    expect sign_up("cat").get("/duels").json_at("duels") == "[]"
  })
}

test "only the designer removes a player, and nobody removes a designer" with scenarios {
  with_server(() => {
    (ann, _, _, dee) = with_three_walls()
    kill()
    start(["DESIGNER_NAME=eve", "DESIGNER_PASSWORD=eve password"])
    for path in ["ann", "bob", "dee"].map(name => path_of(dee, name)) + ["/players/unknown"] {
      expect ann.delete(path).status() == 403 and anonymous().delete(path).status() == 401
    }

    for name in ["dee", "eve"] { expect dee.delete(path_of(dee, name)).status() == 403 }
    first = dee.get("/players?limit=2")
    expect column(dee.get("/players"), "players", "name") == "dee, ann, bob, cat, eve"

    expect dee.delete(path_of(dee, "ann")).status() == 204
    expect column(dee.get("/players?limit=2&from={first.text_at("next")}"), "players", "name")
      == "bob, cat"
  })
}

test "during a night, being removed is just like leaving" with scenarios {
  with_server(() => {
    (ann, bob, cat, dee) = with_three_walls()
    (remover, path) = each((cat, "/me"), (dee, path_of(dee, "cat")))
    is_entered = each(false, true)
    set_disk_fault(:slow(1s))
    statuses = tasks.map_index(2, i => {
      if i == 0 {
        wait(100ms)
        dee.post("/nights", "").status()
      } else {
        if is_entered { wait(1600ms) }
        remover.delete(path).status()
      }
    })

    expect statuses == [202, 204] and anonymous().get("/nights/1").int_at("duels") == 0
    wait_for_night(1)

    // A deck that's already entered still duels.
    expect anonymous().get("/nights/1").int_at("duels") == if is_entered { 3 } else { 2 }
    for player in [ann, bob] {
      duels = player.get("/duels")
      expect duels.int_at("duels.size") == 2 and duels.contains(`"opponent":null`) == is_entered
      prizes = prizes_in(duels)
      expect fragments_owned(player) == kit_size + prizes
    }

    expect run_night(dee).int_at("duels") == 2
  })
}

test "a player who is removed twice at once, while they forge, goes once and leaves no card behind"
    with scenarios {
  with_server(() => {
    (ann, dee) = (sign_up("ann"), log_in("dee"))
    build_deck(ann, [medic("Quixotic")])
    path = path_of(dee, "ann")
    statuses = simulate(only: [], () => tasks.map_index(3, i => {
      if i < 2 { return dee.delete(path).status() }
      ann.post("/cards", wall().replace("Wall", "Quixotic")).status()
    }))

    expect statuses[..2].sorted() == [204, 404]
    wait(day + 1h)
    expect count_files_containing("Quixotic") == 0
  })
}

test "whatever fails, a removed player stays removed, and nobody else loses anything"
    with scenarios {
  with_server(() => {
    (ann, _, cat, dee) = with_three_walls()
    (path, before) = (path_of(dee, "cat"), all_read_by(ann))
    reply = simulate(() => dee.delete(path))
    is_gone = cat.get("/cards").status() == 401
    expect is_gone
      or (reply.end is not :status(204) and column(cat.get("/deck"), "cards", "name") == "Wall")
    expect all_read_by(ann) == before
    expect run_night(dee).int_at("duels") == if is_gone { 2 } else { 3 }
  })
}
