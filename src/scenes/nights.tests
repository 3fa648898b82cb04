// When nights happen, and how they get through crashes and changes to the clock.
import tasks
import server/scenarios {
  anonymous, becomes_true, day, kill, move_clock, power_loss, set_disk_fault, start, wait,
}
import ../main { with_server }
import ./helpers/bodies { medic, thorn }
import ./helpers/replies { prizes_in }
import ./helpers/steps {
  build_deck, fragments_owned, kit_size, log_in, run_night, sign_up, wait_for_night,
}

test "decks duel each midnight, and a server that was down catches up with one night"
    with scenarios {
  with_server(() => {
    for name in ["ann", "bob", "cat"] { build_deck(sign_up(name), [medic()]) }
    wait(14h)
    expect anonymous().get("/nights").int_at("nights.size") == 0
    wait(1h)
    wait_for_night(1)
    expect anonymous().get("/nights/1").int_at("duels") == 3

    kill()
    wait(day * 3)
    start([])
    wait_for_night(2)
    wait(1h)
    expect anonymous().get("/nights").int_at("nights.size") == 2
  })
}

test "whatever fails during a night, each deck duels exactly twice and prices move once"
    with scenarios {
  with_server(() => {
    (players, dee) = (["ann", "bob", "cat"].map(name => sign_up(name)), log_in("dee"))
    for player in players { build_deck(player, [medic()]) }
    once = dee.with_header("idempotency-key", "tonight")
    simulate(() => {
      _ = once.post("/nights", "")
      wait(3s)
    })

    run_night(once)
    expect anonymous().get("/nights").int_at("nights.size") == 1
    for player in players {
      duels = player.get("/duels")
      expect duels.int_at("duels.size") == 2
      prizes = prizes_in(duels)
      expect prizes >= 2 and fragments_owned(player) == kit_size + prizes
    }

    expect anonymous().get("/tables").int_at("effects.1.surcharge") == 1
  })
}

// A step holds ten duels, so with more decks than that there's a save in the middle of the ring.
test "a night that's cut off between duels goes on where it was" with scenarios {
  with_server(() => {
    (players, dee) = (List.filled_by(12, i => sign_up("player{i}")), log_in("dee"))
    for player in players { build_deck(player, [medic()]) }
    set_disk_fault(:slow(1s))
    expect dee.post("/nights", "").status() == 202
    expect becomes_true(1m, () => anonymous().get("/nights/1").int_at("duels") > 0)
    expect anonymous().get("/nights/1").int_at("duels") == 10
    if each(false, true) { power_loss() } else { kill() }
    set_disk_fault(:ok)

    // Midnight passes meanwhile, and the next night has to wait for this one.
    wait(day)
    start([])
    wait_for_night(2)
    expect anonymous().get("/nights").int_at("nights.size") == 2
    expect anonymous().get("/nights/1").int_at("duels") == 12

    // After the first night's rises a medic no longer fits, so the second has no duels.
    for player in players {
      duels = player.get("/duels")
      expect duels.int_at("duels.size") == 2
      expect duels.text_at("duels.0.side") != duels.text_at("duels.1.side")
      prizes = prizes_in(duels)
      expect prizes >= 2 and fragments_owned(player) == kit_size + prizes
    }
  })
}

test "a night that began while the clock was fast goes on when that's put right" with scenarios {
  with_server(() => {
    (ann, dee) = (sign_up("ann"), log_in("dee"))
    build_deck(ann, [medic()])
    set_disk_fault(:slow(1s))
    expect dee.post("/nights", "").status() == 202
    move_clock(day * -3)
    set_disk_fault(:ok)

    wait_for_night(1)
    run_night(dee)
    expect ann.get("/duels").int_at("duels.size") == 2
  })
}

type ClockMove = Int where -100_000 <= it <= 100_000  // In hours.

type StepsDone = Int where 0 <= it <= 2

test "however the clock moves during a night, the night ends, with each deck's duels" (
  hours: ClockMove,
  steps: StepsDone,
  restarts: Bool,
) with scenarios {
  with_server(() => {
    for name in ["ann", "bob"] { build_deck(sign_up(name), [medic()]) }
    dee = log_in("dee")
    set_disk_fault(:slow(1s))
    expect dee.post("/nights", "").status() == 202
    wait(1s * steps)
    expect anonymous().get("/nights/1").json_at("is_over") == "false"

    if restarts { kill() }
    move_clock(1h * hours)
    set_disk_fault(:ok)
    if restarts { start([]) }
    wait_for_night(1)
    expect anonymous().get("/nights/1").int_at("duels") == 2
  })
}

test "a deck that's changed as the night begins duels wholly old or wholly new" with scenarios {
  with_server(() => {
    (ann, bob, dee) = (sign_up("ann"), sign_up("bob"), log_in("dee"))
    build_deck(ann, [medic(), thorn()])
    build_deck(bob, [medic()])
    path = "/cards/{ann.get("/cards").text_at("cards.0.id")}"
    simulate(only: [], () => {
      _ = tasks.map_index(2, i => if i == 0 { dee.post("/nights", "") } else { ann.delete(path) })
      wait_for_night(1)
    })

    duels = ann.get("/duels")
    expect duels.int_at("duels.size") == 2
    decks = [0, 1].map(i => {
      duel = ann.get("/duels/{duels.text_at("duels.{i}.id")}")
      duel.json_at("{duel.text_at("side")}.cards")
    })

    expect decks[0] == decks[1]
  })
}
