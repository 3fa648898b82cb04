// Joining and leaving, and an account's limits.
import json
import tasks
import server/scenarios { anonymous, count_files_containing, day, set_disk_fault, wait }
import ../main { with_server }
import ./helpers/bodies { medic }
import ./helpers/steps {
  build_deck, forge, join, leave_with, log_in, run_night, set_deck, sign_up, with_key,
}

test "one address may make 600 accounts at once, and then one every 6 seconds" with scenarios {
  set_time_limit(120s)
  with_server(() => {
    statuses = tasks.map_index(601, i => join("junk{i}").status())
    expect statuses.count(status => status == 200) == 600 and statuses.has(429)
    wait(6s)
    expect join("late").status() == 200 and join("later").status() == 429
  })
}

test "a player can have 1,000 replies a day saved for retries, and no more" with scenarios {
  with_server(() => {
    (ann, bob) = (sign_up("ann"), sign_up("bob"))

    // That's enough to forge and dismantle a full workshop's cards eight times over.
    for round in 0..500 {
      id = forge(with_key(ann, 2 * round), medic())
      expect with_key(ann, 2 * round + 1).delete("/cards/{id}").status() == 204
    }

    expect set_deck(with_key(ann, 1000), []).status() == 429

    // Her retries and her writes without a key still work, and so do other players' keys.
    expect with_key(ann, 0).post("/cards", medic()).status() == 201
    expect ann.get("/cards").int_at("cards.size") == 0
    expect set_deck(ann, []).status() == 200
    expect set_deck(with_key(bob, 1000), []).status() == 200

    wait(day + 1h)
    expect set_deck(with_key(ann, 1000), []).status() == 200
  })
}

test "a deleted account's deck stays home from then on" with scenarios {
  with_server(() => {
    (ann, bob) = (sign_up("ann"), sign_up("bob"))
    for player in [ann, bob] { build_deck(player, [medic()]) }
    expect bob.delete("/me").status() == 204
    wait(1m)
    run_night(log_in("dee"))
    expect anonymous().get("/nights/1").int_at("duels") == 1
  })
}

test "a deleted account's cards are erased from the disk" with scenarios {
  with_server(() => {
    ann = sign_up("ann")
    build_deck(ann, [medic("Quixotic")])
    expect count_files_containing("Quixotic") > 0
    expect ann.delete("/me").status() == 204
    wait(day + 1h)
    expect count_files_containing("Quixotic") == 0
  })
}

// Workshops are removed in the background, one at a time, so a night can get to them first.
test "a night that begins just after players have left has none of their decks" with scenarios {
  with_server(() => {
    (players, dee) = (List.filled_by(8, i => sign_up("player{i}")), log_in("dee"))
    for player in players { build_deck(player, [medic()]) }
    set_disk_fault(:slow(1s))
    expect tasks.map(players, player => player.delete("/me").status()).all(status => status == 204)
    run_night(dee)
    expect anonymous().get("/nights/1").int_at("duels") == 0
  })
}

test "an old session needs the password to delete the account" with scenarios {
  with_server(() => {
    ann = sign_up("ann")
    wait(day)
    expect ann.delete("/me").status() == 403
    expect ann.call("DELETE", "/me", `{"password":"ann password"}`).status() == 204
  })
}

test "a wrong password deletes no account, even just after logging in" with scenarios {
  with_server(() => {
    (ann, bob) = (sign_up("ann"), sign_up("bob"))
    expect leave_with(ann, "a wrong password") == 403 and ann.get("/cards").status() == 200
    expect leave_with(ann, "ann password") == 204
    expect bob.delete("/me").status() == 204
  })
}

test "the designer always needs their password to leave" with scenarios {
  with_server(() => {
    dee = log_in("dee")
    expect dee.delete("/me").status() == 403
    expect leave_with(dee, "a wrong password") == 403
    expect leave_with(dee, "dee password") == 204
  })
}

test "whoever joins under the name of a designer who has left is just a player" with scenarios {
  with_server(() => {
    expect leave_with(log_in("dee"), "dee password") == 204
    namesake = sign_up("dee")
    expect namesake.get("/cards").status() == 200 and namesake.get("/players").status() == 403
    expect namesake.post("/nights", "").status() == 403
    expect namesake.patch("/tables", `{"prices":{"strike":5}}`).status() == 403
  })
}

type Sent = no_password | right | wrong

// Each is what the body says of the password, the body, and whether it's a form.
fn ways_to_leave(name: Str) -> List<(Sent, Text, Bool)> {
  var ways: List<(Sent, Text, Bool)> = [
    (:no_password, "", false),
    (:no_password, `{}`, false),
    (:no_password, `{"password":null}`, false),
    (:right, `{"password":"` + name + ` password"}`, false),
    (:right, "password={name}+password", true),
  ]

  for wrong in ["", "bob password", "{name} Password", "{name} password "] {
    ways.push((:wrong, json.object().put("password", wrong).finish(), false))
    ways.push((:wrong, "password={wrong.replace(" ", "+")}", true))
  }

  for not_text in ["12345678", "false", "[]", `{}`, `["` + name + ` password"]`] {
    ways.push((:wrong, `{"password":` + not_text + `}`, false))
  }

  ways
}

test "an account goes just for its own password, or for none from a player who has just logged in"
    with scenarios {
  with_server(() => {
    for name in ["ann", "bob"] { _ = sign_up(name) }
    (name, age) = (each("ann", "dee"), each(0s, 599s, 601s))
    (sent, body, is_form) = each(ways_to_leave(name))
    caller = log_in(name)
    wait(age)

    is_removed = sent is :right or (sent is :no_password and name == "ann" and age < 10m)
    reply = caller.call("DELETE", "/me", body, if is_form { :form } else { :json })
    expect reply.status() == if is_removed { 204 } else { 403 }
    expect caller.get("/cards").status() == if is_removed { 401 } else { 200 }
  })
}
