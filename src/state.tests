// These tests break each rule in `State.rules` on purpose. The routes never do, so nothing else
// would notice if a rule were weakened or removed.

fn is_allowed(before: State, user_id: Str, make_edit: fn(edit State)) -> Bool {
  var after = copy before, tx = saved_state.fake_tx(user_id, Moment.epoch())
  make_edit(edit after)
  saved_state.run_rules(before, after, edit tx)
  tx.broken_rule is none
}

fn with_players(players: [Str]) -> State {
  var state = State {}
  for player in players { state.workshops.put(player, Workshop()) }
  state
}

test "only its player changes a workshop" {
  before = with_players(["ann"])
  expect is_allowed(before, "ann", state => state.workshops.remove("ann"))
  expect not is_allowed(before, each("bo", ""), state => state.workshops.remove("ann"))
  expect not is_allowed(before, each("bo", ""), state => state.workshops.put("cy", Workshop()))
}

fn past_duel(night: Int) -> PastDuel {
  entry = Entry { player: "ann", deck: [] }
  PastDuel { night, duel: Duel(Tables(), entry, entry) }
}

test "a past duel is never changed or removed" {
  var before = State {}
  before.duels.insert("a", past_duel(1))
  expect is_allowed(before, "", state => state.duels.insert("b", past_duel(2)))
  expect not is_allowed(before, each("", "ann"), state => state.duels.put("a", past_duel(2)))
  expect not is_allowed(before, each("", "ann"), state => state.duels.remove("a"))
}

test "a removed member's workshop is deleted, and nobody else's is" {
  var state = with_players(["ann", "bo"]), tx = saved_state.fake_tx("ann", Moment.epoch())
  state.remove_member(edit tx, "ann")
  expect state.workshops.all().keys() == ["bo"]
}
