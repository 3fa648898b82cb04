// These tests break each rule in `State.rules` on purpose. The routes never do, so nothing else
// would notice if a rule were weakened or removed.

fn is_allowed(before: State, user_id: Str, make_edit: fn(edit State)) -> Bool {
  var after = copy before, tx = saved_state.fake_tx(user_id, Moment.epoch())
  make_edit(edit after)
  saved_state.run_rules(before, after, edit tx)
  tx.broken_rule is none
}

fn with_players(players: [Str]) -> State {
  var state = State {}
  for player in players { state.workshops.put(player, Workshop()) }
  state
}

test "only its player changes a workshop" {
  before = with_players(["ann"])
  expect is_allowed(before, "ann", state => state.workshops.remove("ann"))
  expect not is_allowed(before, each("bo", ""), state => state.workshops.remove("ann"))
  expect not is_allowed(before, each("bo", ""), state => state.workshops.put("cy", Workshop()))
}

test "a removed member's workshop is deleted, and nobody else's is" {
  var state = with_players(["ann", "bo"]), tx = saved_state.fake_tx("ann", Moment.epoch())
  state.remove_member(edit tx, "ann")
  expect state.workshops.all().keys() == ["bo"]
}
