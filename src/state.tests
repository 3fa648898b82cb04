// These tests break each rule in `State.rules` on purpose. The routes never do, so nothing else
// would notice if a rule were weakened or removed.

import ./sample_cards { sample }
import ./workshop { Refusal }

fn is_allowed(before: State, user_id: Str, make_edit: fn(edit State)) -> Bool {
  var after = copy before, tx = saved_state.fake_tx(user_id, Moment.epoch())
  make_edit(edit after)
  saved_state.run_rules(before, after, edit tx)
  tx.broken_rule is none
}

fn with_players(players: [Str]) -> State {
  var state = State {}
  for player in players { state.workshops.put(player, Workshop()) }
  state
}

test "only its player makes or removes a workshop" {
  before = with_players(["ann"])
  expect is_allowed(before, "ann", state => state.workshops.remove("ann"))
  expect not is_allowed(before, each("bo", ""), state => state.workshops.remove("ann"))
  expect not is_allowed(before, each("bo", ""), state => state.workshops.put("cy", Workshop()))
}

fn edit_ann(edit state: State, work: fn(edit Workshop) fails Refusal) {
  _ = state.workshops.update("ann", work) catch _ { panic("Ann was refused") }
}

test "others may give a player fragments, but not touch their cards or their deck" {
  var before = with_players(["ann"])
  medic = sample(:golem, :ally_falls, :neighbor, [:heal])
  edit_ann(edit before, workshop => workshop.forge("a", medic, Tables()))

  user = each("ann", "bo", "")
  expect is_allowed(before, user, state => edit_ann(edit state, it => it.collect(:effect(:stun))))
  expect is_allowed(before, user, state => edit_ann(edit state, it => it.dismantle("a")))
    == (user == "ann")
  expect is_allowed(before, user, state => edit_ann(edit state, it => it.set_deck(["a"], Tables())))
    == (user == "ann")
}

test "a player never loses a fragment" {
  var before = with_players(["ann"])
  edit_ann(edit before, workshop => workshop.collect(:effect(:stun)))
  expect not is_allowed(before, each("ann", ""), state => state.workshops.put("ann", Workshop()))
}

fn past_duel(night: Int) -> PastDuel {
  entry = Entry { player: "ann", deck: [] }
  PastDuel { night, duel: Duel(Tables(), entry, entry), prizes: [] }
}

test "a past duel is never changed or removed" {
  var before = State {}
  before.duels.insert("a", past_duel(1))
  expect is_allowed(before, "", state => state.duels.insert("b", past_duel(2)))
  expect not is_allowed(before, each("", "ann"), state => state.duels.put("a", past_duel(2)))
  expect not is_allowed(before, each("", "ann"), state => state.duels.remove("a"))
}

test "a removed member's workshop is deleted, and nobody else's is" {
  var state = with_players(["ann", "bo"]), tx = saved_state.fake_tx("ann", Moment.epoch())
  state.remove_member(edit tx, "ann")
  expect state.workshops.all().keys() == ["bo"]
}
