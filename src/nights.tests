import server/saved_state
import ./card { Card }
import ./sample_cards { sample }
import ./tables { Tables }
import ./workshop { Workshop }

const medic = sample(:golem, :ally_falls, :neighbor, [:heal])
const thorn = sample(:knight, :hurt, :culprit, [:strike])

fn enter(edit state: State, player: Str, card: Card) {
  var workshop = Workshop()
  workshop.forge("a", card, state.tables)
  workshop.set_deck(["a"], state.tables)
  state.workshops.put(player, workshop)
}

fn play_out(edit state: State, number: Int) {
  var tx = saved_state.fake_tx("", Moment.epoch())
  while state.nights.get(number)?.phase is not some(:over) { advance(edit state, edit tx, number) }
}

fn run_night(edit state: State) {
  number = begin(edit state, Moment.epoch())
  play_out(edit state, number)
}

fn all_duels(state: State) -> List<Duel> { state.duels.all().values().map(past => past.duel) }

test "each deck hosts once and visits once, and meets itself only when it's alone" {
  players = each(0, 1, 2, 3, 10, 11, 200, 201, 450)
  var state = State {}
  for i in 0..players { enter(edit state, "player {i}", medic) }
  run_night(edit state)

  duels = all_duels(state)
  expect duels.size == players and state.nights.get(1)?.duels == players
  expect Set.of(duels.map(duel => duel.host.player)).size == players
  expect Set.of(duels.map(duel => duel.guest.player)).size == players
  expect duels.all(duel => (duel.host.player == duel.guest.player) == (players == 1))
  expect state.entries.size() == 0
}

test "a player with no deck, or no card that fits, stays home" {
  var state = State {}
  enter(edit state, "ann", medic)
  enter(edit state, "bo", thorn)
  state.workshops.put("cy", Workshop())
  state.tables.set_base_price(:effect(:strike), 9)
  run_night(edit state)
  expect all_duels(state).map(duel => (duel.host.player, duel.guest.player)) == [("ann", "ann")]
}

test "a night keeps the tables that it began with, and only one is under way at a time" {
  var state = State {}
  enter(edit state, "ann", thorn)
  _ = begin(edit state, Moment.epoch())
  expect begin(edit state, Moment.epoch()) fails error.Error { status: 409, .. }

  state.tables.set_base_price(:effect(:strike), 9)
  play_out(edit state, 1)
  expect all_duels(state)[0].tables == Tables() and all_duels(state)[0].host.fielded == [thorn]
}

test "a night's end moves today's prices, and keeps what the designer changed meanwhile" {
  var state = State {}
  for player in ["ann", "bo"] { enter(edit state, player, thorn) }
  _ = begin(edit state, Moment.epoch())
  state.tables.set_base_price(:effect(:strike), 9)
  play_out(edit state, 1)
  expect state.tables.price(:effect(:strike)) == 10 and state.tables.price(:effect(:heal)) == 2
}

test "benched cards don't count as use" {
  var state = State {}
  for player in ["ann", "bo"] {
    var workshop = Workshop()
    workshop.forge("a", medic, state.tables)
    workshop.forge("b", thorn, state.tables)
    workshop.set_deck(["a", "b"], state.tables)
    state.workshops.put(player, workshop)
  }

  state.tables.set_base_price(:effect(:strike), 9)
  run_night(edit state)
  expect state.tables.price(:effect(:strike)) == 9 and state.tables.price(:effect(:heal)) == 3
}

fn prizes_of(state: State, player: Str) -> Int {
  all_fragments.sum(fragment => state.workshop_of(player).owned(fragment) - fragment.in_kit())
}

test "a duel gives each side a fragment, and the winner two" {
  var state = State {}
  enter(edit state, "ann", thorn)
  enter(edit state, "bo", medic)
  run_night(edit state)
  expect prizes_of(state, "ann") == 4 and prizes_of(state, "bo") == 2
}

test "a player who leaves during the night is still dueled, and isn't brought back by a prize" {
  var state = State {}, tx = saved_state.fake_tx("bo", Moment.epoch())
  for player in ["ann", "bo"] { enter(edit state, player, thorn) }
  _ = begin(edit state, Moment.epoch())
  advance(edit state, edit tx, 1)
  state.remove_member(edit tx, "bo")
  play_out(edit state, 1)
  expect all_duels(state).size == 2 and state.workshops.all().keys() == ["ann"]
}
