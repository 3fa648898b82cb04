import server/members
import server/saved_state
import ./card { Card }
import ./fragments { Effect }
import ./market { PriceChange }
import ./sample_cards { medic, sample, spite, thorn }
import ./state { database }
import ./tables { Stats, Tables }
import ./workshop { Workshop }

// The players' accounts are in `tx`.
data Game { state: State, tx: Tx }

fn Game.new() -> Game {
  Game { state: State {}, tx: saved_state.fake_tx("", Moment.epoch()) }
}

// Adds a player who has this deck, and returns their id.
fn Game.join(edit self, name: Str, deck: [Card]) -> ignorable Text {
  player = members.add_account(edit @tx, name, members.no_password(), database).id
  var workshop = Workshop()
  for slot, card in deck { workshop.forge("{slot}", card, @state.tables) }
  workshop.set_deck(workshop.cards.map(forged => forged.id), @state.tables)
  @state.workshops.put(player, workshop)
  player
}

fn Game.begin_night(edit self) -> ignorable Int { begin(edit @state, Moment.epoch()) }

fn Game.play_out(edit self, number: Int) {
  while @state.nights.get(number)?.phase is not some(:over) {
    advance(edit @state, edit @tx, number)
  }
}

fn Game.run_night(edit self) {
  number = @begin_night()
  @play_out(number)
}

fn Game.duels(self) -> List<Duel> { @state.duels.all().values().map(past => past.duel) }

fn Game.price(self, effect: Effect) -> Int { @state.tables.price(:effect(effect)) }

test "each deck hosts once and visits once, and meets itself only when it's alone" {
  players = each(0, 1, 2, 3, 10, 11, 200, 201, 450)
  var game = Game()
  for i in 0..players { game.join("player{i}", [medic]) }
  game.run_night()

  duels = game.duels()
  expect duels.size == players and game.state.nights.get(1)?.duels == players
  expect Set.of(duels.map(duel => duel.host.player)).size == players
  expect Set.of(duels.map(duel => duel.guest.player)).size == players
  expect duels.all(duel => (duel.host.player == duel.guest.player) == (players == 1))
  expect game.state.entries.size() == 0
}

test "a player with no deck, no card that fits or no account stays home" {
  var game = Game()
  ann = game.join("ann", [medic])
  game.join("bob", [thorn])
  game.join("cat", [])
  game.state.workshops.put("gone", game.state.workshop_of(ann))
  game.state.tables.set_base_price(:effect(:strike), 9)
  game.run_night()
  expect game.duels().map(duel => (duel.host.player, duel.guest.player)) == [(ann, ann)]
}

type Player = ready | empty_deck | all_benched | has_left

// Plays a night that comes to these players in this order, and checks that just the ready ones
// duel, once as host and once as guest.
fn check_night_of(players: [Player]) {
  var game = Game(), ready = List<Text>()
  ids = List.filled_by(players.size, i => game.join("player{i}", [medic])).sorted()
  for at, player in players {
    var workshop = game.state.workshop_of(ids[at])
    match player {
      :ready => ready.push(ids[at])
      :empty_deck => workshop.set_deck([], Tables())
      :all_benched => {
        workshop.forge("dear", thorn, Tables())
        workshop.set_deck(["dear"], Tables())
      }
      :has_left => {
        // No account has this id, which sorts just after theirs.
        game.state.workshops.remove(ids[at])
        game.state.workshops.put("{ids[at]} gone", workshop)
        continue
      }
    }

    game.state.workshops.put(ids[at], workshop)
  }

  game.state.tables.set_base_price(:effect(:strike), 9)
  game.run_night()
  duels = game.duels()
  expect game.state.nights.get(1)?.duels == ready.size
  expect duels.map(duel => duel.host.player).sorted() == ready
  expect duels.map(duel => duel.guest.player).sorted() == ready
  expect duels.all(duel => (duel.host.player == duel.guest.player) == (ready.size == 1))
}

test "two decks duel each other after 200 players who have empty decks" {
  check_night_of(List.filled(200, Player.empty_deck) + [:ready, :ready])
}

test "a deck duels after a whole step of players of any kind, wherever that comes" {
  (first, second) = (each(Player.all), each(Player.all))
  check_night_of(
    List.filled(workshops_per_step, first) + List.filled(workshops_per_step, second) + [:ready]
  )
}

// Runs of these lengths fill a step, or end near its edge.
table RunLength | players: Size {
  one           | 1
  two           | 2
  almost_a_step | workshops_per_step - 1
  a_step        | workshops_per_step
}

test "a deck duels whoever comes before it" (runs: [(Player, RunLength); 4]) {
  check_night_of(runs.flat_map(((player, length)) => List.filled(length.players, player)))
}

test "a full deck duels with all of its cards, in order, as host and as guest" {
  deck = [
    medic,
    thorn,
    sample(:scout, :falls, :opposite, [:strike]),
    sample(:wisp, :attacks, :itself, [:shield]),
    sample(:wisp, :duel_begins, :itself, [:empower]),
  ]

  var game = Game()
  ann = game.join("ann", deck)
  game.join("bob", [medic])
  game.run_night()
  lineups = game.duels().flat_map(duel => [duel.host, duel.guest]).filter(it => it.player == ann)
  expect lineups.size == 2 and lineups.all(lineup => lineup.fielded == deck)
}

test "a night keeps the tables that it began with, and only one is under way at a time" {
  var game = Game()
  game.join("ann", [thorn])
  game.begin_night()
  expect game.begin_night() fails error.Error { status: 409, .. }

  game.state.tables.set_base_price(:effect(:strike), 9)
  game.play_out(1)
  expect game.duels()[0].tables == Tables() and game.duels()[0].host.fielded == [thorn]
}

test "a night's end moves today's prices, and keeps what the designer changed meanwhile" {
  var game = Game()
  for name in ["ann", "bob"] { game.join(name, [thorn]) }
  game.begin_night()
  game.state.tables.set_base_price(:effect(:strike), 9)
  game.play_out(1)
  expect game.price(:strike) == 10 and game.price(:heal) == 2
  expect game.state.nights.get(1)?.price_changes == [
    PriceChange { fragment: :trigger(:hurt), before: 3, after: 4 },
    PriceChange { fragment: :target(:culprit), before: 1, after: 2 },
    PriceChange { fragment: :effect(:strike), before: 9, after: 10 },
  ]
}

test "surcharges that an earlier release left above 2 come down to 2, even while overused" {
  var game = Game()
  for name in ["ann", "bob"] { game.join(name, [spite]) }
  for part in spite.parts() { game.state.tables.set_surcharge(part, 3) }
  game.state.tables.set_stats(:wisp, Stats { ..Tables().stats(:wisp), allowance: 20 })
  for _ in 0..2 { game.run_night() }

  [first, second] = game.state.nights.all().values() else panic("two nights were played")
  expect first.duels == 2
  expect first.price_changes.map(it => (it.before, it.after)) == [(6, 5), (4, 3), (6, 5)]
  expect spite.parts().all(it => first.usage.copies_of(it) == 2 and first.usage.decks_with(it) == 2)
  expect second.duels == 2 and second.price_changes.is_empty()
}

test "benched cards don't count as use" {
  var game = Game()
  for name in ["ann", "bob"] { game.join(name, [medic, thorn]) }
  game.state.tables.set_base_price(:effect(:strike), 9)
  game.run_night()
  expect game.price(:strike) == 9 and game.price(:heal) == 3
}

fn Game.prizes_of(self, player: Str) -> Int {
  all_fragments.sum(fragment => @state.workshop_of(player).owned(fragment) - fragment.in_kit())
}

test "a duel gives each side a fragment, and the winner two" {
  var game = Game()
  (ann, bob) = (game.join("ann", [thorn]), game.join("bob", [medic]))
  game.run_night()
  expect game.prizes_of(ann) == 4 and game.prizes_of(bob) == 2
}

test "over many nights, every deck meets every other, and every fragment is found" {
  var game = Game()

  // These share no fragment, so no price rises.
  players = [
    game.join("ann", [medic]),
    game.join("bob", [thorn]),
    game.join("cat", [sample(:scout, :falls, :opposite, [:weaken])]),
    game.join("dan", [sample(:wisp, :attacks, :itself, [:shield])]),
  ]

  for _ in 0..60 { game.run_night() }
  expect Set.of(game.duels().map(duel => (duel.host.player, duel.guest.player))).size == 4 * 3
  expect all_fragments.all(fragment => {
    players.any(player => game.state.workshop_of(player).owned(fragment) > fragment.in_kit())
  })
}

test "a player who leaves during the night is still dueled, and isn't brought back by a prize" {
  var game = Game()
  (ann, bob) = (game.join("ann", [thorn]), game.join("bob", [thorn]))
  game.begin_night()
  advance(edit game.state, edit game.tx, 1)
  var leaving = saved_state.fake_tx(bob, Moment.epoch())
  game.state.remove_member(edit leaving, bob)
  game.play_out(1)
  expect game.duels().size == 2 and game.state.workshops.all().keys() == [ann]
}
