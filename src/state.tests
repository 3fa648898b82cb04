// These tests break each rule in `State.rules` on purpose. The routes never do, so nothing else
// would notice if a rule were weakened or removed.

import server/members
import ./card { Card, Deck }
import ./sample_cards { medic, sample, thorn }
import ./workshop { Refusal }

// The name of the rule that the edit breaks, if there is one.
fn broken_rule(before: State, edit tx: Tx, make_edit: fn(edit State)) -> LogLine? {
  var after = copy before
  make_edit(edit after)
  saved_state.run_rules(before, after, edit tx)
  tx.broken_rule?.text()
}

// Nobody has an account here.
fn is_allowed(before: State, user_id: Str, make_edit: fn(edit State)) -> Bool {
  var tx = saved_state.fake_tx(user_id, Moment.epoch())
  broken_rule(before, edit tx, make_edit) is none
}

// Returns Ann's id, and a job's Tx in which she has an account.
fn with_account() -> (Text, Tx) {
  var tx = saved_state.fake_tx("", Moment.epoch())
  ann = members.add_account(edit tx, "ann", members.no_password(), database).id
  (ann, tx)
}

fn with_players(players: [Str]) -> State {
  var state = State {}
  for player in players { state.workshops.put(player, Workshop()) }
  state
}

test "only its player makes or removes a workshop" {
  before = with_players(["ann"])
  expect is_allowed(before, "ann", state => state.workshops.remove("ann"))
  expect not is_allowed(before, each("bob", ""), state => state.workshops.remove("ann"))
  expect not is_allowed(before, each("bob", ""), state => state.workshops.put("cat", Workshop()))
}

fn edit_ann(edit state: State, work: fn(edit Workshop) fails Refusal) {
  _ = state.workshops.update("ann", work) catch _ { panic("Ann was refused") }
}

test "others may give a player fragments, but not touch their cards or their deck" {
  var before = with_players(["ann"])
  edit_ann(edit before, workshop => workshop.forge("a", medic, Tables()))

  user = each("ann", "bob", "")
  expect is_allowed(before, user, state => edit_ann(edit state, it => it.collect(:effect(:stun))))
  expect is_allowed(before, user, state => edit_ann(edit state, it => it.dismantle("a")))
    == (user == "ann")
  expect is_allowed(before, user, state => edit_ann(edit state, it => it.set_deck(["a"], Tables())))
    == (user == "ann")
}

test "a player never loses a fragment" {
  var before = with_players(["ann"])
  edit_ann(edit before, workshop => workshop.collect(:effect(:stun)))
  expect not is_allowed(before, each("ann", ""), state => state.workshops.put("ann", Workshop()))
}

test "not even its player removes a workshop while they have an account" {
  var (ann, tx) = with_account()
  saved_state.act_as(edit tx, ann)
  expect broken_rule(with_players([ann]), edit tx, state => state.workshops.remove(ann))
    == "a workshop lasts as long as its player's account"
}

// A medic doesn't fit its golem at these prices.
fn dear_tables() -> Tables {
  var tables = Tables()
  tables.set_base_price(:effect(:heal), 9)
  tables
}

test "a new card has to fit today, and an old one needn't" {
  var before = with_players(["ann"]), stale = Workshop()
  before.tables = dear_tables()
  stale.forge("a", medic, Tables())
  player = each("ann", "bob")
  expect not is_allowed(before, player, state => state.workshops.put(player, stale))

  before.workshops.put("ann", stale)
  expect is_allowed(before, "ann", state => {
    edit_ann(edit state, it => it.forge("b", thorn, dear_tables()))
  })
}

test "a card that doesn't fit may stay as it is, and can't be altered in any way" {
  var before = State { tables: dear_tables() }, was = Workshop(), now = Workshop()
  was.forge("a", medic, Tables())
  before.workshops.put("ann", was)
  (id, card, is_old): (Text, Card, Bool) = each(
    ("a", medic, true),
    ("a", Card { ..medic, name: "Renamed" }, false),
    ("b", medic, false),
    ("a", Card { ..medic, frame: :knight }, false),
    ("a", Card { ..medic, trigger: :falls }, false),
    ("a", Card { ..medic, target: :itself }, false),
    ("a", Card { ..medic, effects: [:heal, :heal] }, false),
  )

  now.forge(id, card, Tables())
  expect is_allowed(before, "ann", state => state.workshops.put("ann", now)) == is_old
}

test "a card that doesn't fit may stay in its deck, but not join it" {
  var before = State { tables: dear_tables() }, workshop = Workshop()
  workshop.forge("a", medic, Tables())
  workshop.forge("b", thorn, Tables())
  was_in_deck = each(false, true)
  if was_in_deck { workshop.set_deck(["a"], Tables()) }
  before.workshops.put("ann", workshop)

  expect is_allowed(
    before,
    "ann",
    state => edit_ann(edit state, it => it.set_deck(["b"], Tables())),
  )
  expect is_allowed(before, "ann", state => {
    edit_ann(edit state, it => it.set_deck(["b", "a"], Tables()))
  }) == was_in_deck
}

test "a deck is only entered for a player with an account" {
  var (ann, tx) = with_account()
  player = each(ann, "gone")
  var before = with_players([player])
  entry = Entry { player, deck: [] }
  broken = broken_rule(before, edit tx, state => state.entries.insert((0, player), entry))
  expect (broken is none) == (player == ann)

  // One that was entered in time can still duel.
  before.entries.insert((0, player), entry)
  expect is_allowed(before, "", state => state.entries.remove((0, player)))
}

test "a deck is entered as its player left it, and stays so" {
  var (ann, tx) = with_account()
  var before = State {}, workshop = Workshop()
  workshop.forge("a", medic, Tables())
  workshop.forge("b", thorn, Tables())
  workshop.set_deck(["a", "b"], Tables())
  before.workshops.put(ann, workshop)
  was_entered = each(false, true)
  if was_entered {
    before.entries.insert((0, ann), Entry { player: ann, deck: [thorn] })
  }

  decks: List<Deck> = [[medic, thorn], [thorn, medic], [medic]]
  entry = Entry { player: ann, deck: each(decks) }
  broken = broken_rule(before, edit tx, state => state.entries.put((0, ann), entry))
  expect (broken is none) == (entry.deck == [medic, thorn] and not was_entered)
}

fn new_night(tables: Tables) -> Night { Night { began_at: Moment.epoch(), tables, due: none } }

fn with_two_nights() -> State {
  var state = State {}
  for number in [1, 2] { state.nights.insert(number, new_night(Tables())) }
  state
}

test "a night begins with today's tables, and keeps them" {
  var before = with_two_nights()
  before.tables = dear_tables()
  expect is_allowed(before, "", state => state.nights.insert(3, new_night(dear_tables())))
  expect not is_allowed(before, "", state => state.nights.insert(3, new_night(Tables())))
  expect not is_allowed(before, "", state => state.nights.put(2, new_night(dear_tables())))
  expect not is_allowed(before, "", state => state.nights.remove(2))
}

fn end_night(edit state: State) { _ = state.nights.update(2, night => night.phase = :over) }

// Two decks have dueled on night 2. They overused strike, and used heal as much as the average.
fn with_strike_overused() -> State {
  var state = with_two_nights()
  _ = state.nights.update(2, night => {
    for _ in 0..2 {
      night.usage.add([
        sample(:wisp, :hurt, :culprit, [:strike, :strike, :strike]),
        sample(:wisp, :hurt, :culprit, [:strike, :strike, :heal]),
      ])
    }
  })

  state
}

test "a surcharge moves only as a night ends, and rises only for overuse" {
  var before = with_strike_overused()
  before.tables.set_surcharge(:effect(:heal), 1)
  (fragment, surcharge, is_fair): (Fragment, Size, Bool) =
    each((:effect(:strike), 1, true), (:effect(:heal), 0, true), (:effect(:heal), 2, false))

  expect not is_allowed(before, "", state => state.tables.set_surcharge(fragment, surcharge))
  var after = copy before
  end_night(edit after)
  after.tables.set_surcharge(fragment, surcharge)
  expect is_allowed(before, "", state => state = copy after) == is_fair

  // A night that's already over doesn't end again.
  end_night(edit before)
  expect not is_allowed(before, "", state => state = copy after)
}

fn may_end_with(played: State, fragment: Fragment, was: Size, now: Size) -> Bool {
  var before = copy played
  before.tables.set_surcharge(fragment, was)
  is_allowed(before, "", state => {
    end_night(edit state)
    state.tables.set_surcharge(fragment, now)
  })
}

test "a surcharge moves by at most 1, and neither rises nor stays above 2" {
  (was, now): (Size, Size) = (each(0..5), each(0..6))
  fair = [(0, 0), (0, 1), (1, 0), (1, 1), (1, 2), (2, 1), (2, 2), (3, 2), (4, 3)]
  expect may_end_with(with_strike_overused(), :effect(:strike), was, now) == fair.has((was, now))
}

test "it takes two decks to hold a rise" {
  var before = with_two_nights()
  decks = each(0..3)
  _ = before.nights.update(2, night => {
    for _ in 0..decks {
      night.usage.add(List.filled(5, sample(:wisp, :hurt, :itself, [:strike])))
    }
  })

  expect may_end_with(before, :effect(:strike), 1, 1) == (decks == 2)
  expect may_end_with(before, :effect(:strike), 1, 0)
}

test "a night lists only the prices that it moved" {
  var before = with_two_nights()
  before.tables.set_surcharge(:effect(:heal), 1)
  (change, is_true): (PriceChange, Bool) = each(
    (PriceChange { fragment: :effect(:heal), before: 3, after: 2 }, true),
    (PriceChange { fragment: :effect(:heal), before: 4, after: 2 }, false),
    (PriceChange { fragment: :effect(:heal), before: 3, after: 1 }, false),
    (PriceChange { fragment: :effect(:stun), before: 4, after: 4 }, false),
  )

  var after = copy before
  end_night(edit after)
  after.tables.set_surcharge(:effect(:heal), 0)
  _ = after.nights.update(2, night => night.price_changes = [change])
  expect is_allowed(before, "", state => state = copy after) == is_true
}

test "a night counts no more decks than it has had duels" {
  (number, duels): (Int, Size) = (each(2, 3), each(0..3))
  var night = Night { ..new_night(Tables()), duels }
  for _ in 0..2 { night.usage.add([thorn]) }

  expect is_allowed(with_two_nights(), "", state => state.nights.put(number, night)) == (duels == 2)
}

test "a night that's over isn't opened again" {
  var before = with_two_nights()
  end_night(edit before)
  expect not is_allowed(before, "", state => state.nights.put(2, new_night(Tables())))
}

fn past_duel(night: Int, tables: Tables = Tables()) -> PastDuel {
  entry = Entry { player: "ann", deck: [] }
  PastDuel { night, duel: Duel(tables, entry, entry), prizes: [] }
}

test "a duel has its night's tables, and not today's" {
  var before = with_two_nights()
  before.tables = dear_tables()
  expect is_allowed(before, "", state => state.duels.insert("a", past_duel(2)))
  expect not is_allowed(before, "", state => state.duels.insert("a", past_duel(2, dear_tables())))
  expect not is_allowed(before, "", state => state.duels.insert("a", past_duel(3)))
}

test "a past duel is never changed or removed" {
  var before = with_two_nights()
  before.duels.insert("a", past_duel(1))
  expect is_allowed(before, "", state => state.duels.insert("b", past_duel(2)))
  expect not is_allowed(before, each("", "ann"), state => state.duels.put("a", past_duel(2)))
  expect not is_allowed(before, each("", "ann"), state => state.duels.remove("a"))
}

test "a removed member's workshop is deleted, and nobody else's is" {
  var state = with_players(["ann", "bob"]), tx = saved_state.fake_tx("ann", Moment.epoch())
  state.remove_member(edit tx, "ann")
  expect state.workshops.all().keys() == ["bob"]
}
