// A night of duels. The decks are drawn into a ring, and each hosts the next, so every deck duels
// twice however many there are. A deck that's alone duels itself, once.
//
// The work is done in short steps. Each is one change, which also saves how far the night has got,
// so after a crash it goes on without skipping or repeating a duel.
import error
import server/saved_state { Tx }
import ./card { is_within_allowance }
import ./duel { Duel, Entry }
import ./events { Side }
import ./fragments { all_fragments }
import ./market
import ./state { Night, PastDuel, Prize, State }
import ./tables { Tables }

// Players' writes wait for a step, so these are small.
const workshops_per_step = 200
const duels_per_step = 10

spec fn is_entered(state: State, player: Str) -> Bool {
  any key: (Int, Text) {
    state.entries.row(key) is some(entry) and entry.player == player
  }
}

spec fn can_duel(state: State, tx: Tx, tables: Tables, player: Text) -> Bool {
  tx.members.get(player) is not none
    and state.workshops.row(player) is some(workshop)
    and workshop.deck().any(card => is_within_allowance(card, tables))
}

// Whether the night has yet to give this player's deck its turn as host.
spec fn awaits_turn(state: State, tx: Tx, night: Night, player: Text) -> Bool {
  match night.phase {
    :gathering(last_player) => is_entered(state, player)
      or (player > last_player and can_duel(state, tx, night.tables, player))
    :dueling(_) => is_entered(state, player)
    :over => false
  }
}

spec fn has_hosted(state: State, number: Int, player: Str) -> Bool {
  any id: Text {
    state.duels.row(id) is some(past) and past.night == number and past.duel.host.player == player
  }
}

// Returns the new night's number.
pub fn begin(edit state: State, now: Moment) -> Int {
  // It starts before the first player.
  claim if succeeds { state.nights.row(result)?.phase == :gathering("") }

  latest = state.nights.size()
  if state.nights.get(latest) is some(night) and night.phase is not :over {
    fail error.conflict("night {latest} is still under way", code: "night_under_way")
  }

  state.nights.insert(latest + 1, Night { began_at: now, tables: state.tables, due: now })
  latest + 1
}

pub fn advance(edit state: State, edit tx: Tx, number: Int) {
  // No step passes over a deck, whoever comes before it, or ends the night while one is waiting.
  claim every player: Text {
    if (old state).nights.row(number) is some(was) and awaits_turn(old state, old tx, was, player) {
      has_hosted(state, number, player)
        or (state.nights.row(number) is some(night) and awaits_turn(state, tx, night, player))
    }
  }

  var night = state.nights.get(number) else panic("a night that's due is there")
  match copy night.phase {
    :gathering(last_player) => gather(edit state, tx, edit night, last_player)
    :dueling(first) => hold_duels(edit state, edit tx, number, edit night, first)
    :over => panic("a night that's over isn't due")
  }

  night.due = if night.phase is :over { none } else { night.due.map(due => due + 1ms) }
  state.nights.put(number, night)
}

// Enters a copy of each deck that has a card to field, so later edits wait for the next night.
fn gather(edit state: State, tx: Tx, edit night: Night, last_player: Str) {
  require night.phase == :gathering(last_player)
  claim every player: Text {
    if awaits_turn(old state, tx, old night, player) { awaits_turn(state, tx, night, player) }
  }

  batch = state.workshops.all().after(last_player).limit(workshops_per_step).to_list()
  prove every player: Text {
    if player > last_player and state.workshops.row(player) is not none {
      batch.any(row => row.0 == player) or (batch.last() is some(row) and player > row.0)
    }
  }

  for done, (player, workshop) in batch {
    invariant every other: Text {
      if is_entered(old state, other) { is_entered(state, other) }
    }

    invariant every (other, _) in batch[..done] {
      if can_duel(old state, tx, night.tables, other) { is_entered(state, other) }
    }

    // The workshop of a player who has left is removed a little after their account.
    if tx.members.get(player) is none { continue }

    deck = workshop.deck()
    if deck.any(card => card.fits(night.tables)) {
      state.entries.insert((Random.below(1 << 60), player), Entry { player, deck })
    }
  }

  if batch.last() is some((player, _)) {
    night.phase = :gathering(player)
  } else if state.entries.all().limit(1).values() is [first] {
    night.phase = :dueling(first)
  } else {
    finish(edit state, edit night)
  }
}

// An entry is removed as it hosts. The last one hosts `first`, which closes the ring.
fn hold_duels(edit state: State, edit tx: Tx, number: Int, edit night: Night, first: Entry) {
  require night.phase is :dueling(_)
  claim every player: Text {
    if is_entered(old state, player) {
      has_hosted(state, number, player)
        or (night.phase is :dueling(_) and is_entered(state, player))
    }
  }

  for _ in 0..duels_per_step {
    waiting = state.entries.all().limit(2).to_list()
    (key, host) = waiting.first() else break
    guest = waiting.get(1)?.1 else first
    duel = Duel(night.tables, host, guest)
    night.usage.add(duel.host.fielded)  // Each deck hosts once, so it's counted once.
    prizes = award_prizes(edit state, duel)
    state.duels.insert(tx.new_id(), PastDuel { night: number, duel, prizes })
    state.entries.remove(key)
    night.duels += 1
  }

  if state.entries.size() == 0 { finish(edit state, edit night) }
}

// Each side finds a fragment, and the winner finds another. A player who has left gets nothing.
fn award_prizes(edit state: State, duel: Duel) -> List<Prize> {
  var sides: List<Side> = [:host, :guest], prizes = List<Prize>()
  if duel.battle.winner is some(winner) { sides.push(winner) }
  for side in sides {
    fragment = all_fragments[Random.below(all_fragments.size)]
    if state.workshops.update(duel.lineup(side).player, workshop => workshop.collect(fragment)) {
      prizes.push(Prize { side, fragment })
    }
  }

  prizes
}

// This starts from today's tables and not the night's, so a change that the designer has made
// meanwhile is kept.
fn finish(edit state: State, edit night: Night) {
  next = market.next_tables(state.tables, night.usage)
  night.price_changes = market.price_changes(state.tables, next)
  night.phase = :over
  state.tables = next
}
