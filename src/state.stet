// The stored data. state_rules.stet has the rules that every change to it has to pass.
part state_rules

import server/saved_state { Tx }
import server/store
import ./duel { Duel, Entry }
import ./events { Side }
import ./fragments { all_fragments, Fragment }
import ./market { PriceChange, Usage }
import ./promised
import ./tables { Tables }
import ./workshop { CardIds, Workshop }

// How far a night has got. nights.stet takes it through these.
pub type Phase = gathering(last_player: Text) | dueling(first: Entry) | over

// `tables` are those that it began with, which all of its duels use. `due` is when to take its next
// step, until it's over.
pub data Night {
  began_at: Moment,
  tables: Tables,
  phase: Phase = :gathering(""),
  due: Moment?,
  duels: Size = 0,
  usage: Usage = Usage {},
  price_changes: List<PriceChange> = [],
}

pub data NightIndexes { due: store.Due }

pub NightIndexes is store.Indexes<Int, Night> {
  fn add_keys(edit self, _number: Int, night: Night) {
    @due.add(night.due)

    // It's also due at a time long past, so a clock that's set back can't put it off. That alone
    // would begin each night late, since the job only looks back about once a second.
    @due.add(night.due.map(due => Moment.epoch() + (due - night.began_at)))
  }
}

pub data Prize { side: Side, fragment: Fragment }
pub data PastDuel { night: Int, duel: Duel, prizes: List<Prize> }
pub data DuelIndexes { player: store.Index<Text> }

pub DuelIndexes is store.Indexes<Text, PastDuel> {
  fn add_keys(edit self, _id: Text, past: PastDuel) {
    (host, guest) = (past.duel.host.player, past.duel.guest.player)
    @player.add(host)
    if guest != host { @player.add(guest) }
  }
}

pub type State {
  pub tables: Tables = Tables(),  // Today's.

  // By member id. A player has no row until they first change something.
  pub workshops: store.Table<Text, Workshop> = store.Table(),

  // By number, from 1.
  pub nights: store.Table<Int, Night, store.InMemory, NightIndexes> = store.Table(),

  // The decks that have yet to host a duel tonight, by the lot that each drew and then its player.
  pub entries: store.Table<(Int, Text), Entry> = store.Table(),

  // By id, which is also the order that they were fought in. They're kept for good.
  pub duels: store.Table<Text, PastDuel, store.OnDisk, DuelIndexes> = store.Table(),
}

pub State is store.Tables

pub const database = saved_state.Database<State>.new()

pub fn State.workshop_of(self, player: Str) -> Workshop { @workshops.get(player) else Workshop() }

// The library calls this as the member who has left. Their duels stay, since those are their
// opponents' too, and so does a deck that's already entered for tonight, until it has dueled.
pub fn State.remove_member(edit self, edit tx: Tx, _member_id: Str) {
  // A new table won't compile until it's listed here.
  State { tables: _, workshops: _, nights: _, entries: _, duels: _ } = self
  @workshops.remove(tx.user_id)
}
