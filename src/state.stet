// The stored data, and the rules that every change to it has to pass.
import server/saved_state { Tx }
import server/store
import ./duel { Duel, Entry }
import ./events { Side }
import ./fragments { all_fragments, Fragment }
import ./market { PriceChange, Usage }
import ./tables { Tables }
import ./workshop { CardIds, Workshop }

// How far a night has got. nights.stet takes it through these.
pub type Phase = gathering(last_player: Text) | dueling(first: Entry) | over

// `tables` are those that it began with, which all of its duels use. `due` is when to take its next
// step, until it's over.
pub data Night {
  began_at: Moment,
  tables: Tables,
  phase: Phase = :gathering(""),
  due: Moment?,
  duels: Size = 0,
  usage: Usage = Usage {},
  price_changes: List<PriceChange> = [],
}

pub data NightIndexes { due: store.Due }

pub NightIndexes is store.Indexes<Int, Night> {
  fn add_keys(edit self, _number: Int, night: Night) {
    @due.add(night.due)

    // It's also due at a time long past, so a clock that's set back can't put it off. That alone
    // would begin each night late, since the job only looks back about once a second.
    @due.add(night.due.map(due => Moment.epoch() + (due - night.began_at)))
  }
}

pub data Prize { side: Side, fragment: Fragment }
pub data PastDuel { night: Int, duel: Duel, prizes: List<Prize> }
pub data DuelIndexes { player: store.Index<Text> }

pub DuelIndexes is store.Indexes<Text, PastDuel> {
  fn add_keys(edit self, _id: Text, past: PastDuel) {
    (host, guest) = (past.duel.host.player, past.duel.guest.player)
    @player.add(host)
    if guest != host { @player.add(guest) }
  }
}

pub type State {
  pub tables: Tables = Tables(),  // Today's.

  // By member id. A player has no row until they first change something.
  pub workshops: store.Table<Text, Workshop> = store.Table(),

  // By number, from 1.
  pub nights: store.Table<Int, Night, store.InMemory, NightIndexes> = store.Table(),

  // The decks that have yet to host a duel tonight, by the lot that each drew and then its player.
  pub entries: store.Table<(Int, Text), Entry> = store.Table(),

  // By id, which is also the order that they were fought in. They're kept for good.
  pub duels: store.Table<Text, PastDuel, store.OnDisk, DuelIndexes> = store.Table(),
}

pub State is store.Tables

pub const database = saved_state.Database<State>.new()

pub fn State.workshop_of(self, player: Str) -> Workshop { @workshops.get(player) else Workshop() }

// The library calls this as the member who has left. Their duels stay, since those are their
// opponents' too, and so does a deck that's already entered for tonight, until it has dueled.
pub fn State.remove_member(edit self, edit tx: Tx, _member_id: Str) {
  // A new table won't compile until it's listed here.
  State { tables: _, workshops: _, nights: _, entries: _, duels: _ } = self
  @workshops.remove(tx.user_id)
}

pub State is saved_state.Stored {
  keeps_members = true
  keeps_jobs = true

  fn rules(before: State, after: State, edit tx: Tx) {
    // A new table won't compile until it's listed here.
    State { tables, workshops, nights, entries, duels } = after

    only_own = workshops.all_changes(before.workshops, (player, earlier, later) => {
      player == tx.user_id
        or (earlier is some(was)
          and later is some(now)
          and now.cards == was.cards
          and now.deck_ids == was.deck_ids)
    })

    kept_only_own = tx.keeps_rule("only their player changes cards or a deck", only_own)
    proved require kept_only_own

    none_lost = workshops.all_changes(before.workshops, (_, earlier, later) => {
      was = earlier else return true
      now = later else return true
      all_fragments.all(fragment => now.owned(fragment) >= was.owned(fragment))
    })

    kept_none_lost = tx.keeps_rule("a player never loses a fragment", none_lost)
    proved require kept_none_lost

    // Otherwise they would find themselves back at the starter kit.
    none_reset = workshops.all_changes(before.workshops, (player, _, later) => {
      later is not none or tx.members.get(player) is none
    })

    tx.guard_rule("a workshop lasts as long as its player's account", none_reset)

    // A card is new if anything about it is, even its name.
    new_cards_fit = workshops.all_changes(before.workshops, (_, earlier, later) => {
      now = later else return true
      was = earlier else return now.cards.all(forged => forged.card.fits(before.tables))
      now.cards == was.cards
        or now.cards.all(forged => was.cards.has(forged) or forged.card.fits(before.tables))
    })

    kept_new_cards_fit = tx.keeps_rule("a new card fits its frame today", new_cards_fit)
    proved require kept_new_cards_fit

    added_cards_fit = workshops.all_changes(before.workshops, (_, earlier, later) => {
      now = later else return true
      had: CardIds = earlier?.deck_ids else []
      now.deck_ids == had or now.deck_ids.all(id => {
        had.has(id) or (now.card(id) is some(card) and card.fits(before.tables))
      })
    })

    kept_added_cards_fit =
      tx.keeps_rule("a card only joins a deck if it fits today", added_cards_fit)
    proved require kept_added_cards_fit

    only_members_enter = entries.all_changes(before.entries, (_, _, later) => {
      entry = later else return true
      tx.members.get(entry.player) is not none
    })

    kept_only_members_enter =
      tx.keeps_rule("a deck is only entered for a player with an account", only_members_enter)
    proved require kept_only_members_enter

    entries_are_copies = entries.all_changes(before.entries, (_, earlier, later) => {
      entry = later else return true
      earlier is none and workshops.get(entry.player) is some(own) and entry.deck == own.deck()
    })

    kept_entries_are_copies =
      tx.keeps_rule("a deck is entered as its player left it, and stays so", entries_are_copies)
    proved require kept_entries_are_copies

    nights_keep_tables = nights.all_changes(before.nights, (_, earlier, later) => {
      night = later else return false
      night.tables == if earlier is some(was) { was.tables } else { before.tables }
    })

    kept_nights_keep_tables =
      tx.keeps_rule("a night keeps the tables that it began with", nights_keep_tables)
    proved require kept_nights_keep_tables

    duels_use_night = duels.all_changes(before.duels, (_, _, later) => {
      past = later else return true
      nights.get(past.night) is some(night) and past.duel.tables == night.tables
    })

    kept_duels_use_night = tx.keeps_rule("a duel has its night's tables", duels_use_night)
    proved require kept_duels_use_night

    nights_ended =
      nights.total_change(before.nights, night => if night.phase is :over { 1 } else { 0 })
    surcharges_wait = nights_ended > 0
      or all_fragments.all(it => tables.surcharge(it) == before.tables.surcharge(it))

    kept_surcharges_wait = tx.keeps_rule("surcharges only move as a night ends", surcharges_wait)
    proved require kept_surcharges_wait

    rises_are_earned = nights.all_changes(before.nights, (_, _, later) => {
      night = later else return true
      all_fragments.all(fragment => {
        tables.price(fragment) <= before.tables.price(fragment)
          or night.usage.demand(fragment) is :overused
      })
    })

    kept_rises_are_earned = tx.keeps_rule("a night only raises what it overused", rises_are_earned)
    proved require kept_rises_are_earned

    rises_are_bounded = nights.all_changes(before.nights, (_, _, _) => {
      all_fragments.all(fragment => {
        (was, now) = (before.tables.price(fragment), tables.price(fragment))
        -1 <= now - was <= 1 and (now <= was or now <= tables.base_price(fragment) + 2)
      })
    })

    kept_rises_are_bounded = tx.keeps_rule(
      "a night moves a price by at most 1, and raises none past 2 above the designer's",
      rises_are_bounded,
    )
    proved require kept_rises_are_bounded

    // Otherwise the one deck that a rise hadn't benched could keep all the others at home.
    rises_wear_off = nights.all_changes(before.nights, (_, _, later) => {
      night = later else return true
      night.phase is not :over or all_fragments.all(fragment => {
        was = before.tables.surcharge(fragment)
        is_held = night.usage.decks_with(fragment) >= 2 and was <= 2
        is_held or tables.surcharge(fragment) == max(was - 1, 0)
      })
    })

    kept_rises_wear_off =
      tx.keeps_rule("it takes two decks to hold a rise, and none holds above 2", rises_wear_off)
    proved require kept_rises_wear_off

    // Otherwise a lone deck could pass for two, and so hold a rise or have its totals shown.
    counts_each_once = nights.all_changes(before.nights, (_, earlier, later) => {
      night = later else return true
      all_fragments.all(fragment => {
        decks = night.usage.decks_with(fragment)
        was = earlier else return decks <= night.duels
        decks - was.usage.decks_with(fragment) <= night.duels - was.duels
      })
    })

    kept_counts_each_once =
      tx.keeps_rule("a night counts no more decks than duels", counts_each_once)
    proved require kept_counts_each_once

    // A night's view shows totals for just the fragments in this list.
    lists_only_moves = nights.all_changes(before.nights, (_, earlier, later) => {
      night = later else return true
      if earlier is some(was) and night.price_changes == was.price_changes { return true }
      night.price_changes.all(change => {
        change.before == before.tables.price(change.fragment)
          and change.after == tables.price(change.fragment)
          and change.before != change.after
      })
    })

    kept_lists_only_moves =
      tx.keeps_rule("a night lists only the prices that it moved", lists_only_moves)
    proved require kept_lists_only_moves

    // Otherwise one could be opened again, and move prices a second time.
    ended_are_fixed = nights.all_old_rows(before.nights, night => night.phase is not :over)
    kept_ended_are_fixed = tx.keeps_rule("a night that's over is never changed", ended_are_fixed)
    proved require kept_ended_are_fixed

    duels_are_fixed = duels.all_old_rows(before.duels, _ => false)
    kept_duels_are_fixed = tx.keeps_rule("a past duel is never changed or removed", duels_are_fixed)
    proved require kept_duels_are_fixed
  }
}
