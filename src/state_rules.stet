// The rules that every change to the stored data has to pass. Each has a function below, whose
// comment says which rule in NOTES.md it keeps. state.tests breaks each of them on purpose.
//
// The functions are `inline`, since the prover can't follow several of them through a call.
part of state

pub State is saved_state.Stored {
  keeps_members = true
  keeps_jobs = true

  fn rules(before: State, after: State, edit tx: Tx) {
    // A new table won't compile until it's listed here.
    State { tables: _, workshops: _, nights: _, entries: _, duels: _ } = after

    // Workshops
    kept_only_own =
      tx.keeps_rule("only their player changes cards or a deck", only_own(before, after, tx))
    proved require kept_only_own

    kept_none_lost = tx.keeps_rule("a player never loses a fragment", none_lost(before, after))
    proved require kept_none_lost

    tx.guard_rule("a workshop lasts as long as its player's account", none_reset(before, after, tx))

    kept_new_cards_fit =
      tx.keeps_rule("a new card fits its frame today", new_cards_fit(before, after))
    proved require kept_new_cards_fit

    kept_added_cards_fit =
      tx.keeps_rule("a card only joins a deck if it fits today", added_cards_fit(before, after))
    proved require kept_added_cards_fit

    // Entries
    kept_only_members_enter = tx.keeps_rule(
      "a deck is only entered for a player with an account",
      only_members_enter(before, after, tx),
    )
    proved require kept_only_members_enter

    kept_entries_are_copies = tx.keeps_rule(
      "a deck is entered as its player left it, and stays so",
      entries_are_copies(before, after),
    )
    proved require kept_entries_are_copies

    // Nights
    kept_nights_keep_tables = tx.keeps_rule(
      "a night keeps the tables that it began with",
      nights_keep_tables(before, after),
    )
    proved require kept_nights_keep_tables

    kept_counts_each_once =
      tx.keeps_rule("a night counts no more decks than duels", counts_each_once(before, after))
    proved require kept_counts_each_once

    kept_lists_only_moves =
      tx.keeps_rule("a night lists only the prices that it moved", lists_only_moves(before, after))
    proved require kept_lists_only_moves

    kept_ended_are_fixed =
      tx.keeps_rule("a night that's over is never changed", ended_are_fixed(before, after))
    proved require kept_ended_are_fixed

    // Prices
    kept_surcharges_wait =
      tx.keeps_rule("surcharges only move as a night ends", surcharges_wait(before, after))
    proved require kept_surcharges_wait

    kept_rises_are_earned =
      tx.keeps_rule("a night only raises what it overused", rises_are_earned(before, after))
    proved require kept_rises_are_earned

    kept_rises_are_bounded = tx.keeps_rule(
      "a night moves a price by at most 1, and raises none past 2 above the designer's",
      rises_are_bounded(before, after),
    )
    proved require kept_rises_are_bounded

    kept_rises_wear_off = tx.keeps_rule(
      "it takes two decks to hold a rise, and none holds above 2",
      rises_wear_off(before, after),
    )
    proved require kept_rises_wear_off

    // Duels
    kept_duels_use_night =
      tx.keeps_rule("a duel has its night's tables", duels_use_night(before, after))
    proved require kept_duels_use_night

    kept_duels_are_fixed =
      tx.keeps_rule("a past duel is never changed or removed", duels_are_fixed(before, after))
    proved require kept_duels_are_fixed
  }
}

// Rule 7.
inline fn only_own(before: State, after: State, tx: Tx) -> Bool {
  after.workshops.all_changes(before.workshops, (player, earlier, later) => {
    player == tx.user_id
      or (earlier is some(was)
        and later is some(now)
        and now.cards == was.cards
        and now.deck_ids == was.deck_ids)
  })
}

// Rule 4.
inline fn none_lost(before: State, after: State) -> Bool {
  after.workshops.all_changes(before.workshops, (_, earlier, later) => {
    was = earlier else return true
    now = later else return true
    all_fragments.all(fragment => now.owned(fragment) >= was.owned(fragment))
  })
}

// Rule 4, since a player with no workshop would find themselves back at the starter kit.
//
// This one alone isn't proved. The library only calls `State.remove_member` once the account is
// gone, but a proof doesn't know that. So it's just checked on every write.
inline fn none_reset(before: State, after: State, tx: Tx) -> Bool {
  after.workshops.all_changes(before.workshops, (player, _, later) => {
    later is not none or tx.members.get(player) is none
  })
}

// Rule 1. A card is new if anything about it is, even its name.
inline fn new_cards_fit(before: State, after: State) -> Bool {
  after.workshops.all_changes(before.workshops, (_, earlier, later) => {
    now = later else return true
    was = earlier else return now.cards.all(forged => forged.card.fits(before.tables))
    now.cards == was.cards
      or now.cards.all(forged => was.cards.has(forged) or forged.card.fits(before.tables))
  })
}

// Rule 1.
inline fn added_cards_fit(before: State, after: State) -> Bool {
  after.workshops.all_changes(before.workshops, (_, earlier, later) => {
    now = later else return true
    had: CardIds = earlier?.deck_ids else []
    now.deck_ids == had or now.deck_ids.all(id => {
      had.has(id) or (now.card(id) is some(card) and card.fits(before.tables))
    })
  })
}

// Rule 5.
inline fn only_members_enter(before: State, after: State, tx: Tx) -> Bool {
  after.entries.all_changes(before.entries, (_, _, later) => {
    entry = later else return true
    tx.members.get(entry.player) is not none
  })
}

// Rule 5.
inline fn entries_are_copies(before: State, after: State) -> Bool {
  after.entries.all_changes(before.entries, (_, earlier, later) => {
    entry = later else return true
    earlier is none and after.workshops.get(entry.player) is some(own) and entry.deck == own.deck()
  })
}

// Rule 3.
inline fn nights_keep_tables(before: State, after: State) -> Bool {
  after.nights.all_changes(before.nights, (_, earlier, later) => {
    night = later else return false
    night.tables == if earlier is some(was) { was.tables } else { before.tables }
  })
}

// Rules 6 and 8, since a lone deck that passed for two could hold a rise or have its totals shown.
inline fn counts_each_once(before: State, after: State) -> Bool {
  after.nights.all_changes(before.nights, (_, earlier, later) => {
    night = later else return true
    all_fragments.all(fragment => {
      decks = night.usage.decks_with(fragment)
      was = earlier else return decks <= night.duels
      decks - was.usage.decks_with(fragment) <= night.duels - was.duels
    })
  })
}

// Rule 8, since a night's view shows totals for just the fragments in this list.
inline fn lists_only_moves(before: State, after: State) -> Bool {
  after.nights.all_changes(before.nights, (_, earlier, later) => {
    night = later else return true
    if earlier is some(was) and night.price_changes == was.price_changes { return true }
    night.price_changes.all(change => {
      change.before == before.tables.price(change.fragment)
        and change.after == after.tables.price(change.fragment)
        and change.before != change.after
    })
  })
}

// Rules 5 and 6, since a night that was opened again could duel and move prices a second time.
inline fn ended_are_fixed(before: State, after: State) -> Bool {
  after.nights.all_old_rows(before.nights, night => night.phase is not :over)
}

// Rule 6.
inline fn surcharges_wait(before: State, after: State) -> Bool {
  nights_ended =
    after.nights.total_change(before.nights, night => if night.phase is :over { 1 } else { 0 })

  nights_ended > 0
    or all_fragments.all(it => after.tables.surcharge(it) == before.tables.surcharge(it))
}

// Rule 6.
inline fn rises_are_earned(before: State, after: State) -> Bool {
  after.nights.all_changes(before.nights, (_, _, later) => {
    night = later else return true
    all_fragments.all(fragment => {
      after.tables.price(fragment) <= before.tables.price(fragment)
        or night.usage.demand(fragment) is :overused
    })
  })
}

// Rule 6.
inline fn rises_are_bounded(before: State, after: State) -> Bool {
  after.nights.all_changes(before.nights, (_, _, _) => {
    all_fragments.all(fragment => {
      (was, now) = (before.tables.price(fragment), after.tables.price(fragment))
      -1 <= now - was <= 1
        and (now <= was or now <= after.tables.base_price(fragment) + promised.max_surcharge)
    })
  })
}

// Rule 6. Otherwise the one deck that a rise hadn't benched could keep all the others at home.
inline fn rises_wear_off(before: State, after: State) -> Bool {
  after.nights.all_changes(before.nights, (_, _, later) => {
    night = later else return true
    night.phase is not :over or all_fragments.all(fragment => {
      was = before.tables.surcharge(fragment)
      is_held = night.usage.decks_with(fragment) >= promised.min_sharing_decks
        and was <= promised.max_surcharge
      is_held or after.tables.surcharge(fragment) == max(was - 1, 0)
    })
  })
}

// Rule 3.
inline fn duels_use_night(before: State, after: State) -> Bool {
  after.duels.all_changes(before.duels, (_, _, later) => {
    past = later else return true
    after.nights.get(past.night) is some(night) and past.duel.tables == night.tables
  })
}

// Rule 3.
inline fn duels_are_fixed(before: State, after: State) -> Bool {
  after.duels.all_old_rows(before.duels, _ => false)
}
