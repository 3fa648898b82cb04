// A past duel as one of its players sees it. All that's shown of its cards and prices comes from
// the duel's own copy.
import error
import format
import json { Json }
import server/members { Members }
import ./card { Deck }
import ./card_view { CardView }
import ./duel { Lineup, Outcome, outcome_for }
import ./events { Battle, Side }
import ./log_view { Line }
import ./state { PastDuel }
import ./tables { Tables }
import ./tables_view { TablesView }

// `opponent` is null once they've deleted their account. `prizes` are the fragments that the caller
// found.
pub data Summary {
  id: Text,
  night: Int,
  side: Side,
  opponent: Text?,
  outcome: Outcome,
  prizes: List<Text>,
}

pub Summary is Json { writes_null = true }

// Someone else's duel gets 404, as if it didn't exist.
pub fn summary(id: Str, past: PastDuel, battle: Battle, player: Str, accounts: Members) -> Summary {
  claim succeeds == (player == past.duel.host.player or player == past.duel.guest.player)

  side = error.found(past.duel.side_of(player))
  opponent = if side is :host { past.duel.guest.player } else { past.duel.host.player }
  outcome = outcome_for(side, battle)
  prizes: List<Text> = past.prizes
    .filter(prize => past.duel.lineup(prize.side).player == player)
    .map(prize => prize.fragment.name())

  Summary { id, night: past.night, side, opponent: accounts.get(opponent)?.name, outcome, prizes }
}

// `benched` is null unless the deck is the caller's, since those cards never fought.
pub data LineupView { cards: List<CardView>, benched: List<CardView>? }
pub LineupView is Json { writes_null = true }

pub data DuelView is Json {
  summary: format.Flat<Summary>,
  first_to_move: Side,
  host: LineupView,
  guest: LineupView,
  tables: TablesView,
  log: List<Line>,
}

spec fn shows_all(views: [CardView], cards: Deck, tables: Tables) -> Bool {
  views.size == cards.size and every at, card in cards { card_view.shows(views[at], card, tables) }
}

spec fn LineupView.shows(self, lineup: Lineup, tables: Tables, player: Str) -> Bool {
  shows_all(@cards, lineup.fielded, tables) and match @benched {
    some(benched) => lineup.player == player and shows_all(benched, lineup.benched, tables)
    none => lineup.player != player
  }
}

pub fn lineup_view(lineup: Lineup, tables: Tables, player: Str) -> LineupView {
  claim result.shows(lineup, tables, player)

  LineupView {
    cards: lineup.fielded.map(card => card_view.of(card, tables)),
    benched: if lineup.player == player {
      lineup.benched.map(card => card_view.of(card, tables))
    } else {
      none
    },
  }
}

pub fn of(id: Str, past: PastDuel, battle: Battle, player: Str, accounts: Members) -> DuelView {
  claim succeeds == (player == past.duel.host.player or player == past.duel.guest.player)

  // Every card that fought is there, with the player's own benched ones, at the duel's own prices.
  claim if succeeds {
    result.host.shows(past.duel.host, past.duel.tables, player)
      and result.guest.shows(past.duel.guest, past.duel.tables, player)
      and result.first_to_move == battle.lead
      and result.log.size == battle.log.size
  }

  DuelView {
    summary: format.Flat(summary(id, past, battle, player, accounts)),
    first_to_move: battle.lead,
    host: lineup_view(past.duel.host, past.duel.tables, player),
    guest: lineup_view(past.duel.guest, past.duel.tables, player),
    tables: tables_view.of(past.duel.tables),
    log: log_view.of(past.duel, battle.log),
  }
}

// All that a duel's view tells a player of someone else's deck is the cards that fought them.
pub proof fn shows_only_what_fought(
  id: Str,
  a: PastDuel,
  b: PastDuel,
  battle: Battle,
  player: Str,
  accounts: Members,
) {
  require a.night == b.night and a.prizes == b.prizes and identical(a.duel.tables, b.duel.tables)
  require looks_alike(a.duel.host, b.duel.host, player)
  require looks_alike(a.duel.guest, b.duel.guest, player)

  claim if of(id, a, battle, player, accounts) returns of_a {
    if of(id, b, battle, player, accounts) returns of_b { of_a == of_b }
  }

  filter_same(
    a.prizes,
    prize => a.duel.lineup(prize.side).player == player,
    prize => b.duel.lineup(prize.side).player == player,
  )

  log_view.names_only_what_fought(a.duel, b.duel, battle.log)
}

spec fn looks_alike(a: Lineup, b: Lineup, player: Str) -> Bool {
  a.player == b.player and a.fielded == b.fielded and (a.player != player or a.benched == b.benched)
}
