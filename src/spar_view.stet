// The two replies to a spar: one fight with its whole log, or the results of several rematches.
import format
import json { Json }
import ./card { Deck }
import ./duel { Entry, line_up, Outcome, outcome_for }
import ./duel_view { lineup_view, LineupView }
import ./events { Side }
import ./log_view { Line }
import ./rematch { Rematch }
import ./spar { NothingToField }
import ./spar_report { Report }
import ./tables { Tables }
import ./tables_view { TablesView }
import ./workshop { Workshop }

pub data SparView is Json {
  side: Side,
  outcome: Outcome,
  first_to_move: Side,
  host: LineupView,
  guest: LineupView,
  tables: TablesView,
  log: List<Line>,
  report: format.Flat<Report>,
}

pub fn of_one(
  workshop: Workshop,
  tables: Tables,
  player: Str,
  side: Side,
  mine: Deck,
  theirs: Deck,
) -> SparView {
  duel = spar.fight(tables, player, side, mine, theirs) else fail NothingToField {}
  var report = Report(duel.lineup(side), workshop)
  report.add(side, duel.battle.log)
  SparView {
    side,
    outcome: outcome_for(side, duel.battle),
    first_to_move: duel.battle.lead,
    host: lineup_view(duel.host, tables, player),
    guest: lineup_view(duel.guest, tables, player),
    tables: tables_view.of(tables),
    log: log_view.of(duel, duel.battle.log),
    report: format.Flat(report),
  }
}

// `outcome` is null if the rematch was skipped, because none of the opponent's cards fit today.
data ResultView { duel: Text, opponent: Text?, was: Outcome, outcome: Outcome? }
ResultView is Json { writes_null = true }

pub data SeriesView is Json {
  results: List<ResultView>,
  won: Int,
  lost: Int,
  drew: Int,
  skipped: Int,
  report: format.Flat<Report>,
}

pub fn of_series(
  workshop: Workshop,
  tables: Tables,
  player: Str,
  mine: Deck,
  rematches: [Rematch],
) -> SeriesView {
  lineup = line_up(Entry { player, deck: mine }, tables)
  var report = Report(lineup, workshop), results = List<ResultView>()
  for Rematch { duel_id, opponent, was, side, cards } in rematches {
    var outcome: Outcome? = none
    if spar.fight(tables, player, side, mine, cards) is some(fought) {
      outcome = outcome_for(side, fought.battle)
      report.add(side, fought.battle.log)
    }

    results.push(ResultView { duel: duel_id, opponent, was, outcome })
  }

  SeriesView {
    won: results.count(it => it.outcome == :won),
    lost: results.count(it => it.outcome == :lost),
    drew: results.count(it => it.outcome == :drew),
    skipped: results.count(it => it.outcome is none),
    results,
    report: format.Flat(report),
  }
}
