// Sparring: practice duels that are fought at once, with today's tables.
import error
import format
import json { Json }
import server/http { Request, Response, SignedIn }
import server/members { Members }
import server/verbs { Verbs }
import ./card { Card, CardName, Deck, Effects, max_deck_size }
import ./duel { Entry, line_up, Outcome, outcome_for }
import ./duel_view { lineup_view, LineupView }
import ./events { Side }
import ./fragments { Target, Trigger }
import ./log_view { Line }
import ./picks { Decks, Pick, Picks }
import ./refusals
import ./rematch { Rematch }
import ./spar { NothingToField }
import ./spar_report { Report }
import ./state { database, State }
import ./tables { Frame, Tables }
import ./tables_view { TablesView }
import ./workshop { Refusal, Workshop }

pub fn add_routes(edit router: http.Router<Text>) {
  // It's added as a read, so the compiler checks that it saves nothing.
  router.read("POST /spars", hold_spar)
}

// Either an `id` alone, or a draft with all of the other fields.
data Item {
  id: Text?,
  name: CardName?,
  frame: Frame?,
  trigger: Trigger?,
  target: Target?,
  effects: Effects?,
}

Item is Json { null_is_none = false }

type Items = List<Item> where 1 <= it.size <= max_deck_size, "must have 1 to 5 cards"

type RecentCount = Int where 1 <= it <= 20

// Exactly one of these has to be sent.
data Against { cards: Items?, duel: Text?, recent: RecentCount? }
Against is Json { null_is_none = false }

data NewSpar { deck: Items?, against: Against }
NewSpar is Json { null_is_none = false }

fn Item.pick(self) -> Pick? {
  match (@id, @name, @frame, @trigger, @target, @effects) {
    (some(id), none, none, none, none, none) => :own(id)
    (none, some(name), some(frame), some(trigger), some(target), some(effects)) =>
      :draft(Card { name, frame, trigger, target, effects })
    else => none
  }
}

fn picks_in(field: Str, items: Items) -> Picks {
  items.map(item => {
    error.check_field(field, item.pick(), "must have just an id, or a whole draft, for each card")
  })
}

type Opposition = cards(Picks) | duel(Text) | recent(RecentCount)

fn Against.opposition(self) -> Opposition {
  match (@cards, @duel, @recent) {
    (some(items), none, none) => :cards(picks_in("against.cards", items))
    (none, some(id), none) => :duel(id)
    (none, none, some(count)) => :recent(count)
    else => fail error.bad_request("against must have exactly one of cards, duel and recent")
  }
}

data SparView is Json {
  side: Side,
  outcome: Outcome,
  first_to_move: Side,
  host: LineupView,
  guest: LineupView,
  tables: TablesView,
  log: List<Line>,
  report: format.Flat<Report>,
}

fn spar_view(
  workshop: Workshop,
  tables: Tables,
  player: Str,
  side: Side,
  mine: Deck,
  theirs: Deck,
) -> SparView {
  duel = spar.fight(tables, player, side, mine, theirs) else fail NothingToField {}
  var report = Report(duel.lineup(side), workshop)
  report.add(side, duel.battle.log)
  SparView {
    side,
    outcome: outcome_for(side, duel.battle),
    first_to_move: duel.battle.lead,
    host: lineup_view(duel.host, tables, player),
    guest: lineup_view(duel.guest, tables, player),
    tables: tables_view.of(tables),
    log: log_view.of(duel, duel.battle.log),
    report: format.Flat(report),
  }
}

// `outcome` is null if the rematch was skipped, because none of the opponent's cards fit today.
data ResultView { duel: Text, opponent: Text?, was: Outcome, outcome: Outcome? }
ResultView is Json { writes_null = true }

data SeriesView is Json {
  results: List<ResultView>,
  won: Int,
  lost: Int,
  drew: Int,
  skipped: Int,
  report: format.Flat<Report>,
}

fn series_view(
  workshop: Workshop,
  tables: Tables,
  player: Str,
  mine: Deck,
  rematches: [Rematch],
) -> SeriesView {
  lineup = line_up(Entry { player, deck: mine }, tables)
  var report = Report(lineup, workshop), results = List<ResultView>()
  for Rematch { duel_id, opponent, was, side, cards } in rematches {
    var outcome: Outcome? = none
    if spar.fight(tables, player, side, mine, cards) is some(fought) {
      outcome = outcome_for(side, fought.battle)
      report.add(side, fought.battle.log)
    }

    results.push(ResultView { duel: duel_id, opponent, was, outcome })
  }

  SeriesView {
    won: results.count(it => it.outcome == :won),
    lost: results.count(it => it.outcome == :lost),
    drew: results.count(it => it.outcome == :drew),
    skipped: results.count(it => it.outcome is none),
    results,
    report: format.Flat(report),
  }
}

fn reply(
  state: State,
  player: Str,
  listed: Picks?,
  against: Opposition,
  accounts: Members,
) -> Response {
  (workshop, tables) = (state.workshop_of(player), state.tables)
  match against {
    :cards(others) => {
      Decks { mine, theirs } = picks.decks(workshop, tables, listed, others)
      http.json_of(200, spar_view(workshop, tables, player, :host, mine, theirs))
    }
    :duel(id) => {
      // Someone else's duel gets 404, as if it didn't exist.
      past = error.found(state.duels.get(id))
      Rematch { side, cards, .. } = error.found(rematch.of(id, past.duel, player, accounts))
      mine = picks.my_deck(workshop, tables, listed)
      http.json_of(200, spar_view(workshop, tables, player, side, mine, cards))
    }
    :recent(count) => {
      mine = picks.my_deck(workshop, tables, listed)
      latest = state.duels.all_with_key(it => it.player, player).reversed().limit(count)
      rematches = latest.to_list()
        .map(((id, past)) => { error.found(rematch.of(id, past.duel, player, accounts)) })
      http.json_of(200, series_view(workshop, tables, player, mine, rematches))
    }
  }
}

fn hold_spar(caller: SignedIn<Text>, request: Request, new: NewSpar) -> Response {
  listed: Picks? = if new.deck is some(items) { picks_in("deck", items) } else { none }
  (against, accounts) = (new.against.opposition(), database.members())
  database.read(request, state => {
    reply(state, caller.id, listed, against, accounts) catch failure {
      fail match failure {
        Refusal(refusal) => refusals.as_error(refusal)
        NothingToField(_) =>
          error.new(422, "a side has no card that fits", code: "nothing_to_field")
        error.Error(other) => other
      }
    }
  })
}
