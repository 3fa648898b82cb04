// Chains of reactions. Whatever happens may trigger cards, and what they do may trigger more. They
// react one at a time, in the order that they were triggered. Each reaction uses up one of its
// card's charges, which only come back between chains, and that's why every chain ends.
import ./board { Board, buildup_per_reaction, max_buildup, max_units, Unit }
import ./events { ChangeKind, Event, Spot }
import ./fragments { Trigger }
import ./tables { Tables }

// How an event involves a card.
type Relation = itself | ally | enemy

fn relation(spot: Spot, other: Spot) -> Relation {
  if other == spot { :itself } else if other.side == spot.side { :ally } else { :enemy }
}

table on_fall(fallen: Relation) -> Trigger {
  :itself => :falls
  :ally   => :ally_falls
  :enemy  => :enemy_falls
}

table on_change(kind: ChangeKind, changed: Relation) -> Trigger? {
  :hurt   | :itself => :hurt
  :hurt   | :ally   => :ally_hurt
  :healed | :itself => :healed
  :healed | :enemy  => :enemy_healed
  _       | _       => none
}

// The trigger that an event sets off in the card at `spot`, if that's the one that it has.
fn trigger_for(event: Event, spot: Spot) -> Trigger? {
  match event {
    :duel_begins => :duel_begins
    :round_begins(_) => :round_begins
    :attacks(card, _) => if card == spot { :attacks } else { none }
    :changes(change) if change.amount > 0 => on_change(change.kind, relation(spot, change.card))
    :falls(card, _) => on_fall(relation(spot, card))
    :changes(_) | :misses_turn(_) | :reacts(_, _) | :out_of_charges(_) => none
  }
}

fn culprit(event: Event) -> Spot? {
  match event {
    :attacks(_, target) => target
    :changes(change) => change.by
    :falls(_, by) => by
    :duel_begins | :round_begins(_) | :misses_turn(_) | :reacts(_, _) | :out_of_charges(_) => none
  }
}

// What each card has left for this round. `noted` are those whose running out has been logged.
pub type Charges { left: Map<Spot, Size>, noted: Set<Spot> = Set() }

pub fn Charges.full(board: Board) -> Charges {
  claim never panics
  claim result.covers(board.spots()) and result.total() <= 5 * max_units

  Charges { left: Map.of(board.units, unit => (unit.spot, Size(unit.stats.charges))) }
}

pub spec fn Charges.total(self) -> Int { @left.values().sum() }

pub spec fn Charges.covers(self, spots: [Spot]) -> Bool {
  every spot in spots { @left.has(spot) }
}

// The most that the board's buildup can come to before the charges are used up.
pub spec fn ceiling(board: Board, charges: Charges) -> Int {
  claim result >= board.buildup()

  board.buildup() + buildup_per_reaction * charges.total()
}

fn Charges.spend(edit self, spot: Spot) -> Bool {
  proved require @left.has(spot)
  claim never panics
  claim every each: Spot { @left.has(each) == (old @left).has(each) }
  claim @total() == (old self).total() - if result { 1 } else { 0 }

  left = @left.get(spot) else panic("every card on the board has charges")
  if left == 0 { return false }
  @left[spot] = left - 1
  true
}

// A card that has been triggered by the log's event number `cause`.
data Reaction { card: Spot, cause: Size }

spec fn are_known(waiting: Deque<Reaction>, spots: [Spot], log_size: Int) -> Bool {
  every reaction in waiting { spots.has(reaction.card) and reaction.cause < log_size }
}

// Logs the events, and has each card that they trigger wait its turn.
fn announce(board: Board, happened: [Event], edit log: List<Event>, edit waiting: Deque<Reaction>) {
  proved require are_known(waiting, board.spots(), log.size)
  claim never panics
  claim are_known(waiting, board.spots(), log.size)

  for event in happened {
    for unit in board.units {
      invariant are_known(waiting, board.spots(), log.size + 1)

      if trigger_for(event, unit.spot) == unit.card.trigger {
        waiting.push_back(Reaction { card: unit.spot, cause: log.size })
      }
    }

    log.push(event)
  }
}

// A card that falls while it waits loses its reaction, unless falling is what it reacts to.
fn can_react(unit: Unit) -> Bool { unit.is_standing() or unit.card.trigger is :falls }

// Logs what has just happened, and then the whole chain of reactions to it.
pub fn resolve(
  happened: [Event],
  tables: Tables,
  edit board: Board,
  edit charges: Charges,
  edit log: List<Event>,
) {
  proved require charges.covers(board.spots()) and ceiling(board, charges) <= max_buildup
  claim terminates
  claim never panics
  claim board.spots() == (old board).spots() and charges.covers(board.spots())
  claim ceiling(board, charges) <= ceiling(old board, old charges)

  var waiting = Deque<Reaction>()
  announce(board, happened, edit log, edit waiting)
  loop {
    decreases (charges.total(), waiting.size)
    invariant board.spots() == (old board).spots() and charges.covers(board.spots())
    invariant ceiling(board, charges) <= ceiling(old board, old charges)
    invariant are_known(waiting, board.spots(), log.size)

    Reaction { card, cause } = waiting.pop_front() else break
    targets = board.targets(card, culprit(log[cause]))
    if not can_react(board.at(card)) or targets.is_empty() { continue }

    if charges.spend(card) {
      log.push(:reacts(card, cause))
      results = board.cast(card, targets, tables)
      announce(board, results, edit log, edit waiting)
    } else if not charges.noted.has(card) {
      charges.noted.add(card)
      log.push(:out_of_charges(card))
    }
  }
}
