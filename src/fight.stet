// A duel from start to finish. It depends only on the tables and the two decks.
//
// Past duels are replayed by this module, board.stet and chains.stet. A change to how they play
// out has to leave the old way in place for the duels that were fought under it.
// duel.tests holds it to that, with duels that the first release fought.
import ./board { Board, buildup_per_reaction, max_units }
import ./card { Deck }
import ./chains { ceiling, Charges }
import ./events { Battle, Event, Side }
import ./tables { Tables }

pub const max_rounds = 12

// The most that one set of charges can add to the board's buildup.
const buildup_per_round = 5 * max_units * buildup_per_reaction

// The cheaper deck goes first, so points that are left unspent are worth something.
fn leading_side(tables: Tables, host: Deck, guest: Deck) -> Side {
  host_cost = host.sum(card => card.cost(tables))
  if guest.sum(card => card.cost(tables)) < host_cost { :guest } else { :host }
}

fn winner(board: Board) -> Side? {
  lead = board.health_of(:host) - board.health_of(:guest)
  if lead > 0 { :host } else if lead < 0 { :guest } else { none }
}

pub fn fight(tables: Tables, host: Deck, guest: Deck) -> Battle {
  claim terminates
  claim never panics

  lead = leading_side(tables, host, guest)
  var board = Board(tables, host, guest, lead), charges = Charges.full(board), log = List<Event>()
  chains.resolve([:duel_begins], tables, edit board, edit charges, edit log)
  for round in 1..=max_rounds {
    invariant board.buildup() <= 99 * max_units + round * buildup_per_round

    if board.is_decided() { break }
    charges = Charges.full(board)
    chains.resolve([:round_begins(round)], tables, edit board, edit charges, edit log)
    for spot in board.turn_order() {
      invariant ceiling(board, charges) <= 99 * max_units + (round + 1) * buildup_per_round

      happened = board.take_turn(spot)
      chains.resolve(happened, tables, edit board, edit charges, edit log)
    }
  }

  Battle { lead, log, winner: winner(board) }
}
