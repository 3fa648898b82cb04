// The record of a duel. It has its own copy of the tables and the cards, so nothing that changes
// later can reach it.
import server/store
import ./card { Deck, is_within_allowance }
import ./events { Battle, Side }
import ./fight
import ./tables { Tables }

pub data Entry { player: Text, deck: Deck }

// `benched` are the deck's cards that had come to cost more than their frames allow.
pub data Lineup { player: Text, fielded: Deck, benched: Deck }

pub fn line_up(entry: Entry, tables: Tables) -> Lineup {
  claim result.player == entry.player

  // Just the cards that fit are fielded, and no card is added, lost or moved.
  claim result.fielded == entry.deck.filter(card => is_within_allowance(card, tables))
  claim result.benched == entry.deck.filter(card => not is_within_allowance(card, tables))

  Lineup {
    player: entry.player,
    fielded: entry.deck.filter(card => card.fits(tables)),
    benched: entry.deck.filter(card => not card.fits(tables)),
  }
}

pub type Duel {
  pub readonly tables: Tables,
  pub readonly host: Lineup,
  pub readonly guest: Lineup,
  pub readonly battle: Battle,
}

pub Duel is store.Row, Equal

pub fn Duel.new(tables: Tables, host_entry: Entry, guest_entry: Entry) -> Duel {
  claim terminates
  claim never panics
  claim identical(result.tables, tables)
  claim result.host == line_up(host_entry, tables) and result.guest == line_up(guest_entry, tables)
  claim result.battle == fight.fight(tables, result.host.fielded, result.guest.fielded)
  claim result.replay() == result.battle

  (host, guest) = (line_up(host_entry, tables), line_up(guest_entry, tables))
  Duel { tables, host, guest, battle: fight.fight(tables, host.fielded, guest.fielded) }
}

// Fights it again, from the saved cards and tables. It's none if that doesn't give the saved log,
// which means that this release plays duels differently from the one that fought it.
pub fn Duel.replay(self) -> Battle? {
  claim if result is some(battle) { battle == @battle }

  battle = fight.fight(@tables, @host.fielded, @guest.fielded)
  if battle == @battle { battle } else { none }
}

pub fn Duel.lineup(self, side: Side) -> read Lineup {
  if side is :host { @host } else { @guest }
}

// The side that the player was on, if any. Someone who dueled their own deck was the host.
pub fn Duel.side_of(self, player: Str) -> Side? {
  claim (result is not none) == (player == @host.player or player == @guest.player)

  if player == @host.player { :host } else if player == @guest.player { :guest } else { none }
}

pub type Outcome = won | lost | drew

pub fn outcome_for(side: Side, battle: Battle) -> Outcome {
  match battle.winner {
    some(winner) => if winner == side { :won } else { :lost }
    none => :drew
  }
}
