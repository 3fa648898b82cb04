// What a player learns from sparring: how each of their cards did, and what they'd need to forge
// them all.
import json { Json }
import ./card { Card }
import ./duel { Lineup }
import ./events { Event, Side }
import ./fragments { all_fragments }
import ./workshop { Workshop }

// `damage` is the health that enemies lost to the card, and `healing` what it gave to its own side.
pub data Row is Json {
  slot: Int,
  name: Text,
  reactions: Int = 0,
  damage: Int = 0,
  healing: Int = 0,
  falls: Int = 0,
}

pub data Shortfall is Json { name: Text, count: Int }

pub data Report { rows: List<Row>, missing: List<Shortfall> }
pub Report is Json { rows as "report" }

// Fragments that are in the player's other cards count as owned.
fn missing(cards: [Card], workshop: Workshop) -> List<Shortfall> {
  all_fragments.filter_map(fragment => {
    count = cards.sum(card => card.uses(fragment)) - workshop.owned(fragment)
    if count > 0 { Shortfall { name: fragment.name(), count } } else { none }
  })
}

// The report on a deck that has yet to fight. It has a row for each fielded card.
pub fn Report.new(lineup: Lineup, workshop: Workshop) -> Report {
  Lineup { fielded, benched, .. } = lineup
  Report {
    rows: List.filled_by(fielded.size, slot => Row { slot, name: fielded[slot].name }),
    missing: missing(fielded + benched, workshop),
  }
}

// Adds a fight in which the deck took `side`. A log's amounts are what was really lost or gained,
// so they already leave out blocked damage and overkill.
pub fn Report.add(edit self, side: Side, log: [Event]) {
  for event in log {
    match event {
      :reacts(card, _) if card.side == side => @rows[card.slot].reactions += 1
      :falls(card, _) if card.side == side => @rows[card.slot].falls += 1
      :changes(change) if change.by.side == side => {
        edit row = @rows[change.by.slot]
        if change.kind is :hurt and change.card.side != side { row.damage += change.amount }
        if change.kind is :healed and change.card.side == side { row.healing += change.amount }
      }
      else => {}
    }
  }
}
