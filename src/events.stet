// What a duel's log is made of. These are saved, so don't rename or remove a case.
import json { Json }

pub type Side = host | guest

// A card's place in a duel. Slots count from 0, and face the other side's slot of the same number.
pub data Spot { side: Side, slot: Size }
pub Spot is Json
pub Side is Json

pub type ChangeKind = hurt | blocked | healed | shielded | empowered | weakened | stunned

// `by` changed one of `card`'s numbers by `amount`, which may be 0, and it's `now` that much.
pub data Change { kind: ChangeKind, card: Spot, by: Spot, amount: Size, now: Size }

pub type Event =
  | duel_begins
  | round_begins(Int)
  | attacks(card: Spot, target: Spot)
  | misses_turn(Spot)
  | reacts(card: Spot, cause: Size)  // `cause` is the position in the log of what triggered it.
  | out_of_charges(Spot)
  | changes(Change)
  | falls(card: Spot, by: Spot)

// Who went first, all that happened in order, and who won. A draw has no winner.
pub data Battle { lead: Side, log: List<Event>, winner: Side? }
