// The body of `POST /spars`, and how it's read. Whatever is malformed gets 400.
import error
import json { Json }
import ./card { Card, CardName, Effects, max_deck_size }
import ./fragments { Target, Trigger }
import ./picks { Pick, Picks }
import ./tables { Frame }

// Either an `id` alone, or a draft with all of the other fields.
data Item {
  id: Text?,
  name: CardName?,
  frame: Frame?,
  trigger: Trigger?,
  target: Target?,
  effects: Effects?,
}

Item is Json { null_is_none = false }

type Items = List<Item> where 1 <= it.size <= max_deck_size, "must have 1 to 5 cards"

pub type RecentCount = Int where 1 <= it <= 20

// Exactly one of these has to be sent.
data Against { cards: Items?, duel: Text?, recent: RecentCount? }
Against is Json { null_is_none = false }

pub data NewSpar { deck: Items?, against: Against }
pub NewSpar is Json { null_is_none = false }

fn Item.pick(self) -> Pick? {
  match (@id, @name, @frame, @trigger, @target, @effects) {
    (some(id), none, none, none, none, none) => :own(id)
    (none, some(name), some(frame), some(trigger), some(target), some(effects)) =>
      :draft(Card { name, frame, trigger, target, effects })
    else => none
  }
}

fn picks_in(field: Str, items: Items) -> Picks {
  items.map(item => {
    error.check_field(field, item.pick(), "must have just an id, or a whole draft, for each card")
  })
}

// It's none if the player's current deck is to spar.
pub fn NewSpar.my_picks(self) -> Picks? {
  if @deck is some(items) { picks_in("deck", items) } else { none }
}

pub type Opposition = cards(Picks) | duel(Text) | recent(RecentCount)

pub fn NewSpar.opposition(self) -> Opposition {
  match (@against.cards, @against.duel, @against.recent) {
    (some(items), none, none) => :cards(picks_in("against.cards", items))
    (none, some(id), none) => :duel(id)
    (none, none, some(count)) => :recent(count)
    else => fail error.bad_request("against must have exactly one of cards, duel and recent")
  }
}
