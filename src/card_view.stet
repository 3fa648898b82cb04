// A card as players see it, priced from the tables of some day.
import format
import json { Json }
import ./card { Card, is_within_allowance }
import ./fragments { Effect, Target, Trigger }
import ./tables { Frame, Stats, Tables }

data PartView is Json { name: Text, price: Int }

pub data CardView is Json {
  name: Text,
  text: Text,
  frame: Frame,
  stats: format.Flat<Stats>,
  trigger: Trigger,
  target: Target,
  effects: List<Effect>,
  parts: List<PartView>,
  cost: Int,
  fits: Bool,
}

// The view is of this card, and prices it from these tables.
pub spec fn shows(view: CardView, card: Card, tables: Tables) -> Bool {
  view.name == card.name
    and view.frame == card.frame
    and view.trigger == card.trigger
    and view.target == card.target
    and view.effects == card.effects
    and view.parts.map(part => part.price) == card.parts().map(part => tables.price(part))
    and view.cost == card.cost(tables)
    and view.fits == is_within_allowance(card, tables)
}

pub fn of(card: Card, tables: Tables) -> CardView {
  claim shows(result, card, tables)

  CardView {
    name: card.name,
    text: card.rules_text(tables),
    frame: card.frame,
    stats: format.Flat(tables.stats(card.frame)),
    trigger: card.trigger,
    target: card.target,
    effects: card.effects,
    parts: card.parts().map(part => PartView { name: part.name(), price: tables.price(part) }),
    cost: card.cost(tables),
    fits: card.fits(tables),
  }
}
