// A card, and what it costs.
import json { Json }
import ./fragments { Effect, Fragment, Target, Trigger }
import ./tables { Frame, Tables }

pub type CardName = Text
  where 1 <= it.char_count() <= 40 and is_readable(it), "must be 1 to 40 printable characters"

fn is_readable(name: Str) -> Bool {
  not name.is_blank() and not name.chars.any(char => char.is_unsafe_to_print())
}

// They happen in this order, and the same one may come twice.
pub type Effects = List<Effect> where 1 <= it.size <= 3, "must have 1 to 3 effects"

// This is also the body of `POST /cards`, so a player can set any field that it has.
pub data Card { name: CardName, frame: Frame, trigger: Trigger, target: Target, effects: Effects }
pub Card is Json

// A deck's cards, from left to right.
pub const max_deck_size = 5
pub type Deck = List<Card> where it.size <= max_deck_size

// What a player wants changed in a card. A field that's none stays as it is.
pub data CardChanges {
  name: CardName? = none,
  frame: Frame? = none,
  trigger: Trigger? = none,
  target: Target? = none,
  effects: Effects? = none,
}

pub CardChanges is Json { null_is_none = false }

pub fn Card.with_changes(self, changes: CardChanges) -> Card {
  claim result.name == if changes.name is some(name) { name } else { @name }
  claim result.frame == if changes.frame is some(frame) { frame } else { @frame }
  claim result.trigger == if changes.trigger is some(trigger) { trigger } else { @trigger }
  claim result.target == if changes.target is some(target) { target } else { @target }
  claim result.effects == if changes.effects is some(effects) { effects } else { @effects }

  Card {
    name: changes.name else @name,
    frame: changes.frame else @frame,
    trigger: changes.trigger else @trigger,
    target: changes.target else @target,
    effects: changes.effects else @effects,
  }
}

// The fragments that it's made of, each as often as it's used.
pub fn Card.parts(self) -> List<Fragment> {
  claim result == [:trigger(@trigger), :target(@target)] + @effects.map(it => Fragment.effect(it))

  var parts: List<Fragment> = [:trigger(@trigger), :target(@target)]
  for effect in @effects { parts.push(:effect(effect)) }
  parts
}

// How many copies of the fragment it's made of.
pub fn Card.uses(self, fragment: Fragment) -> Size {
  claim result == @parts().count(part => part == fragment)

  match fragment {
    :trigger(trigger) => if trigger == @trigger { 1 } else { 0 }
    :target(target) => if target == @target { 1 } else { 0 }
    :effect(effect) => @effects.count(each => each == effect)
  }
}

// The brief's rule, for claims alone. Keep it apart from `cost` and `fits`, which it checks.
pub spec fn is_within_allowance(card: Card, tables: Tables) -> Bool {
  tables.price(:trigger(card.trigger))
      + tables.price(:target(card.target))
      + card.effects.sum(effect => tables.price(:effect(effect)))
    <= tables.stats(card.frame).allowance
}

pub fn Card.cost(self, tables: Tables) -> Int {
  claim never panics
  claim result == @parts().sum(part => tables.price(part))
  claim 0 <= result <= 5 << 57  // So a deck's cost can't overflow.

  var cost: Int = tables.price(:trigger(@trigger)) + tables.price(:target(@target))
  for effect in @effects { cost += tables.price(:effect(effect)) }
  cost
}

pub fn Card.fits(self, tables: Tables) -> Bool {
  claim result == is_within_allowance(self, tables)

  @cost(tables) <= tables.stats(@frame).allowance
}

// What's printed on it, such as "Whenever an ally falls, heal a neighbor for 2."
pub fn Card.rules_text(self, tables: Tables) -> Text {
  var clauses = List<Text>()
  for at, effect in @effects {
    whom = if at == 0 { @target.words } else { @target.pronoun }
    clauses.push(effect.words(tables.strength(effect), whom))
  }

  "{@trigger.words}, {clauses.join(", then ")}."
}
