// The pieces that cards are made of. Saved cards and duels name these cases, so don't rename or
// remove one. `in_kit` is how many of each a new player has, and the `first_` columns are what a
// new server's tables start with.
import json { Json }

pub type Price = Int where 0 <= it <= 99
pub type Strength = Int where 1 <= it <= 99

// When a card reacts.
pub table Trigger | in_kit: Size | first_price: Price | words: Str {
  duel_begins     | 1            | 0                  | "When the duel begins"
  round_begins    | 1            | 4                  | "Whenever a round begins"
  attacks         | 1            | 4                  | "Whenever this attacks"
  hurt            | 2            | 3                  | "Whenever this is hurt"
  healed          | 0            | 1                  | "Whenever this is healed"
  falls           | 1            | 0                  | "When this falls"
  ally_hurt       | 0            | 6                  | "Whenever an ally is hurt"
  ally_falls      | 1            | 1                  | "Whenever an ally falls"
  enemy_healed    | 0            | 1                  | "Whenever an enemy is healed"
  enemy_falls     | 1            | 1                  | "Whenever an enemy falls"
}

// Whom its effects land on.
pub table Target  | in_kit: Size | first_price: Price | words: Str              | pronoun: Str {
  itself          | 2            | 1                  | "itself"                | "itself"
  neighbor        | 2            | 1                  | "a neighbor"            | "it"
  wounded_ally    | 1            | 2                  | "the most wounded ally" | "it"
  all_allies      | 0            | 6                  | "every ally"            | "them"
  opposite        | 2            | 1                  | "the enemy opposite"    | "it"
  culprit         | 1            | 1                  | "the culprit"           | "it"
  weakest_enemy   | 1            | 2                  | "the weakest enemy"     | "it"
  strongest_enemy | 0            | 2                  | "the strongest enemy"   | "it"
  all_enemies     | 0            | 7                  | "every enemy"           | "them"
}

// What it does to them.
pub table Effect | in_kit: Size | first_price: Price | first_strength: Strength {
  strike         | 3            | 3                  | 2
  heal           | 2            | 2                  | 2
  shield         | 2            | 3                  | 2
  empower        | 2            | 3                  | 1
  weaken         | 1            | 3                  | 1
  stun           | 0            | 4                  | 1
}

pub fn Effect.words(self, strength: Strength, whom: Str) -> Text {
  match self {
    :strike => "strike {whom} for {strength}"
    :heal => "heal {whom} for {strength}"
    :shield => "shield {whom} for {strength}"
    :empower => "give {whom} +{strength} attack"
    :weaken => "give {whom} -{strength} attack"
    :stun => "stun {whom} for {strength.with_noun("attack", "attacks")}"
  }
}

pub Trigger is Json
pub Target is Json
pub Effect is Json

pub type Fragment = trigger(Trigger) | target(Target) | effect(Effect)

pub const all_fragments: List<Fragment> = Trigger.all.map(trigger => Fragment.trigger(trigger))
  + Target.all.map(target => Fragment.target(target))
  + Effect.all.map(effect => Fragment.effect(effect))

claim every fragment: Fragment { all_fragments.has(fragment) }

// No two fragments share a name, even if they're of different kinds.
pub fn Fragment.name(self) -> Literal {
  match self {
    :trigger(trigger) => trigger.name
    :target(target) => target.name
    :effect(effect) => effect.name
  }
}

pub fn Fragment.from_name(name: Str) -> Fragment? {
  all_fragments.first_where(fragment => fragment.name() == name)
}

pub fn Fragment.kind(self) -> Str {
  match self {
    :trigger(_) => "trigger"
    :target(_) => "target"
    :effect(_) => "effect"
  }
}

pub fn Fragment.in_kit(self) -> Size {
  match self {
    :trigger(trigger) => trigger.in_kit
    :target(target) => target.in_kit
    :effect(effect) => effect.in_kit
  }
}

pub fn Fragment.first_price(self) -> Price {
  match self {
    :trigger(trigger) => trigger.first_price
    :target(target) => target.first_price
    :effect(effect) => effect.first_price
  }
}

expect Set.of(all_fragments.map(fragment => "{fragment.name()}")).size == all_fragments.size
