// The pieces that cards are made of. Saved cards and duels name these cases, so don't rename or
// remove one. `in_kit` is how many of each a new player has.
import json { Json }

// When a card reacts.
pub table Trigger | in_kit: Size | words: Str {
  duel_begins     | 1            | "When the duel begins"
  round_begins    | 1            | "Whenever a round begins"
  attacks         | 1            | "Whenever this attacks"
  hurt            | 2            | "Whenever this is hurt"
  healed          | 0            | "Whenever this is healed"
  falls           | 1            | "When this falls"
  ally_hurt       | 0            | "Whenever an ally is hurt"
  ally_falls      | 1            | "Whenever an ally falls"
  enemy_healed    | 0            | "Whenever an enemy is healed"
  enemy_falls     | 1            | "Whenever an enemy falls"
}

// Whom its effects land on.
pub table Target  | in_kit: Size | words: Str {
  itself          | 2            | "itself"
  neighbor        | 2            | "a neighbor"
  weakest_ally    | 1            | "the weakest ally"
  all_allies      | 0            | "every ally"
  opposite        | 2            | "the enemy opposite"
  culprit         | 1            | "the culprit"
  weakest_enemy   | 1            | "the weakest enemy"
  strongest_enemy | 0            | "the strongest enemy"
  all_enemies     | 0            | "every enemy"
}

// What it does to them.
pub table Effect | in_kit: Size {
  strike         | 3
  heal           | 2
  shield         | 2
  empower        | 2
  weaken         | 1
  stun           | 0
}

pub Trigger is Json
pub Target is Json
pub Effect is Json

pub type Fragment = trigger(Trigger) | target(Target) | effect(Effect)

pub const all_fragments: List<Fragment> = Trigger.all.map(trigger => Fragment.trigger(trigger))
  + Target.all.map(target => Fragment.target(target))
  + Effect.all.map(effect => Fragment.effect(effect))

// No two fragments share a name, even if they're of different kinds.
pub fn Fragment.name(self) -> Str {
  match self {
    :trigger(trigger) => trigger.name
    :target(target) => target.name
    :effect(effect) => effect.name
  }
}

pub fn Fragment.kind(self) -> Str {
  match self {
    :trigger(_) => "trigger"
    :target(_) => "target"
    :effect(_) => "effect"
  }
}

pub fn Fragment.in_kit(self) -> Size {
  match self {
    :trigger(trigger) => trigger.in_kit
    :target(target) => target.in_kit
    :effect(effect) => effect.in_kit
  }
}

expect Set.of(all_fragments.map(fragment => "{fragment.name()}")).size == all_fragments.size
