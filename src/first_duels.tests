// Duels that the first release could have fought, made from a seed. recorded/duels.txt has how they
// went, so nothing here may change what a seed gives. That's why the cases are listed by hand and
// every number in the tables is set: a later release may add cases, and edit the `first_` columns.
import random { Rng }
import ./card { Card, Deck }
import ./fragments { Effect, Fragment, Target, Trigger }
import ./tables { Frame, Stats, Tables }

const frames: List<Frame> = [:wisp, :scout, :knight, :golem]
const effects: List<Effect> = [:strike, :heal, :shield, :empower, :weaken, :stun]

const triggers: List<Trigger> = [
  :duel_begins,
  :round_begins,
  :attacks,
  :hurt,
  :healed,
  :falls,
  :ally_hurt,
  :ally_falls,
  :enemy_healed,
  :enemy_falls,
]

const targets: List<Target> = [
  :itself,
  :neighbor,
  :wounded_ally,
  :all_allies,
  :opposite,
  :culprit,
  :weakest_enemy,
  :strongest_enemy,
  :all_enemies,
]

pub data Matchup { tables: Tables, host: Deck, guest: Deck }

// The numbers are small, so that there are many ties, falls and blows of 0.
fn draw_tables(edit rng: Rng) -> Tables {
  var tables = Tables()
  for frame in frames {
    tables.set_stats(frame, Stats {
      allowance: 99,
      attack: rng.below(4),
      health: 1 + rng.below(20),
      charges: 1 + rng.below(5),
    })
  }

  for effect in effects { tables.set_strength(effect, 1 + rng.below(3)) }
  parts = triggers.map(it => Fragment.trigger(it))
    + targets.map(it => Fragment.target(it))
    + effects.map(it => Fragment.effect(it))

  for part in parts {
    tables.set_base_price(part, rng.below(2))
    tables.set_surcharge(part, rng.below(2))
  }

  tables
}

fn draw_deck(edit rng: Rng, size: Size) -> Deck {
  List.filled_by(size, _ => Card {
    name: "Drawn",
    frame: frames[rng.below(frames.size)],
    trigger: triggers[rng.below(triggers.size)],
    target: targets[rng.below(targets.size)],
    effects: List.filled_by(1 + rng.below(3), _ => effects[rng.below(effects.size)]),
  })
}

pub fn matchup(seed: Int) -> Matchup {
  var rng = random.new(seed)
  tables = draw_tables(edit rng)
  host_size = 1 + rng.below(5)
  guest_size = if rng.below(2) == 0 { host_size } else { 1 + rng.below(5) }
  Matchup { tables, host: draw_deck(edit rng, host_size), guest: draw_deck(edit rng, guest_size) }
}
