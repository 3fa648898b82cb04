// Cards and values that several tests use.
import ./card { Card, CardName, Effects }
import ./events { Spot }
import ./fragments { Target, Trigger }
import ./tables { Frame, Tables }

pub const first_tables = Tables()

pub fn sample(frame: Frame, trigger: Trigger, target: Target, take effects: Effects) -> Card {
  Card { name: "Sample", frame, trigger, target, effects }
}

fn named(take name: CardName, take card: Card) -> Card { Card { ..card, name } }

// At the first prices Thorn costs 7 of its frame's 8, Medic 4 of 6, and Wall 4 of 8.
pub const thorn = named("Thorn", sample(:knight, :hurt, :culprit, [:strike]))
pub const medic = named("Medic", sample(:golem, :ally_falls, :neighbor, [:heal]))
pub const wall = named("Wall", sample(:knight, :duel_begins, :itself, [:shield]))

// It has Thorn's parts, and still fits after two rises of each.
pub const spite = named("Spite", sample(:wisp, :hurt, :culprit, [:strike]))

// The starter kit has no `all_enemies`, so a new player can only spar with it.
pub const storm = named("Storm", sample(:wisp, :round_begins, :all_enemies, [:strike]))

pub fn host(slot: Size) -> Spot { Spot { side: :host, slot } }
pub fn guest(slot: Size) -> Spot { Spot { side: :guest, slot } }
