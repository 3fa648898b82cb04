// The cards in a duel as they stand, and what one action does to them.
import ./card { Card, Deck, max_deck_size }
import ./events { Change, ChangeKind, Event, Side, Spot }
import ./tables { Stats, Tables }

pub type Unit {
  pub readonly spot: Spot,
  pub readonly card: Card,
  pub readonly stats: Stats,
  health: Size,
  attack: Size,
}

// A card that has fallen never stands again.
pub fn Unit.is_standing(self) -> Bool { @health > 0 }

fn Unit.change(self, kind: ChangeKind, by: Spot, amount: Size, now: Size) -> Event {
  :changes(Change { kind, card: @spot, by, amount, now })
}

fn Unit.take_damage(edit self, damage: Size, by: Spot) -> List<Event> {
  lost = min(damage, @health)
  @health -= lost
  var happened: List<Event> = [@change(:hurt, by, lost, @health)]
  if not @is_standing() { happened.push(:falls(@spot, by)) }
  happened
}

// The units are in turn order: slot by slot from the left, with the leading side's first.
pub type Board { pub readonly units: List<Unit> }

pub fn Board.new(tables: Tables, host: Deck, guest: Deck, lead: Side) -> Board {
  sides: [Side; 2] = if lead is :host { [:host, :guest] } else { [:guest, :host] }
  var units = List<Unit>()
  for slot in 0..max_deck_size {
    for side in sides {
      deck = if side is :host { host } else { guest }
      card = deck.get(slot) else continue
      stats = tables.stats(card.frame)
      spot = Spot { side, slot }
      units.push(Unit { spot, card, stats, health: stats.health, attack: stats.attack })
    }
  }

  Board { units }
}

pub fn Board.at(self, spot: Spot) -> edit Unit {
  @units.first_where(unit => unit.spot == spot) else panic("a spot comes from this board")
}

pub fn Board.turn_order(self) -> List<Spot> { @units.map(unit => unit.spot) }

pub fn Board.health_of(self, side: Side) -> Int {
  @units.sum(unit => if unit.spot.side == side { unit.health } else { 0 })
}

pub fn Board.is_decided(self) -> Bool { @health_of(:host) == 0 or @health_of(:guest) == 0 }

// These are from left to right, so every tie between targets goes to the left.
fn Board.enemies(self, of: Spot) -> List<Spot> { @standing().filter(spot => spot.side != of.side) }

fn Board.standing(self) -> List<Spot> { @turn_order().filter(spot => @at(spot).is_standing()) }

fn Board.opposite(self, of: Spot) -> Spot? {
  @enemies(of).min_by(enemy => (enemy.slot - of.slot).abs())
}

// A standing card attacks the enemy opposite, or else the nearest.
pub fn Board.take_turn(edit self, spot: Spot) -> List<Event> {
  if not @at(spot).is_standing() { return [] }
  target = @opposite(spot) else return []
  damage = @at(spot).attack
  [Event.attacks(spot, target)] + @at(target).take_damage(damage, spot)
}
