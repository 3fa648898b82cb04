// The cards in a duel as they stand, and what one action does to them.
import ./card { Card, Deck, max_deck_size }
import ./events { Change, ChangeKind, Event, Side, Spot }
import ./fragments { Effect, Strength }
import ./tables { Stats, Tables }

pub type Unit {
  pub readonly spot: Spot,
  pub readonly card: Card,
  pub readonly stats: Stats,
  health: Size,
  attack: Size,
  shield: Size = 0,
  turns_to_miss: Size = 0,
}
  claim @health <= @stats.health

// The numbers that effects can pile up without a cap. Nothing overflows while the whole board's are
// within `max_buildup`, and `fight` proves that a duel has too few charges to pass that.
spec fn Unit.buildup(self) -> Int { @attack + @shield + @turns_to_miss }

pub const max_buildup = 10_000_000

// The most that one reaction adds: three effects of the greatest strength, on each card.
pub const buildup_per_reaction = 3 * 99 * max_units

pub const max_units = 2 * max_deck_size

// A card that has fallen never stands again.
pub fn Unit.is_standing(self) -> Bool { @health > 0 }

fn Unit.change(self, kind: ChangeKind, by: Spot, amount: Size, now: Size) -> Event {
  :changes(Change { kind, card: @spot, by, amount, now })
}

fn Unit.wounds(self) -> Int { @stats.health - @health }

// The shield takes what it can first.
fn Unit.take_damage(edit self, damage: Size, by: Spot) -> List<Event> {
  claim never panics
  claim @spot == old @spot and @buildup() <= (old self).buildup()

  var happened = List<Event>()
  blocked = min(damage, @shield)
  if blocked > 0 {
    @shield -= blocked
    happened.push(@change(:blocked, by, blocked, @shield))
    if blocked == damage { return happened }
  }

  lost = min(damage - blocked, @health)
  @health -= lost
  happened.push(@change(:hurt, by, lost, @health))
  if not @is_standing() { happened.push(:falls(@spot, by)) }
  happened
}

fn Unit.receive(edit self, effect: Effect, strength: Strength, by: Spot) -> List<Event> {
  proved require @buildup() <= max_buildup
  claim never panics
  claim @spot == old @spot and @buildup() <= (old self).buildup() + strength

  match effect {
    :strike => @take_damage(strength, by)
    :heal => {
      gained = min(strength, @wounds())
      @health += gained
      [@change(:healed, by, gained, @health)]
    }
    :shield => {
      @shield += strength
      [@change(:shielded, by, strength, @shield)]
    }
    :empower => {
      @attack += strength
      [@change(:empowered, by, strength, @attack)]
    }
    :weaken => {
      lost = min(strength, @attack)
      @attack -= lost
      [@change(:weakened, by, lost, @attack)]
    }
    :stun => {
      @turns_to_miss += strength
      [@change(:stunned, by, strength, @turns_to_miss)]
    }
  }
}

// The units are in turn order: slot by slot from the left, with the leading side's first.
pub type Board { pub readonly units: List<Unit> }
  claim @units.size <= max_units

pub spec fn Board.spots(self) -> [Spot] { @units.map(unit => unit.spot) }
pub spec fn Board.buildup(self) -> Int { @units.sum(unit => unit.buildup()) }

pub fn Board.new(tables: Tables, host: Deck, guest: Deck, lead: Side) -> Board {
  claim never panics
  claim result.buildup() <= 99 * max_units

  sides: [Side; 2] = if lead is :host { [:host, :guest] } else { [:guest, :host] }
  var units = List<Unit>()
  for slot in 0..max_deck_size {
    invariant units.size <= 2 * slot and units.sum(unit => unit.buildup()) <= 99 * units.size

    for at, side in sides {
      invariant units.size <= 2 * slot + at and units.sum(unit => unit.buildup()) <= 99 * units.size

      deck = if side is :host { host } else { guest }
      card = deck.get(slot) else continue
      stats = tables.stats(card.frame)
      spot = Spot { side, slot }
      units.push(Unit { spot, card, stats, health: stats.health, attack: stats.attack })
    }
  }

  Board { units }
}

pub fn Board.at(self, spot: Spot) -> edit Unit {
  @units.first_where(unit => unit.spot == spot) else panic("a spot comes from this board")
}

pub fn Board.turn_order(self) -> List<Spot> { @units.map(unit => unit.spot) }

pub fn Board.health_of(self, side: Side) -> Int {
  @units.sum(unit => if unit.spot.side == side { unit.health } else { 0 })
}

pub fn Board.is_decided(self) -> Bool { @health_of(:host) == 0 or @health_of(:guest) == 0 }

// These are from left to right, so every tie between targets goes to the left.
fn Board.enemies(self, of: Spot) -> List<Spot> { @standing().filter(spot => spot.side != of.side) }

fn Board.allies(self, of: Spot) -> List<Spot> {
  @standing().filter(spot => spot.side == of.side and spot != of)
}

fn Board.standing(self) -> List<Spot> { @turn_order().filter(spot => @at(spot).is_standing()) }

fn Board.opposite(self, of: Spot) -> Spot? {
  @enemies(of).min_by(enemy => (enemy.slot - of.slot).abs())
}

// The nearest standing ally on each hand, so the line closes up as cards fall.
fn Board.neighbors(self, of: Spot) -> List<Spot> {
  allies = @allies(of)
  list_of(allies.last_where(ally => ally.slot < of.slot))
    + list_of(allies.first_where(ally => ally.slot > of.slot))
}

fn Board.most_wounded(self, among: [Spot]) -> Spot? { among.min_by(spot => -@at(spot).wounds()) }

fn list_of(spot: Spot?) -> List<Spot> {
  if spot is some(found) { [found] } else { [] }
}

// The standing cards that the effects of the card at `spot` would land on now. Nobody is to
// blame for the start of a duel or a round, so then the enemy opposite stands in for the culprit.
pub fn Board.targets(self, spot: Spot, culprit: Spot?) -> List<Spot> {
  proved require @spots().has(spot)
  claim never panics
  claim result.size <= max_units and every target in result { @spots().has(target) }

  match @at(spot).card.target {
    :itself => @standing().filter(each => each == spot)
    :neighbor => list_of(@most_wounded(@neighbors(spot)))
    :wounded_ally => list_of(@most_wounded(@allies(spot)))
    :all_allies => @allies(spot)
    :opposite => list_of(@opposite(spot))
    :culprit if culprit is none => list_of(@opposite(spot))
    :culprit => @standing().filter(each => some(each) == culprit)
    :weakest_enemy => list_of(@enemies(spot).min_by(enemy => @at(enemy).health))
    :strongest_enemy => list_of(@enemies(spot).min_by(enemy => -@at(enemy).attack))
    :all_enemies => @enemies(spot)
  }
}

// Lands each of the card's effects in turn, on those of the targets that still stand.
pub fn Board.cast(edit self, spot: Spot, targets: [Spot], tables: Tables) -> List<Event> {
  proved require @spots().has(spot)
  proved require targets.size <= max_units and every target in targets { @spots().has(target) }
  proved require @buildup() + buildup_per_reaction <= max_buildup
  claim never panics
  claim @spots() == (old self).spots()
  claim @buildup() <= (old self).buildup() + buildup_per_reaction

  var happened = List<Event>()
  effects = copy @at(spot).card.effects
  for done, effect in effects {
    for hit, target in targets {
      invariant @buildup() <= (old self).buildup() + done * 99 * max_units + hit * 99

      edit unit = @at(target)
      if unit.is_standing() {
        happened.append(unit.receive(effect, tables.strength(effect), spot))
      }
    }
  }

  happened
}

// A standing card attacks the enemy opposite, or else the nearest.
pub fn Board.take_turn(edit self, spot: Spot) -> List<Event> {
  proved require @spots().has(spot)
  claim never panics
  claim @spots() == (old self).spots() and @buildup() <= (old self).buildup()

  if not @at(spot).is_standing() { return [] }
  target = @opposite(spot) else return []
  if @at(spot).turns_to_miss > 0 {
    @at(spot).turns_to_miss -= 1
    return [:misses_turn(spot)]
  }

  damage = @at(spot).attack
  [Event.attacks(spot, target)] + @at(target).take_damage(damage, spot)
}
