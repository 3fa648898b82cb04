// A duel as README.md and NOTES.md tell it, written to be slow and obvious. It shares no code with
// fight.stet, board.stet or chains.stet, and has to stay that way.
import ./card { Card, Deck }
import ./events { Battle, Change, ChangeKind, Event, Side, Spot }
import ./fragments { Effect }
import ./tables { Tables }

data Fighter {
  card: Card,
  health: Int,
  attack: Int,
  shield: Int = 0,
  stuns: Int = 0,
  tries: Int = 0,  // How often it has wanted to react this round.
}

// The fighters are in turn order.
data Arena { tables: Tables, fighters: Map<Spot, Fighter> = Map(), log: List<Event> = [] }

fn Arena.standing(self, side: Side) -> List<Spot> {
  @fighters.keys().filter(spot => spot.side == side and @fighters[spot].health > 0)
}

fn Arena.health_of(self, side: Side) -> Int { @standing(side).sum(spot => @fighters[spot].health) }

fn Arena.wounds(self, spot: Spot) -> Int {
  @tables.stats(@fighters[spot].card.frame).health - @fighters[spot].health
}

fn other(side: Side) -> Side {
  if side is :host { :guest } else { :host }
}

// The one with the least score, and the leftmost on a tie.
fn least(spots: [Spot], score: fn(Spot) -> Int) -> List<Spot> {
  copy spots.sorted_by(spot => (score(spot), spot.slot)).first_items(1)
}

fn Arena.opposite(self, me: Spot) -> List<Spot> {
  least(@standing(other(me.side)), enemy => (enemy.slot - me.slot).abs())
}

fn Arena.targets(self, me: Spot, cause: Event) -> List<Spot> {
  allies = @standing(me.side).filter(ally => ally != me)
  enemies = @standing(other(me.side))
  found: List<Spot> = match @fighters[me].card.target {
    :itself => [me]
    :neighbor => {
      left = least(allies.filter(ally => ally.slot < me.slot), ally => -ally.slot)
      right = least(allies.filter(ally => ally.slot > me.slot), ally => ally.slot)
      least(left + right, ally => -@wounds(ally))
    }
    :wounded_ally => least(allies, ally => -@wounds(ally))
    :all_allies => allies
    :opposite => @opposite(me)
    :culprit => match cause {
      :attacks(_, attacked) => [attacked]
      :changes(change) => [change.by]
      :falls(_, by) => [by]
      else => @opposite(me)
    }
    :weakest_enemy => least(enemies, enemy => @fighters[enemy].health)
    :strongest_enemy => least(enemies, enemy => -@fighters[enemy].attack)
    :all_enemies => enemies
  }

  found.filter(spot => @fighters[spot].health > 0)
}

// The card that the event really hurt or healed, if any.
fn changed(event: Event, kind: ChangeKind) -> Spot? {
  if event is :changes(it) and it.kind == kind and it.amount > 0 { it.card } else { none }
}

fn is_set_off(card: Card, me: Spot, event: Event) -> Bool {
  match card.trigger {
    :duel_begins => event is :duel_begins
    :round_begins => event is :round_begins(_)
    :attacks => event is :attacks(by, _) and by == me
    :hurt => changed(event, :hurt) == me
    :healed => changed(event, :healed) == me
    :falls => event is :falls(who, _) and who == me
    :ally_hurt => changed(event, :hurt) is some(who) and who.side == me.side and who != me
    :ally_falls => event is :falls(who, _) and who.side == me.side and who != me
    :enemy_healed => changed(event, :healed) is some(who) and who.side != me.side
    :enemy_falls => event is :falls(who, _) and who.side != me.side
  }
}

fn Arena.land(edit self, effect: Effect, power: Int, card: Spot, by: Spot) {
  was = copy @fighters[card]
  var now = copy was, changes = List<(ChangeKind, Int, Int)>()
  match effect {
    :strike => {
      now.shield = max(was.shield - power, 0)
      now.health = max(was.health - max(power - was.shield, 0), 0)
      if now.shield < was.shield {
        changes.push((:blocked, was.shield - now.shield, now.shield))
      }

      if power == 0 or power > was.shield {
        changes.push((:hurt, was.health - now.health, now.health))
      }
    }
    :heal => {
      now.health = min(was.health + power, @tables.stats(was.card.frame).health)
      changes.push((:healed, now.health - was.health, now.health))
    }
    :shield => {
      now.shield += power
      changes.push((:shielded, power, now.shield))
    }
    :empower => {
      now.attack += power
      changes.push((:empowered, power, now.attack))
    }
    :weaken => {
      now.attack = max(was.attack - power, 0)
      changes.push((:weakened, was.attack - now.attack, now.attack))
    }
    :stun => {
      now.stuns += power
      changes.push((:stunned, power, now.stuns))
    }
  }

  for (kind, amount, left) in changes {
    @log.push(:changes(Change { kind, card, by, amount, now: left }))
  }

  if now.health == 0 { @log.push(:falls(card, by)) }
  @fighters[card] = now
}

fn Arena.react(edit self, me: Spot, cause: Size) {
  card = copy @fighters[me].card
  targets = @targets(me, @log[cause])
  if targets.is_empty() or (@fighters[me].health == 0 and card.trigger is not :falls) { return }

  @fighters[me].tries += 1
  over = @fighters[me].tries - @tables.stats(card.frame).charges
  if over == 1 { @log.push(:out_of_charges(me)) }
  if over > 0 { return }

  @log.push(:reacts(me, cause))
  for effect in card.effects {
    for target in targets {
      if @fighters[target].health > 0 { @land(effect, @tables.strength(effect), target, me) }
    }
  }
}

// There's no queue here. It reads the log on from `first`, and lets every card answer each line.
fn Arena.answer_from(edit self, first: Size) {
  var line = first
  while line < @log.size {
    for spot in @fighters.keys() {
      if is_set_off(@fighters[spot].card, spot, @log[line]) { @react(spot, line) }
    }

    line += 1
  }
}

fn Arena.begin(edit self, event: Event) {
  for spot in @fighters.keys() { @fighters[spot].tries = 0 }
  @log.push(event)
  @answer_from(@log.size - 1)
}

fn Arena.take_turn(edit self, me: Spot) {
  [target] = @opposite(me) else return
  if @fighters[me].health == 0 { return }
  first = @log.size
  if @fighters[me].stuns > 0 {
    @fighters[me].stuns -= 1
    @log.push(:misses_turn(me))
  } else {
    @log.push(:attacks(me, target))
    @land(:strike, @fighters[me].attack, target, me)
  }

  @answer_from(first)
}

fn price_of(deck: Deck, tables: Tables) -> Int {
  deck.flat_map(card => card.parts()).sum(part => tables.base_price(part) + tables.surcharge(part))
}

pub fn plain_duel(tables: Tables, host: Deck, guest: Deck) -> Battle {
  lead: Side = if price_of(host, tables) <= price_of(guest, tables) { :host } else { :guest }
  var arena = Arena { tables }
  for slot in 0..5 {
    for side in [lead, other(lead)] {
      card = (if side is :host { host } else { guest }).get(slot) else continue
      stats = tables.stats(card.frame)
      arena.fighters[Spot { side, slot }] = Fighter {
        card,
        health: stats.health,
        attack: stats.attack,
      }
    }
  }

  arena.begin(:duel_begins)
  for round in 1..=12 {
    if arena.standing(:host).is_empty() or arena.standing(:guest).is_empty() { break }
    arena.begin(:round_begins(round))
    for spot in arena.fighters.keys() { arena.take_turn(spot) }
  }

  sides: List<Side> = [:host, :guest]
  winner = sides.first_where(side => arena.health_of(side) > arena.health_of(other(side)))
  Battle { lead, log: arena.log, winner }
}
