import ./card { Card }
import ./events { Change, Spot }
import ./first_duels { Matchup, matchup }
import ./fragments { Strength, Trigger }
import ./plain_duel { plain_duel }
import ./sample_cards { first_tables, guest, host, medic, sample, thorn }
import ./tables { Frame, Stats }

// A card that never reacts in these tests, since nothing heals.
fn inert(frame: Frame) -> Card { sample(frame, :enemy_healed, :itself, [:shield]) }

fn attacks(battle: Battle) -> List<(Spot, Spot)> {
  battle.log.filter_map(event => if event is :attacks(by, on) { (by, on) } else { none })
}

test "cards trade blows until a side has fallen" {
  battle = fight(first_tables, [inert(:wisp)], [inert(:knight)])
  expect battle.winner == :guest and attacks(battle).size == 6
  expect battle.log.last_items(2) == [
    :changes(Change { kind: :hurt, card: host(0), by: guest(0), amount: 1, now: 0 }),
    :falls(host(0), guest(0)),
  ]
}

test "the cheaper deck goes first, and the host on a tie" {
  cheaper = sample(:knight, :enemy_healed, :itself, [:heal])
  expect fight(first_tables, [inert(:knight)], [inert(:knight)]).winner == :host
  expect fight(first_tables, [inert(:knight)], [cheaper]).winner == :guest

  var dearer = Tables()
  dearer.set_base_price(:effect(:heal), 4)
  expect fight(dearer, [inert(:knight)], [cheaper]).winner == :host
}

test "turns go slot by slot, and a card with nobody opposite attacks the nearest" {
  golem = inert(:golem)
  battle = fight(first_tables, [golem, golem, golem], [golem, golem])
  expect attacks(battle)[..5] == [
    (guest(0), host(0)),
    (host(0), guest(0)),
    (guest(1), host(1)),
    (host(1), guest(1)),
    (host(2), guest(1)),
  ]
}

test "after 12 rounds the side with more health wins, and the same health is a draw" {
  var peaceful = Tables()
  peaceful.set_stats(:golem, Stats { allowance: 6, attack: 0, health: 20, charges: 1 })
  stalemate = fight(peaceful, [inert(:golem)], [inert(:golem)])
  expect stalemate.winner is none and attacks(stalemate).size == 24
  expect fight(peaceful, [inert(:golem)], [inert(:wisp)]).winner == :host
}

expect fight(first_tables, [], [inert(:wisp)]).winner == :guest
expect fight(first_tables, [], []).winner is none

fn reactions(log: [Event]) -> List<Spot> {
  log.filter_map(event => if event is :reacts(card, _) { card } else { none })
}

// The events from the first attack up to the second.
fn first_turn(battle: Battle) -> List<Event> {
  copy battle.log.split_where(event => event is :attacks(_, _)).get(1) else panic("nobody attacked")
}

test "a card heals a neighbor when an ally falls" {
  knight = inert(:knight)
  log = fight(first_tables, [inert(:wisp), medic, inert(:golem)], [knight, knight, knight]).log
  fall = log.find(:falls(host(0), guest(0))) else panic("the wisp didn't fall")
  expect log[fall + 1] == :reacts(host(1), fall)
  expect log[fall + 2]
    == :changes(Change { kind: :healed, card: host(2), by: host(1), amount: 2, now: 16 })
}

test "two cards that keep triggering each other stop when one is out of charges" {
  turn = first_turn(fight(first_tables, [thorn], [thorn]))
  expect reactions(turn) == [guest(0), host(0), guest(0), host(0)]
  expect turn.last() == Event.out_of_charges(guest(0))
}

test "two cards that feed each other for free still finish their duel" {
  mender = sample(:wisp, :hurt, :itself, [:heal])
  flogger = sample(:wisp, :enemy_healed, :opposite, [:strike])
  battle = fight(first_tables, [mender], [flogger])
  expect reactions(battle.log).count(card => card == guest(0)) > 3  // Charges came back.
  expect battle.winner is not none
}

test "cards react in the order that they were triggered, and in turn order on a tie" {
  opener = sample(:wisp, :duel_begins, :opposite, [:strike])
  mender = sample(:wisp, :hurt, :itself, [:heal])
  log = fight(first_tables, [opener, opener], [mender, mender]).log
  opening = log[..log.find(:round_begins(1)) else panic("there was no round")]
  expect reactions(opening) == [host(0), host(1), guest(0), guest(1)]
}

test "a card's last blow can make a draw" {
  var tables = Tables()
  tables.set_strength(:strike, 99)
  bomb = sample(:wisp, :falls, :culprit, [:strike])
  expect fight(tables, [bomb], [inert(:knight)]).winner is none
}

test "each trigger answers its own event" {
  mender = sample(:wisp, :hurt, :itself, [:heal])
  trigger = each(Trigger.all)
  tested = sample(:knight, trigger, :all_enemies, [:shield])
  healer = sample(:wisp, :round_begins, :wounded_ally, [:heal])
  var tables = Tables()
  tables.set_strength(:shield, 1)
  tables.set_strength(:heal, 1)
  log = fight(
    tables,
    [healer, tested, inert(:wisp)],
    [inert(:wisp), mender, inert(:knight), inert(:golem)],
  ).log
  causes = log.filter_map(event => if event is :reacts(card, cause) and card == host(1) {
    log[cause]
  } else {
    none
  })

  expect not causes.is_empty()
  for cause in causes {
    expect match trigger {
      :duel_begins => cause is :duel_begins
      :round_begins => cause is :round_begins(_)
      :attacks => cause is :attacks(by, _) and by == host(1)
      :hurt => cause is :changes(it) and it.kind is :hurt and it.card == host(1)
      :healed => cause is :changes(it) and it.kind is :healed and it.card == host(1)
      :falls => cause is :falls(card, _) and card == host(1)
      :ally_hurt => cause is :changes(it) and it.kind is :hurt and [host(0), host(2)].has(it.card)
      :ally_falls => cause is :falls(card, _) and [host(0), host(2)].has(card)
      :enemy_healed => cause is :changes(it) and it.kind is :healed and it.card.side is :guest
      :enemy_falls => cause is :falls(card, _) and card.side is :guest
    }
  }
}

test "when a card attacks, the culprit is the card that it attacked" {
  biter = sample(:wisp, :attacks, :culprit, [:stun])
  log = fight(first_tables, [biter], [inert(:golem)]).log
  reaction = log.find_where(event => event is :reacts(_, _)) else panic("the biter didn't react")
  expect log[reaction + 1]
    == :changes(Change { kind: :stunned, card: guest(0), by: host(0), amount: 1, now: 1 })
}

test "a blow of 0, a blocked blow and healing at full health trigger nothing" {
  var tables = Tables()
  tables.set_stats(:golem, Stats { allowance: 6, attack: each(0, 2), health: 20, charges: 1 })
  tables.set_strength(:shield, 99)
  guard = sample(:wisp, :duel_begins, :all_allies, [:shield, :heal])
  listener = sample(:wisp, each(:hurt, :ally_hurt, :healed), :itself, [:empower])
  golem = inert(:golem)
  is_harmless = tables.stats(:golem).attack == 0
  hosts: Deck = if is_harmless { [listener, listener] } else { [listener, listener, guard] }
  log = fight(tables, hosts, [golem, golem]).log
  expect log.has(:attacks(guest(0), host(0)))
  expect reactions(log) == if is_harmless { [] } else { [host(2)] }
}

// Reads a log as a suspicious player would, knowing only the decks and the tables.
test "any duel's log adds up" (hosts: Deck, guests: Deck, wisp: Stats, strike: Strength) {
  var tables = Tables(), health = Map<Spot, Int>(), cards = Map<Spot, Card>()
  tables.set_stats(:wisp, wisp)
  tables.set_strength(:strike, strike)
  for slot, card in hosts { cards[host(slot)] = card }
  for slot, card in guests { cards[guest(slot)] = card }
  for spot, card in cards { health[spot] = tables.stats(card.frame).health }

  battle = fight(tables, hosts, guests)
  var used = Map<Spot, Int>(), last_cause = 0
  for at, event in battle.log {
    match event {
      :round_begins(_) => used = Map()
      :attacks(by, on) => expect health[by] > 0 and health[on] > 0 and by.side != on.side
      :reacts(card, cause) => {
        used.increment(card)
        expect used[card] <= tables.stats(cards[card].frame).charges
        expect health[card] > 0 or cards[card].trigger is :falls
        expect last_cause <= cause < at
        last_cause = cause
      }
      :changes(Change { kind, card, amount, now, .. }) => {
        expect health[card] > 0
        if kind is :hurt | :healed {
          health[card] += if kind is :hurt { -amount } else { amount }
          expect health[card] == now <= tables.stats(cards[card].frame).health
          expect (now == 0) == (battle.log.get(at + 1) is some(:falls(_, _)))
        }
      }
      :out_of_charges(card) => expect used[card] == tables.stats(cards[card].frame).charges
      :duel_begins | :misses_turn(_) | :falls(_, _) => {}
    }
  }

  lead = health.map((spot, left) => if spot.side is :host { left } else { -left }).sum()
  expect (battle.winner == :host) == (lead > 0) and (battle.winner == :guest) == (lead < 0)
}

test "a close duel goes as the written rules say" (seed: u32) {
  Matchup { tables, host: hosts, guest: guests } = matchup(seed)
  expect fight(tables, hosts, guests) == plain_duel(tables, hosts, guests)
}

test "a duel with any decks and tables goes as the written rules say" (
  tables: Tables,
  hosts: Deck,
  guests: Deck,
) {
  expect fight(tables, hosts, guests) == plain_duel(tables, hosts, guests)
}
