import ./card { Effects }
import ./fragments { Target }
import ./sample_cards { first_tables, guest, host, sample }
import ./tables { Frame }

// A card whose parts don't matter, since only the one under test is cast.
fn filler(frame: Frame) -> Card { sample(frame, :hurt, :itself, [:heal]) }

// The host's middle card is the one under test.
fn board_with(target: Target, take effects: Effects) -> Board {
  (golem, tested) = (filler(:golem), sample(:golem, :hurt, target, effects))
  guests: Deck = [golem, filler(:knight), filler(:scout), filler(:wisp), filler(:knight)]
  Board(first_tables, [golem, golem, tested, golem, golem], guests, :host)
}

fn Board.fell(edit self, spot: Spot) { @at(spot).health = 0 }

test "each target finds its cards" {
  cases: List<(Target, List<Spot>)> = [
    (:itself, [host(2)]),
    (:neighbor, [host(3)]),
    (:wounded_ally, [host(4)]),
    (:all_allies, [host(0), host(1), host(3), host(4)]),
    (:opposite, [guest(2)]),
    (:culprit, [guest(4)]),
    (:weakest_enemy, [guest(3)]),
    (:strongest_enemy, [guest(1)]),
    (:all_enemies, [guest(0), guest(1), guest(2), guest(3), guest(4)]),
  ]

  for (target, expected) in cases {
    var board = board_with(target, [:heal])
    for slot, health in [20, 20, 1, 19, 18] { board.at(host(slot)).health = health }
    expect board.targets(host(2), guest(4)) == expected
  }
}

test "the fallen are passed over, and ties go to the left" {
  var healer = board_with(:neighbor, [:heal]), striker = board_with(:opposite, [:strike])
  healer.fell(host(1))
  striker.fell(guest(2))
  expect healer.targets(host(2), none) == [host(0)]
  expect striker.targets(host(2), none) == [guest(1)]
}

expect board_with(:culprit, [:strike]).targets(host(2), none) == [guest(2)]

test "nothing targets a fallen card" {
  var board = board_with(each(Target.all), [:heal])
  for spot in board.turn_order() { board.fell(spot) }
  expect board.targets(host(2), guest(0)).is_empty()
}

// What the effects do to the guest's scout, which has 2 attack and 10 health.
fn changes(take effects: Effects) -> List<(ChangeKind, Size, Size)> {
  var board = board_with(:opposite, effects)
  board.cast(host(2), [guest(2)], first_tables)
    .filter_map(event => if event is :changes(it) { (it.kind, it.amount, it.now) } else { none })
}

expect changes([:strike, :heal, :heal]) == [(:hurt, 2, 8), (:healed, 2, 10), (:healed, 0, 10)]
expect changes([:shield, :strike, :strike]) == [(:shielded, 2, 2), (:blocked, 2, 0), (:hurt, 2, 8)]
expect changes([:empower, :stun, :stun]) == [(:empowered, 1, 3), (:stunned, 1, 1), (:stunned, 1, 2)]

expect changes([:weaken, :weaken, :weaken])
  == [(:weakened, 1, 1), (:weakened, 1, 0), (:weakened, 0, 0)]

test "what a shield can't take gets through" {
  var board = board_with(:opposite, [:heal])
  board.at(host(1)).shield = 1
  _ = board.take_turn(guest(1))
  expect board.at(host(1)).shield == 0 and board.at(host(1)).health == 18
}

test "a card that falls to one effect isn't healed by the next" {
  var board = board_with(:opposite, [:strike, :heal])
  board.at(guest(2)).health = 1
  expect board.cast(host(2), [guest(2)], first_tables).last() == Event.falls(guest(2), host(2))
}

test "a stunned card misses one turn" {
  var board = board_with(:opposite, [:stun])
  _ = board.cast(host(2), [guest(2)], first_tables)
  expect board.take_turn(guest(2)) == [:misses_turn(guest(2))]
  expect board.take_turn(guest(2))[0] == :attacks(guest(2), host(2))
}

test "one effect lands on every target before the next lands on any" {
  var board = board_with(:all_enemies, [:shield, :stun])
  landed = board.cast(host(2), [guest(0), guest(1)], first_tables)
    .filter_map(event => if event is :changes(it) { (it.kind, it.card.slot) } else { none })

  expect landed == [(:shielded, 0), (:shielded, 1), (:stunned, 0), (:stunned, 1)]
}
