import ./card { Card }
import ./events { Change, Spot }
import ./sample_cards { guest, host, sample }
import ./tables { Frame, Stats }

const first_tables = Tables()

// A card that never reacts in these tests, since nothing heals.
fn plain(frame: Frame) -> Card { sample(frame, :enemy_healed, :itself, [:shield]) }

fn attacks(battle: Battle) -> List<(Spot, Spot)> {
  battle.log.filter_map(event => if event is :attacks(by, on) { (by, on) } else { none })
}

test "cards trade blows until a side has fallen" {
  battle = fight(first_tables, [plain(:wisp)], [plain(:knight)])
  expect battle.winner == :guest and attacks(battle).size == 6
  expect battle.log.last_items(2) == [
    :changes(Change { kind: :hurt, card: host(0), by: guest(0), amount: 1, now: 0 }),
    :falls(host(0), guest(0)),
  ]
}

test "the cheaper deck goes first, and the host on a tie" {
  cheaper = sample(:knight, :enemy_healed, :itself, [:heal])
  expect fight(first_tables, [plain(:knight)], [plain(:knight)]).winner == :host
  expect fight(first_tables, [plain(:knight)], [cheaper]).winner == :guest

  var dearer = Tables()
  dearer.set_base_price(:effect(:heal), 4)
  expect fight(dearer, [plain(:knight)], [cheaper]).winner == :host
}

test "turns go slot by slot, and a card with nobody opposite attacks the nearest" {
  golem = plain(:golem)
  battle = fight(first_tables, [golem, golem, golem], [golem, golem])
  expect attacks(battle)[..5] == [
    (guest(0), host(0)),
    (host(0), guest(0)),
    (guest(1), host(1)),
    (host(1), guest(1)),
    (host(2), guest(1)),
  ]
}

test "after 12 rounds the side with more health wins, and the same health is a draw" {
  var peaceful = Tables()
  peaceful.set_stats(:golem, Stats { allowance: 6, attack: 0, health: 20, charges: 1 })
  stalemate = fight(peaceful, [plain(:golem)], [plain(:golem)])
  expect stalemate.winner is none and attacks(stalemate).size == 24
  expect fight(peaceful, [plain(:golem)], [plain(:wisp)]).winner == :host
}

expect fight(first_tables, [], [plain(:wisp)]).winner == :guest
expect fight(first_tables, [], []).winner is none
