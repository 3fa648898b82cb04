import ./fragments { Effect }
import ./sample_cards { sample }

// Each effect is in a deck of its own.
fn usage_of(effects: [Effect]) -> Usage {
  var usage = Usage {}
  for effect in effects { usage.add([sample(:wisp, :hurt, :itself, [effect])]) }
  usage
}

fn strike_demand(effects: [Effect]) -> Demand { usage_of(effects).demand(:effect(:strike)) }

// There are six effects, so an even share is a sixth, and overuse begins above a quarter.
expect strike_demand([]) == :quiet
expect strike_demand([:strike, :heal, :heal, :heal, :heal, :heal]) == :quiet
expect strike_demand([:strike]) == :quiet
expect strike_demand(List.filled(2, Effect.strike) + List.filled(10, Effect.heal)) == :quiet
expect strike_demand(List.filled(2, Effect.strike) + List.filled(9, Effect.heal)) == :popular
expect strike_demand([:strike, :strike, :heal, :heal, :heal, :heal, :heal, :heal]) == :popular
expect strike_demand([:strike, :strike, :heal, :heal, :heal, :heal, :heal]) == :overused

test "one player can't raise a price" {
  var usage = Usage {}
  usage.add(List.filled(5, sample(:wisp, :hurt, :itself, [:strike, :strike, :strike])))
  expect usage.copies_of(:effect(:strike)) == 15 and usage.decks_with(:effect(:strike)) == 1
  expect next_tables(Tables(), usage) == Tables()
}

test "a price climbs by up to 2 while overused, holds while popular, and then comes back" {
  craze = usage_of([:strike, :strike])
  fashion = usage_of([:strike, :strike] + List.filled(6, Effect.heal))
  var tables = Tables(), prices = List<Int>()
  for usage in [craze, fashion, craze, craze, fashion, Usage {}, Usage {}, Usage {}] {
    tables = next_tables(tables, usage)
    prices.push(tables.price(:effect(:strike)))
  }

  expect prices == [4, 4, 5, 5, 5, 4, 3, 3]
}

test "only fragments that several decks fielded get dearer" (decks: List<Deck>) {
  var usage = Usage {}
  for deck in decks { usage.add(deck) }
  for change in price_changes(Tables(), next_tables(Tables(), usage)) {
    expect decks.count(deck => deck.any(card => card.parts().has(change.fragment))) >= 2
  }
}
