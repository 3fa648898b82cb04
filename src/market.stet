// How a night's play moves prices.
import ./card { Deck }
import ./fragments { all_fragments, Fragment }
import ./tables { Tables }

// How many copies of each fragment were fielded, and how many decks fielded it.
pub data Usage { copies: Map<Fragment, Size> = Map(), decks: Map<Fragment, Size> = Map() }

pub fn Usage.copies_of(self, fragment: Fragment) -> Size { @copies.get(fragment) else 0 }
pub fn Usage.decks_with(self, fragment: Fragment) -> Size { @decks.get(fragment) else 0 }

pub fn Usage.add(edit self, fielded: Deck) {
  for fragment in all_fragments {
    copies = fielded.sum(card => card.uses(fragment))
    if copies > 0 {
      @copies[fragment] = @copies_of(fragment) + copies
      @decks[fragment] = @decks_with(fragment) + 1
    }
  }
}

pub type Demand = overused | popular | quiet

// A fragment's even share is what it would get if all those of its kind were used alike. It's
// overused above one and a half times that, unless that's all one player's doing.
pub fn Usage.demand(self, fragment: Fragment) -> Demand {
  claim if result is :overused { @decks_with(fragment) >= 2 }

  rivals = all_fragments.filter(other => other.kind() == fragment.kind())
  total = rivals.sum(rival => @copies_of(rival))
  total_if_all_were_as_used = @copies_of(fragment) * rivals.size
  if 2 * total_if_all_were_as_used > 3 * total and @decks_with(fragment) >= 2 {
    :overused
  } else if total_if_all_were_as_used > total {
    :popular
  } else {
    :quiet
  }
}

// Between overused and quiet a price holds, so that it can settle.
table next_surcharge(demand: Demand, surcharge: Size) -> Size {
  :overused | _ => surcharge + 1
  :popular  | _ => surcharge
  :quiet    | 0 => 0
  :quiet    | _ => surcharge - 1
}

pub fn next_tables(tables: Tables, usage: Usage) -> Tables {
  claim every fragment in all_fragments {
    (result.price(fragment) > tables.price(fragment)) == (usage.demand(fragment) is :overused)
  }

  // Nobody wakes up to a leap in prices, and the designer's own price is the floor.
  claim every fragment in all_fragments {
    -1 <= result.price(fragment) - tables.price(fragment) <= 1
      and result.price(fragment) >= tables.base_price(fragment)
  }

  var next = copy tables
  for fragment in all_fragments {
    next.set_surcharge(fragment, next_surcharge(usage.demand(fragment), tables.surcharge(fragment)))
  }

  next
}

pub data PriceChange { fragment: Fragment, before: Int, after: Int }

pub fn price_changes(before: Tables, after: Tables) -> List<PriceChange> {
  all_fragments
    .map(fragment => PriceChange {
      fragment,
      before: before.price(fragment),
      after: after.price(fragment),
    })
    .filter(change => change.before != change.after)
}
