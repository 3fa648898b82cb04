// How a night's play moves prices.
import ./card { Deck }
import ./fragments { all_fragments, Effect, Fragment, Target, Trigger }
import ./promised
import ./tables { Frame, Tables }

// Claims and stored rules check these against their own numbers, in promised.stet.
const max_surcharge = 2
const min_sharing_decks = 2

// How many copies of each fragment were fielded, and how many decks fielded it.
pub data Usage { copies: Map<Fragment, Size> = Map(), decks: Map<Fragment, Size> = Map() }

pub fn Usage.copies_of(self, fragment: Fragment) -> Size { @copies.get(fragment) else 0 }
pub fn Usage.decks_with(self, fragment: Fragment) -> Size { @decks.get(fragment) else 0 }

// Whether enough decks fielded it that its totals aren't just one player's doing.
pub fn Usage.is_shared(self, fragment: Fragment) -> Bool {
  @decks_with(fragment) >= min_sharing_decks
}

spec fn copies_in(deck: Deck, fragment: Fragment) -> Int { deck.sum(card => card.uses(fragment)) }

pub fn Usage.add(edit self, fielded: Deck) {
  claim every fragment in all_fragments {
    @copies_of(fragment) == (old self).copies_of(fragment) + copies_in(fielded, fragment)
      and @decks_with(fragment)
        == (old self).decks_with(fragment) + min(copies_in(fielded, fragment), 1)
  }

  for done, fragment in all_fragments {
    invariant every at, each in all_fragments {
      added = if at < done { copies_in(fielded, each) } else { 0 }
      @copies_of(each) == (old self).copies_of(each) + added
        and @decks_with(each) == (old self).decks_with(each) + min(added, 1)
    }

    copies = fielded.sum(card => card.uses(fragment))
    if copies > 0 {
      @copies[fragment] = @copies_of(fragment) + copies
      @decks[fragment] = @decks_with(fragment) + 1
    }
  }
}

pub type Demand = overused | popular | quiet

// These two are for claims alone. Keep them apart from `demand`, which they check.
spec fn same_kind(fragment: Fragment) -> [Fragment] {
  match fragment {
    :trigger(_) => Trigger.all.map(it => Fragment.trigger(it))
    :target(_) => Target.all.map(it => Fragment.target(it))
    :effect(_) => Effect.all.map(it => Fragment.effect(it))
  }
}

// Whether it was fielded more than `percent` percent as often as the average one of its kind.
spec fn Usage.is_above(self, percent: Int, fragment: Fragment) -> Bool {
  100 * (@copies_of(fragment) * same_kind(fragment).size)
    > percent * same_kind(fragment).sum(it => @copies_of(it))
}

// A fragment's even share is what it would get if all those of its kind were used alike. It's
// overused above one and a half times that. What only one player fields is quiet, however much.
pub fn Usage.demand(self, fragment: Fragment) -> Demand {
  claim (result is :overused)
    == (@is_above(150, fragment) and @decks_with(fragment) >= promised.min_sharing_decks)
  claim (result is :quiet)
    == (not @is_above(100, fragment) or @decks_with(fragment) < promised.min_sharing_decks)

  if not @is_shared(fragment) { return :quiet }

  rivals = all_fragments.filter(other => other.kind() == fragment.kind())
  prove rivals == same_kind(fragment)
  total = rivals.sum(rival => @copies_of(rival))
  total_if_all_were_as_used = @copies_of(fragment) * rivals.size
  if 2 * total_if_all_were_as_used > 3 * total {
    :overused
  } else if total_if_all_were_as_used > total {
    :popular
  } else {
    :quiet
  }
}

fn next_surcharge(demand: Demand, surcharge: Size) -> Size {
  if surcharge > max_surcharge { return surcharge - 1 }  // Only an earlier release left it so high.

  match demand {
    :overused => min(surcharge + 1, max_surcharge)
    :popular => surcharge  // So that a price can settle.
    :quiet => max(surcharge - 1, 0)
  }
}

pub fn next_tables(tables: Tables, usage: Usage) -> Tables {
  claim every fragment in all_fragments {
    (result.price(fragment) > tables.price(fragment))
      == (usage.demand(fragment) is :overused
        and tables.surcharge(fragment) < promised.max_surcharge)
  }

  claim every fragment in all_fragments {
    (result.price(fragment) < tables.price(fragment))
      == (tables.surcharge(fragment) > promised.max_surcharge
        or (usage.demand(fragment) is :quiet and tables.surcharge(fragment) > 0))
  }

  // What the designer set is left alone.
  claim every fragment in all_fragments {
    result.base_price(fragment) == tables.base_price(fragment)
  }

  claim every frame: Frame { result.stats(frame) == tables.stats(frame) }
  claim every effect: Effect { result.strength(effect) == tables.strength(effect) }

  // Nobody wakes up to a leap in prices, and the designer's own price is the floor.
  claim every fragment in all_fragments {
    -1 <= result.price(fragment) - tables.price(fragment) <= 1
      and result.price(fragment) >= tables.base_price(fragment)
  }

  var next = copy tables
  for fragment in all_fragments {
    next.set_surcharge(fragment, next_surcharge(usage.demand(fragment), tables.surcharge(fragment)))
  }

  next
}

// Prices are public, so they mustn't tell what was in a deck that dueled alone.
pub proof fn ignores_a_lone_deck(tables: Tables, a: Usage, b: Usage) {
  require every fragment in all_fragments {
    a.decks_with(fragment) < promised.min_sharing_decks
      and b.decks_with(fragment) < promised.min_sharing_decks
  }

  claim every fragment in all_fragments {
    next_tables(tables, a).surcharge(fragment) == next_tables(tables, b).surcharge(fragment)
  }

  claim price_changes(tables, next_tables(tables, a))
    == price_changes(tables, next_tables(tables, b))
}

pub data PriceChange { fragment: Fragment, before: Int, after: Int }

pub fn price_changes(before: Tables, after: Tables) -> List<PriceChange> {
  claim every change in result {
    change.before == before.price(change.fragment)
      and change.after == after.price(change.fragment)
      and change.before != change.after
  }

  all_fragments
    .map(fragment => PriceChange {
      fragment,
      before: before.price(fragment),
      after: after.price(fragment),
    })
    .filter(change => change.before != change.after)
}
