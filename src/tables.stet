// The designer's tables: what each fragment costs, how strong each effect is, and what each frame
// allows. The designer sets a fragment's base price, and overuse adds a surcharge to it.
import json { Json }
import server/store
import ./fragments { all_fragments, Effect, Fragment, Price, Strength }

pub type Attack = Int where 0 <= it <= 99
pub type Health = Int where 1 <= it <= 99
pub type Charges = Int where 1 <= it <= 5

// A card's parts may cost up to `allowance`, and it can react `charges` times in a round.
pub data Stats is Json { allowance: Price, attack: Attack, health: Health, charges: Charges }

// The body that a card's parts are set in. The frailer it is, the more it holds.
pub table Frame | first_stats: Stats {
  wisp          | Stats { allowance: 14, attack: 1, health: 7, charges: 3 }
  scout         | Stats { allowance: 11, attack: 2, health: 10, charges: 2 }
  knight        | Stats { allowance: 8, attack: 3, health: 12, charges: 2 }
  golem         | Stats { allowance: 6, attack: 2, health: 20, charges: 1 }
}

pub Frame is Json

// The maps are full from the start, so saved tables stay as they were if a `first_` column is
// edited. Only a case that a later release adds can be missing, and it takes its first value.
pub type Tables {
  frames: Map<Frame, Stats>,
  base_prices: Map<Fragment, Price>,
  strengths: Map<Effect, Strength>,
  surcharges: Map<Fragment, Size>,
}

pub Tables is store.Row, Equal

pub fn Tables.new() -> Tables {
  Tables {
    frames: Map.of(Frame.all, frame => (frame, frame.first_stats)),
    base_prices: Map.of(all_fragments, fragment => (fragment, fragment.first_price())),
    strengths: Map.of(Effect.all, effect => (effect, effect.first_strength)),
    surcharges: Map.of(all_fragments, fragment => (fragment, Size(0))),
  }
}

pub fn Tables.stats(self, frame: Frame) -> Stats { @frames.get(frame) else frame.first_stats }

pub fn Tables.base_price(self, fragment: Fragment) -> Price {
  @base_prices.get(fragment) else fragment.first_price()
}

pub fn Tables.surcharge(self, fragment: Fragment) -> Size { @surcharges.get(fragment) else 0 }

pub fn Tables.price(self, fragment: Fragment) -> Int {
  @base_price(fragment) + @surcharge(fragment)
}

pub fn Tables.strength(self, effect: Effect) -> Strength {
  @strengths.get(effect) else effect.first_strength
}

pub fn Tables.set_stats(edit self, frame: Frame, stats: Stats) { @frames[frame] = stats }

pub fn Tables.set_base_price(edit self, fragment: Fragment, price: Price) {
  @base_prices[fragment] = price
}

pub fn Tables.set_strength(edit self, effect: Effect, strength: Strength) {
  @strengths[effect] = strength
}

pub fn Tables.set_surcharge(edit self, fragment: Fragment, surcharge: Size) {
  @surcharges[fragment] = surcharge
}
