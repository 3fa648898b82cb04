// The tables as players see them.
import format
import json { Json }
import ./fragments { Effect, Fragment, Target, Trigger }
import ./tables { Frame, Stats, Tables }

data FrameView is Json { name: Frame, stats: format.Flat<Stats> }

// `price` includes `surcharge`.
data FragmentView is Json { name: Text, text: Text, price: Int, surcharge: Int, strength: Int? }

pub data TablesView is Json {
  frames: List<FrameView>,
  triggers: List<FragmentView>,
  targets: List<FragmentView>,
  effects: List<FragmentView>,
}

fn fragment_view(tables: Tables, fragment: Fragment) -> FragmentView {
  (text, strength): (Text, Int?) = match fragment {
    :trigger(trigger) => (trigger.words, none)
    :target(target) => (target.words, none)
    :effect(effect) =>
      (effect.words(tables.strength(effect), "the target"), tables.strength(effect))
  }

  (price, surcharge) = (tables.price(fragment), tables.surcharge(fragment))
  FragmentView { name: fragment.name(), text, price, surcharge, strength }
}

pub fn of(tables: Tables) -> TablesView {
  TablesView {
    frames: Frame.all.map(frame => FrameView {
      name: frame,
      stats: format.Flat(tables.stats(frame)),
    }),
    triggers: Trigger.all.map(trigger => fragment_view(tables, :trigger(trigger))),
    targets: Target.all.map(target => fragment_view(tables, :target(target))),
    effects: Effect.all.map(effect => fragment_view(tables, :effect(effect))),
  }
}
