// Anyone may read the tables, and the designer may change them.
import error
import format
import json { Json }
import server/http { Anyone, Request, Response, Staff }
import server/verbs { Verbs }
import ./fragments { Effect, Fragment, Price, Strength, Target, Trigger }
import ./state { database }
import ./tables { Frame, Stats, Tables }

pub fn add_routes(edit router: http.Router<Text>) {
  router.read("GET /tables", show)

  // allow(mass-assignment): the designer sets all of a frame's numbers.
  router.write("PATCH /tables", change)
}

data FrameView is Json { name: Frame, stats: format.Flat<Stats> }

// `price` includes `surcharge`.
data FragmentView is Json { name: Text, text: Text, price: Int, surcharge: Int, strength: Int? }

pub data TablesView is Json {
  frames: List<FrameView>,
  triggers: List<FragmentView>,
  targets: List<FragmentView>,
  effects: List<FragmentView>,
}

fn fragment_view(tables: Tables, fragment: Fragment) -> FragmentView {
  (text, strength): (Text, Int?) = match fragment {
    :trigger(trigger) => (trigger.words, none)
    :target(target) => (target.words, none)
    :effect(effect) =>
      (effect.words(tables.strength(effect), "the target"), tables.strength(effect))
  }

  (price, surcharge) = (tables.price(fragment), tables.surcharge(fragment))
  FragmentView { name: fragment.name(), text, price, surcharge, strength }
}

pub fn view(tables: Tables) -> TablesView {
  TablesView {
    frames: Frame.all.map(frame => FrameView {
      name: frame,
      stats: format.Flat(tables.stats(frame)),
    }),
    triggers: Trigger.all.map(trigger => fragment_view(tables, :trigger(trigger))),
    targets: Target.all.map(target => fragment_view(tables, :target(target))),
    effects: Effect.all.map(effect => fragment_view(tables, :effect(effect))),
  }
}

fn show(_: Anyone, request: Request) -> TablesView {
  database.read(request, state => view(state.tables))
}

// Each is by name, and what isn't named stays as it is. `prices` are before any surcharge.
data Changes is Json {
  frames: Map<Text, Stats> = Map(),
  prices: Map<Text, Price> = Map(),
  strengths: Map<Text, Strength> = Map(),
}

fn change(designer: Staff<Text>, request: Request, changes: Changes) -> Response {
  database.write(request, designer, (state, _) => {
    for name, stats in changes.frames {
      frame = error.check_field("frames.{name}", Frame.from_name(name), "isn't a frame")
      state.tables.set_stats(frame, stats)
    }

    for name, price in changes.prices {
      fragment = error.check_field("prices.{name}", Fragment.from_name(name), "isn't a fragment")
      state.tables.set_base_price(fragment, price)
    }

    for name, strength in changes.strengths {
      effect = error.check_field("strengths.{name}", Effect.from_name(name), "isn't an effect")
      state.tables.set_strength(effect, strength)
    }

    http.json_of(200, view(state.tables))
  })
}
