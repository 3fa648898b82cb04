// Anyone may read the tables, and the designer may change them.
import error
import json { Json }
import server/http { Anyone, Request, Response, Staff }
import server/verbs { Verbs }
import ./fragments { Effect, Fragment, Price, Strength }
import ./state { database }
import ./tables { Frame, Stats }
import ./tables_view { TablesView }

pub fn add_routes(edit router: http.Router<Text>) {
  router.read("GET /tables", show)

  // allow(mass-assignment): the designer sets all of a frame's numbers.
  router.write("PATCH /tables", change)
}

fn show(_: Anyone, request: Request) -> TablesView {
  database.read(request, state => tables_view.of(state.tables))
}

// Each is by name, and what isn't named stays as it is. `prices` are before any surcharge.
data TableChanges is Json {
  frames: Map<Text, Stats> = Map(),
  prices: Map<Text, Price> = Map(),
  strengths: Map<Text, Strength> = Map(),
}

fn change(designer: Staff<Text>, request: Request, changes: TableChanges) -> Response {
  database.write(request, designer, (state, _) => {
    for name, stats in changes.frames {
      frame = error.check_field("frames.{name}", Frame.from_name(name), "isn't a frame")
      state.tables.set_stats(frame, stats)
    }

    for name, price in changes.prices {
      fragment = error.check_field("prices.{name}", Fragment.from_name(name), "isn't a fragment")
      state.tables.set_base_price(fragment, price)
    }

    for name, strength in changes.strengths {
      effect = error.check_field("strengths.{name}", Effect.from_name(name), "isn't an effect")
      state.tables.set_strength(effect, strength)
    }

    http.json_of(200, tables_view.of(state.tables))
  })
}
