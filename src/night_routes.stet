// Nights begin by themselves at midnight UTC, and anyone may read how they went.
import error
import json { Json }
import server/http { Anyone, Request, Response, Staff }
import server/jobs
import server/verbs { Verbs }
import ./market { PriceChange, Usage }
import ./nights
import ./paging { Wanted }
import ./promised
import ./state { database, Night }

pub fn add_routes(edit router: http.Router<Text>) {
  router.read("GET /nights", list)
  router.read("GET /nights/:number", show)
  router.write("POST /nights", begin_now)

  // If the last night is still under way, this fails, and is tried again until that's over.
  router.background(() => {
    jobs.every(database, "begin a night", 24h, (state, tx) => {
      _ = nights.begin(edit state, tx.now)
    })
  })

  router.background(() => {
    jobs.when_due(database, state => state.nights.times(it => it.due), nights.advance)
  })
}

// `copies` and `decks` are null if fewer than two decks fielded it, so that none and one look
// alike.
data PriceChangeView { fragment: Text, before: Int, after: Int, copies: Int?, decks: Int? }
PriceChangeView is Json { writes_null = true }

data NightView is Json {
  number: Int,
  began_at: Moment,
  is_over: Bool,
  duels: Int,
  price_changes: List<PriceChangeView>,
}

fn change_view(change: PriceChange, usage: Usage) -> PriceChangeView {
  PriceChange { fragment, before, after } = change
  is_shared = usage.is_shared(fragment)
  PriceChangeView {
    fragment: fragment.name(),
    before,
    after,
    copies: if is_shared { usage.copies_of(fragment) } else { none },
    decks: if is_shared { usage.decks_with(fragment) } else { none },
  }
}

fn view(number: Int, night: Night) -> NightView {
  price_changes = night.price_changes.map(change => change_view(change, night.usage))
  is_over = night.phase is :over
  NightView { number, began_at: night.began_at, is_over, duels: night.duels, price_changes }
}

// All that a night's view gives away about the decks is how many have dueled, and the totals for
// fragments that two or more decks fielded and whose prices moved. README.md says what can be
// worked out from those.
pub proof fn shows_only_totals(number: Int, a: Night, b: Night) {
  require a.began_at == b.began_at and (a.phase is :over) == (b.phase is :over)
  require a.duels == b.duels and a.price_changes == b.price_changes
  require every change in a.price_changes {
    (decks_a, decks_b) = (a.usage.decks_with(change.fragment), b.usage.decks_with(change.fragment))
    (decks_a < promised.min_sharing_decks and decks_b < promised.min_sharing_decks)
      or (decks_a == decks_b
        and a.usage.copies_of(change.fragment) == b.usage.copies_of(change.fragment))
  }

  claim view(number, a) == view(number, b)
}

data NightsView { nights: List<NightView>, next: Text? }
NightsView is Json { writes_null = true }

fn list(_: Anyone, request: Request, wanted: Wanted) -> NightsView {
  database.read(request, state => {
    page = paging.newest_first(state.nights.all(), wanted, view)
    NightsView { nights: page.items, next: page.next }
  })
}

fn show(_: Anyone, request: Request, number: Int) -> NightView {
  database.read(request, state => view(number, error.found(state.nights.get(number))))
}

// An extra night, so that the designer can try out a change without waiting.
fn begin_now(designer: Staff<Text>, request: Request) -> Response {
  database.write(request, designer, (state, tx) => {
    number = nights.begin(edit state, tx.now)
    http.json_of(202, view(number, state.nights.get(number) else panic("it has just begun")))
  })
}
