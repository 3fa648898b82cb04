// Following `next` through the lists of nights, duels and players.
import server/scenarios { Reply, TestClient, anonymous, kill, start }
import ../main { with_server }
import ./helpers/bodies { spite, wall }
import ./helpers/replies { column, rows_of }
import ./helpers/steps { build_deck, leave_with, log_in, run_night, sign_up }

type Garbling = replaced(Text) | cut(u8) | extended(Text) | mistyped(at: u8, char: Char)

fn garbled(next: Str, garbling: Garbling) -> Text {
  match garbling {
    :replaced(text) => text
    :cut(size) => next[..size % next.size]
    :extended(text) => next + text
    :mistyped(at, char) => "{next[..at % next.size]}{char}{next[at % next.size + 1..]}"
  }
}

// Follows `next` to the end of a list, and returns each row's JSON. On the way it sends each `next`
// in each garbled form, which has to be refused. `between_pages` may change the list.
fn read_all(
  reader: TestClient,
  list: Str,
  limit: Int,
  garblings: [Garbling],
  between_pages: fn(Reply),
) -> List<Text> {
  var rows = List<Text>(), from = ""
  loop {
    page = reader.get("/{list}?limit={limit}&from={from}")
    rows.append(rows_of(page, list).map(row => page.json_at(row)))
    if page.json_at("next") == "null" { return rows }
    from = page.text_at("next")
    between_pages(page)
    for bad in garblings.map(it => garbled(from, it)).filter(it => it != from and it != "") {
      expect reader.get("/{list}?from={bad.percent_encode()}").status() == 400
    }
  }
}

type SmallCount = Int where 1 <= it <= 4

test "nights are listed newest first, a page at a time" with scenarios {
  with_server(() => {
    dee = log_in("dee")
    for _ in 0..3 { run_night(dee) }
    page = anonymous().get("/nights?limit=2")
    expect page.int_at("nights.0.number") == 3 and page.int_at("nights.1.number") == 2
    rest = anonymous().get("/nights?from={page.text_at("next")}")
    expect rest.int_at("nights.size") == 1 and rest.int_at("nights.0.number") == 1
    expect rest.json_at("next") == "null"
  })
}

test "only a missing or empty `from` gives the newest page" with scenarios {
  with_server(() => {
    (ann, dee) = (sign_up("ann"), log_in("dee"))
    (list, number, other) = each(("nights", "number", "duels"), ("duels", "night", "nights"))
    build_deck(ann, [wall()])
    for _ in 0..5 { run_night(dee) }
    first = ann.get("/{list}?limit=2")
    expect column(first, list, number) == "5, 4"
      and ann.get("/{list}?limit=2&from=").body == first.body

    run_night(dee)
    second = ann.get("/{list}?limit=2&from={first.text_at("next")}")
    last = ann.get("/{list}?limit=2&from={second.text_at("next")}")
    expect column(second, list, number) == "3, 2" and column(last, list, number) == "1"

    for from in ["zz", "1", "null", ann.get("/{other}?limit=2").text_at("next")] {
      expect ann.get("/{list}?from={from}").status() == 400
    }

    expect sign_up("bob").get("/duels?from=zz").status() == 400
  })
}

test "following `next` gives each night and each duel once, and a garbled one gives none" (
  nights: SmallCount,
  limit: SmallCount,
  garbling: Garbling,
) with scenarios {
  with_server(() => {
    (ann, bob, dee) = (sign_up("ann"), sign_up("bob"), log_in("dee"))
    build_deck(ann, [wall()])
    build_deck(bob, [spite()])
    for _ in 0..=nights { run_night(dee) }

    for list in ["duels", "nights"] {
      on_one_page = read_all(ann, list, 50, [], _ => panic("they fit on one page"))
      expect on_one_page.size > nights
      expect read_all(ann, list, limit, [garbling], _ => { run_night(dee) }) == on_one_page
    }

    // They fought the same duels, but his list isn't hers.
    expect ann.get("/duels?from={bob.get("/duels?limit=1").text_at("next")}").status() == 400
  })
}

// The last letter of this `next` has bits to spare.
test "a `next` that's spelled another way gives the same page" with scenarios {
  with_server(() => {
    dee = log_in("dee")
    for _ in 0..300 { run_night(dee) }
    next = dee.get("/nights?limit=2").text_at("next")
    expect next.ends_with("w")
    respelled = dee.get("/nights?from={next.trim_suffix("w")}x")
    expect respelled.int_at("nights.0.number") == 298
    expect respelled.body == dee.get("/nights?from={next}").body
  })
}

// The designer joins last here, so a `next` may lead to what has become the first page.
test "removing players between pages skips nobody else" (
  limit: SmallCount,
  is_junk: [Bool; 5],
  garbling: Garbling,
) with scenarios {
  with_server(() => {
    for i in 0..5 {
      _ = sign_up(if is_junk[i] { "junk{i}" } else { "player{i}" })
    }

    expect leave_with(log_in("dee"), "dee password") == 204
    kill()
    start(["DESIGNER_NAME=eve", "DESIGNER_PASSWORD=eve password"])
    eve = log_in("eve")

    on_one_page = read_all(eve, "players", 50, [], _ => panic("they fit on one page"))
    expect on_one_page.size == 6
    expect on_one_page == read_all(eve, "players", limit, [garbling], page => {
      for at in 0..limit {
        if page.text_at("players.{at}.name").starts_with("junk") {
          expect eve.delete("/players/{page.text_at("players.{at}.id")}").status() == 204
        }
      }
    })
  })
}
