// Ways to read a reply.
import server/scenarios { Reply }

// The path of each row of a list, as in "cards.0".
pub fn rows_of(reply: Reply, list: Str) -> List<Text> {
  List.filled_by(reply.int_at("{list}.size"), at => "{list}.{at}")
}

pub fn row_named(reply: Reply, list: Str, name: Str) -> Text {
  rows_of(reply, list).first_where(row => reply.text_at("{row}.name") == name)
    else panic("no row has that name")
}

// One field of each row of a list, as in "Wall, Thorn" or "3, null, 1".
pub fn column(reply: Reply, list: Str, field: Str) -> Text {
  rows_of(reply, list).map(row => reply.json_at("{row}.{field}")).join(", ").replace(`"`, "")
}

// Why a request was refused, as in "422 over_allowance".
pub fn refusal(reply: Reply) -> Text { "{reply.status()} {reply.text_at("error")}" }

// The sides of whoever is reading the duel, and of their opponent.
pub fn sides_in(duel: Reply) -> (Text, Text) {
  if duel.text_at("side") == "host" { ("host", "guest") } else { ("guest", "host") }
}

// How many fragments the reader found in a page of duels.
pub fn prizes_in(duels: Reply) -> Int {
  rows_of(duels, "duels").sum(row => duels.int_at("{row}.prizes.size"))
}

// How a spar went, as in "won in 25 lines".
pub fn ending(spar: Reply) -> Text {
  expect spar.status() == 200
  "{spar.text_at("outcome")} in {spar.int_at("log.size")} lines"
}

// Each row of a spar's report, as its reactions, damage, healing and falls.
pub fn report_in(spar: Reply) -> List<Text> {
  rows_of(spar, "report").map(row => {
    ["reactions", "damage", "healing", "falls"].map(it => spar.json_at("{row}.{it}")).join(", ")
  })
}
