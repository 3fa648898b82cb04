// Ways to read a reply.
import server/scenarios { Reply }

// One field of each of the night's price changes, as in "3, 1, 3".
pub fn changes_in(night: Reply, field: Str) -> Text {
  List
    .filled_by(night.int_at("price_changes.size"), i => night.json_at("price_changes.{i}.{field}"))
    .join(", ")
}

// The night of each row on a page of nights or of duels, as in "5, 4".
pub fn nights_in(page: Reply, list: Str) -> Text {
  field = if list == "nights" { "number" } else { "night" }
  List.filled_by(page.int_at("{list}.size"), i => page.json_at("{list}.{i}.{field}")).join(", ")
}

// One field of each result, as in "won, lost, null".
pub fn results_in(series: Reply, field: Str) -> Text {
  List
    .filled_by(series.int_at("results.size"), i => series.json_at("results.{i}.{field}"))
    .join(", ")
    .replace(`"`, "")
}

// The names in a list of cards, as in "Wall, Thorn".
pub fn names_in(reply: Reply, list: Str = "cards") -> Text {
  List.filled_by(reply.int_at("{list}.size"), i => reply.text_at("{list}.{i}.name")).join(", ")
}

// The sides of whoever is reading the duel, and of their opponent.
pub fn sides_in(duel: Reply) -> (Text, Text) {
  if duel.text_at("side") == "host" { ("host", "guest") } else { ("guest", "host") }
}

// How a spar went, as in "won in 25 lines", or why it was refused, as in "422 over_allowance".
pub fn ending(reply: Reply) -> Text {
  if reply.status() != 200 { return "{reply.status()} {reply.text_at("error")}" }
  "{reply.text_at("outcome")} in {reply.int_at("log.size")} lines"
}

// How a change went, as in "costs 7", or why it was refused, as in "422 over_allowance".
pub fn verdict(reply: Reply) -> Text {
  if reply.status() != 200 { return "{reply.status()} {reply.text_at("error")}" }
  "costs {reply.int_at("cost")}"
}

// Each row of a spar's report, as its reactions, damage, healing and falls.
pub fn rows_in(reply: Reply) -> List<Text> {
  List.filled_by(reply.int_at("report.size"), slot => {
    ["reactions", "damage", "healing", "falls"]
      .map(field => reply.json_at("report.{slot}.{field}"))
      .join(", ")
  })
}
