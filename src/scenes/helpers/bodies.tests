// The JSON that a client sends for a card, and for the parts of a spar.
import json

pub fn card_json(name: Str, frame: Str, trigger: Str, target: Str, effects: List<Text>) -> Text {
  json.object()
    .put("name", name)
    .put("frame", frame)
    .put("trigger", trigger)
    .put("target", target)
    .put("effects", effects)
    .finish()
}

pub fn thorn() -> Text { card_json("Thorn", "knight", "hurt", "culprit", ["strike"]) }

pub fn medic(name: Str = "Medic") -> Text {
  card_json(name, "golem", "ally_falls", "neighbor", ["heal"])
}

// It still fits after two rises of each part.
pub fn spite() -> Text { card_json("Spite", "wisp", "hurt", "culprit", ["strike"]) }

pub fn wall() -> Text {
  card_json("Wall", "knight", "duel_begins", "itself", ["shield"])
}

pub fn nurse() -> Text {
  card_json("Nurse", "scout", "round_begins", "neighbor", ["heal"])
}

pub fn storm() -> Text {
  card_json("Storm", "wisp", "round_begins", "all_enemies", ["strike"])
}

pub fn own(id: Str) -> Text { json.object().put("id", id).finish() }

pub fn against_cards(cards: [Text]) -> Text { `{"cards":[` + cards.join(",") + "]}" }

pub fn against_duel(id: Str) -> Text { json.object().put("duel", id).finish() }

pub fn against_recent(count: Int) -> Text { json.object().put("recent", count).finish() }
