// The JSON that a client sends for a card, and for the parts of a spar.
import json
import ../../card { Card }
import ../../sample_cards

pub fn card_json(name: Str, frame: Str, trigger: Str, target: Str, effects: List<Text>) -> Text {
  json.object()
    .put("name", name)
    .put("frame", frame)
    .put("trigger", trigger)
    .put("target", target)
    .put("effects", effects)
    .finish()
}

fn json_of(card: Card) -> Text {
  effects: List<Text> = card.effects.map(effect => effect.name)
  card_json(card.name, card.frame.name, card.trigger.name, card.target.name, effects)
}

pub fn thorn() -> Text { json_of(sample_cards.thorn) }
pub fn medic(name: Str = "Medic") -> Text { json_of(Card { ..sample_cards.medic, name }) }
pub fn wall() -> Text { json_of(sample_cards.wall) }
pub fn spite() -> Text { json_of(sample_cards.spite) }
pub fn storm() -> Text { json_of(sample_cards.storm) }

pub fn nurse() -> Text {
  card_json("Nurse", "scout", "round_begins", "neighbor", ["heal"])
}

pub fn own(id: Str) -> Text { json.object().put("id", id).finish() }
pub fn against_cards(cards: [Text]) -> Text { `{"cards":[` + cards.join(",") + "]}" }
pub fn against_duel(id: Str) -> Text { json.object().put("duel", id).finish() }
pub fn against_recent(count: Int) -> Text { json.object().put("recent", count).finish() }
