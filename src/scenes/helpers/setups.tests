// The games that tests of more than one subject begin with.
import json
import server/scenarios { TestClient }
import ./bodies { medic, nurse, thorn, wall }
import ./steps { build_deck, log_in, run_night, sign_up }

// Ann's Thorn beats Bob's Wall twice, and the next night loses twice to his Wall and Nurse. Returns
// Ann, Bob and the designer.
pub fn after_two_nights() -> (TestClient, TestClient, TestClient) {
  (ann, bob, dee) = (sign_up("ann"), sign_up("bob"), log_in("dee"))
  build_deck(ann, [thorn()])
  build_deck(bob, [wall()])
  run_night(dee)
  ids: List<Text> = [
    bob.get("/deck").text_at("cards.0.id"),
    bob.post("/cards", nurse()).text_at("id"),
  ]
  expect bob.put("/deck", json.object().put("cards", ids).finish()).status() == 200
  run_night(dee)
  (ann, bob, dee)
}

// Ann forges Thorn and then Wall, and her deck is Wall and then Thorn. Returns Ann, and the paths
// of Thorn and Wall.
pub fn with_thorn_and_wall() -> (TestClient, Text, Text) {
  ann = sign_up("ann")
  ids = [thorn(), wall()].map(card => ann.post("/cards", card).text_at("id"))
  expect ann.put("/deck", json.object().put("cards", ids.reversed()).finish()).status() == 200
  (ann, "/cards/{ids[0]}", "/cards/{ids[1]}")
}

// Ann's deck is Thorn and Medic, and Bob's is a Thorn of his own. After a night, Thorn costs 10 and
// doesn't fit. Returns Ann, the designer, and the ids of her Thorn and Medic.
pub fn with_thorn_benched() -> (TestClient, TestClient, Text, Text) {
  (ann, bob, dee) = (sign_up("ann"), sign_up("bob"), log_in("dee"))
  build_deck(ann, [thorn(), medic()])
  build_deck(bob, [thorn()])
  run_night(dee)
  deck = ann.get("/deck")
  expect deck.int_at("cards.0.cost") == 10 and deck.json_at("cards.0.fits") == "false"
  (ann, dee, deck.text_at("cards.0.id"), deck.text_at("cards.1.id"))
}
