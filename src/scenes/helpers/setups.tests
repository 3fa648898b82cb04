// The games that tests of more than one subject begin with.
import server/scenarios { TestClient }
import ./bodies { medic, nurse, thorn, wall }
import ./steps { build_deck, forge, log_in, run_night, set_deck, sign_up }

// Ann's Thorn beats Bob's Wall twice, and the next night loses twice to his Wall and Nurse. Returns
// Ann, Bob and the designer.
pub fn after_two_nights() -> (TestClient, TestClient, TestClient) {
  (ann, bob, dee) = (sign_up("ann"), sign_up("bob"), log_in("dee"))
  build_deck(ann, [thorn()])
  build_deck(bob, [wall()])
  run_night(dee)
  wall_id = bob.get("/deck").text_at("cards.0.id")
  expect set_deck(bob, [wall_id, forge(bob, nurse())]).status() == 200
  run_night(dee)
  (ann, bob, dee)
}

// Ann forges Thorn and then Wall, and her deck is Wall and then Thorn. Returns Ann, and the paths
// of Thorn and Wall.
pub fn with_thorn_and_wall() -> (TestClient, Text, Text) {
  ann = sign_up("ann")
  (thorn_id, wall_id) = (forge(ann, thorn()), forge(ann, wall()))
  expect set_deck(ann, [wall_id, thorn_id]).status() == 200
  (ann, "/cards/{thorn_id}", "/cards/{wall_id}")
}

// Ann's deck is Thorn and Medic, and Bob's is a Thorn of his own. After a night, Thorn costs 10 and
// doesn't fit. Returns Ann, the designer, and the ids of her Thorn and Medic.
pub fn with_thorn_benched() -> (TestClient, TestClient, Text, Text) {
  (ann, bob, dee) = (sign_up("ann"), sign_up("bob"), log_in("dee"))
  build_deck(ann, [thorn(), medic()])
  build_deck(bob, [thorn()])
  run_night(dee)
  deck = ann.get("/deck")
  expect deck.int_at("cards.0.cost") == 10 and deck.json_at("cards.0.fits") == "false"
  (ann, dee, deck.text_at("cards.0.id"), deck.text_at("cards.1.id"))
}
