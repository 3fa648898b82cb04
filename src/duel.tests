import ./sample_cards { sample }

test "a card that prices have outgrown sits out, and the rest close up" {
  thorn = sample(:knight, :hurt, :culprit, [:strike])
  medic = sample(:golem, :ally_falls, :neighbor, [:heal])
  var tables = Tables()
  tables.set_base_price(:effect(:strike), 5)

  duel = Duel(
    tables,
    Entry { player: "ann", deck: [thorn, medic] },
    Entry { player: "bo", deck: [medic] },
  )
  expect duel.host.fielded == [medic] and duel.host.benched == [thorn]
  expect duel.battle == fight.fight(tables, [medic], [medic])
}

expect Duel(Tables(), Entry { player: "ann", deck: [] }, Entry { player: "bo", deck: [] })
    .side_of("cy")
  is none
