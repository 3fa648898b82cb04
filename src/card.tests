import ./sample_cards { sample }

test "a card costs the sum of its parts, and may cost exactly its allowance" {
  var tables = Tables()
  healer = sample(:golem, :ally_falls, :neighbor, [:heal, :heal])
  expect healer.cost(tables) == 6 and healer.fits(tables)

  tables.set_base_price(:target(:neighbor), 2)
  expect healer.cost(tables) == 7 and not healer.fits(tables)
}

test "a card's parts are what it uses" (card: Card, fragment: Fragment) {
  expect card.parts().count(part => part == fragment) == card.uses(fragment)
}

expect sample(:wisp, :ally_falls, :neighbor, [:heal]).rules_text(Tables())
  == "Whenever an ally falls, heal a neighbor for 2."

expect sample(:wisp, :falls, :all_enemies, [:strike, :stun]).rules_text(Tables())
  == "When this falls, strike every enemy for 2, then stun them for 1 attack."

expect CardName.of(each("", "  ", "a\nb", "a".repeat(41))) is none
expect CardName.of("é".repeat(40)) is not none
