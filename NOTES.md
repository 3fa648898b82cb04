# Notes

## Open questions about the spec
None.

## What must always hold
1. No card is forged, added to my deck or sent to fight if its parts cost more than its frame allows.
   Nor is a card altered, even in its name, unless it then fits.
2. Every chain of reactions ends, even when two cards keep triggering each other, and so does every
   duel and every spar.
3. A past duel always replays with the cards and prices that it had, even after a player has gone.
4. I never lose a fragment, and nobody uses one in two cards at once.
5. My deck gets its duels each night, and gets them once, even if the server stops halfway.
6. A night raises only overused fragments, never to more than 2 above the designer's price, and moves
   no price by more than 1. One deck alone can't keep a rise from wearing off.
7. Nobody else changes my cards or my deck. Only I or the designer may remove my whole account, and
   never by a request with a wrong password. That changes nobody else's cards, deck or fragments.
8. Nobody else is shown a card of mine that hasn't fought them, even by a spar. Prices, each night's
   number of duels and its totals over two or more decks are public. A fragment's totals are null
   where fewer than two decks fielded it, on past nights too. When only one deck duels in a night,
   nothing that others can read depends on what was in it.
9. A spar goes exactly as a night's duel would with the same cards, sides and tables, and changes
   nothing: no card, deck, fragment, duel, night or price, now or later.
10. A change to a card happens whole or not at all, so after a refusal my cards, deck and fragments
    are as they were. It touches no other card, and never moves, adds or drops a card in my
    collection or my deck.
11. Following `next` gives each of my duels, and each night, exactly once.

## Other rules
Nights
- Night is midnight UTC, for everyone.
- A deck duels for as long as its account lasts, even if its player never comes back. Duels are kept
  for good, and nothing caps the number of accounts.
- A deck that's alone duels a copy of itself, once, and its player gets both sides' prizes.
- A deck with no card that fits stays home, and finds nothing. Benched cards don't count as use.
- A night uses the tables that it began with, and each deck as it was when the night came to it.
- After an outage of any length, one night is made up. If midnight comes during a night, the next
  begins when that one is over. A night with no decks still lets price rises wear off.
- The designer's changes apply at once, so they can bench cards. They leave surcharges in place.
  Prices and allowances are 0 to 99, attack 0 to 99, health and strengths 1 to 99, and charges 1 to 5.

Cards
- A name is 1 to 40 printable characters. Names can still be invisible or look alike, which is
  accepted: a card may be named just U+3164, and a player may join as "dee" with a Cyrillic letter.
- An effect may come twice, and then takes two fragments.
- A dismantled card leaves the deck.
- Putting a card's effects in another order alters it, so it has to fit.

Duels
- If the decks cost the same, the host goes first. Equal health at the end is a draw, even at 0.
- The cards close up over benched ones. Slots and log lines count from 0.
- A card isn't its own ally. Its neighbor is the more wounded of the nearest standing allies on
  either hand. The weakest enemy has the least health, and the strongest the most attack. Ties go to
  the left.
- The culprit is whoever did the hurting, healing or felling. For "whenever this attacks" it's the
  card attacked, and at the start of a duel or a round it's the enemy opposite.
- Cards that one event triggers react in turn order. A card's effects all land before anyone reacts
  to them. The start of the duel has a set of charges of its own.
- A reaction with no standing target is dropped, and takes no charge. So is that of a card that has
  fallen meanwhile, unless its trigger is its own fall. Nothing brings back a fallen card.
- Damage that a shield takes, and healing at full health, trigger nothing.
- Shields, stuns and changes to attack add up, and last until they're used or the duel ends. A
  stunned card still reacts.
- A replay that wouldn't match the saved log gets 500. The saved log can still be read.

Spars
- Any duel can be rematched as soon as it's listed.
- If I dueled myself, I host the rematch, and the cards that I had benched then aren't against me.
- A null in a request is malformed, so `"deck": null` gets 400, and doesn't mean my current deck.
- A report's `slot` is the card's place in the fight, after the cards have closed up over benched ones.

Accounts
- Deleting an account removes its fragments, cards and deck. Its duels are kept, with the cards'
  names, and opponents see null for the player's name. A deck that's already entered still duels.
- `DELETE /me` reads `password` from its body. A null counts as leaving it out, and one that's empty
  or isn't text is wrong.
- From one address, `DELETE /me` tries five wrong passwords at once, and the sixth to the tenth after
  1.5 seconds each. It then gives 429, even for the right one, and tries one every 30 seconds.
- `DELETE /players/:id` takes no password, and ignores any body. It bans nobody: anyone may then join
  under that name.
- The designer can delete their own account too. The `DESIGNER_` settings then need a new name to
  add another, and anyone may join under the old one.
- An account may use 1,000 `idempotency-key`s in a day, which is enough to rebuild a full workshop
  eight times. A write with one more gets 429. Retries, and writes without a key, still work.
