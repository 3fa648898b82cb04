# Reviews

## 2027-01-07, at 93737b0
No bug was found.

### What was tried
All but the clock changes ran on the built server.
- About 15,000 random forgings, changes, dismantlings, deck settings and spars, by seven players over
  80 nights, with the tables changing and 20 kills. Statuses, cards, fragments, winners, spar reports
  and surcharges matched a separate model. Every duel still replayed as it was at the end.
- `PATCH /cards/:id` with nulls, repeated and unknown fields, odd names, a stranger, the designer,
  reused `idempotency-key`s, a retry after a kill, and 300 rounds of four changes at once.
- Six nights for 450 decks, each with a card changed and the server killed between duels. Every deck
  hosted once, visited once and got its prizes once.
- Paging, joining under a deleted player's name, and README.md's example as it's written.
- A data folder behind a link, which works. A second server on one folder, and a journal that's cut
  short, both refuse to start and say why.
- In a simulation: a clock that's 30 days fast and then put right, one that's set back over midnight,
  and an outage over the first midnight. No night was lost, and none came twice for one midnight.

### For the owner to decide
These are gaps that README.md or NOTES.md names or touches on. Each was seen, and could hurt a player.
1. **Two accounts can keep another player's deck at home.** Ann's deck was Thorn (knight, hurt, culprit,
   strike). Two other accounts each fielded those parts in a wisp. Ann dueled on the first night, and
   on none of the next 19. README.md calls this accepted.
2. **A card near its allowance can sit out every other night, with nobody meaning harm.** Two players
   who each fielded just Thorn had 2, 0, 2, 0… duels over ten nights. A night at home finds no fragments.
3. **Public totals can give a card away.** After that first night, `GET /nights/1` showed a caller who
   wasn't signed in 2 copies in 2 decks for each of hurt, culprit and strike.
4. **The designer can read a lone deck's parts.** Pricing each fragment at 99 in turn, for 25 extra
   nights, gave no duel for just hurt, culprit and strike.
5. **A flood of spars slows others' rematches past NOTES.md's two seconds.** Nine accounts sparred the
   largest decks nonstop, over 64 and then 400 connections. A tenth player's twenty longest rematches
   took 1.5 to 2.5 s, against 0.07 s when idle, on four cores that the load shared. Their card reads
   and changes, and nights, stayed under 0.05 s. Should spars be limited, or the promise narrowed?
6. **Card names outlast their account.** After Bob's `DELETE /me`, Ann's duel had null for his name, but
   still showed his card's name, "Secret bob". Nobody can remove a personal or abusive one from a duel.

## 2027-01-07, second review, at eb2bea6
No bug was found. This one looked where the review above didn't.

### What was tried
All but the last ran on the built server.
- 18,000 spars of random decks, under the first tables and extreme ones. Each log line's kind, cards and
  numbers, the first mover and the outcome matched a separate model.
- Twelve nights for 10,000 decks, with 18 kills or stops. A night took 3 to 6 s. Each deck got its duels
  and prizes once, and 2,000 of the 120,000 duels were replayed and checked against the model.
- Upgrades from 99b451e and cca1813, each killed in the middle of a night for 900 decks. The night
  finished, old duels replayed as they were, and surcharges of 5 came down to 2.
- 400 players leaving during a night while they forged and set decks, and writes that failed for 3 s
  during another. Everyone else got both duels.
- Pages, replays and rematches of 13,000-line duels, 24 at once during a night. With `STET_MEMORY` at
  256M or 128M, some rematches got 503 or 507, but the server and the night went on.
- Logging out, odd and taken player names, the `DESIGNER_` settings naming a player, malformed
  `PATCH /tables` and `PUT /deck` bodies, and overlong ids.
- In a simulation: a disk that's full over two midnights, an extra night begun seconds before midnight,
  and forty days' running. Each gave the nights that NOTES.md promises.

### For the owner to decide
These follow the six above, which are still open. Each was seen, and none clearly breaks a stated rule.
7. **One person can crowd out everyone's opponents, for good.** One address made 601 accounts in 11 s,
   each with a wisp of ally_falls, neighbor and heal, and logged them out. All 40 of Ann's next duels were
   against those, and none against Bob. Her golem with those parts ended up benched, at a cost of 10.
   The designer has no route to remove an account, and each duel is kept, at about 2 KB.
8. **A benched card blocks other changes to its deck.** A night raised Thorn to 10 in Ann's deck of Thorn
   and Medic. `PUT /deck` then got 422 `over_allowance` for adding a third card, and even for the deck
   as it stood. She has to change Thorn, wait, or drop it and put it back by hand when its price falls.
9. **The only designer can delete their account in one call.** Within ten minutes of a login, `DELETE /me`
   needs no password, and a player's went through with a wrong one. Another caller then joined as "dee",
   though without the role. There was no designer until a restart with a new `DESIGNER_NAME`.
10. **Names can be invisible, or pass for another's.** A card could be named just U+00AD, U+3164 or U+FFFE,
    though NOTES.md says "printable" and a name of spaces gets 400. A player could join as "dee" with a
    Cyrillic е, while the designer had that name.
11. **A bad `from` starts the list again.** `GET /duels?from=zz` and `GET /nights?from=1` each gave 200
    with the newest page, so a client that garbles `next` gets the same rows again with no warning.

## What the owner decided
Gaps 7, 8, 9 and 11 were mended, and the promise in gap 5 was narrowed. README.md and NOTES.md say what
holds now. The other gaps are accepted as they are.
