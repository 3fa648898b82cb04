# Reviews

## 2027-01-07, at 93737b0
No bug was found.

### What was tried
All but the clock changes ran on the built server.
- About 15,000 random forgings, changes, dismantlings, deck settings and spars, by seven players over
  80 nights, with the tables changing and 20 kills. Statuses, cards, fragments, winners, spar reports
  and surcharges matched a separate model. Every duel still replayed as it was at the end.
- `PATCH /cards/:id` with nulls, repeated and unknown fields, odd names, a stranger, the designer,
  reused `idempotency-key`s, a retry after a kill, and 300 rounds of four changes at once.
- Six nights for 450 decks, each with a card changed and the server killed between duels. Every deck
  hosted once, visited once and got its prizes once.
- Paging, joining under a deleted player's name, and README.md's example as it's written.
- A data folder behind a link, which works. A second server on one folder, and a journal that's cut
  short, both refuse to start and say why.
- In a simulation: a clock that's 30 days fast and then put right, one that's set back over midnight,
  and an outage over the first midnight. No night was lost, and none came twice for one midnight.

### For the owner to decide
These are gaps that README.md or NOTES.md names or touches on. Each was seen, and could hurt a player.
1. **Two accounts can keep another player's deck at home.** Ann's deck was Thorn (knight, hurt, culprit,
   strike). Two other accounts each fielded those parts in a wisp. Ann dueled on the first night, and
   on none of the next 19. README.md calls this accepted.
2. **A card near its allowance can sit out every other night, with nobody meaning harm.** Two players
   who each fielded just Thorn had 2, 0, 2, 0… duels over ten nights. A night at home finds no fragments.
3. **Public totals can give a card away.** After that first night, `GET /nights/1` showed a caller who
   wasn't signed in 2 copies in 2 decks for each of hurt, culprit and strike.
4. **The designer can read a lone deck's parts.** Pricing each fragment at 99 in turn, for 25 extra
   nights, gave no duel for just hurt, culprit and strike.
5. **A flood of spars slows others' rematches past NOTES.md's two seconds.** Nine accounts sparred the
   largest decks nonstop, over 64 and then 400 connections. A tenth player's twenty longest rematches
   took 1.5 to 2.5 s, against 0.07 s when idle, on four cores that the load shared. Their card reads
   and changes, and nights, stayed under 0.05 s. Should spars be limited, or the promise narrowed?
6. **Card names outlast their account.** After Bob's `DELETE /me`, Ann's duel had null for his name, but
   still showed his card's name, "Secret bob". Nobody can remove a personal or abusive one from a duel.
