# Forge a Card

Forge a Card is an HTTP service for a card game, made for players who enjoy designing cards more than
playing them. Players forge cards from the fragments that they collect, and line up a deck. Each night
the decks duel by themselves. Players come back to full logs, new fragments and higher prices on what
everyone was using.

## The game

**A card** has a trigger, a target and one to three effects, as in "Whenever an ally falls, heal a
neighbor for 2." Each of those parts is a *fragment*. New players get a kit of fragments, and the rarer
ones are only found in duels. A player's *deck* is up to five of their cards, from left to right.

**A frame** is the body that a card's parts are set in. It gives the card its attack, its health, its
charges and an *allowance*. A card costs the sum of its fragments' prices, and it *fits* if that's no
more than the allowance. Only a card that fits can be forged. Frames are free, and frailer ones allow
more.

**The designer** runs the game, and sets the *tables*, which hold each fragment's price, each effect's
strength and each frame's numbers.

**A duel** is between two decks, the *host* and the *guest*. It lasts until a side has fallen, or for
12 rounds, and the side with more health left wins. In a round the cards take turns from left to right,
with the cheaper deck's first in each slot. Each attacks the enemy opposite, or else the nearest.
There's no luck in it.

**Reactions** happen one at a time, in the order that they were triggered, and may trigger more.
Each takes one of the card's charges, which come back when the next round begins. So two cards that
keep setting each other off stop when one runs out.

**Each night** the decks are drawn into a ring, and each duels both of its neighbors there. Both
sides of a duel find a random fragment, and the winner finds two.

**A spar** is a practice duel, which is fought at once and changes nothing. It may use *drafts*, which
are cards that haven't been forged.

**Prices** are the designer's, plus a surcharge. As a night ends, the first of these that applies
moves each fragment's surcharge:
- It falls by 1 if it's above 2, as it may be in an earlier release's data.
- It falls by 1, but not below 0, if fewer than two decks fielded the fragment, or its use was no
  more than average.
- It rises by 1 if it's below 2 and the fragment was overused: fielded more than one and a half times
  as often as the average trigger, target or effect, whichever it is.
- Otherwise it stays.

Every card is priced from today's tables, however old it is. One that no longer fits its frame is
*benched*: it stays in its deck and sits out until it fits again, while the rest of the deck duels. One
deck can't hold a rise, but any two can, so a player with a second account can keep others' cards on
the bench. A card that's near its allowance may also sit out every other night. Both are accepted.

NOTES.md has the finer points of the game.

## Running it

Build the server and start it. The two `DESIGNER_` settings create the designer's account, and are
only needed the first time.

    stet build
    DESIGNER_NAME=dee DESIGNER_PASSWORD='a designer password' tmp/main

It listens on `HOST`:`PORT` (127.0.0.1:8080), and keeps its data in the folder `DATA` (data/). When
it's deployed, `HOSTS` lists the names that it answers to.

### A first duel

Run these in a second shell, against a new server. They need Python 3, and curl 7.82 or later. The
lines that begin with `#>` show what's printed.

First, two players join. `show` prints a part of a JSON reply, which it calls `it`, and `token` joins
or logs in.

    api=127.0.0.1:8080
    show() { python3 -c "import json, sys; it = json.load(sys.stdin); print($1)"; }
    token() { curl -s $api/$1 --json '{"name":"'$2'","password":"'"$3"'"}' | show 'it["token"]'; }
    ann="Authorization: Bearer $(token join ann 'a long password')"
    bob="Authorization: Bearer $(token join bob 'another long password')"

Each of them forges a card, and makes it their deck.

    thorn=$(curl -s $api/cards -H "$ann" --json '{"name":"Thorn","frame":"knight",
      "trigger":"hurt","target":"culprit","effects":["strike"]}' | show 'it["id"]')
    curl -s -X PUT $api/deck -H "$ann" --json '{"cards":["'$thorn'"]}' | show 'it["cards"][0]["text"]'
    #> Whenever this is hurt, strike the culprit for 2.

    wall=$(curl -s $api/cards -H "$bob" --json '{"name":"Wall","frame":"knight",
      "trigger":"duel_begins","target":"itself","effects":["shield"]}' | show 'it["id"]')
    curl -s -X PUT $api/deck -H "$bob" --json '{"cards":["'$wall'"]}' | show 'it["cards"][0]["text"]'
    #> When the duel begins, shield itself for 2.

The designer begins a night, so that nobody has to wait for midnight. The two decks duel twice, and
each hosts once.

    dee="Authorization: Bearer $(token login dee 'a designer password')"
    curl -s -X POST $api/nights -H "$dee" > /dev/null; sleep 1
    curl -s $api/nights/1 | show 'it["duels"], "duels"'
    #> 2 duels

Ann finds the duel that she hosted, and reads how it ended and how it began.

    duel=$(curl -s $api/duels -H "$ann" | show '{d["side"]: d["id"] for d in it["duels"]}["host"]')
    curl -s $api/duels/$duel -H "$ann" | show 'it["outcome"], "against", it["opponent"]'
    #> won against bob

    curl -s $api/duels/$duel -H "$ann" | show '"\n".join(line["text"] for line in it["log"][:8])'
    #> The duel begins.
    #> Wall (guest 0) reacts to line 0.
    #> Wall (guest 0) gains 2 shield, and has 2.
    #> Round 1 begins.
    #> Wall (guest 0) attacks Thorn (host 0).
    #> Thorn (host 0) takes 3 damage, and has 9 health.
    #> Thorn (host 0) reacts to line 5.
    #> Wall (guest 0) blocks 2 damage, and has 0 shield.

She doesn't have to wait for another night to try a new design. This spar fights her latest duels
again with a draft, and changes nothing.

    curl -s $api/spars -H "$ann" --json '{"against":{"recent":5},"deck":[{"name":"Storm",
      "frame":"wisp","trigger":"round_begins","target":"all_enemies","effects":["strike"]}]}' |
      show '"won", it["won"], "and lost", it["lost"]'
    #> won 0 and lost 2

## Routes

Requests and replies are JSON. A player sends their token in the header `Authorization: Bearer`.

| Route | Who | What it does |
|-|-|-|
| `POST /join`, `POST /login` | anyone | Take `name` and `password`, and return a bearer `token` |
| `POST /logout`, `DELETE /me` | player | End the session, or the account. Leaving takes `password`, and gets 403 if that's wrong. For ten minutes after logging in, anyone but the designer may leave it out |
| `GET /players` | designer | Each player's `id` and `name`, in the order that they joined |
| `DELETE /players/:id` | designer | Does what that player's own `DELETE /me` would. It gets 404 for an unknown or removed id, and 403 for a designer's |
| `GET /tables` | anyone | Today's frames, triggers, targets and effects, with their prices |
| `PATCH /tables` | designer | Sets any of `prices`, `strengths` and `frames`, each an object by name. A frame has `allowance`, `attack`, `health` and `charges` |
| `GET /fragments` | player | How many of each you own, and how many are spare |
| `GET /cards`, `GET /deck` | player | Your cards at today's prices, and whether each still `fits` |
| `POST /cards` | player | Forges a card. It gets 422 `over_allowance` if it costs too much, and 409 if you lack a fragment or have 60 cards |
| `PATCH /cards/:id` | player | Changes a card in place. See Changing a card |
| `DELETE /cards/:id` | player | Dismantles a card, and frees all of its fragments |
| `PUT /deck` | player | Sets up to five `cards`, by id from left to right. An empty deck stays home. A card that doesn't fit gets 422 `over_allowance`, unless it's already in your deck, where it may stay in any slot |
| `GET /nights`, `GET /nights/:number` | anyone | Each night's progress, and the prices that it moved |
| `POST /nights` | designer | Begins an extra night now |
| `GET /duels` | player | Your duels, with their outcomes and your prizes |
| `GET /duels/:id` | its players | The cards that fought, your own benched ones, that night's tables and the full log |
| `GET /duels/:id/replay` | its players | The same, fought again from the saved cards and tables |
| `POST /spars` | player | Fights practice duels at once, and saves nothing. See Sparring |
| `GET /healthz` | anyone | Whether the server is ready |

Nights and duels are listed newest first. For those and for players, pass a page's `next` as `?from=`,
and `?limit=` up to 50. A missing or empty `from` gives the first page. One that's garbled, or is from
another list, gets 400, unless it still reads as a real `next`. For example, some changes to the last
letter of a `next` for nights make no difference, and get the same page as the real one.

One address may make 600 accounts at once, and then one more every 6 seconds, which is 600 an hour.
Past that, `POST /join` gets 429. A whole IPv6 /48 counts as one address, and a restart begins the
count again.

## Changing a card

`PATCH /cards/:id` takes one or more of `name`, `frame`, `trigger`, `target` and `effects`, as
`POST /cards` does. The rest stay as they are, and `effects` replaces the whole list. The reply is the
card as `GET /cards` now shows it. It keeps its id, its place among your cards and its slot in the
deck, and the fragments that it no longer uses are spare again. You can do this with 60 cards too.

A refused change does nothing. The first refusal that applies is given:
1. 400 for a malformed request, such as one with no field, an unknown field or a null.
2. 404 for a card that isn't yours.
3. 409 `not_enough_fragments` if you're short of one. It may use those that are already in it.
4. 422 `over_allowance` if anything about it would change, even its name, and it wouldn't then fit
   today. A request that alters nothing gets 200, whether or not the card fits.

## Sparring

`POST /spars` fights under the usual rules and today's tables, even during a night. Twenty rematches of
the longest duels take under two seconds on a server where nobody else is sparring. Spars are
unlimited, so a flood of them may slow others' spars, but it doesn't stall a night or other requests.
Those that take real work, such as a full page of the longest duels, share the processor with it.

`deck` lists one to five cards from left to right. Each is `{"id": …}` for one of your own, or a draft
with the five fields of `POST /cards`, whose fragments you needn't own. Without `deck`, your current
deck spars, and its cards that don't fit sit out. `against` has exactly one of these:

| Field | Whom you face | The reply |
|-|-|-|
| `cards` | A list like `deck`. You're the host | `side`, `outcome`, `first_to_move`, `host`, `guest`, `tables` and `log`, as in a duel. On both sides, `benched` is the cards that sat out of this spar |
| `duel` | The cards that your opponent fielded in that duel of yours, less those that don't fit today. You take the side that you had | The same |
| `recent` | That rematch, for up to that many of your latest duels, from 1 to 20 | `results`, newest first, each with `duel`, `opponent`, `was` and `outcome`, which is null if none of the opponent's cards fit. `won`, `lost`, `drew` and `skipped` count them |

Every reply also has:
- `report`: a row for each of your cards that fits, summed over the fights, with `slot`, `name`,
  `reactions`, `damage` to enemies, `healing` to your side and `falls`. Blocked damage and overkill
  don't count.
- `missing`: the `name` of each fragment that your side uses more of than you own, and the `count`
  that you're short. Those in your other cards count as owned.

The first refusal that applies is given:
1. 400 for a malformed request.
2. 404 for a card or a duel that isn't yours.
3. 422 `repeated_card` for an id that comes twice in one list.
4. 422 `over_allowance` for a listed card or draft that doesn't fit today.
5. 422 `nothing_to_field` if your current deck is to spar and has no card that fits, or a `duel`'s
   opponent has none.

## What others can see

Your opponent in a duel sees your name and the cards that you fielded. For them, `benched` on your
side is null, whether or not you had any. Nobody else is shown your collection, your benched cards or
those that you leave out of your deck. An opponent can go on sparring against the cards that fought
them, even after you dismantle those or leave.

Anyone, signed in or not, can read the prices, and these totals for each night:
- How many duels it had, which is how many decks had a card that fit.
- For each fragment whose price rose or fell, how many `copies` were fielded, and by how many `decks`.
  Both are null if that's fewer than two decks, so none and one look alike.

When only one deck duels, every surcharge falls and every count is null, whatever was in it. With
more decks, nothing blurs the totals. They have no players, names, frames or benched cards, and don't
say which fragments shared a card, but some things can be worked out:
- If two players each field the same single card, anyone can read off its trigger, target and effect.
- A surcharge that stayed put was on a fragment that two or more decks fielded, more than average.
- Each rise, hold or fall of a shared fragment compares it with the rest of its kind. That limits how
  many of those there were, including ones that only one deck had.
- A player can subtract their own decks and their opponents'. So by fielding a fragment themselves,
  they can learn how many copies one other deck had.
- The designer can change the tables between extra nights, and see what drops out of the totals. That
  works on a lone deck too, since a night has no duel once none of its cards fit.
- Earlier releases let one deck hold a rise. Their nights' counts are hidden in the same way, but a
  surcharge that stayed put then still shows that someone fielded that fragment, even a lone deck.
  That's accepted.

## What's proved, and what's tested

In short, it's proved that no card is forged or sent to fight if it costs more than its frame allows,
and that every chain of reactions ends. It's proved that a saved duel is never changed, and that the
release which fought it replays it with the same result. Most of the rules about fragments, prices and
who may change or see a card are proved too.

What each trigger, target and effect does is only tested. So are replays by a later release, the
reading of requests, passwords, paging, and what happens in a crash.

*Proved* means that `stet prove` has shown it for every input. *Only tested* means that `stet test`
tries examples, or generated inputs and faults. The proofs take the store's word that it keeps rows as
they were saved, and they don't cover running out of memory or time.

The headings below follow the rules in NOTES.md. A *workshop* is one player's fragments, cards and
deck. A *view* is what a reply shows, and a *job* is work that the server does by itself, such as a
night. Whatever is proved of every route and job is also checked on every write.

Several of the rules rest on three things that are only tested:
- Each route reads its request correctly, gives the proved code the real caller and the right cards
  and tables, and sends back its answer with the right status.
- Prices and allowances are looked up correctly in the tables.
- A night counts each deck once, and leaves out its benched cards.

### 1. A card has to fit its frame

Proved:
- A card is forged exactly when it fits, its fragments are spare and the workshop has room.
- A deck is set exactly when each card is the player's own, comes once, and either fits or is already
  in the deck. So no price stops a player keeping, reordering or shortening their deck.
- No route or job saves a new card, alters a card or adds one to a deck, unless it then fits.
- A duel fields exactly the cards that fit, in their order, and benches the rest.

### 2. Chains and duels end

It's proved that every chain of reactions ends, and that every duel and spar is fought to a result
without a panic, whatever the cards and tables.

What the cards do, and the order of their reactions, are only tested. Generated duels have to match a
plain version of the rules line for line (src/plain_duel.tests).

### 3. A past duel replays as it was

Proved:
- A night keeps the tables that it began with, and its duels have those tables.
- No route or job changes or removes a saved duel.
- The release that fought a duel replays it with the same log and winner.
- A duel's view has every card that fought, and the reader's benched cards, at the duel's own prices.

Each replay is also checked against the saved log before it's shown.

That a later release plays duels the same way is only tested, on 300 that the first release fought
(src/recorded/duels.txt). So are reading a duel back from disk, and the rest of its view.

### 4. Fragments aren't lost or used twice

It's proved that a player's cards never use more of a fragment than they own, and that no route or job
lowers a count in their workshop.

That a workshop lasts as long as its player's account isn't proved, but is checked on every write.

### 5. Each deck gets its duels, and gets them once

Proved:
- A deck is only entered for a player who has an account. It's entered as they left it, and no route
  or job alters that copy.
- No step of a night passes over a deck that's due to host a duel, or ends the night while one waits.
- A night that's over is never changed.

Only tested:
- Each deck is also a guest, and its duels use the copy that was entered.
- Each deck gets its duels and prizes once, through crashes, power cuts and a full disk.
- A night begins at each midnight, and gets to its end even if the clock is set back.

### 6. A night raises only overused fragments, and not far

Proved:
- A deck's fragments are counted exactly.
- The step that moves prices follows the four rules under Prices, and leaves the designer's numbers
  alone.
- No route or job moves a surcharge except as a night ends, and then no price moves by more than 1.
- A night raises only what it overused, and never to more than 2 above the designer's price.
- As a night ends, a surcharge falls if it's above 2, or if fewer than two decks were counted with
  that fragment. It stops at 0.

That a night ends by taking that step, so that an overused fragment does rise, is only tested.

### 7. Cards, decks and accounts are their player's

Proved:
- No route or job changes a player's cards or deck unless it acts for that player.
- A deck has only its player's cards, and has each of them once.

The compiler checks that only the modules of `DELETE /me` and `DELETE /players/:id` remove accounts.

Only tested:
- Only the player or the designer removes an account, and never with a wrong password.
- The job that clears away a removed player's workshop acts for that player.
- Being removed is just like leaving, even during a night or a crash.
- Only the designer changes the tables.

### 8. Others only see the cards that fought them

Proved:
- The views of a player's fragments, cards and deck don't depend on anyone else's workshop.
- A duel's view is given to its two players and to nobody else. No part of it depends on the
  opponent's benched cards.
- The same goes for what a rematch takes from a duel. It takes the player's side, and exactly the
  cards that their opponent fielded.
- A night's view tells nothing of the decks but the prices that moved, the number of duels, and the
  totals for those of the moved fragments that were counted in two or more decks.
- A night never counts more decks for a fragment than it had duels.
- When no fragment was counted in two decks, the step that moves prices gives the same ones whatever
  was fielded.

Only tested:
- No other reply or refusal gives a card away, and a spar's reply draws on nothing else of another
  player's.
- Another player's cards and duels get the same 404 as ones that don't exist.
- The public totals are shown.

Nothing checks whether the time that a reply or a night takes gives a card away. Some things can also
be worked out from the totals, as What others can see explains.

### 9. A spar goes as a duel would, and changes nothing

Proved:
- From either side, a spar has the same fielded and benched cards, first mover, log and winner as a
  duel of the same decks and tables. It's skipped exactly when none of the other side's cards fit.
- Lists of cards are accepted exactly when each id is the player's own and comes once in its list, and
  every card fits. They then give just those cards, in order.
- The current deck is accepted exactly when one of its cards fits.

The compiler checks that the route saves nothing.

Only tested:
- Everything reads the same after spars, and a night that runs meanwhile doesn't count them.
- The right refusal comes first, and `recent` finds the latest duels.
- The reply is right, with its `report` and `missing`.

### 10. A change to a card is whole, and touches no other

Proved:
- A change is refused exactly when the card isn't the player's, a fragment is short, or the card would
  be altered and wouldn't fit. The first of those reasons is given, and the workshop stays as it was.
- Otherwise the card has each field that was sent, and keeps the rest.
- The other cards, the order of the cards and of the deck, and the fragments owned stay as they were.

It's only tested that the route saves that result and nothing else, and that a change stays whole
through races, crashes and a bad disk.

### 11. Following `next` gives each row once

This is only tested, on lists and pages of generated sizes, with nights added or players removed on
the way.

### Size and speed

These are only tested. test/run.stet gives the built server a full workshop, duels of 12,000 lines, a
night of ten of those, and a night for 61 decks that's cut short by a kill. It then removes all of
those players.

It allows two seconds for twenty rematches of the longest duels while nobody else is sparring. With 16
such spars kept going, it allows the same for a night and for several other requests, but doesn't time
the spars.
