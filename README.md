# Forge a Card

An HTTP service for a card game. Players forge cards from the fragments that they collect, and line
up a deck. Each night the decks duel by themselves, and players come back to full logs, new
fragments and higher prices on what everyone was using.

## Running it

    stet build
    DESIGNER_NAME=dee DESIGNER_PASSWORD='a designer password' tmp/main

It listens on `HOST`:`PORT` (127.0.0.1:8080), and keeps its data in the folder `DATA` (data/). When
it's deployed, `HOSTS` lists the names that it answers to. The two `DESIGNER_` settings create the
designer's account, and are only needed once. In another shell:

    api=127.0.0.1:8080
    field() { python3 -c "import json, sys; print(json.load(sys.stdin)$1)"; }

    # Join, forge a card and make it your deck.
    ann="Authorization: Bearer $(curl -s $api/join --json '{"name":"ann","password":"a long password"}' | field '["token"]')"
    card=$(curl -s $api/cards -H "$ann" --json '{"name":"Thorn","frame":"knight","trigger":"hurt","target":"culprit","effects":["strike"]}' | field '["id"]')
    curl -s -X PUT $api/deck -H "$ann" --json '{"cards":["'$card'"]}'

    # The designer needn't wait for midnight.
    dee="Authorization: Bearer $(curl -s $api/login --json '{"name":"dee","password":"a designer password"}' | field '["token"]')"
    curl -s -X POST $api/nights -H "$dee"; sleep 1

    # Read the duel, and make strikes cheaper.
    duel=$(curl -s $api/duels -H "$ann" | field '["duels"][0]["id"]')
    curl -s $api/duels/$duel/replay -H "$ann"
    curl -s -X PATCH $api/tables -H "$dee" --json '{"prices":{"strike":2}}'

## Routes

| Route | Who | What it does |
|-|-|-|
| `POST /join`, `POST /login` | anyone | Take `name` and `password`, and return a bearer `token` |
| `POST /logout`, `DELETE /me` | player | End the session, or the account. An older session has to send `password` |
| `GET /tables` | anyone | Today's frames, triggers, targets and effects, with their prices |
| `PATCH /tables` | designer | Sets any of `prices`, `strengths` and `frames`, each an object by name. A frame has `allowance`, `attack`, `health` and `charges` |
| `GET /fragments` | player | How many of each you own, and how many are spare |
| `GET /cards`, `GET /deck` | player | Your cards at today's prices, and whether each still `fits` |
| `POST /cards` | player | Forges a card. It gets 422 `over_allowance` if it costs too much, and 409 if you lack a fragment or have 60 cards |
| `DELETE /cards/:id` | player | Dismantles a card, and frees all of its fragments |
| `PUT /deck` | player | Sets up to five `cards`, by id from left to right. An empty deck stays home |
| `GET /nights`, `GET /nights/:number` | anyone | Each night's progress, and the prices that it moved |
| `POST /nights` | designer | Begins an extra night now |
| `GET /duels` | player | Your duels, with their outcomes and your prizes |
| `GET /duels/:id` | its players | Both decks, that night's tables and the full log |
| `GET /duels/:id/replay` | its players | The same, fought again from the saved cards and tables |
| `GET /healthz` | anyone | Whether the server is ready |

Nights and duels are listed newest first. Pass a page's `next` as `?from=`, and `?limit=` up to 50.

## The game

**A card** is a frame, a trigger, a target and one to three effects: "Whenever an ally falls, heal a
neighbor for 2." It costs the sum of its fragments' prices, which can't be over the frame's
allowance. Frames are free, and frailer ones allow more. New players get a kit of fragments, and the
rarer ones are only found in duels.

**A duel** lasts until a side has fallen, or for 12 rounds, and the side with more health left wins.
In a round the cards take turns from left to right, with the cheaper deck's first in each slot. Each
attacks the enemy opposite, or else the nearest. There's no luck in it.

**Reactions** happen one at a time, in the order that they were triggered, and may trigger more.
Each takes one of the card's charges, which come back when the next round begins. So two cards that
keep setting each other off stop when one runs out.

**Each night** the decks are drawn into a ring, and each duels both of its neighbors there. Both
sides of a duel find a random fragment, and the winner finds two. Then a fragment gets 1 dearer if it
was overused: fielded by at least two players, and more than one and a half times as often as the
average trigger, target or effect, whichever it is. A rise wears off by 1 on each night that the
fragment's use is no more than average. A card that no longer fits its frame sits out until it does.

NOTES.md has the finer points.

## What others can see

Your opponent in a duel sees your name and your whole deck for that night, with its benched cards.
Nobody else is shown your collection, or the cards that you leave out of your deck.

Anyone, signed in or not, can read these totals for each night:
- How many duels it had, which is how many decks had a card that fit.
- For each fragment whose price rose or fell, how many copies were fielded, and by how many decks.
  A rise takes two decks, but a fall can show the count of just one.
- That a fragment with a surcharge was used more than average, if its price stayed put.

The totals have no players, names, frames or benched cards, and don't say which fragments shared a
card. But nothing blurs them, so on a night with few decks they can tell what was in one: if two
players each field the same single card, anyone can read off its trigger, target and effect. A
player can also subtract their own deck and their opponents'. The designer can learn more, by
changing the tables between extra nights and seeing what drops out of the totals.

## What's proved, and what's tested

Proved:
- A workshop forges a card exactly when it fits its frame, the fragments are spare and there's room.
  It sets a deck exactly when each card is the player's own, comes once and fits. A duel fields
  exactly those cards of a deck that fit, in order, and benches the rest.
- No route or job saves a new card that doesn't fit that day's tables. A night keeps the tables that
  it began with, and its duels have those. Looking up a price is only tested.
- Every chain of reactions ends, and every duel ends with a result and never with a panic, whatever
  the cards and tables.
- A new duel keeps the tables that it was given, and its replay gives the same log and winner. No
  route or job changes or removes a saved duel. Reading it back from disk and showing it are only
  tested, and so is that a later release plays it the same way.
- A player's cards never use more of a fragment than they own, and no route or job lowers a count
  in their workshop. That the workshop lasts as long as their account is checked on every write.
- No route or job changes a player's cards or deck unless it acts for that player. A deck has only
  their own cards, each once.
- The step that moves prices raises exactly those that are overused, and lowers exactly those with a
  rise to wear off and no more than average use. It moves none by more than 1, and leaves the
  designer's numbers alone. No route or job moves a surcharge except as a night ends, and then only
  what that night overused gets dearer. A deck's fragments are counted exactly. That a night counts
  each deck once, without its benched cards, is only tested.

The rules about what routes and jobs may change are also checked on every write.

Only tested:
- What triggers, targets and effects do, and the order of reactions, by examples and by auditing the
  logs of generated duels.
- That each deck gets its duels and prizes once a night, through crashes, power cuts and a full disk.
- That only a duel's two players see it, that nobody sees another's cards before then, and that only
  the designer changes the tables.
- The largest workshop, duels of 12,000 lines and a night for 61 decks, on the built server
  (test/run.stet).
