import codec
import sha256
import ./events { Event, Spot }
import ./first_duels { Matchup, matchup }
import ./sample_cards { medic, thorn }

test "a card that prices have outgrown sits out, and the rest close up" {
  var tables = Tables()
  tables.set_base_price(:effect(:strike), 5)

  duel = Duel(
    tables,
    Entry { player: "ann", deck: [thorn, medic] },
    Entry { player: "bob", deck: [medic] },
  )
  expect duel.host.fielded == [medic] and duel.host.benched == [thorn]
  expect duel.battle == fight.fight(tables, [medic], [medic])
}

expect Duel(Tables(), Entry { player: "ann", deck: [] }, Entry { player: "bob", deck: [] })
    .side_of("cat")
  is none

test "a duel that another release would have fought differently isn't replayed" {
  entry = Entry { player: "ann", deck: [thorn] }
  var duel = Duel(Tables(), entry, entry)
  expect duel.replay() == duel.battle
  _ = duel.battle.log.pop()
  expect duel.replay() is none
}

fn place(spot: Spot) -> Text { "{spot.side.name}{spot.slot}" }

fn spelled(event: Event) -> Text {
  match event {
    :duel_begins => "begins"
    :round_begins(round) => "round {round}"
    :attacks(card, target) => "attacks {place(card)} {place(target)}"
    :misses_turn(card) => "misses {place(card)}"
    :reacts(card, cause) => "reacts {place(card)} {cause}"
    :out_of_charges(card) => "out {place(card)}"
    :changes(it) => "{it.kind.name} {place(it.card)} {place(it.by)} {it.amount} {it.now}"
    :falls(card, by) => "falls {place(card)} {place(by)}"
  }
}

// The seed, who went first, who won, the length of the log and a digest of the whole log.
fn record_of(seed: Int) -> Text {
  Matchup { tables, host, guest } = matchup(seed)
  duel = Duel(tables, Entry { player: "ann", deck: host }, Entry { player: "bob", deck: guest })
  Battle { lead, log, winner } = duel.replay() else panic("a new duel replays")
  digest = codec.hex(sha256.sha256(log.map(spelled).join("\n"))[..4])
  "{seed} {lead.name} {winner?.name else "draw"} {log.size} {digest}"
}

const recorded: Str = embed "recorded/duels.txt"

// If this fails, duels that are already saved would replay differently. Don't record them again.
// See the top of fight.stet.
test "the first release's duels still replay as it fought them" {
  lines = recorded.lines()
  expect lines.size == 300
  for seed, line in lines { expect record_of(seed) == line }
}
