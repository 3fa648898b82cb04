// A duel's log as players read it: numbered lines, each in words and in fields for a program.
import json { Json }
import ./duel { Duel }
import ./events { Change, Event, Spot }

// `card` is the one that the line is about, and `other` is its target or who did it. `cause` is the
// line that a reaction answers. `now` is the health, shield, attack or stun that a change leaves.
pub data Line is Json {
  line: Int,
  kind: Text,
  text: Text,
  card: Spot? = none,
  other: Spot? = none,
  amount: Int? = none,
  now: Int? = none,
  cause: Int? = none,
}

// Cards may share a name, so this adds where it stands.
fn label(duel: Duel, spot: Spot) -> Text {
  "{duel.lineup(spot.side).fielded[spot.slot].name} ({spot.side.name} {spot.slot})"
}

fn change_words(change: Change) -> Text {
  Change { kind, amount, now, .. } = change
  match kind {
    :hurt if amount == 0 => "is unharmed"
    :healed if amount == 0 => "is already at full health"
    :weakened if amount == 0 => "has no attack to lose"
    :hurt => "takes {amount} damage, and has {now} health"
    :blocked => "blocks {amount} damage, and has {now} shield"
    :healed => "is healed for {amount}, and has {now} health"
    :shielded => "gains {amount} shield, and has {now}"
    :empowered => "gains {amount} attack, and has {now}"
    :weakened => "loses {amount} attack, and has {now}"
    :stunned => "is stunned, and will miss {now.with_noun("attack", "attacks")}"
  }
}

fn describe(duel: Duel, line: Int, event: Event) -> Line {
  match event {
    :duel_begins => Line { line, kind: "duel_begins", text: "The duel begins." }
    :round_begins(round) => Line { line, kind: "round_begins", text: "Round {round} begins." }
    :attacks(card, target) => {
      text = "{label(duel, card)} attacks {label(duel, target)}."
      Line { line, kind: "attacks", text, card, other: target }
    }
    :misses_turn(card) => {
      text = "{label(duel, card)} is too stunned to attack."
      Line { line, kind: "misses_turn", text, card }
    }
    :reacts(card, cause) => {
      text = "{label(duel, card)} reacts to line {cause}."
      Line { line, kind: "reacts", text, card, cause }
    }
    :out_of_charges(card) => {
      text = "{label(duel, card)} would react, but is out of charges for this round."
      Line { line, kind: "out_of_charges", text, card }
    }
    :changes(change) => {
      Change { kind, card, by, amount, now } = change
      text = "{label(duel, card)} {change_words(change)}."
      Line { line, kind: kind.name, text, card, other: by, amount, now }
    }
    :falls(card, by) => Line {
      line,
      kind: "falls",
      text: "{label(duel, card)} falls.",
      card,
      other: by,
    }
  }
}

pub fn of(duel: Duel, log: [Event]) -> List<Line> {
  List.filled_by(log.size, line => describe(duel, line, log[line]))
}

pub proof fn names_only_what_fought(a: Duel, b: Duel, log: [Event]) {
  require a.host.fielded == b.host.fielded and a.guest.fielded == b.guest.fielded

  claim if of(a, log) returns of_a {
    if of(b, log) returns of_b { of_a == of_b }
  }
}
