// The stored data, and the rules that every change to it has to pass.
import server/saved_state { Tx }
import server/store
import ./tables { Tables }
import ./workshop { Workshop }

pub type State {
  pub tables: Tables = Tables(),  // Today's.

  // By member id. A player has no row until they first change something.
  pub workshops: store.Table<Text, Workshop> = store.Table(),
}

pub State is store.Tables

pub const database = saved_state.Database<State>.new()

pub fn State.workshop_of(self, player: Str) -> Workshop { @workshops.get(player) else Workshop() }

// The library calls this as the member who has left.
pub fn State.remove_member(edit self, edit tx: Tx, _member_id: Str) {
  State { tables: _, workshops: _ } = self  // A new table won't compile until it's listed here.
  @workshops.remove(tx.user_id)
}

pub State is saved_state.Stored {
  keeps_members = true

  fn rules(before: State, after: State, edit tx: Tx) {
    State { tables: _, workshops } = after  // A new table won't compile until it's listed here.

    only_own = workshops.all_changes(before.workshops, (player, _, _) => player == tx.user_id)
    tx.guard_rule("only its player changes a workshop", only_own)
  }
}
