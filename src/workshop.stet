// All that one player has.
import server/store
import ./fragments { all_fragments, Fragment }

pub type Workshop { pub readonly collected: Map<Fragment, Size> }
pub Workshop is store.Row, Equal

pub fn Workshop.new() -> Workshop {
  Workshop { collected: Map.of(all_fragments, fragment => (fragment, fragment.in_kit())) }
}

// How many of this fragment the player has collected.
pub fn Workshop.owned(self, fragment: Fragment) -> Size { @collected.get(fragment) else 0 }
