// What an edit did. That decides whether it may be saved with memory full, and what's logged.
import ./names { Name }
import ./policies { Policy }
import ./state { Touched }

pub type Outcome =
  | policy_set(name: Name, policy: Frozen<Policy>, touched: Touched)
  | policy_removed(Name)
  | peer_added(name: Name, policy: Name)
  | peer_moved(name: Name, policy: Name, is_touched: Bool)
  | peer_renamed(name: Name, new_name: Name)
  | peer_removed(Name)
  | group_set(name: Name, touched: Touched)
  | group_removed(Name)

// With memory full, the store refuses any change that adds data, unless it's told to use its small
// reserve. That's kept for taking access away, which may add a few bytes, as an exclusion does.
pub fn Outcome.may_use_reserve(self) -> Bool {
  match self {
    // If either of these touches no peer, or gives more prefixes, it can wait for memory.
    :policy_set(_, _, touched) | :group_set(_, touched) => touched.adds_no_prefixes()

    // This shuts off one peer, and adds no more than a longer policy name.
    :peer_moved(_, _, _) => true

    // These take no access away.
    :peer_added(_, _) | :peer_renamed(_, _) => false

    // The store lets these through by itself, since they add no data.
    :policy_removed(_) | :peer_removed(_) | :group_removed(_) => false
  }
}
