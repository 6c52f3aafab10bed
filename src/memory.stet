// How much of the daemon's memory is free.
//
// Once three quarters of it is in use, the store refuses a change that adds data, and the runtime
// stops any connection that needs more than a little.
import runtime
import system
import ./refusal { NoRoom }

// An edit of one policy takes at most about this much, with its line and the store's copies.
const max_for_one_policy = 12 << 20

// An edit this small is always worked out, and no peer is cut off for keeping this little.
pub const negligible = 4 << 10

// Whether an edit might be stopped if its connection made it.
pub fn is_short() -> Bool {
  limit = runtime.read(:memory_limit) else return false
  max(runtime.read(:memory) else 0, lasting()) + max_for_one_policy > limit / 4 * 3
}

// Whether the store would be clear of refusing changes, if this many bytes were freed.
pub fn has_spare_without(freed: Int) -> Bool {
  limit = runtime.read(:memory_limit) else return true
  lasting() - freed < limit / 4 * 3 - limit / 256
}

// How much an edit may hold beside the old state, until it's saved. Even with memory full that's a
// sixteenth of it, so that what's there can be replaced. The last part is left for connections.
pub fn room() -> Int {
  limit = runtime.read(:memory_limit) else return system.no_limit
  used = lasting()
  spare = max(limit / 4 * 3 - used, limit / 16)
  max(min(spare, limit / 32 * 27 - used), negligible)
}

// `room` is what that returned as the edit began.
pub fn check_results_fit(size: Int, room: Int) {
  if size > room { fail NoRoom { reason: "its results don't fit in memory" } }
}

// The memory in use that doesn't belong to any one connection.
fn lasting() -> Int { runtime.read(:memory_long_lived) else 0 }
