// How much of the daemon's memory is free, and about how much things take. README.md and NOTES.md
// give most of these figures, so change them together.
import runtime
import system
import ./refusal { NoRoom }

// ## Sizes, in bytes

// What a policy keeps. These follow the layouts of Prefix and Range.
pub const per_prefix = 24
pub const per_range = 40

// The store makes two copies of a change until it's saved, in which a range takes up to 60 bytes.
// With `per_range`, that's README.md's 160 for each run of addresses.
pub const per_range_being_saved = 2 * 60

// A generous allowance for the rest of saving a policy, such as its name and its row.
pub const per_policy_being_saved = 512

// A generous allowance for a word of a command, in the lists of words and of items.
pub const per_word_being_parsed = 128

// The most that an edit of one policy takes, with some to spare. It has to grow with the sizes
// above, and with the limits on a line, on ranges and on prefixes.
const max_for_one_policy = 12 << 20

// An edit always has this much room, so that a short command, such as a removal, is never refused
// unread.
const min_room = 4 << 10

// No peer is cut off for old versions that take no more than this, which would free too little.
pub const max_harmless_hold = 4 << 10

// ## Shares of the limit

// Memory is full at three quarters, which is Stet's figure and can't be set here. The store then
// refuses a change that adds data, and the runtime stops a connection that needs more than a
// little.
fn full_mark(limit: Int) -> Int { limit / 4 * 3 }

// What's freed is only estimated, so it has to bring memory this far below full to count.
fn margin(limit: Int) -> Int { limit / 256 }

// Even with memory full, an edit may hold this much, so that what's there can be replaced.
fn working_share(limit: Int) -> Int { limit / 16 }

// No edit takes memory past this, since nothing stops the editor and connections need the rest.
// It's `full_mark` and `working_share`, and a 32nd for what's added once memory is full.
fn ceiling(limit: Int) -> Int { limit / 32 * 27 }

// ## What's free

// Whether an edit might be stopped if its connection made it.
pub fn is_short() -> Bool {
  limit = runtime.read(:memory_limit) else return false
  max(runtime.read(:memory) else 0, lasting()) + max_for_one_policy > full_mark(limit)
}

// Whether the store would be clear of refusing changes, if this many bytes were freed.
pub fn has_spare_without(freed: Int) -> Bool {
  limit = runtime.read(:memory_limit) else return true
  lasting() - freed < full_mark(limit) - margin(limit)
}

// How much an edit may hold beside the old state, until it's saved.
pub fn room() -> Int {
  limit = runtime.read(:memory_limit) else return system.no_limit
  used = lasting()
  spare = max(full_mark(limit) - used, working_share(limit))
  max(min(spare, ceiling(limit) - used), min_room)
}

// `room` is what `room()` returned as the edit began.
pub fn check_results_fit(size: Int, room: Int) {
  if size > room { fail NoRoom { reason: "its results don't fit in memory" } }
}

// The memory in use that doesn't belong to any one connection.
fn lasting() -> Int { runtime.read(:memory_long_lived) else 0 }
