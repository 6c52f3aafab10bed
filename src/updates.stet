// Writes an update to a peer, up to its `end` line. README.md describes the lines.
import server/listener
import ./changes { are_below, only_in }
import ./policies { Policy }
import ./prefixes { are_in_order, Prefix }
import ./ranges { Family }

// An update is written out in pieces of about this many bytes, which each stuck peer keeps in
// memory.
const batch_size = 4_000

spec fn lines(verb: [u8], family: Family, set: [Prefix]) -> [u8] {
  claim set.is_empty() or not result.is_empty()

  set.flat_map(prefix => verb + " " + family.cidr_text(prefix) + "\n")
}

proof fn lines_grow(verb: [u8], family: Family, set: [Prefix], prefix: Prefix) {
  claim lines(verb, family, set + [prefix])
    == lines(verb, family, set) + verb + " " + family.cidr_text(prefix) + "\n"
}

spec fn change_lines(family: Family, held: Policy, current: Policy) -> [u8] {
  (before, after) = (held.prefixes(family), current.prefixes(family))
  lines("remove", family, only_in(before, after)) + lines("add", family, only_in(after, before))
}

// Returns all that it sent, for proofs.
pub fn send_whole_set(edit connection: listener.Connection, policy: Policy) -> ProofOnly<List<u8>> {
  claim if succeeds {
    result
      == "set\n"
        + lines("add", :ipv4, policy.prefixes(:ipv4))
        + lines("add", :ipv6, policy.prefixes(:ipv6))
  }

  claim never uses listener.Connection.send except [Writer.flush]

  var writer = Writer { batch: "set\n" }
  writer.add_lines(edit connection, "add", :ipv4, policy.prefixes(:ipv4), [])
  writer.add_lines(edit connection, "add", :ipv6, policy.prefixes(:ipv6), [])
  writer.flush(edit connection)
  writer.sent
}

// Returns all that it sent, for proofs.
pub fn send_change(
  edit connection: listener.Connection,
  held: Policy,
  current: Policy,
) -> ProofOnly<List<u8>> {
  claim if succeeds {
    result == "change\n" + change_lines(:ipv4, held, current) + change_lines(:ipv6, held, current)
  }

  claim never uses listener.Connection.send except [Writer.flush]

  // A change always has something to add or remove.
  proved require not current.reaches_same(held)
  claim if succeeds { result != "change\n" }

  proof changes.only_equal_sets_have_no_change(held.prefixes(:ipv4), current.prefixes(:ipv4))
  proof changes.only_equal_sets_have_no_change(held.prefixes(:ipv6), current.prefixes(:ipv6))
  var writer = Writer { batch: "change\n" }
  writer.add_change(edit connection, :ipv4, held, current)
  writer.add_change(edit connection, :ipv6, held, current)
  writer.flush(edit connection)
  writer.sent
}

// Collects lines, and sends them whenever it has a batch.
type Writer { batch: Text, sent: ProofOnly<List<u8>> = proof_only([]) }

spec fn Writer.written(self) -> [u8] { @sent + @batch.bytes }

fn Writer.add_change(
  edit self,
  edit connection: listener.Connection,
  family: Family,
  held: Policy,
  current: Policy,
) {
  claim if succeeds {
    @written() == (old self).written() + change_lines(family, held, current)
  }

  (before, after) = (held.prefixes(family), current.prefixes(family))
  @add_lines(edit connection, "remove", family, before, after)
  @add_lines(edit connection, "add", family, after, before)
}

// Adds a line for each prefix of `set` that isn't in `other`.
fn Writer.add_lines(
  edit self,
  edit connection: listener.Connection,
  verb: Str,
  family: Family,
  set: [Prefix],
  other: [Prefix],
) {
  proved require every prefix in set { family.has_room_for(prefix) }
  proved require are_in_order(set) and are_in_order(other)
  claim if succeeds {
    @written() == (old self).written() + lines(verb, family, only_in(set, other))
  }

  var passed: Size = 0
  for at, prefix in set {
    invariant @written() == (old self).written() + lines(verb, family, only_in(set[..at], other))
    invariant at == set.size or are_below(other, passed, set[at])

    proof changes.only_in_grows(set, other, at)
    if changes.seek(other, edit passed, prefix) { continue }
    proof lines_grow(verb, family, only_in(set[..at], other), prefix)
    @batch.add("{verb} {family.cidr(prefix)}\n")
    if @batch.size >= batch_size { @flush(edit connection) }
  }
}

// This is the only function that adds to `sent`, and it adds just what it sends.
fn Writer.flush(edit self, edit connection: listener.Connection) {
  claim before listener.Connection.send(_, bytes) { bytes == (old self).batch }
  claim if succeeds {
    listener.Connection.send.calls.size == 1 and listener.Connection.send returned _
  }

  claim if succeeds { @sent == (old self).written() and @batch.is_empty() }

  connection.send(@batch)
  connection.flush()  // Or it would collect 64 KB for a peer that has sent its `ack` early.
  @sent = proof_only(@written())
  @batch.clear()
}
