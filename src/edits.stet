// Makes an operator's edit. It only succeeds once it's safely on disk.
import error
import logging
import server/rules
import server/saved_state
import ./audit
import ./commands { Edit }
import ./items { are_ranges, Definition, Items, plain_ranges }
import ./names { Name }
import ./policies { Policy }
import ./refusal
import ./replies { Reply }
import ./state { database, NoRoom, Peer, State, Touched }
import ./tokens

// An edit that wasn't made, for lack of memory.
pub data Unfit { command: Text, reason: LogLine, may_change_routes: Bool }

// An edit's results may take `room` bytes beside the old ones, until they're saved.
pub fn make(command: Edit, room: Int) -> Reply {
  // A change is only confirmed once the store has said that it's on disk.
  claim if succeeds { saved_state.Database.change returned _ }

  // What's changed is what the command asked for.
  claim before State.set_policy(_, name, policy) {
    command is :set_policy(asked, allowed, excluded)
      and name == asked
      and are_ranges(allowed, policy.allowed)
      and are_ranges(excluded, policy.excluded)
  }

  claim before State.define_policy(_, name, definition) {
    command == :set_policy(name, definition.allowed.list, definition.excluded.list)
  }

  claim before State.remove_policy(_, name) { command == :remove_policy(name) }
  claim before State.add_peer(_, name, peer) { command == :add_peer(name, peer.policy) }
  claim before State.move_peer(_, name, policy) { command == :move_peer(name, policy) }
  claim before State.rename_peer(_, name, new_name) { command == :rename_peer(name, new_name) }
  claim before State.remove_peer(_, name) { command == :remove_peer(name) }
  claim before State.set_group(_, name, items, _) { command == :set_group(name, items.list) }
  claim before State.remove_group(_, name) { command == :remove_group(name) }

  // And the edit is really made.
  claim if succeeds {
    match command {
      :set_policy(_, _, _) => State.set_policy returned _ or State.define_policy returned _
      :remove_policy(_) => State.remove_policy returned _
      :add_peer(_, _) => State.add_peer returned _
      :move_peer(_, _) => State.move_peer returned _
      :rename_peer(_, _) => State.rename_peer returned _
      :remove_peer(_) => State.remove_peer returned _
      :set_group(_, _) => State.set_group returned _
      :remove_group(_) => State.remove_group returned _
    }
  }

  match command {
    :set_policy(name, allowed, excluded) => {
      (touched, policy) = match (plain_ranges(allowed), plain_ranges(excluded)) {
        (some(allowed_ranges), some(excluded_ranges)) => {
          plain = Frozen.of(Policy.limited(allowed_ranges, excluded_ranges))
          prove are_ranges(allowed, plain.allowed) and are_ranges(excluded, plain.excluded)
          save_policy(command, name, room, state => state.set_policy(name, plain))
        }

        // This one is worked out inside its change, where no group can be edited meanwhile.
        else => {
          definition = Frozen.of(Definition { allowed: Items(allowed), excluded: Items(excluded) })
          save_policy(command, name, room, state => state.define_policy(name, definition))
        }
      }

      audit.log_policy_change(name, policy, touched)
      :words(["{touched.peer_count()}"])
    }
    :remove_policy(name) => {
      save(command, (state, _) => state.remove_policy(name))
      logging.info("policy removed", [("policy", "{name}")])
      :words([])
    }
    :add_peer(name, policy) => {
      token = tokens.generate()
      peer = Peer { policy, token_hash: tokens.hash(token) }
      save(command, (state, _) => state.add_peer(name, peer))
      logging.info("peer added", [("peer", "{name}"), ("policy", "{policy}")])
      :words([token])
    }
    :move_peer(name, policy) => {
      is_touched = save(command, (state, tx) => {
        tx.allow_when_full()
        state.move_peer(name, policy)
      })

      touched = if is_touched { 1 } else { 0 }
      logging.info("peer moved", [
        ("peer", "{name}"),
        ("policy", "{policy}"),
        ("touched", "{touched}"),
      ])
      :words(["{touched}"])
    }
    :rename_peer(name, new_name) => {
      save(command, (state, _) => state.rename_peer(name, new_name))
      logging.info("peer renamed", [("peer", "{name}"), ("to", "{new_name}")])
      :words([])
    }
    :remove_peer(name) => {
      save(command, (state, _) => state.remove_peer(name))
      logging.info("peer removed", [("peer", "{name}")])
      :words([])
    }
    :set_group(name, list) => {
      items = Frozen.of(Items(list))
      touched = save(command, (state, tx) => {
        found = state.set_group(name, items, room)
        if found.adds_no_prefixes() { tx.allow_when_full() }
        found
      })

      audit.log_group_change(name, touched)
      :words(["{touched.peer_count()}"])
    }
    :remove_group(name) => {
      save(command, (state, _) => state.remove_group(name))
      logging.info("group removed", [("group", "{name}")])
      :words([])
    }
  }
}

fn save_policy<E: Copy + Owned>(
  command: Edit,
  name: Name,
  room: Int,
  set: pure fn(edit State) -> Touched fails E uses nothing,
) -> (Touched, Frozen<Policy>) {
  save(command, (state, tx) => {
    touched = set(edit state)
    policy = state.policy(name)
    if policy.memory_to_save() > room { fail NoRoom {} }
    if touched.adds_no_prefixes() { tx.allow_when_full() }
    (touched, policy)
  })
}

// Runs `apply` on a draft of the State, and waits until its edits are on disk.
fn save<T: Copy + Owned, E: Copy + Owned>(
  command: Edit,
  apply: pure fn(edit State, edit saved_state.Tx) -> T fails E | NoRoom uses nothing,
) -> T {
  (database.change(rules.no_caller(), (state, tx) => apply(edit state, edit tx)) catch NoRoom(_) {
    fail unfit(command, "its results don't fit in memory")
  }) catch error.Error(failure) {
    if failure.cause is :no_memory and failure.had_no_effect() { fail unfit(command, "{failure}") }
    audit.log_unsaved(command.summary(), "{failure}")
    fail refusal.unsaved(failure.had_no_effect())
  }
}

fn unfit(command: Edit, reason: LogLine) -> Unfit {
  may_change_routes = match command {
    :set_policy(name, _, _) => database.state().has_policy(name)
    :set_group(name, _) => database.state().groups.exists(name)
    else => command is :move_peer(_, _)
  }

  Unfit { command: command.summary(), reason, may_change_routes }
}
