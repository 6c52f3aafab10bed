// Makes an operator's edit. It only succeeds once it's safely on disk.
import error
import server/rules
import server/saved_state
import ./audit
import ./commands { Edit }
import ./items { are_ranges, Definition, Item, Items, plain_ranges }
import ./memory
import ./names { Name }
import ./outcomes { Outcome }
import ./policies { Policy }
import ./refusal { NoRoom }
import ./replies { Reply }
import ./state { database, Peer, State, Touched }
import ./tokens

// An edit's results may take `room` bytes beside the old ones, until they're saved.
pub fn make(command: Edit, room: Int) -> Reply {
  // A change is only confirmed once the store has said that it's on disk.
  claim if succeeds { saved_state.Database.change returned _ }

  // What's changed is what the command asked for.
  claim before State.set_plain_policy(_, name, policy) {
    command is :set_policy(asked, allowed, excluded)
      and name == asked
      and are_ranges(allowed, policy.allowed)
      and are_ranges(excluded, policy.excluded)
  }

  claim before State.set_grouped_policy(_, name, definition) {
    command == :set_policy(name, definition.allowed.list, definition.excluded.list)
  }

  claim before State.remove_policy(_, name) { command == :remove_policy(name) }
  claim before State.add_peer(_, name, peer) { command == :add_peer(name, peer.policy) }
  claim before State.move_peer(_, name, policy) { command == :move_peer(name, policy) }
  claim before State.rename_peer(_, name, new_name) { command == :rename_peer(name, new_name) }
  claim before State.remove_peer(_, name) { command == :remove_peer(name) }
  claim before State.set_group(_, name, items, _) { command == :set_group(name, items.list) }
  claim before State.remove_group(_, name) { command == :remove_group(name) }

  // And the edit is really made.
  claim if succeeds {
    match command {
      :set_policy(_, _, _) =>
        State.set_plain_policy returned _ or State.set_grouped_policy returned _
      :remove_policy(_) => State.remove_policy returned _
      :add_peer(_, _) => State.add_peer returned _
      :move_peer(_, _) => State.move_peer returned _
      :rename_peer(_, _) => State.rename_peer returned _
      :remove_peer(_) => State.remove_peer returned _
      :set_group(_, _) => State.set_group returned _
      :remove_group(_) => State.remove_group returned _
    }
  }

  match command {
    :set_policy(name, allowed, excluded) => set_policy(command, name, allowed, excluded, room)
    :remove_policy(name) => save(command, state => {
      state.remove_policy(name)
      :policy_removed(name)
    })
    :add_peer(name, policy) => {
      token = tokens.generate()
      peer = Peer { policy, token_hash: tokens.hash(token) }
      _ = save(command, state => {
        state.add_peer(name, peer)
        :peer_added(name, policy)
      })

      :words([token])
    }
    :move_peer(name, policy) =>
      save(command, state => :peer_moved(name, policy, state.move_peer(name, policy)))
    :rename_peer(name, new_name) => save(command, state => {
      state.rename_peer(name, new_name)
      :peer_renamed(name, new_name)
    })
    :remove_peer(name) => save(command, state => {
      state.remove_peer(name)
      :peer_removed(name)
    })
    :set_group(name, list) => {
      items = Frozen.of(Items(list))
      save(command, state => :group_set(name, state.set_group(name, items, room)))
    }
    :remove_group(name) => save(command, state => {
      state.remove_group(name)
      :group_removed(name)
    })
  }
}

fn set_policy(command: Edit, name: Name, allowed: [Item], excluded: [Item], room: Int) -> Reply {
  if plain_policy(allowed, excluded) is some(plain) {
    return save(command, state => {
      touched = state.set_plain_policy(name, plain)
      policy_outcome(state, name, touched, room)
    })
  }

  // A grouped policy is worked out inside its change, where no group can be edited meanwhile.
  definition = Frozen.of(Definition { allowed: Items(allowed), excluded: Items(excluded) })
  save(command, state => {
    touched = state.set_grouped_policy(name, definition)
    policy_outcome(state, name, touched, room)
  })
}

// Returns none if any item is a group.
fn plain_policy(allowed: [Item], excluded: [Item]) -> Frozen<Policy>? {
  claim if succeeds and result is some(policy) {
    are_ranges(allowed, policy.allowed) and are_ranges(excluded, policy.excluded)
  }

  Frozen.of(Policy.plain(try plain_ranges(allowed), try plain_ranges(excluded)))
}

// Fails if the policy that has just been set doesn't fit.
fn policy_outcome(state: State, name: Name, take touched: Touched, room: Int) -> Outcome {
  policy = state.policy(name)
  memory.check_results_fit(policy.memory_to_save(), room)
  :policy_set(name, policy, touched)
}

// Runs `apply` on a draft of the State, waits until that's on disk, and logs what it did.
fn save<E: Copy + Owned>(
  command: Edit,
  apply: pure fn(edit State) -> Outcome fails E | NoRoom uses nothing,
) -> Reply {
  outcome = (database.change(rules.no_caller(), (state, tx) => {
    drafted = apply(edit state)
    if drafted.may_use_reserve() { tx.allow_when_full() }
    drafted
  }) catch NoRoom(no_room) {
    fail described(no_room, command)
  }) catch error.Error(failure) {
    if failure.cause is :no_memory and failure.had_no_effect() {
      fail described(NoRoom { reason: "{failure}" }, command)
    }

    audit.log_unsaved(command.summary(), "{failure}")
    fail refusal.unsaved(failure.had_no_effect())
  }

  audit.log_saved(outcome)
  match outcome {
    :policy_set(_, _, touched) | :group_set(_, touched) => :words(["{touched.peer_count()}"])
    :peer_moved(_, _, is_touched) => :words(["{Int(is_touched)}"])
    else => :words([])
  }
}

// Adds what the editor has to know about the edit.
fn described(no_room: NoRoom, command: Edit) -> NoRoom {
  may_change_routes = match command {
    :set_policy(name, _, _) => database.state().has_policy(name)
    :set_group(name, _) => database.state().groups.exists(name)
    else => command is :move_peer(_, _)
  }

  NoRoom { ..no_room, command: command.summary(), may_change_routes }
}
