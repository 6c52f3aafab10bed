// Carries out an operator's command. A change only succeeds once it's safely on disk.
import cores
import error
import logging
import runtime
import system
import tasks
import server/rules
import server/saved_state
import ./audit
import ./commands { Command }
import ./items { are_ranges, Definition, Item, Items, plain_ranges }
import ./names { Name }
import ./policies { Policy }
import ./ranges { Range }
import ./refusal { Refusal }
import ./replies { Reply }
import ./state { database, NoRoom, Peer, State, Touched }
import ./tokens

pub fn run(command: Command) -> Reply {
  // A change is only confirmed once the store has said that it's on disk.
  claim if succeeds and not is_query(command) { saved_state.Database.change returned _ }

  // What's changed is what the command asked for.
  claim before State.set_policy(_, name, policy) {
    command is :set_policy(asked, allowed, excluded)
      and name == asked
      and are_ranges(allowed, policy.allowed)
      and are_ranges(excluded, policy.excluded)
  }

  claim before State.define_policy(_, name, definition) {
    command == :set_policy(name, definition.allowed.list, definition.excluded.list)
  }

  claim before State.remove_policy(_, name) { command == :remove_policy(name) }
  claim before State.add_peer(_, name, peer) { command == :add_peer(name, peer.policy) }
  claim before State.move_peer(_, name, policy) { command == :move_peer(name, policy) }
  claim before State.rename_peer(_, name, new_name) { command == :rename_peer(name, new_name) }
  claim before State.remove_peer(_, name) { command == :remove_peer(name) }
  claim before State.set_group(_, name, items, _) { command == :set_group(name, items.list) }
  claim before State.remove_group(_, name) { command == :remove_group(name) }

  // And the edit is really made.
  claim if succeeds {
    match command {
      :set_policy(_, _, _) => State.set_policy returned _ or State.define_policy returned _
      :remove_policy(_) => State.remove_policy returned _
      :add_peer(_, _) => State.add_peer returned _
      :move_peer(_, _) => State.move_peer returned _
      :rename_peer(_, _) => State.rename_peer returned _
      :remove_peer(_) => State.remove_peer returned _
      :set_group(_, _) => State.set_group returned _
      :remove_group(_) => State.remove_group returned _
      :get_policy(_) | :get_prefixes(_) | :list_policies | :list_peers => true
      :get_group(_) | :get_uses(_) | :list_groups => true
    }
  }

  match command {
    :set_policy(name, allowed, excluded) => {
      (touched, policy) = match (plain_ranges(allowed), plain_ranges(excluded)) {
        (some(allowed_ranges), some(excluded_ranges)) => {
          plain = compute_policy(allowed_ranges, excluded_ranges)
          prove are_ranges(allowed, plain.allowed) and are_ranges(excluded, plain.excluded)
          (save(command, state => state.set_policy(name, plain)), plain)
        }

        // This one is worked out inside its change, where no group can be edited meanwhile.
        else => {
          definition = Frozen.of(Definition { allowed: Items(allowed), excluded: Items(excluded) })
          save(command, state => (state.define_policy(name, definition), state.policy(name)))
        }
      }

      audit.log_policy_change(name, policy, touched)
      :words(["{touched.peer_count()}"])
    }
    :get_policy(name) => {
      definition = database.state().definition(name)
      :words(
        ["allow"]
          + definition.allowed.list.map(Item.notation)
          + ["exclude"]
          + definition.excluded.list.map(Item.notation)
      )
    }
    :get_prefixes(name) => :prefixes(database.state().policy(name))
    :remove_policy(name) => {
      save(command, state => state.remove_policy(name))
      logging.info("policy removed", [("policy", "{name}")])
      :words([])
    }
    :list_policies => :policies(database.state())
    :add_peer(name, policy) => {
      token = tokens.generate()
      peer = Peer { policy, token_hash: tokens.hash(token) }
      save(command, state => state.add_peer(name, peer))
      logging.info("peer added", [("peer", "{name}"), ("policy", "{policy}")])
      :words([token])
    }
    :move_peer(name, policy) => {
      touched = if save(command, state => state.move_peer(name, policy)) { 1 } else { 0 }
      logging.info("peer moved", [
        ("peer", "{name}"),
        ("policy", "{policy}"),
        ("touched", "{touched}"),
      ])
      :words(["{touched}"])
    }
    :rename_peer(name, new_name) => {
      save(command, state => state.rename_peer(name, new_name))
      logging.info("peer renamed", [("peer", "{name}"), ("to", "{new_name}")])
      :words([])
    }
    :remove_peer(name) => {
      save(command, state => state.remove_peer(name))
      logging.info("peer removed", [("peer", "{name}")])
      :words([])
    }
    :list_peers => :peers(database.state())
    :set_group(name, list) => {
      touched = save_group(command, name, Frozen.of(Items(list)))
      audit.log_group_change(name, touched)
      :words(["{touched.peer_count()}"])
    }
    :get_group(name) => :words(database.state().groups.items(name).list.map(Item.notation))
    :get_uses(name) => {
      state = database.state()
      _ = state.groups.items(name)  // This refuses a group that doesn't exist.
      :uses(state, name)
    }
    :remove_group(name) => {
      save(command, state => state.remove_group(name))
      logging.info("group removed", [("group", "{name}")])
      :words([])
    }
    :list_groups => :groups(database.state())
  }
}

spec fn is_query(command: Command) -> Bool {
  command is :get_policy(_) | :get_prefixes(_) | :list_policies | :list_peers
    or command is :get_group(_) | :get_uses(_) | :list_groups
}

// A large policy takes a while, so it's worked out on another thread, where it holds up no peer.
fn compute_policy(allowed: List<Range>, excluded: List<Range>) -> Frozen<Policy> {
  claim if succeeds { result.allowed == allowed and result.excluded == excluded }

  cores.compute(() => Frozen.of(Policy.limited(allowed, excluded))) else fail Refusal.try_later
}

// Runs `apply` on a draft of the State, and waits until its edits are on disk.
fn save<T: Copy + Owned, E: Copy + Owned>(
  command: Command,
  apply: pure fn(edit State) -> T fails E uses nothing,
) -> T {
  database.change(rules.no_caller(), (state, _) => apply(edit state)) catch error.Error(failure) {
    fail log_unsaved(command, "{failure}", had_no_effect: failure.had_no_effect())
  }
}

// A group edit may need any amount of memory, so it isn't held to the connection's limit. If it
// doesn't fit in the daemon's, only the edit is stopped.
fn save_group(command: Command, name: Name, items: Frozen<Items>) -> Touched {
  claim before State.set_group(_, saved_name, saved, _) {
    saved_name == name and saved.list == items.list
  }

  room = spare_memory()
  tasks.isolated(
    tasks.Limits { memory: system.no_limit },
    count_nested: false,
    () => save(command, state => state.set_group(name, items, room)) catch NoRoom(_) {
      fail log_unsaved(command, "its results don't fit in memory", had_no_effect: true)
    },
  ) catch tasks.StopReport(stop) {
    fail log_unsaved(command, "{stop}", had_no_effect: not stop.had_side_effect)
  }
}

// Once three quarters of memory is in use, the store refuses a change, and other connections begin
// to be reset. There's always a little spare, so that an edit which frees memory can be worked out.
fn spare_memory() -> Int {
  limit = runtime.read(:memory_limit) else return system.no_limit
  used = runtime.read(:memory_long_lived) else return system.no_limit
  max(limit / 4 * 3 - used, limit / 32)
}

// Returns what the operator is told.
fn log_unsaved(command: Command, reason: LogLine, had_no_effect: Bool) -> Refusal {
  logging.error("can't save a change", [("command", "{command.summary()}"), ("reason", reason)])
  if had_no_effect { :not_saved } else { :maybe_saved }
}
