// Writes the log's lines about an edit, whether or not it was saved.
import logging
import ./names { Name }
import ./outcomes { Outcome }
import ./policies { Policy }
import ./state { Touched }

// The log cuts a field short at 1,000 bytes, which this many names never reach.
const names_per_line = 15

// Adds the operator's name to each line.
pub fn naming(operator: Str) -> logging.ExtraFields {
  logging.ExtraFields { fields: [("operator", "{operator}")] }
}

pub fn log_unsaved(command: Str, reason: LogLine) {
  logging.error("can't save a change", [("command", "{command}"), ("reason", reason)])
}

unique type PendingEdit { operator: Text, command: Text } cleanup log_stopped(operator, command)

// If the task is stopped during `make_edit`, that may be between the save and its lines, so this
// logs the command. Don't call it under a `with Log`, where the runtime may skip the cleanup.
pub fn log_if_stopped<T: Owned, E>(operator: Str, command: Str, make_edit: fn() -> T fails E) -> T {
  pending = PendingEdit { operator, command }
  reply = make_edit() catch failure {
    pending.cancel_cleanup()
    fail failure
  }

  pending.cancel_cleanup()
  reply
}

fn log_stopped(operator: Str, command: Str) {
  with Log = naming(operator) {
    log_unsaved(command, "it was stopped, and may have been saved")
  }
}

pub fn log_saved(outcome: Outcome) {
  match outcome {
    :policy_set(name, policy, touched) => log_policy_change(name, policy, touched)
    :policy_removed(name) => logging.info("policy removed", [("policy", "{name}")])
    :peer_added(name, policy) =>
      logging.info("peer added", [("peer", "{name}"), ("policy", "{policy}")])
    :peer_moved(name, policy, is_touched) => logging.info("peer moved", [
      ("peer", "{name}"),
      ("policy", "{policy}"),
      ("touched", "{Int(is_touched)}"),
    ])
    :peer_renamed(name, new_name) =>
      logging.info("peer renamed", [("peer", "{name}"), ("to", "{new_name}")])
    :peer_removed(name) => logging.info("peer removed", [("peer", "{name}")])
    :group_set(name, touched) => log_group_change(name, touched)
    :group_removed(name) => logging.info("group removed", [("group", "{name}")])
  }
}

fn log_policy_change(name: Name, policy: Policy, touched: Touched) {
  logging.info("policy set", [
    ("policy", "{name}"),
    ("prefixes", "{policy.prefix_count()}"),
    ("touched", "{touched.peer_count()}"),
  ])

  log_peers(("policy", "{name}"), touched)
}

fn log_group_change(name: Name, touched: Touched) {
  logging.info("group set", [
    ("group", "{name}"),
    ("policies", "{touched.policies.size}"),
    ("touched", "{touched.peer_count()}"),
  ])

  for names in touched.policies.chunks(names_per_line) {
    logging.info("policies touched", [("group", "{name}"), ("policies", "{names.join(" ")}")])
  }

  log_peers(("group", "{name}"), touched)
}

fn log_peers(edited: (LogLine, LogLine), touched: Touched) {
  var names = List<Name>()
  _ = touched.each_peer(name => {
    names.push(name)
    if names.size == names_per_line { flush_peers(edited, edit names) }
  })

  if not names.is_empty() { flush_peers(edited, edit names) }
}

fn flush_peers(edited: (LogLine, LogLine), edit names: List<Name>) {
  logging.info("peers touched", [edited, ("peers", "{names.join(" ")}")])
  names.clear()
}
