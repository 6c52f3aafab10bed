// Why a client was refused. It's told `error` and the word.
pub table Refusal   | word: Str {
  denied            | "denied"
  try_later         | "try-later"
  unknown_command   | "unknown-command"
  bad_arguments     | "bad-arguments"
  bad_name          | "bad-name"
  bad_range         | "bad-range"
  too_many_ranges   | "too-many-ranges"
  too_many_prefixes | "too-many-prefixes"
  no_such_policy    | "no-such-policy"
  no_such_peer      | "no-such-peer"
  no_such_group     | "no-such-group"
  contains_itself   | "loop"
  exists            | "exists"
  in_use            | "in-use"
  no_ack            | "no-ack"
  unexpected        | "unexpected"
  too_long          | "too-long"
  full              | "full"
  not_saved         | "not-saved"
  maybe_saved       | "maybe-saved"
}

pub fn Refusal.line(self) -> Text { "error {@word}\n" }

pub fn unsaved(had_no_effect: Bool) -> Refusal {
  if had_no_effect { :not_saved } else { :maybe_saved }
}

// A group edit would take `culprit` over a limit. That's a policy's name, or `@` and a group's.
pub data OverLimit { refusal: Refusal, culprit: Text }

pub fn OverLimit.line(self) -> Text { "error {@refusal.word} {@culprit}\n" }

// A command doesn't fit in memory, and has changed nothing. The editor makes room if it can and
// tries again, and otherwise logs this and refuses it as `not_saved`. Until its line has been
// parsed, it has no `command`, and could be any edit.
pub data NoRoom { reason: LogLine, command: Text = "", may_change_routes: Bool = true }
