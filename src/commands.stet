// The commands that an operator can send.
import ./names { Name }
import ./ranges { Range }
import ./refusal { Refusal }

const max_ranges = 10_000

pub type Command =
  | set_policy(name: Name, allowed: List<Range>, excluded: List<Range>)
  | get_policy(Name)
  | get_prefixes(Name)
  | remove_policy(Name)
  | list_policies
  | add_peer(name: Name, policy: Name)
  | move_peer(name: Name, policy: Name)
  | remove_peer(Name)
  | list_peers

pub fn parse(line: [u8]) -> Command {
  text = line.utf8() else fail Refusal.unknown_command
  words = text.words().list()
  match words {
    ["set-policy", name, "allow", ..] => parse_set_policy(parse_name(name), words[3..])
    ["get-policy", name] => :get_policy(parse_name(name))
    ["get-prefixes", name] => :get_prefixes(parse_name(name))
    ["remove-policy", name] => :remove_policy(parse_name(name))
    ["list-policies"] => :list_policies
    ["add-peer", name, policy] => :add_peer(parse_name(name), parse_name(policy))
    ["move-peer", name, policy] => :move_peer(parse_name(name), parse_name(policy))
    ["remove-peer", name] => :remove_peer(parse_name(name))
    ["list-peers"] => :list_peers
    ["set-policy" | "get-policy" | "get-prefixes" | "remove-policy" | "list-policies", ..]
      | ["add-peer" | "move-peer" | "remove-peer" | "list-peers", ..] => fail Refusal.bad_arguments
    else => fail Refusal.unknown_command
  }
}

// `words` is what follows `allow`.
fn parse_set_policy(name: Name, words: [Str]) -> Command {
  (allowed, excluded) = match words.find("exclude") {
    some(at) => (words[..at], words[at + 1..])
    none => (words, words[..0])
  }

  if allowed.size + excluded.size > max_ranges { fail Refusal.too_many_ranges }
  :set_policy(name, parse_ranges(allowed), parse_ranges(excluded))
}

fn parse_ranges(words: [Str]) -> List<Range> {
  words.map(word => ranges.parse(word) else fail Refusal.bad_range)
}

fn parse_name(word: Str) -> Name { Name.of(word) else fail Refusal.bad_name }
