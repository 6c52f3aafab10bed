// The commands that an operator can send.
import ./items { Item, max_ranges }
import ./names { Name }
import ./ranges { means_range }
import ./refusal { Refusal }

pub type Command = query(Query) | edit(Edit)

pub type Query =
  | get_policy(Name)
  | get_prefixes(Name)
  | list_policies
  | list_peers
  | get_group(Name)
  | get_uses(Name)
  | list_groups

pub type Edit =
  | set_policy(name: Name, allowed: List<Item>, excluded: List<Item>)
  | remove_policy(Name)
  | add_peer(name: Name, policy: Name)
  | move_peer(name: Name, policy: Name)
  | rename_peer(name: Name, new_name: Name)
  | remove_peer(Name)
  | set_group(name: Name, items: List<Item>)
  | remove_group(Name)

// Returns the command's word and names, without any items.
pub fn Edit.summary(self) -> Text {
  match self {
    :set_policy(name, _, _) => "set-policy {name}"
    :remove_policy(name) => "remove-policy {name}"
    :add_peer(name, policy) => "add-peer {name} {policy}"
    :move_peer(name, policy) => "move-peer {name} {policy}"
    :rename_peer(name, new_name) => "rename-peer {name} {new_name}"
    :remove_peer(name) => "remove-peer {name}"
    :set_group(name, _) => "set-group {name}"
    :remove_group(name) => "remove-group {name}"
  }
}

pub fn parse(line: [u8]) -> Command {
  claim if succeeds {
    (result is :edit(:set_policy(_, _, _))) == (line.word_list().first() == "set-policy")
  }

  // No word of a policy is dropped, misread or put on the wrong side of `exclude`.
  claim if succeeds and result is :edit(:set_policy(name, allowed, excluded)) {
    words = line.word_list()
    words.size >= 3
      and words[0] == "set-policy"
      and words[1] == name
      and words[2] == "allow"
      and means_policy(words[3..], allowed, excluded)
  }

  text = line.utf8() else fail Refusal.unknown_command
  words = text.words().list()
  match words {
    ["set-policy", name, "allow", ..] => :edit(parse_set_policy(parse_name(name), words[3..]))
    ["get-policy", name] => :query(:get_policy(parse_name(name)))
    ["get-prefixes", name] => :query(:get_prefixes(parse_name(name)))
    ["remove-policy", name] => :edit(:remove_policy(parse_name(name)))
    ["list-policies"] => :query(:list_policies)
    ["add-peer", name, policy] => :edit(:add_peer(parse_name(name), parse_name(policy)))
    ["move-peer", name, policy] => :edit(:move_peer(parse_name(name), parse_name(policy)))
    ["rename-peer", name, new_name] => :edit(:rename_peer(parse_name(name), parse_name(new_name)))
    ["remove-peer", name] => :edit(:remove_peer(parse_name(name)))
    ["list-peers"] => :query(:list_peers)
    ["set-group", name, ..] => :edit(:set_group(parse_name(name), parse_items(words[2..])))
    ["get-group", name] => :query(:get_group(parse_name(name)))
    ["get-uses", name] => :query(:get_uses(parse_name(name)))
    ["remove-group", name] => :edit(:remove_group(parse_name(name)))
    ["list-groups"] => :query(:list_groups)
    ["set-policy" | "get-policy" | "get-prefixes" | "remove-policy" | "list-policies", ..]
      | ["add-peer" | "move-peer" | "rename-peer" | "remove-peer" | "list-peers", ..]
      | ["set-group" | "get-group" | "get-uses" | "remove-group" | "list-groups", ..] =>
        fail Refusal.bad_arguments
    else => fail Refusal.unknown_command
  }
}

// Whether the words are the allowed items, and then `exclude` and the excluded ones. If nothing is
// excluded, that word may be left out.
spec fn means_policy(words: [[u8]], allowed: [Item], excluded: [Item]) -> Bool {
  has_right_length = words.size == allowed.size + 1 + excluded.size
      and words[allowed.size] == "exclude"
    or words.size == allowed.size and excluded.is_empty()
  has_right_length
    and (every i, item in allowed { means_item(words[i], item) })
    and every i, item in excluded { means_item(words[allowed.size + 1 + i], item) }
}

spec fn means_item(word: [u8], item: Item) -> Bool {
  match item {
    :range(range) => means_range(word, range)
    :group(name) => word == "@" + name.bytes
  }
}

// `words` is what follows `allow`.
fn parse_set_policy(name: Name, words: [Str]) -> Edit {
  (allowed, excluded) = match words.find("exclude") {
    some(at) => (words[..at], words[at + 1..])
    none => (words, words[..0])
  }

  if allowed.size + excluded.size > max_ranges { fail Refusal.too_many_ranges }
  :set_policy(name, parse_items(allowed), parse_items(excluded))
}

fn parse_items(words: [Str]) -> List<Item> {
  claim if succeeds {
    result.size == words.size and every i, item in result { means_item(words[i], item) }
  }

  words.map(word => parse_item(word))
}

fn parse_item(word: Str) -> Item {
  if word.strip_prefix("@") is some(name) { return :group(parse_name(name)) }
  :range(ranges.parse(word) else fail Refusal.bad_range)
}

fn parse_name(word: Str) -> Name { Name.of(word) else fail Refusal.bad_name }
