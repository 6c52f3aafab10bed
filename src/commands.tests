fn range(text: Str) -> Item { :range(ranges.parse(text) else panic("not a range")) }

test "ranges before `exclude` are allowed, and those after it are excluded" {
  expect parse("set-policy lab allow 10.0.0.0/8 ::/0  exclude 10.1.0.0/16")
    == :edit(:set_policy("lab", [range("10.0.0.0/8"), range("::/0")], [range("10.1.0.0/16")]))
  expect parse("set-policy lab allow ::1") == :edit(:set_policy("lab", [range("::1")], []))
  expect parse("set-policy lab allow") == :edit(:set_policy("lab", [], []))
  expect parse("set-policy lab allow @exclude exclude ::1 @lab")
    == :edit(:set_policy("lab", [:group("exclude")], [range("::1"), :group("lab")]))
}

test "a malformed policy is refused" {
  expect parse("set-policy lab 10.0.0.0/8") fails :bad_arguments
  expect parse("set-policy Lab allow") fails :bad_name
  expect parse("set-policy {"a".repeat(65)} allow") fails :bad_name
  expect parse("set-policy lab allow 10.0.0.0/8 exlude 10.1.0.0/16") fails :bad_range
  expect parse("set-policy lab allow ::/0 exclude ::1 allow ::2") fails :bad_range
  expect parse("set-policy lab allow ::/0 exclude @") fails :bad_name
  expect parse("") fails :unknown_command
}

test "a policy may have 10,000 ranges in all" {
  half = " ::1".repeat(5_000)
  expect parse("set-policy lab allow{half} exclude{half}") succeeds
  expect parse("set-policy lab allow{half} exclude{half} ::2") fails :too_many_ranges
}

test "a group's items are ranges and other groups" {
  expect parse("set-group all @lab ::1 @exclude")
    == :edit(:set_group("all", [:group("lab"), range("::1"), :group("exclude")]))
  expect parse("set-group all") == :edit(:set_group("all", []))
}

test "a malformed group command is refused" {
  for line in ["set-group", "get-group", "get-uses a b", "remove-group", "list-groups a"] {
    expect parse(line) fails :bad_arguments
  }

  for line in [
    "set-group @a", "set-group a @", "set-group a @@b", "set-group a @B", "get-uses @a",
  ] {
    expect parse(line) fails :bad_name
  }

  for line in ["set-group a b", "set-group a 10.0.0.1/8", "set-group a ::/0 exclude ::1"] {
    expect parse(line) fails :bad_range
  }
}
