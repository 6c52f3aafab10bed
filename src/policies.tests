fn parsed(list: Str) -> List<Range> {
  list.words().map(word => ranges.parse(word) else panic("not a range"))
}

fn routes(allowed: Str, excluded: Str) -> Text {
  policy = Policy(parsed(allowed), parsed(excluded))
  Family.all
    .flat_map(family => policy.prefixes(family).map(prefix => family.cidr(prefix)))
    .join(" ")
}

test routes {
  "10.0.0.0/8", "10.64.0.0/10"              => "10.0.0.0/10 10.128.0.0/9"
  "10.0.0.1-10.0.0.6", ""                   => "10.0.0.1/32 10.0.0.2/31 10.0.0.4/31 10.0.0.6/32"
  "::/1 128.0.0.0/1 8000::/1 0.0.0.0/1", "" => "0.0.0.0/0 ::/0"
  "255.255.255.254/31", "255.255.255.254"   => "255.255.255.255/32"
  "2001:db8::/32", "2001:db8:8000::/33"     => "2001:db8::/33"
  "10.0.0.0/24", "10.0.0.0/8"               => ""
}

test "an exclusion only applies to its own family" {
  expect routes("0.0.0.0/0", "::/0") == "0.0.0.0/0"
  expect routes("::/96 ::ffff:0:0/96", "0.0.0.0/0") == "::/96 ::ffff:0.0.0.0/96"
}
