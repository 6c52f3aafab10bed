fn rewritten(text: Str) -> Text? { parse(text)?.notation() }

test rewritten {
  "10.0.0.0/8"                 => "10.0.0.0/8"
  "0.0.0.0/0"                  => "0.0.0.0/0"
  "::/0"                       => "::/0"
  "10.0.0.1"                   => "10.0.0.1"
  "10.0.0.1/32"                => "10.0.0.1"
  "10.0.0.1-10.0.0.2"          => "10.0.0.1-10.0.0.2"
  "10.0.0.0-10.0.0.2"          => "10.0.0.0-10.0.0.2"
  "10.0.0.0-10.0.0.255"        => "10.0.0.0/24"
  "2001:DB8:0::1-2001:db8:1::" => "2001:db8::1-2001:db8:1::"
  "10.0.0.1/8"                 => none
  "10.0.0.0/33"                => none
  "10.0.0.2-10.0.0.1"          => none
  "10.0.0.1-ffff::"            => none
  "10.0.0.1-"                  => none
  "010.0.0.1"                  => none
  "fe80::1%eth0"               => none
  ""                           => none
}

expect parse("::ffff:10.0.0.0/104")?.family == :ipv6

test "a range reads back as it was written" (first: Addr, last: Addr) {
  if between(first, last) is some(range) { expect parse(range.notation()) == range }
}
