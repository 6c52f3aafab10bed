#!/usr/bin/env python3
"""Sends the built daemon policies that come to far more prefixes than its memory holds."""
from harness import Operator, running

# Each of these comes to 222 prefixes.
ranges = [f"{n:x}::1-{n:x}:ffff:ffff:ffff:ffff:ffff:ffff:fffe" for n in range(10_000)]

for memory in ["128M", "64M"]:
    with running(memory, STET_MEMORY=memory):
        operator = Operator()
        assert operator.ask(f"set-policy x allow {' '.join(ranges)}") == "error too-many-prefixes"
        assert operator.ask(f"set-group g {' '.join(ranges[:9999])}") == "ok 0"
        assert operator.ask("set-policy x allow @g") == "error too-many-prefixes"
        assert operator.ask("get-policy x") == "error no-such-policy"

        assert operator.ask("set-group h") == "ok 0"
        assert operator.ask("set-policy y allow @h") == "ok 0"
        assert operator.ask(f"set-group h {' '.join(ranges[:9999])}") == "error too-many-prefixes y"
