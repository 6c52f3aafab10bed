#!/usr/bin/env python3
"""Stops and starts the built daemon."""
import os
import random
from contextlib import contextmanager

from harness import PEER_PORT, Operator, Peer, launch, repeat_until_full, running, set_policies, wide_ranges


def exit_code(data, **settings):
    """Starts a daemon that should refuse to run."""
    daemon = launch(data, **settings)
    try:
        return daemon.wait(30)
    finally:
        daemon.kill()


def check_exit_codes():
    assert exit_code("first", OPERATOR_TOKENS=None) == 2
    with running("first") as daemon:
        assert exit_code("first") == 3
        assert exit_code("second", peer_port=PEER_PORT + 1) == 1
        assert Operator().ask("set-policy lab allow ::1") == "ok 0"
        daemon.terminate()
        assert daemon.wait(10) == 0

    os.truncate("first/state.1", 0)
    assert exit_code("first") == 4


@contextmanager
def restarted_when_full(data, memory, set_up, command):
    """Fills memory by repeating the command, and restarts. `set_up` comes first, and returns a login.
    Gives an operator, that peer's routes and the number of commands that were saved."""
    with running(data, STET_MEMORY=memory):
        operator = Operator()
        login = set_up(operator)
        count = repeat_until_full(operator, command)

    with running(data, STET_MEMORY=memory):
        routes = Peer(login).routes
        yield Operator(), routes, count


def check_full_of_plain_policies(data, ranges):
    """Whatever was accepted is served after a restart, and takes no more room than it did."""
    def set_up(operator):
        assert operator.ask("set-policy lab allow ::1") == "ok 0"
        return operator.add_peer("ada", "lab")

    command = "set-policy copy-{} " + ranges
    with restarted_when_full(data, "256M", set_up, command) as (operator, routes, count):
        assert routes == {"::1/128"}
        assert len(operator.ask("list-policies").split()) == count + 2
        for i in range(count // 20):
            assert operator.ask(f"remove-policy copy-{i}") == "ok"
        assert operator.ask(command.format(0)) == "ok 0"


def check_full_with_groups(data, command):
    """Whatever was accepted takes no more room after a restart, and emptying a group frees some."""
    def set_up(operator):
        assert operator.ask(f"set-group big {wide_ranges('fd00', 100)}") == "ok 0"
        return operator.add_peer("ada", set_policies(20, "allow @big")[0])

    with restarted_when_full(data, "128M", set_up, command) as (operator, routes, count):
        assert len(routes) == 19_000
        assert operator.ask("set-group big") == "ok 1"
        assert operator.ask(command.format(count)) == "ok 0"


check_exit_codes()

# Each part of a policy takes its turn at being the large one, at a size that's drawn.
rng = random.Random(2)
ipv4_hosts = (f"{i >> 4}.{i % 16 << 4}.0.1" for i in range(rng.randrange(2000, 4000)))
check_full_of_plain_policies("ipv4-prefixes", f"allow 0.0.0.0/0 exclude {' '.join(ipv4_hosts)}")
check_full_of_plain_policies("ipv6-prefixes", f"allow {wide_ranges('fd00', 520)}")
check_full_of_plain_policies("allowed", "allow" + " ::1" * rng.randrange(5000, 10_000))
check_full_of_plain_policies("excluded", "allow exclude" + " ::1" * rng.randrange(5000, 10_000))

check_full_with_groups("groups", "set-group copy-{}" + " ::1" * 5000)
check_full_with_groups("grouped-policies", "set-policy copy-{} allow @big exclude ::/0" + " ::1" * 5000)
