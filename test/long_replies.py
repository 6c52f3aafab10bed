#!/usr/bin/env python3
"""Has the built daemon give its longest replies, while memory is limited."""
from harness import Operator, add_peers, ask_all, fill_memory, hosts, longest_ranges, running, wide_ranges


def check_full_of_small_policies():
    items = f"allow {' '.join(hosts(0, 20))}"
    names = [f"small-{i}" for i in range(55_000)]
    with running("policies", STET_MEMORY="128M"):
        assert set(ask_all([f"set-policy {name} {items}" for name in names])) == {"ok 0"}
        operator = Operator()
        names += fill_memory(operator, 20)
        assert operator.ask("list-policies").split() == ["ok"] + sorted(names)

    with running("policies", STET_MEMORY="128M"):
        assert Operator().ask("list-policies").split() == ["ok"] + sorted(names)


def check_many_long_names():
    names = [f"{i:064}" for i in range(99_000)]
    policy = "p" * 64
    with running("peers", STET_MEMORY="64M"):
        operator = Operator()
        assert operator.ask(f"set-policy {policy} allow ::1") == "ok 0"
        add_peers(names, policy)
        assert operator.ask("list-peers").split() == ["ok"] + [f"{name}={policy}" for name in names]


def check_every_long_reply():
    """Each is whole with memory full, and is of one moment even if it's read after some edits."""
    names = [f"{i:064}" for i in range(15_000)]
    first, last = names[0], names[-1]
    with running("every", STET_MEMORY="64M"):
        operator = Operator()
        assert operator.ask("set-group base") == "ok 0"
        assert operator.ask(f"set-policy wide allow {wide_ranges('fd00', 500)}") == "ok 0"
        prefixes = operator.ask("get-prefixes wide").split()[1:]
        assert len(prefixes) == 95_000
        longest = longest_ranges(10_000, size=2)
        assert operator.ask(f"set-policy longest allow {' '.join(longest)}") == "ok 0"
        assert operator.ask(f"set-group longest {' '.join(longest)}") == "ok 0"
        for command in ["set-group {} @base", "set-policy {} allow @base", "add-peer {} " + first]:
            assert all(reply.startswith("ok ") for reply in ask_all([command.format(name) for name in names]))
        copies = fill_memory(operator, 200)

        readers = []
        for query, words in {
            "list-policies": sorted(names + copies + ["longest", "wide"]),
            "list-groups": names + ["base", "longest"],
            "list-peers": [f"{name}={first}" for name in names],
            "get-uses base": [f"@{name}" for name in names] + names,
            "get-prefixes wide": prefixes,
            "get-policy longest": ["allow"] + longest + ["exclude"],
            "get-group longest": longest,
        }.items():
            reader = Operator(receive_buffer=4096)
            reader.send(query)
            assert reader.lines.read(3) == "ok "
            readers.append((reader, words))

        for kind in ["peer", "group", "policy"]:
            assert operator.ask(f"remove-{kind} {last}") == "ok"
        assert operator.ask("remove-policy wide") == "ok"
        for reader, words in readers:
            assert reader.lines.readline() == " ".join(words) + "\n"
            assert reader.ask("get-group base") == "ok"


check_every_long_reply()
check_full_of_small_policies()
check_many_long_names()
