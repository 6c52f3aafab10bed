#!/usr/bin/env python3
"""Takes access away while the built daemon's memory is full."""
import re
import shutil

from harness import Operator, Peer, ask_all, fill_memory, hosts, running


def expect_logged(operator, data, command, reply, entry, peers=()):
    """Checks the reply, that the log has the entry by ann, and that it names just those peers."""
    with open(f"{data}.log") as file:
        file.seek(0, 2)
        assert operator.ask(command) == reply, command[:80]
        log = file.read()
    assert re.search(f'{entry}.* operator="ann"', log), log[:1000]
    touched = " ".join(re.findall(r'peers touched .* peers="(.*?)" operator="ann"', log)).split()
    assert touched == list(peers)


def check_many_peers():
    names = sorted(f"p{i}" for i in range(99_000))
    with running("plain", STET_MEMORY="64M"):
        assert Operator().ask("set-policy a allow 10.0.0.0/24") == "ok 0"
        tokens = [reply.split()[1] for reply in ask_all([f"add-peer {name} a" for name in names])]
    shutil.copytree("plain", "grouped")

    for data in ["plain", "grouped"]:
        with running(data, STET_MEMORY="64M"):
            operator, connected = Operator(), []
            if data == "grouped":
                assert operator.ask("set-group g 10.0.0.0/24") == "ok 0"
                assert operator.ask("set-policy a allow @g") == "ok 0"
                connected = [Peer(f"{name} {token}") for name, token in zip(names[:200], tokens)]
            fill_memory(operator, f"allow {' '.join(hosts(0, 1000))}")

            edits = [("set-policy a allow 10.0.0.0/27", 'policy set policy="a"'),
                     ("set-policy a allow", 'policy set policy="a"')]
            if data == "grouped":
                edits.insert(0, ("set-group g 10.0.0.0/25", 'group set group="g"'))
            for command, entry in edits:
                expect_logged(operator, data, command, "ok 99000", entry, names)
            for peer in connected:
                while peer.routes:
                    peer.apply("change")


check_many_peers()
