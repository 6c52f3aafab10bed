#!/usr/bin/env python3
"""Checks that the built daemon reads and logs a command in the same way, whichever task runs it.
With 128M that's the operator's connection. With 16M memory is always short, so edits go to the editor."""
from harness import OPERATOR_TOKEN, Operator, log_lines, running

BEN_TOKEN = "another-token-for-this-test"


def check_each_edit_names_its_operator(memory):
    data = f"operators-{memory}"
    with running(data, STET_MEMORY=memory, OPERATOR_TOKENS=f"ann:{OPERATOR_TOKEN},ben:{BEN_TOKEN}"):
        ann, ben = Operator(), Operator(token=BEN_TOKEN)
        for operator, command, reply, entry in [
            (ann, "set-policy lab allow ::1", "ok 0", 'policy set policy="lab" prefixes=1 touched=0 operator="ann"'),
            (ben, "set-group g ::2", "ok 0", 'group set group="g" policies=0 touched=0 operator="ben"'),
            (ben, "remove-policy lab", "ok", 'policy removed policy="lab" operator="ben"'),
            (ann, "remove-group g", "ok", 'group removed group="g" operator="ann"'),
        ]:
            assert operator.ask(command) == reply
            assert log_lines(data, entry) == [entry]


def check_odd_lines(memory):
    with running(f"lines-{memory}", STET_MEMORY=memory):
        operator = Operator()
        assert operator.ask("\t set-policy\tlab allow ::1 ") == "ok 0"
        assert operator.ask("\t get-prefixes\tlab ") == "ok ::1/128"
        assert operator.ask("list-peers lab") == "error bad-arguments"
        for line in ["list-everything", "get-", ""]:
            operator = Operator()
            assert operator.ask(line) == "error unknown-command"
            assert operator.lines.readline() == ""


for memory in ["128M", "16M"]:
    check_each_edit_names_its_operator(memory)
    check_odd_lines(memory)
