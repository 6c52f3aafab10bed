"""Starts the built daemon, and talks to it on real sockets. The test runner sets PROGRAM and PORT."""
import multiprocessing
import os
import re
import resource
import socket
import subprocess
from concurrent.futures import ThreadPoolExecutor
from contextlib import contextmanager

OPERATOR_PORT = int(os.environ["PORT"])
PEER_PORT = OPERATOR_PORT + 1
OPERATOR_TOKEN = "a-token-for-this-test-only"


def launch(data, max_files=None, peer_port=None, **settings):
    """Returns the daemon's process at once. A setting of None is left out of its environment."""
    def limit_files():
        if max_files:
            resource.setrlimit(resource.RLIMIT_NOFILE, (max_files, max_files))

    command = [os.environ["PROGRAM"], "--operators", f"127.0.0.1:{OPERATOR_PORT}",
               "--peers", f"127.0.0.1:{peer_port or PEER_PORT}", "--data", data]
    environment = {**os.environ, "OPERATOR_TOKENS": f"ann:{OPERATOR_TOKEN}", **settings}
    return subprocess.Popen(command, env={name: value for name, value in environment.items() if value is not None},
                            stdout=subprocess.PIPE, stderr=open(f"{data}.log", "a"), preexec_fn=limit_files)


@contextmanager
def running(data, **settings):
    """Starts the daemon, and kills it afterward."""
    daemon = launch(data, **settings)
    try:
        for _ in range(2):
            assert daemon.stdout.readline(), "the daemon didn't start"
        yield daemon
    finally:
        daemon.kill()
        daemon.wait()


def side_by_side(*checks):
    """Runs checks that mostly wait at the same time. Each has its own process, and its own two ports."""
    def run(lane, check):
        global OPERATOR_PORT, PEER_PORT
        OPERATOR_PORT, PEER_PORT = OPERATOR_PORT + 2 * lane, PEER_PORT + 2 * lane
        check()

    processes = [multiprocessing.get_context("fork").Process(target=run, args=pair) for pair in enumerate(checks)]
    for process in processes:
        process.start()
    for process in processes:
        process.join()
    assert all(process.exitcode == 0 for process in processes)


def read_log(data):
    with open(f"{data}.log") as file:
        return file.read()


def log_lines(data, text):
    """Returns the log's lines that have the text, each from that text on."""
    return [line[line.index(text):] for line in read_log(data).splitlines() if text in line]


def touched(log, kind):
    """Returns the "peers" or the "policies" that the log says ann's edits touched, in order."""
    return " ".join(re.findall(f'{kind} touched .* {kind}="(.*?)" operator="ann"', log)).split()


class Client:
    def __init__(self, port, login, receive_buffer=None):
        self.socket = socket.socket()
        self.socket.settimeout(60)
        if receive_buffer:
            self.socket.setsockopt(socket.SOL_SOCKET, socket.SO_RCVBUF, receive_buffer)
        self.socket.connect(("127.0.0.1", port))
        self.lines = self.socket.makefile()
        self.send(f"login {login}")

    def send(self, line):
        self.socket.sendall(f"{line}\n".encode())


class Operator(Client):
    def __init__(self, receive_buffer=None, token=OPERATOR_TOKEN):
        super().__init__(OPERATOR_PORT, token, receive_buffer)
        assert self.lines.readline() == "ok\n"

    def ask(self, line):
        self.send(line)
        return self.lines.readline().strip()

    def set_policy(self, name, allowed, excluded=()):
        return self.ask(f"set-policy {name} allow {' '.join(allowed)} exclude {' '.join(excluded)}")

    def add_peer(self, name, policy):
        ok, token = self.ask(f"add-peer {name} {policy}").split()
        assert ok == "ok"
        return f"{name} {token}"


class Peer(Client):
    def __init__(self, login):
        super().__init__(PEER_PORT, login)
        self.routes = set()
        self.apply("set")

    def apply(self, header):
        assert self.lines.readline() == f"{header}\n"
        while True:
            verb, argument = self.lines.readline().split()
            if verb == "end":
                return self.send(f"ack {argument}")
            assert (argument in self.routes) == {"add": False, "remove": True}[verb]
            self.routes ^= {argument}


def connect_peer(login):
    """Returns a connection that has sent its login, and has read nothing."""
    return Client(PEER_PORT, login)


def stop_at_first_line(login):
    """Returns a connection that has little room for what it doesn't read."""
    client = Client(PEER_PORT, login, receive_buffer=4096)
    assert client.lines.readline() == "set\n"
    return client


def ask_all(lines):
    """Returns the replies in order. Many operators share the work, so that they share each sync."""
    def ask_some(some_lines):
        operator = Operator()
        return [operator.ask(line) for line in some_lines]

    with ThreadPoolExecutor(100) as pool:
        shares = pool.map(ask_some, [lines[at:at + 1000] for at in range(0, len(lines), 1000)])
        return [reply for share in shares for reply in share]


def add_peers(names, policy):
    """Returns their logins."""
    replies = ask_all([f"add-peer {name} {policy}" for name in names])
    assert all(reply.startswith("ok ") for reply in replies)
    return [f"{name} {reply.split()[1]}" for name, reply in zip(names, replies)]


def set_policies(count, items):
    """Returns their names."""
    names = [f"p{i:04}" for i in range(count)]
    assert set(ask_all([f"set-policy {name} {items}" for name in names])) == {"ok 0"}
    return names


def repeat_until_full(operator, command):
    """Sends the command with 0, 1 and so on for its {}, until one is refused. Returns that number."""
    count = 0
    while (reply := operator.ask(command.format(count))) == "ok 0":
        count += 1
    assert reply == "error not-saved", reply
    return count


def fill_memory(operator, addresses=1000, name="copy"):
    """Fills memory with policies of that many addresses. Returns their names."""
    count = repeat_until_full(operator, f"set-policy {name}-{{}} allow {' '.join(hosts(0, addresses))}")
    return [f"{name}-{i}" for i in range(count)]


def hosts(network, count):
    """Returns addresses in 10.NETWORK.0.0/16, none of them next to another."""
    return [f"10.{network}.{i >> 7}.{i % 128 * 2}" for i in range(count)]


def wide_ranges(network, count):
    """Returns ranges that come to 190 prefixes each."""
    return " ".join(f"{network}:{i}::1-{network}:{i}:ffff:ffff:ffff:ffff:ffff:fffe" for i in range(count))


def longest_ranges(count, network="fd01", size=1023):
    """Returns ranges with the longest notation that there is. At 1,023 addresses, each comes to 10 prefixes."""
    blocks = (f"{network}:1111:2222:3333:4444:5555:{0x1000 + i:x}" for i in range(count))
    return [f"{block}:1001-{block}:{0x1000 + size:x}" for block in blocks]
