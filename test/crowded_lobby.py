#!/usr/bin/env python3
"""Fills a small server with waiting markets, and has many clients ask for the list without reading.

No connection may be stopped for want of memory, and a player and a newcomer have to be served.
"""
import os
import re
import socket
import subprocess
import time
from concurrent.futures import ThreadPoolExecutor

ADDRESSES, MARKETS_EACH, STALLED_CLIENTS = 100, 20, 300
PORT = int(os.environ["PORT"])


class Client:
    def __init__(self, address="127.0.0.1"):
        self.socket = socket.socket()
        self.socket.settimeout(60)
        self.socket.setsockopt(socket.SOL_SOCKET, socket.SO_RCVBUF, 4096)
        self.socket.bind((address, 0))
        self.socket.connect(("127.0.0.1", PORT))
        self.lines = self.socket.makefile()

    def ask(self, line):
        self.socket.sendall(f"{line}\n".encode())
        reply = ""
        for each in self.lines:
            assert not each.startswith("no:"), (line, each)
            reply += each
            if each.startswith("ok"):
                return reply
        raise AssertionError(f"no reply to {line}")


def open_markets(number):
    """Opens as many as one address may, each with one free seat and the longest names."""
    client = Client(f"127.0.1.{number + 1}")
    names = [f"quay-{number}-{at}".ljust(16, "x") for at in range(MARKETS_EACH)]
    for name in names:
        for verb, letter in zip(["open", "join", "join", "join", "join"], "abcde"):
            client.ask(f"{verb} {name} {letter * 16}")
    return names


def list_markets(client):
    names, commands = [], ["markets"]
    while commands:
        page = client.ask(commands[0])
        names += re.findall(r"^  (quay-\S+)", page, re.MULTILINE)
        commands = re.findall(r"For more, send: (.*)", page)
    return names


command = [os.environ["PROGRAM"], "--listen", f"127.0.0.1:{PORT}", "--data", "data"]
environment = {**os.environ, "STET_MEMORY": "128M"}
with open("log", "w") as log:
    server = subprocess.Popen(command, env=environment, stdout=subprocess.PIPE, stderr=log)

try:
    assert server.stdout.readline().startswith(b"listening")
    with ThreadPoolExecutor(10) as pool:
        markets = sorted(sum(pool.map(open_markets, range(ADDRESSES)), []))

    player = Client()
    player.ask(f"join {markets.pop()} ann")
    player.ask("start")

    stalled = [Client() for _ in range(STALLED_CLIENTS)]
    for client in stalled:
        client.socket.sendall(b"markets\n" * 3000)
    time.sleep(5)

    player.ask("buy cod at 12")
    assert list_markets(Client()) == markets
    assert "task stopped" not in open("log").read(), "a connection ran out of memory"
finally:
    server.kill()
