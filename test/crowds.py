#!/usr/bin/env python3
"""Crowds a server that has little memory, or few files.

No connection may be stopped for want of memory, and no one address may shut the others out.
"""
import contextlib
import re
import resource
import time
from concurrent.futures import ThreadPoolExecutor

from client import Client, start_server

ADDRESSES, MARKETS_EACH, STALLED_CLIENTS = 100, 20, 300
FULL = "* The server is full. Try again later.\n"


def crowd_address(number):
    """Spreads a crowd over enough addresses that none reaches its limit."""
    return f"127.0.2.{number // 50 + 1}"


def open_markets(number):
    """Opens as many as one address may, each with one free seat and the longest names.

    Returns each market's name, with its host's resume line.
    """
    client, hosts = Client(f"127.0.1.{number + 1}"), []
    for at in range(MARKETS_EACH):
        name = f"quay-{number}-{at}".ljust(16, "x")
        hosts.append((name, client.sit(f"open {name} {'a' * 16}")))
        for letter in "bcde":
            client.ask(f"join {name} {letter * 16}")
    return hosts


def list_markets(client):
    names, commands = [], ["markets"]
    while commands:
        page = client.ask(commands[0])
        names += re.findall(r"^  (quay-\S+)", page, re.MULTILINE)
        commands = re.findall(r"For more, send: (.*)", page)
    return names


@contextlib.contextmanager
def server_with(memory, files=None):
    with open("log", "w") as log:
        server = start_server(f"data-{memory}", memory, files, log)

    try:
        yield
        assert "task stopped" not in open("log").read(), "a connection ran out of memory"
    finally:
        server.kill()
        server.wait()


def crowd_the_list_of_markets():
    """Many clients ask for the longest list without reading it, while others carry on."""
    with ThreadPoolExecutor(10) as pool:
        hosts = dict(sum(pool.map(open_markets, range(ADDRESSES)), []))

    player = Client()
    player.ask(hosts.pop(max(hosts)))
    player.ask("start")

    stalled = [Client(crowd_address(at)) for at in range(STALLED_CLIENTS)]
    for client in stalled:
        client.socket.sendall(b"markets\n" * 3000)
    time.sleep(5)

    player.ask("buy cod at 12")
    assert list_markets(Client()) == sorted(hosts)


def crowd_one_game():
    """Every connection that the server will take follows the largest game to its end."""
    player = Client()
    resume = player.sit("open quay ann")
    for line in ["rival"] * 5 + ["start 10"] + ["pass"] * 8:
        player.ask(line)

    followers = []
    while (follower := Client(crowd_address(len(followers)))).lines.readline().startswith("* Welcome"):
        follower.ask(resume)
        followers.append(follower)
    assert len(followers) >= 300

    for line in ["buy cod at 1", "cancel 1"] * 10 + ["pass"] * 2:
        player.ask(line)
    for follower in followers:
        assert any(line.startswith("* The game is over") for line in follower.lines)


def crowd_from_one_address():
    """One address resumes its seat on all the connections that it can, and others come back."""
    games = []
    for number in range(30):
        address = f"127.0.1.{number + 1}"
        player = Client(address)
        games.append((address, player.sit(f"open quay-{number} ann")))
        for line in ["rival", "start", "quit"]:
            player.ask(line)

    held = [Client()]
    resume = held[0].sit("open pier eve")
    while (client := Client()).lines.readline().startswith("* Welcome"):
        client.ask(resume)
        held.append(client)
    assert len(held) == 100, len(held)

    # The connections that it's refused don't take the others' places, though it keeps them open.
    refused = []
    for _ in range(1500):
        refused.append(Client())
        assert refused[-1].lines.read() == FULL

    players = [Client(address) for address, _ in games]
    for player, (_, line) in zip(players, games):
        assert "welcome back, ann" in player.ask(line)
    for client in held:
        client.ask("scores")

    leaver = held.pop()
    leaver.ask("quit")
    assert leaver.lines.read() == ""
    del leaver
    Client().ask(resume)


_, most_files = resource.getrlimit(resource.RLIMIT_NOFILE)
resource.setrlimit(resource.RLIMIT_NOFILE, (most_files, most_files))
with server_with("128M"):
    crowd_the_list_of_markets()
with server_with("64M"):
    crowd_one_game()
with server_with("256M", files=1024):
    crowd_from_one_address()
