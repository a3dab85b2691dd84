#!/usr/bin/env python3
"""Plays many of the largest games at once on the built server, which is killed halfway through.

Each sale is audited from what the players are sent, against the orders that they wrote. So
are `prices`, `study` and `needed`, against those sales, and `forecast`, against the rehearsals.
"""
import random
import re
import statistics
from concurrent.futures import ThreadPoolExecutor

from client import Client, start_server

MARKETS, SEATS, MORNINGS, ORDERS, CONDITIONS = 10, 6, 10, 8, 4
FIRST_HALF, SECOND_HALF = range(MORNINGS // 2), range(MORNINGS // 2, MORNINGS)
FISH = ["cod", "hake", "sole", "squid", "crab", "mussels"]


class Player:
    def __init__(self, verb, market, name):
        self.name, self.purse = name, 0
        self.paid = {fish: [] for fish in FISH}
        self.client = Client()
        self.resume = self.client.sit(f"{verb} {market} {name}")

    def ask(self, line):
        return self.client.ask(line)

    def come_back(self):
        self.client = Client()
        self.ask(self.resume)

    def write_orders(self, rng):
        self.purse += 40
        self.orders = []
        for _ in range(ORDERS):
            fish, limit = rng.choice(FISH), rng.randint(9, 14)
            conditions = [
                ("if", 1, other) if rng.random() < 0.1 else ("unless", rng.randint(1, 3), other)
                for other in rng.sample(FISH, CONDITIONS)
            ]
            self.orders.append((fish, limit, conditions))
            self.ask(f"buy {fish} at {limit} " + " ".join("%s %d %s" % each for each in conditions))

    def check_forecast(self, mornings_held):
        forecast = self.ask("forecast")
        bought = []
        for morning in range(1, mornings_held + 1):
            rehearsal = self.ask(f"rehearse against {morning}")
            purchases = re.findall(r"(\d+)\. .*: BOUGHT lot \d+ for (\d+)", rehearsal)
            points = re.search(r"for (\d+) points", rehearsal)[1]
            spent = sum(int(price) for _, price in purchases)
            assert f"against morning {morning}: {points} points, spending {spent}\n" in forecast
            bought += [int(number) for number, _ in purchases]

        counts = re.findall(rf"bought in (\d+) of {mornings_held}", forecast)
        assert counts == [str(bought.count(at + 1)) for at in range(ORDERS)]

    def check_needs(self):
        """A lot that's named was of the order's fish, and hadn't been sold before that tick."""
        sales = self.ask("sales")
        for at, (fish, _, _) in enumerate(self.orders):
            reply = self.ask(f"needed {at + 1}")
            assert f"order {at + 1}" in reply.lower(), reply
            if named := re.search(r"to buy lot (\d+) at tick (\d+)", reply):
                sold_at = re.search(rf"(\d+|-) +{named[1]} +{fish} ", sales)[1]
                assert sold_at == "-" or int(sold_at) >= int(named[2]), (reply, sales)

    def audit(self):
        """Returns the lots that this player bought."""
        traced = re.findall(r"(\d+)\. .*: BOUGHT lot (\d+) for (\d+) at tick (\d+)", self.ask("basket"))
        by_lot = {lot: (int(number), price, tick) for number, lot, price, tick in traced}
        sales = re.findall(rf"(\d+) +(\d+) +(\w+) +(\d+) +{self.name}\b", self.ask("sales"))
        assert len(sales) == len(traced)

        basket = []
        for tick, lot, fish, price in sales:
            number, *details = by_lot[lot]
            wanted, limit, conditions = self.orders[number - 1]
            assert details == [price, tick] and fish == wanted and int(price) <= limit
            for word, count, other in conditions:
                assert (basket.count(other) >= count) == (word == "if")
            basket.append(fish)
            self.paid[fish].append(int(price))
            self.purse -= int(price)
            assert self.purse >= 0
        return [lot for _, lot, _, _ in sales]


def check_studies(players):
    prices = players[0].ask("prices")
    for fish in FISH:
        paid = sorted(price for player in players for price in player.paid[fish])
        spread = f"{paid[0]} +{statistics.median_low(paid)} +{paid[-1]}"
        assert re.search(rf"{fish} +\d+ +{len(paid)} +{spread}\n", prices), prices

    for player in players:
        study = players[0].ask(f"study {player.name}")
        for fish, paid in player.paid.items():
            assert re.search(rf"{fish} +{', '.join(map(str, paid)) or '-'}\n", study), study


def gather(number):
    market = f"quay-{number}"
    players = [Player("join" if at else "open", market, f"chef-{at}") for at in range(SEATS)]
    players[0].ask(f"start {MORNINGS} 60")
    return players


def play(players, mornings, seed):
    rng = random.Random(seed)
    for morning in mornings:
        for player in players:
            player.write_orders(rng)
            if morning == MORNINGS - 1:
                player.check_forecast(morning)
            player.ask("seal")
        sold = [lot for player in players for lot in player.audit()]
        assert sold and len(set(sold)) == len(sold)
        players[morning % SEATS].check_needs()


server = start_server("data")
try:
    with ThreadPoolExecutor(MARKETS) as pool:
        games = list(pool.map(gather, range(MARKETS)))
        list(pool.map(lambda at: play(games[at], FIRST_HALF, at), range(MARKETS)))

        server.kill()
        server.wait()
        server = start_server("data")
        for players in games:
            for player in players:
                player.come_back()
        list(pool.map(lambda at: play(games[at], SECOND_HALF, MARKETS + at), range(MARKETS)))

    for players in games:
        check_studies(players)
        scores = players[0].ask("scores")
        assert "wins" in scores
        for player in players:
            assert re.search(rf"{player.name} +\d+ +{player.purse}\b", scores), scores

    # The longest line is read, and one byte more is refused.
    client = games[0][0].client
    client.ask("help".ljust(512))
    client.send("help".ljust(513))
    assert client.lines.read() == "no: that line is too long\n"

    server.terminate()
    assert server.wait(10) == 0
finally:
    server.kill()
