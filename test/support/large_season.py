"""Three growers each enter the most fields that they may, with 20 varieties on trial."""
import http.client
import json
import os
import random
import re
import socket
import subprocess
import sys
import tempfile
import time
import uuid
from fractions import Fraction
from pathlib import Path

PASSWORD = "a-long-enough-password"


class Client:
    def __init__(self, port):
        self.port = port
        self.cookie = ""

    def call(self, export, **arguments):
        connection = http.client.HTTPConnection("127.0.0.1", self.port, timeout=30)
        connection.request("POST", f"/_calls/{export}", json.dumps(arguments), {
            "content-type": "application/json",
            "origin": f"http://127.0.0.1:{self.port}",
            "idempotency-key": str(uuid.uuid4()),
            "cookie": self.cookie,
        })
        reply = connection.getresponse()
        body = reply.read()
        connection.close()
        assert reply.status < 300, (export, reply.status, body)
        if cookies := reply.headers.get_all("set-cookie"):
            self.cookie = "; ".join(cookie.split(";")[0] for cookie in cookies)
        return json.loads(body) if body else None


def wait_for(find):
    for _ in range(600):
        if found := find():
            return found
        time.sleep(0.1)
    sys.exit("the server didn't answer within a minute")


def is_listening(port):
    with socket.socket() as probe:
        return probe.connect_ex(("127.0.0.1", port)) == 0


def signed_in(port, name):
    client = Client(port)
    client.call("account/sign_in", email=f"{name}@example.com", password=PASSWORD)
    return client


def invited(adviser, name, log):
    """With SMTP=log, the server prints each invitation in its log."""
    already_read = len(log.read_text())
    adviser.call("people/invite", name=name, email=f"{name}@example.com", role="grower")
    link = wait_for(lambda: re.search(r"/reset#([\w.~-]+)", log.read_text()[already_read:]))
    Client(adviser.port).call("reset/set_password", code=link[1], password=PASSWORD)
    return signed_in(adviser.port, name)


def random_card(dice, strengths):
    """A variety has one strength for poor land and another for good. Some are left unrated."""
    land = dice.randint(2, 8)
    return {
        variety: min(9, max(1, land + strength[land >= 5] + dice.randint(-1, 1)))
        for variety, strength in strengths.items() if dice.random() < 0.7
    }


def expected_verdict(cards, standards, variety):
    hard, kind = [], []
    for card in cards:
        if all(needed in card for needed in [variety, *standards]):
            average = Fraction(sum(card[standard] for standard in standards), 2)
            (hard if average < 5 else kind).append(card[variety] - average)
    if len(hard) >= 3 and sum(hard) > 0:
        return "dependable", len(hard), len(kind)
    if len(hard) < 3 or len(kind) < 3:
        return "too_early", len(hard), len(kind)
    return "needs_good_year" if sum(kind) > 0 else "no_better", len(hard), len(kind)


def check_season(port, log):
    adviser, dice = signed_in(port, "admin"), random.Random(1)
    plan = {"crop": "Oats", "year": 2027, "hard_below": 5, "guidance": ""}
    season = adviser.call("seasons/start", plan=plan, first_standard="A", second_standard="B")
    standards = [listed["id"] for listed in adviser.call("varieties/list", season_id=season)]
    strengths = dict.fromkeys(standards, (0, 0))
    for number in range(20):
        variety = adviser.call("varieties/add", season_id=season, details={"name": f"V{number}"})
        strengths[variety] = (dice.randint(-1, 1), dice.randint(-1, 1))

    cards = []
    for name in ["ann", "bo", "cy"]:
        grower = invited(adviser, name, log)
        for number in range(100):
            field = grower.call("fields/add", season_id=season, details={"name": f"F{number}"})
            cards.append(random_card(dice, strengths))
            for variety, rating in cards[-1].items():
                plot = {"season_id": season, "field_id": field, "variety_id": variety}
                grower.call("fields/rate", plot=plot, rating=rating)

    began = time.monotonic()
    results = adviser.call("results/overview", season_id=season)["varieties"]
    print(f"{sum(map(len, cards))} ratings were judged in {time.monotonic() - began:.3f} s")
    assert len(results) == 20
    for result in results:
        found = result["assessment"]
        got = found["verdict"], found["hard"]["fields"], found["kind"]["fields"]
        assert got == expected_verdict(cards, standards, result["id"]), result
    assert len(adviser.call("oversight/all_fields", season_id=season)) == len(cards)


def main():
    with socket.socket() as spare:
        spare.bind(("127.0.0.1", 0))
        port = spare.getsockname()[1]
    with tempfile.TemporaryDirectory() as folder, open(f"{folder}/log", "w") as log:
        settings = dict(
            os.environ, PORT=str(port), DATA=f"{folder}/data", SMTP="log",
            ADMIN_EMAIL="admin@example.com", ADMIN_PASSWORD=PASSWORD,
        )
        server = subprocess.Popen([sys.argv[1]], env=settings, stdout=log, stderr=log)
        try:
            wait_for(lambda: is_listening(port))
            check_season(port, Path(log.name))
        finally:
            server.terminate()
            server.wait()


main()
