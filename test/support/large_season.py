"""Three growers each enter the most fields that they may, with 20 varieties on trial.

The season is then revised and closed, beside a smaller one that mustn't be touched by any of that.
Last, it joins five earlier seasons in a record, in which some varieties have changed their names.
"""
import http.client
import json
import os
import random
import re
import socket
import subprocess
import sys
import tempfile
import time
import uuid
from dataclasses import dataclass
from fractions import Fraction
from pathlib import Path

PASSWORD = "a-long-enough-password"


class Client:
    def __init__(self, port):
        self.port = port
        self.cookie = ""

    def call(self, export, **arguments):
        connection = http.client.HTTPConnection("127.0.0.1", self.port, timeout=30)
        connection.request("POST", f"/_calls/{export}", json.dumps(arguments), {
            "content-type": "application/json",
            "origin": f"http://127.0.0.1:{self.port}",
            "idempotency-key": str(uuid.uuid4()),
            "cookie": self.cookie,
        })
        reply = connection.getresponse()
        body = reply.read()
        connection.close()
        assert reply.status < 300, (export, reply.status, body)
        if cookies := reply.headers.get_all("set-cookie"):
            self.cookie = "; ".join(cookie.split(";")[0] for cookie in cookies)
        return json.loads(body) if body else None


def wait_for(find):
    for _ in range(600):
        if found := find():
            return found
        time.sleep(0.1)
    sys.exit("the server didn't answer within a minute")


def is_listening(port):
    with socket.socket() as probe:
        return probe.connect_ex(("127.0.0.1", port)) == 0


def signed_in(port, name):
    client = Client(port)
    client.call("account/sign_in", email=f"{name}@example.com", password=PASSWORD)
    return client


def invited(adviser, name, log):
    """With SMTP=log, the server prints each invitation in its log."""
    already_read = len(log.read_text())
    adviser.call("people/invite", name=name, email=f"{name}@example.com", role="grower")
    link = wait_for(lambda: re.search(r"/reset#([\w.~-]+)", log.read_text()[already_read:]))
    Client(adviser.port).call("reset/set_password", code=link[1], password=PASSWORD)
    return signed_in(adviser.port, name)


def random_card(dice, strengths):
    """A variety has one strength for poor land and another for good. Some are left unrated."""
    land = dice.randint(2, 8)
    return {
        variety: min(9, max(1, land + strength[land >= 5] + dice.randint(-1, 1)))
        for variety, strength in strengths.items() if dice.random() < 0.7
    }


def count_ahead(findings):
    return sum(own > Fraction(first + second, 2) for own, first, second, _ in findings)


def lead(findings):
    return sum(own - Fraction(first + second, 2) for own, first, second, _ in findings)


def expected_verdict(hard, kind):
    if len(hard) >= 3 and lead(hard) > 0:
        return "dependable" if count_ahead(hard) > Fraction(len(hard), 2) else "hit_and_miss"
    if len(hard) < 3 or len(kind) < 3:
        return "too_early"
    return "needs_good_year" if lead(kind) > 0 else "no_better"


def expected_tally(findings):
    return {
        "fields": len(findings),
        "ahead_in": count_ahead(findings),
        "points": sum(own for own, _, _, _ in findings),
        "standard_points": sum(first + second for _, first, second, _ in findings),
    }


def as_finding(shown):
    comparison, source = shown["comparison"], shown.get("source")
    first, second = comparison["yardstick"]["first"], comparison["yardstick"]["second"]
    return comparison["rating"], first, second, source["field_id"] if source else ""


@dataclass
class Field:
    grower: Client
    card: dict
    is_set_aside: bool = False


class Season:
    """Makes each change on the server, and keeps its own record of what should be there."""

    def __init__(self, adviser, dice, crop, hard_below, year=2027):
        self.adviser, self.dice, self.fields = adviser, dice, {}
        self.plan = {"crop": crop, "year": year, "hard_below": hard_below, "guidance": ""}
        self.id = adviser.call(
            "seasons/start", plan=self.plan, first_standard="A", second_standard="B"
        )
        self.standards = [listed["id"] for listed in self.call(adviser, "varieties/list")]
        self.strengths = dict.fromkeys(self.standards, (0, 0))
        self.on_trial, self.former_names = {}, {}
        for number in range(2027 - year, 2047 - year):
            variety = self.call(adviser, "varieties/add", details={"name": f"V{number}"})
            self.strengths[variety] = (dice.randint(-1, 1), dice.randint(-1, 1))
            self.on_trial[f"V{number}"] = variety

    def call(self, client, export, **arguments):
        return client.call(export, season_id=self.id, **arguments)

    def describe(self, listed_as, name, former_name=None):
        variety = self.on_trial[name] = self.on_trial.pop(listed_as)
        change = {"was": {"name": listed_as}, "now": {"name": name, "former_name": former_name}}
        self.call(self.adviser, "varieties/change", id=variety, details=change)
        if former_name:
            self.former_names[name] = former_name

    def add_fields(self, grower, count):
        for number in range(count):
            field_id = self.call(grower, "fields/add", details={"name": f"F{number}"})
            self.fields[field_id] = Field(grower, {})
            for variety, rating in random_card(self.dice, self.strengths).items():
                self.rate(field_id, variety, rating)

    def rate(self, field_id, variety, rating):
        field = self.fields[field_id]
        plot = {"season_id": self.id, "field_id": field_id, "variety_id": variety}
        field.grower.call("fields/rate", plot=plot, rating=rating)
        field.card[variety] = rating

    def tap_out_of_order(self, field_id, variety):
        """Three taps that follow the saved one arrive in any order, and the latest has to win."""
        field = self.fields[field_id]
        plot = {"season_id": self.id, "field_id": field_id, "variety_id": variety}
        saved = self.call(field.grower, "fields/tap_times", id=field_id)
        assert saved.keys() == field.card.keys(), saved
        taps = [(year, self.dice.choice([None, 1, 5, 9])) for year in [2997, 2998, 2999]]
        field.card[variety] = taps[-1][1]
        for year, rating in self.dice.sample(taps, 3):
            tapped_at = f"{year}-01-01T00:00:00.000Z"
            field.grower.call("fields/rate", plot=plot, rating=rating, tapped_at=tapped_at)

    def revise(self):
        for field_id in self.dice.sample(list(self.fields), 100):
            self.tap_out_of_order(field_id, self.dice.choice(list(self.strengths)))
        for field_id in self.dice.choices(list(self.fields), k=300):
            variety = self.dice.choice(list(self.strengths))
            self.rate(field_id, variety, self.dice.choice([None, self.dice.randint(1, 9)]))
        for field_id in self.dice.sample(list(self.fields), 30):
            seen = self.call(self.adviser, "fields/one", id=field_id)
            self.call(self.adviser, "oversight/set_aside", seen=seen, reason="Deer")
            self.fields[field_id].is_set_aside = True
        for field_id in self.dice.sample(list(self.fields), 30):
            grower = self.fields.pop(field_id).grower
            self.call(grower, "fields/remove", seen=self.call(grower, "fields/one", id=field_id))

    def move_line(self, hard_below):
        change = {"was": self.plan, "now": dict(self.plan, hard_below=hard_below)}
        self.call(self.adviser, "seasons/change", plan=change)
        self.plan = change["now"]

    def close(self):
        self.call(self.adviser, "closing/close", seen=self.call(self.adviser, "closing/preview"))

    def expected_findings(self, viewer, variety):
        """Returns those in hard fields and those in kind ones."""
        hard, kind = [], []
        for field_id, field in self.fields.items():
            own, first, second = (field.card.get(needed) for needed in [variety, *self.standards])
            if own and first and second and not field.is_set_aside:
                source = field_id if viewer in (field.grower, self.adviser) else ""
                is_hard = Fraction(first + second, 2) < self.plan["hard_below"]
                (hard if is_hard else kind).append((own, first, second, source))
        return hard, kind

    def check(self, viewer):
        began = time.monotonic()
        overview = self.call(viewer, "results/overview")
        print(f"{len(self.fields)} fields were judged in {time.monotonic() - began:.3f} s")
        hard, kind = self.expected_findings(viewer, self.standards[0])
        counted = sum(self.expected_findings(self.adviser, self.standards[0]), [])
        assert overview["progress"] == {
            "hard": len(hard),
            "kind": len(kind),
            "uncounted": len(self.fields) - len(hard) - len(kind),
            "growers": len({self.fields[field_id].grower for *_, field_id in counted}),
        }, overview["progress"]
        assert len(overview["varieties"]) == 20
        for result in overview["varieties"]:
            self.check_variety(viewer, result)
        assert len(self.call(self.adviser, "oversight/all_fields")) == len(self.fields)

    def check_variety(self, viewer, result):
        hard, kind = self.expected_findings(viewer, result["id"])
        report = self.call(viewer, "variety_report/one", variety_id=result["id"])
        assert result["assessment"] == report["assessment"] == {
            "hard": expected_tally(hard),
            "kind": expected_tally(kind),
            "verdict": expected_verdict(hard, kind),
        }, result
        assert sorted(map(as_finding, report["findings"])) == sorted(hard + kind), result


VERDICTS = ["proven", "dependable", "hit_and_miss", "needs_good_year", "no_better", "too_early"]


def names_of_each_variety(seasons):
    groups = {frozenset([name]) for season in seasons for name in season.on_trial}
    for season in seasons:
        for pair in season.former_names.items():
            joined = {group for group in groups if group & set(pair)}
            groups = groups - joined | {frozenset().union(*joined)}
    return groups


def once_each(findings):
    """Keeps the lowest rating from each field."""
    return list({finding[3]: finding for finding in sorted(findings, reverse=True)}.values())


def expected_in_record(seasons, names):
    """Returns where the variety belongs in the order, and its judgment."""
    latest = next(season for season in seasons if names & season.on_trial.keys())
    given_up = {former for season in seasons for former in season.former_names.values()}
    name = min(names & latest.on_trial.keys(), key=lambda it: (it in given_up, it))
    hard, kind, growers, seasons_ahead = [], [], set(), 0
    for season in seasons:
        listed = [season.on_trial[it] for it in names if it in season.on_trial]
        found = [season.expected_findings(season.adviser, variety) for variety in listed]
        own_hard, own_kind = (once_each(sum((it[side] for it in found), [])) for side in [0, 1])
        hard, kind = hard + own_hard, kind + own_kind
        growers |= {season.fields[field_id].grower for *_, field_id in own_hard}
        seasons_ahead += lead(own_hard) > 0
    verdict, average = expected_verdict(hard, kind), lead(hard) / len(hard)
    if len(hard) >= 6 and len(growers) >= 3 and seasons_ahead >= 2 and average >= 1:
        verdict = "proven" if verdict == "dependable" else verdict
    assessment = {"hard": expected_tally(hard), "kind": expected_tally(kind), "verdict": verdict}
    judgment = {"assessment": assessment, "growers": len(growers), "seasons_ahead": seasons_ahead}
    return (VERDICTS.index(verdict), -average, name), judgment


def check_record(viewer, seasons, first=None, last=None):
    """`seasons` are those that it should use, with the latest first."""
    began = time.monotonic()
    record = seasons[0].call(viewer, "records/one", first=first, last=last)
    fields = sum(len(season.fields) for season in seasons)
    print(f"{fields} fields were added up in {time.monotonic() - began:.3f} s")
    assert [shown["id"] for shown in record["seasons"]] == [season.id for season in seasons]
    expected = sorted(expected_in_record(seasons, names) for names in names_of_each_variety(seasons))
    shown = [(variety["name"], variety["judgment"]) for variety in record["totals"]["varieties"]]
    assert shown == [(place[2], judgment) for place, judgment in expected], shown
    return {judgment["assessment"]["verdict"] for _, judgment in shown}


def check_years(adviser, dice, growers, latest):
    seasons = [latest]
    for year in range(2026, 2021, -1):
        season = Season(adviser, dice, "Oats", dice.randint(4, 6), year)
        season.strengths[season.on_trial["V19"]] = (2, 2)
        if year <= 2024:
            season.describe("V19", "T19")
        if year == 2025:
            season.describe("V19", "V19", former_name="T19")
        if year == 2026:
            # Every season lists both of these, so hundreds of fields have a rating under each.
            season.describe("V11", "V11", former_name="V10")
        for grower in growers:
            season.add_fields(grower, 20)
        season.close()
        seasons.append(season)
    check_record(growers[0], seasons[:5])
    check_record(adviser, seasons, 2022, 2027)
    assert "proven" in check_record(growers[1], seasons[2:4], 2024, 2025)


def check_seasons(port, log):
    adviser, dice = signed_in(port, "admin"), random.Random(1)
    oats, rye = Season(adviser, dice, "Oats", 5), Season(adviser, dice, "Rye", 7)
    growers = [invited(adviser, name, log) for name in ["ann", "bo", "cy"]]
    for grower in growers:
        oats.add_fields(grower, 100)
        rye.add_fields(grower, 5)
    oats.check(adviser)

    oats.revise()
    oats.move_line(4)
    oats.check(adviser)

    oats.close()
    oats.check(growers[0])
    rye.check(adviser)
    check_years(adviser, dice, growers, oats)


def main():
    with socket.socket() as spare:
        spare.bind(("127.0.0.1", 0))
        port = spare.getsockname()[1]
    with tempfile.TemporaryDirectory() as folder, open(f"{folder}/log", "w") as log:
        settings = dict(
            os.environ, PORT=str(port), DATA=f"{folder}/data", SMTP="log",
            ADMIN_EMAIL="admin@example.com", ADMIN_PASSWORD=PASSWORD,
        )
        server = subprocess.Popen([sys.argv[1]], env=settings, stdout=log, stderr=log)
        try:
            wait_for(lambda: is_listening(port))
            check_seasons(port, Path(log.name))
        finally:
            server.terminate()
            server.wait()


main()
