#!/usr/bin/env python3
"""Runs the built server with years of requests and fees and the longest poem, and restarts it.

It checks the totals, and that many grants of one poem stay quick. It prints how long the busiest
screens' queries take.
"""
import json
import os
import re
import subprocess
import time
import urllib.request
from decimal import Decimal

URL = os.environ["URL"]
PASSWORD = "a-long-password"
SETTINGS = {
    "SMTP": "log",
    "MAIL_FROM": "desk@example.com",
    "ADMIN_EMAIL": "editor@example.com",
    "ADMIN_PASSWORD": PASSWORD,
}


def wait_for(find):
    for _ in range(600):
        if found := find(open("server.log").read()):
            return found
        time.sleep(0.1)
    raise TimeoutError(open("server.log").read()[-2000:])


def start():
    log = open("server.log", "w")
    return subprocess.Popen([os.environ["PROGRAM"]], env=os.environ | SETTINGS, stdout=log, stderr=log)


class Person:
    def __init__(self):
        self.opener = urllib.request.build_opener(urllib.request.HTTPCookieProcessor())

    def call(self, export, **arguments):
        body, headers = json.dumps(arguments).encode(), {"content-type": "application/json"}
        request = urllib.request.Request(f"{URL}/_calls/{export}", body, headers)
        return json.load(self.opener.open(request, timeout=60), parse_float=Decimal)

    def ask(self, poem_id, lines, publication):
        application = {"lines": lines, "purpose": "anthology", "publication": publication}
        return self.call("asking/ask", poem_id=poem_id, application=application)

    def grant(self, request_id, lines):
        terms = self.call("requests/one", id=request_id)["terms"]
        return self.call("deciding/grant", seen=terms, granted=lines, note="")

    def offer(self, request_id, lines, fee):
        terms = self.call("requests/one", id=request_id)["terms"]
        self.call("deciding/offer", seen=terms, offered=lines, fee=fee, note="é" * 2_000)


def joined(name):
    person, details = Person(), {"name": name, "email": f"{name}@example.com", "password": PASSWORD}
    person.call("account/join", **details, code=None)
    mail = wait_for(lambda log: re.search(rf'to "{name}@example.com".*\n.*mail: +(\S+)', log))
    person.call("account/join", **details, code=mail[1])
    return person


def fill(editor):
    """The editor is the poet too, and so can decide every request."""
    poet_id = editor.call("poems/poets")[0]["id"]

    def listed(title, length, **more):
        return editor.call("poems/add", details={"title": title, "poet_id": poet_id, "length": length} | more)

    poems = [listed(f"Poem {number}", 60) for number in range(300)]
    for number in range(20):
        applicant = joined(f"applicant{number}")
        for turn in range(100):
            request_id = applicant.ask(poems[(number * 50 + turn // 2) % 300], "1-4", f"Book {turn}")
            if turn < 98:
                assert editor.grant(request_id, "1-4") == 4

    epic, collector = listed("An Epic", 10_000), joined("collector")
    assert editor.grant(collector.ask(epic, "1-9000", "Most of It"), "1-9000") == 9_000
    for turn in range(99):
        collector.ask(epic, "1-10000", f"All of It {turn}")

    assert grant_in_turn(editor, "reprinter", epic, ["1-10000"] * 100) == 10_000

    # Every other line, with as many passages in each request as can be typed, and then all again.
    scattered = [",".join(map(str, range(first, first + 800, 2))) for first in range(1_000, 9_000, 800)]
    assert grant_in_turn(editor, "magpie", epic, scattered * 2) == 4_000

    grant_at_once(editor, "anthologist", [(poem, "1-4") for poem in poems[:100]])
    saga = listed("A Saga", 10_000, free_percent=100)
    grant_at_once(editor, "gleaner", [(saga, lines) for lines in scattered * 10])

    # Each of the last 50 has to be compared with all of the first 50, passage by passage.
    between = ",".join(map(str, range(1_001, 1_800, 2)))
    tick_marked(editor, "persister", listed("A Lay", 10_000), scattered[0], between)

    editor.call("fees/set_how_to_pay", change={"was": "", "now": "é" * 500})
    for number in range(10):
        offer_in_turn(editor, f"buyer{number}", [(poem, "1-60") for poem in poems[:100]])
    offer_in_turn(editor, "haggler", [(epic, "1-1001")] + [(epic, lines) for lines in scattered * 2][1:])

    details, began = editor.call("poems/one", id=epic)["listing"]["details"], time.monotonic()
    for turn in range(100):
        retitled = details | {"title": f"An Epic {turn} ".ljust(200, "é"), "free_percent": turn}
        details = editor.call("poems/update", id=epic, change={"was": details, "now": retitled})
    print(f"100 changes to the epic: {time.monotonic() - began:.1f} s")


def grant_in_turn(editor, name, poem_id, choices):
    """Has a new applicant ask for each choice of lines, and grants it. Returns how many they hold."""
    applicant, began = joined(name), time.monotonic()
    for turn, lines in enumerate(choices):
        held = editor.grant(applicant.ask(poem_id, lines, f"Edition {turn}"), lines)
        # All of this takes a few seconds. It would take minutes if each grant's work grew too fast.
        assert time.monotonic() - began < 45, f"only {turn} of {name}'s grants were made in time"

    print(f"{len(choices)} grants to {name}: {time.monotonic() - began:.1f} s")
    return held


def grant_at_once(editor, name, choices):
    """Has a new applicant ask for each poem and lines, and grants them all with the longest note."""
    applicant = joined(name)
    ids = [applicant.ask(poem_id, lines, f"Edition {turn}") for turn, (poem_id, lines) in enumerate(choices)]
    report = timed(editor, "batches/grant", ticked=ids[::-1], note="𝄞" * 2_000)
    assert report == {"granted": ids, "left": []}, report


def tick_marked(editor, name, poem_id, passed_on, others):
    """Passes on 50 requests under the longest titles. Then ticks 50 more, of which one shares their lines."""
    applicant = joined(name)
    ids = [applicant.ask(poem_id, passed_on, f"{turn} ".ljust(200, "İ")) for turn in range(50)]
    for request_id in ids:
        editor.call("deciding/refer", seen=editor.call("requests/one", id=request_id)["terms"])
    marked = applicant.ask(poem_id, passed_on, "Again")
    unmarked = [applicant.ask(poem_id, others, f"Edition {turn}") for turn in range(49)]
    assert timed(editor, "requests/one", id=marked)["summary"]["mark"]["request_id"] == ids[-1]
    report = timed(editor, "batches/grant", ticked=[marked] + unmarked, note="")
    assert report["granted"] == unmarked and [it["id"] for it in report["left"]] == [marked], report


def offer_in_turn(editor, name, choices):
    """Has a new applicant ask for each poem and lines, and offers them. Then half are paid for, and one is withdrawn."""
    applicant, began = joined(name), time.monotonic()
    ids = [applicant.ask(poem_id, lines, f"Edition {turn}") for turn, (poem_id, lines) in enumerate(choices)]
    for request_id, (_, lines) in zip(ids, choices):
        editor.offer(request_id, lines, "99,999.99")
    for request_id in ids[::2]:
        editor.call("offers/record_payment", id=request_id, amount="99999.99")
    applicant.call("asking/withdraw", id=ids[1])
    print(f"{len(choices)} offers to {name}: {time.monotonic() - began:.1f} s")


def timed(person, export, **arguments):
    began = time.monotonic()
    reply = person.call(export, **arguments)
    print(f"{export}: {time.monotonic() - began:.2f} s, {len(json.dumps(reply, default=str)) // 1000} kB")
    return reply


def check(editor):
    assert len(timed(editor, "requests/list", poem_id=None)) == 2_220 + 300 + 1_020
    assert len(timed(editor, "holdings/list", poem_id=None)) == 20 * 49 + 3 + 102 + 10 * 50 + 1
    desk = timed(editor, "desk/overview")
    waiting = desk["to_decide"]
    assert len(waiting) == 20 * 2 + 99 + 51 and len(desk["on_offer"]) == 499
    totals = timed(editor, "fees/statement")["totals"]
    assert totals == {"paid": 510 * Decimal("99999.99"), "unpaid": 499 * Decimal("99999.99")}, totals
    for_epic = waiting[-52]
    detail = timed(editor, "requests/one", id=for_epic["id"])
    assert len(detail["others"]) == 99 and detail["all_would_hold"] == 10_000
    assert not timed(editor, "requests/options", id=for_epic["id"])["may_refer"]
    assert len(timed(editor, "revisions/of_poem", poem_id=for_epic["poem_id"])) == 100


editor = Person()
for is_first_run in (True, False):
    server = start()
    try:
        wait_for(lambda log: "listening" in log)
        editor.call("account/sign_in", email=SETTINGS["ADMIN_EMAIL"], password=PASSWORD)
        if is_first_run:
            fill(editor)
        check(editor)
    finally:
        server.kill()
        server.wait()
