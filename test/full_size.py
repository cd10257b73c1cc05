#!/usr/bin/env python3
"""Runs the built server with years of requests and fees and the longest poem, and restarts it.

It checks the totals, and that many grants of one poem stay quick. It prints how long the busiest
screens' queries take.

The editor is the poet too, and so can decide every request. Each `add_` function returns what it adds
to the desk's counts: of requests, of holdings (one for each applicant and poem with a grant), of
requests to decide, of offers that stand and of those that are paid.
"""
import json
import time
from collections import Counter
from decimal import Decimal

from built_server import PASSWORD, joined, serving

SETTINGS = {
    "SMTP": "log",
    "MAIL_FROM": "desk@example.com",
    "ADMIN_EMAIL": "editor@example.com",
    "ADMIN_PASSWORD": PASSWORD,
}

FEE = Decimal("99999.99")
EPIC_CHANGES = 100
COLLECTOR_WAITS_FOR = 99

# Ten choices of every other line, each with the 400 passages that are as many as can be typed.
SCATTERED = [",".join(map(str, range(first, first + 800, 2))) for first in range(1_000, 9_000, 800)]


def fill(editor):
    """Returns the counts that the desk should now have."""
    poet_id = editor.call("poems/poets")[0]["id"]

    def listed(title, length, **more):
        return editor.call("poems/add", details={"title": title, "poet_id": poet_id, "length": length} | more)

    counts, poems = Counter(), [listed(f"Poem {number}", 60) for number in range(300)]
    for number in range(20):
        counts += add_regular(editor, f"applicant{number}", [poems[(number * 50 + i) % 300] for i in range(50)])

    epic = listed("An Epic", 10_000)
    counts += add_collector(editor, epic)
    counts += add_grants(editor, "reprinter", epic, ["1-10000"] * 100, lines_held=10_000)
    counts += add_grants(editor, "magpie", epic, SCATTERED * 2, lines_held=10 * 400)

    counts += add_batch(editor, "anthologist", [(poem, "1-4") for poem in poems[:100]])
    saga = listed("A Saga", 10_000, free_percent=100)
    counts += add_batch(editor, "gleaner", [(saga, lines) for lines in SCATTERED * 10])
    counts += add_marked_batch(editor, "persister", listed("A Lay", 10_000))

    editor.call("fees/set_how_to_pay", change={"was": "", "now": "é" * 500})
    for number in range(10):
        counts += add_offers(editor, f"buyer{number}", [(poem, "1-60") for poem in poems[:100]])

    # The first is one line over the free share, which lets each of the rest have a fee too.
    counts += add_offers(editor, "haggler", [(epic, lines) for lines in ["1-1001"] + (SCATTERED * 2)[1:]])
    revise_often(editor, epic)
    return counts


def add_regular(editor, name, poem_ids):
    """A new applicant asks twice for each poem. All but the last poem's two are granted."""
    applicant = joined(name)
    for turn in range(2 * len(poem_ids)):
        poem_id = poem_ids[turn // 2]
        request_id = applicant.ask(poem_id, "1-4", f"Book {turn}")
        if poem_id != poem_ids[-1]:
            assert editor.grant(request_id, "1-4") == 4

    return Counter(requests=2 * len(poem_ids), holdings=len(poem_ids) - 1, to_decide=2)


def add_collector(editor, epic):
    """A new applicant is granted most of the epic, and then asks for all of it again and again."""
    collector = joined("collector")
    assert editor.grant(collector.ask(epic, "1-9000", "Most of It"), "1-9000") == 9_000
    for turn in range(COLLECTOR_WAITS_FOR):
        collector.ask(epic, "1-10000", f"All of It {turn}")

    return Counter(requests=1 + COLLECTOR_WAITS_FOR, holdings=1, to_decide=COLLECTOR_WAITS_FOR)


def add_grants(editor, name, poem_id, choices, lines_held):
    """A new applicant asks for each choice of lines, and is granted it before asking for the next."""
    applicant, began = joined(name), time.monotonic()
    for turn, lines in enumerate(choices):
        held = editor.grant(applicant.ask(poem_id, lines, f"Edition {turn}"), lines)
        # All of this takes a few seconds. It would take minutes if each grant's work grew too fast.
        assert time.monotonic() - began < 45, f"only {turn} of {name}'s grants were made in time"

    print(f"{len(choices)} grants to {name}: {time.monotonic() - began:.1f} s")
    assert held == lines_held, held
    return Counter(requests=len(choices), holdings=1)


def add_batch(editor, name, choices):
    """A new applicant asks for each poem and lines, and they're granted at once with the longest note."""
    ids = ask_for_each(joined(name), choices)
    report = timed(editor, "batches/grant", ticked=ids[::-1], note="𝄞" * 2_000)
    assert report == {"granted": ids, "left": []}, report
    return Counter(requests=len(ids), holdings=len({poem_id for poem_id, _ in choices}))


def add_marked_batch(editor, name, poem_id):
    """The editor passes on 50 requests under the longest titles, and then ticks 50 more.

    One of those has the same lines. The rest have the lines in between, so each has to be compared
    with all of the first 50, passage by passage.
    """
    applicant, even_lines, odd_lines = joined(name), SCATTERED[0], ",".join(map(str, range(1_001, 1_800, 2)))
    passed_on = [applicant.ask(poem_id, even_lines, f"{turn} ".ljust(200, "İ")) for turn in range(50)]
    for request_id in passed_on:
        editor.decide("refer", request_id)

    marked = applicant.ask(poem_id, even_lines, "Again")
    unmarked = ask_for_each(applicant, [(poem_id, odd_lines)] * 49)
    assert timed(editor, "requests/one", id=marked)["summary"]["mark"]["request_id"] == passed_on[-1]
    report = timed(editor, "batches/grant", ticked=[marked] + unmarked, note="")
    assert report["granted"] == unmarked and [it["id"] for it in report["left"]] == [marked], report

    waiting = passed_on + [marked]
    return Counter(requests=len(waiting + unmarked), holdings=1, to_decide=len(waiting))


def add_offers(editor, name, choices):
    """A new applicant is offered each poem and lines. Then half are paid for, and one is withdrawn."""
    applicant, began = joined(name), time.monotonic()
    ids = ask_for_each(applicant, choices)
    for request_id, (_, lines) in zip(ids, choices):
        editor.decide("offer", request_id, offered=lines, fee=f"{FEE:,}", note="é" * 2_000)

    paid, (withdrawn, *standing) = ids[::2], ids[1::2]
    for request_id in paid:
        editor.call("offers/record_payment", id=request_id, amount=str(FEE))
    applicant.call("asking/withdraw", id=withdrawn)
    print(f"{len(choices)} offers to {name}: {time.monotonic() - began:.1f} s")

    poems_paid_for = {poem_id for poem_id, _ in choices[::2]}
    return Counter(requests=len(ids), holdings=len(poems_paid_for), on_offer=len(standing), paid=len(paid))


def revise_often(editor, epic):
    details, began = editor.call("poems/one", id=epic)["listing"]["details"], time.monotonic()
    for turn in range(EPIC_CHANGES):
        details = editor.revise(epic, details, title=f"An Epic {turn} ".ljust(200, "é"), free_percent=turn)
    print(f"{EPIC_CHANGES} changes to the epic: {time.monotonic() - began:.1f} s")


def ask_for_each(applicant, choices):
    return [applicant.ask(poem_id, lines, f"Edition {turn}") for turn, (poem_id, lines) in enumerate(choices)]


def timed(person, export, **arguments):
    began = time.monotonic()
    reply = person.call(export, **arguments)
    print(f"{export}: {time.monotonic() - began:.2f} s, {len(json.dumps(reply, default=str)) // 1000} kB")
    return reply


def check(editor, counts):
    assert len(timed(editor, "requests/list", poem_id=None)) == counts["requests"]
    assert len(timed(editor, "holdings/list", poem_id=None)) == counts["holdings"]
    desk = timed(editor, "desk/overview")
    assert len(desk["to_decide"]) == counts["to_decide"] and len(desk["on_offer"]) == counts["on_offer"]
    totals = timed(editor, "fees/statement")["totals"]
    assert totals == {"paid": counts["paid"] * FEE, "unpaid": counts["on_offer"] * FEE}, totals

    *_, for_epic = [request for request in desk["to_decide"] if request["applicant"] == "collector"]
    detail = timed(editor, "requests/one", id=for_epic["id"])
    # The collector's others are their grant, and all that they wait for but this one.
    assert len(detail["others"]) == COLLECTOR_WAITS_FOR and detail["all_would_hold"] == 10_000
    assert not timed(editor, "requests/options", id=for_epic["id"])["may_refer"]
    assert len(timed(editor, "revisions/of_poem", poem_id=for_epic["poem_id"])) == EPIC_CHANGES


with serving(**SETTINGS) as editor:
    counts = fill(editor)
    print(dict(counts))
    check(editor, counts)

with serving(**SETTINGS) as editor:
    check(editor, counts)
