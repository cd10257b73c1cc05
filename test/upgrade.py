#!/usr/bin/env python3
"""Starts the built server on data that earlier versions saved, and restarts it.

earlier_data/ is from before letters kept their wording. In it the editor has granted Ann lines 1-4
of Pia's "Salt", from Shore, and Ann has withdrawn a request for lines 31-40.

In data_before_fees/ the editor has granted Bo lines 1-4 of "Salt", and Ann is waiting for 1-20.

data_before_marks/ has text that's now refused. Besides "Salt", Pia has "Işık", "IŞIK", and a poem
whose title and collection are blank characters. One letter's applicant and book are blank too. Pia
has declined Ann's lines 1-20 of "Salt", and Ann is waiting for 21-22 for a blank book, and for 5-8
for both "Sea Poems" and "Sea Poems ".
"""
import contextlib
import json
import os
import shutil
import subprocess
import time
import urllib.request

opener = urllib.request.build_opener(urllib.request.HTTPCookieProcessor())
GRANTED = {"title": "Salt", "collection": "Shore", "applicant": "Ann", "poet": "Pia", "decider": "The editor"}
BLANK = "\u2800"


def call(export, **arguments):
    body, headers = json.dumps(arguments).encode(), {"content-type": "application/json"}
    request = urllib.request.Request(f"{os.environ['URL']}/_calls/{export}", body, headers)
    return json.load(opener.open(request, timeout=60))


def wait_until_listening():
    for _ in range(600):
        if "listening" in open("server.log").read():
            return
        time.sleep(0.1)
    raise TimeoutError(open("server.log").read()[-2000:])


def change(title, name):
    """Retitles the poem, makes it shorter than the withdrawn request, and renames the applicant."""
    [poem] = call("poems/list")
    details = poem["details"] | {"title": title, "length": 30}
    call("poems/update", id=poem["id"], change={"was": poem["details"], "now": details})
    [ann] = [person for person in call("people/list") if person["role"] == "applicant"]
    call("people/rename", id=ann["id"], change={"was": ann["name"], "now": name})


@contextlib.contextmanager
def serving(folder):
    """Runs the server on a copy of that folder, which is kept for the next start."""
    if not os.path.exists(folder):
        shutil.copytree(os.path.join(os.path.dirname(__file__), folder), folder)
    log = open("server.log", "w")
    server = subprocess.Popen([os.environ["PROGRAM"]], env=os.environ | {"DATA": folder}, stdout=log, stderr=log)
    try:
        wait_until_listening()
        sign_in("editor")
        yield
    finally:
        server.kill()
        server.wait()


def sign_in(name):
    call("account/sign_in", email=f"{name}@example.com", password="a-long-password")


def requests():
    return [call("requests/one", id=row["id"]) for row in call("requests/list", poem_id=None)]


for title, name in [("Brine", "Anne"), ("Salt", "Ann")]:
    with serving("earlier_data"):
        change(title, name)
        withdrawn, granted = requests()
        assert withdrawn.get("letter") is None, withdrawn
        today = GRANTED | {"title": title, "applicant": name}
        assert granted["letter"] == {"wording": GRANTED, "today": today}, granted["letter"]

with serving("data_before_fees"):
    anns, bos = requests()
    assert bos["letter"]["wording"] == GRANTED | {"collection": "", "applicant": "bo", "poet": "pia"}, bos
    assert bos.get("receipt") is None and bos["summary"].get("offer") is None, bos
    assert call("fees/statement")["charges"] == []
    sign_in("pia")
    call("deciding/offer", seen=anns["terms"], offered="1-16", fee="150", note="")

with serving("data_before_fees"):
    call("offers/record_payment", id=anns["summary"]["id"], amount="150")
    assert [it["summary"]["stage"] for it in requests()] == ["granted_in_part", "granted"]

for stage in ["granted", "declined"]:
    with serving("data_before_marks"):
        *waiting, refused, granted = requests()
        wording = GRANTED | {"collection": "", "applicant": BLANK, "poet": "pia"}
        assert granted["letter"] == {"wording": wording, "today": wording}, granted["letter"]
        assert granted["summary"]["publication"] == BLANK, granted

        assert [it["summary"]["publication"] for it in waiting] == ["Sea Poems ", "Sea Poems", BLANK]
        mark = {"cause": "declined", "request_id": refused["summary"]["id"]}
        assert [it["summary"].get("mark") for it in waiting] == [mark, mark, None], waiting
        for request, lines in zip(waiting, ["5-8", "5-8", "21-22"]):
            terms = call("requests/one", id=request["summary"]["id"])["terms"]
            if stage == "granted":
                call("deciding/grant", seen=terms, granted=lines, note="")
            else:
                call("deciding/decline", seen=terms, note="No.")
        assert [it["summary"]["stage"] for it in requests()[:3]] == [stage] * 3

        for edit in [{"free_percent": 5}, {"length": 50}, {"is_open": False}]:
            for poem in call("poems/list"):
                call("poems/update", id=poem["id"], change={"was": poem["details"], "now": poem["details"] | edit})
        saved = [(it["details"]["title"], it["free_lines"], it["details"]["is_open"]) for it in call("poems/list")]
        assert saved == [(title, 2, False) for title in ["Salt", "Işık", "IŞIK", BLANK]], saved
    shutil.rmtree("data_before_marks")
