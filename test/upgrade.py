#!/usr/bin/env python3
"""Starts the built server on data from before letters kept their wording, and restarts it.

That version saved earlier_data/. In it the editor has granted Ann lines 1-4 of Pia's "Salt", from
Shore, and Ann has withdrawn a request for lines 31-40.
"""
import json
import os
import shutil
import subprocess
import time
import urllib.request

opener = urllib.request.build_opener(urllib.request.HTTPCookieProcessor())
GRANTED = {"title": "Salt", "collection": "Shore", "applicant": "Ann", "poet": "Pia", "decider": "The editor"}


def call(export, **arguments):
    body, headers = json.dumps(arguments).encode(), {"content-type": "application/json"}
    request = urllib.request.Request(f"{os.environ['URL']}/_calls/{export}", body, headers)
    return json.load(opener.open(request, timeout=60))


def wait_until_listening():
    for _ in range(600):
        if "listening" in open("server.log").read():
            return
        time.sleep(0.1)
    raise TimeoutError(open("server.log").read()[-2000:])


def change(title, name):
    """Retitles the poem, makes it shorter than the withdrawn request, and renames the applicant."""
    [poem] = call("poems/list")
    details = poem["details"] | {"title": title, "length": 30}
    call("poems/update", id=poem["id"], change={"was": poem["details"], "now": details})
    [ann] = [person for person in call("people/list") if person["role"] == "applicant"]
    call("people/rename", id=ann["id"], change={"was": ann["name"], "now": name})


shutil.copytree(os.path.join(os.path.dirname(__file__), "earlier_data"), "data")
for title, name in [("Brine", "Anne"), ("Salt", "Ann")]:
    log = open("server.log", "w")
    server = subprocess.Popen([os.environ["PROGRAM"]], env=os.environ | {"DATA": "data"}, stdout=log, stderr=log)
    try:
        wait_until_listening()
        call("account/sign_in", email="editor@example.com", password="a-long-password")
        change(title, name)
        withdrawn, granted = (call("requests/one", id=row["id"]) for row in call("requests/list", poem_id=None))
        assert withdrawn.get("letter") is None, withdrawn
        today = GRANTED | {"title": title, "applicant": name}
        assert granted["letter"] == {"wording": GRANTED, "today": today}, granted["letter"]
    finally:
        server.kill()
        server.wait()
