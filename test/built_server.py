"""Starting the built server and calling it, for the scripts beside this file."""
import contextlib
import json
import os
import re
import subprocess
import time
import urllib.request
from decimal import Decimal

PASSWORD = "a-long-password"
LOG = "server.log"


@contextlib.contextmanager
def serving(**settings):
    """Runs the server with these settings, and gives its editor. It's killed afterward, as in a crash."""
    with open(LOG, "w") as log:
        server = subprocess.Popen([os.environ["PROGRAM"]], env=os.environ | settings, stdout=log, stderr=log)
    try:
        wait_for_log("listening")
        yield signed_in("editor")
    finally:
        server.kill()
        server.wait()


def wait_for_log(pattern):
    for _ in range(600):
        with open(LOG) as log:
            text = log.read()
        if found := re.search(pattern, text):
            return found
        time.sleep(0.1)
    raise TimeoutError(text[-2000:])


class Person:
    """Someone with cookies of their own, who makes the calls that the page would."""

    def __init__(self):
        self.opener = urllib.request.build_opener(urllib.request.HTTPCookieProcessor())

    def call(self, export, **arguments):
        body, headers = json.dumps(arguments).encode(), {"content-type": "application/json"}
        request = urllib.request.Request(f"{os.environ['URL']}/_calls/{export}", body, headers)
        return json.load(self.opener.open(request, timeout=60), parse_float=Decimal)

    def ask(self, poem_id, lines, publication):
        application = {"lines": lines, "purpose": "anthology", "publication": publication}
        return self.call("asking/ask", poem_id=poem_id, application=application)

    def decide(self, export, request_id, **arguments):
        terms = self.call("requests/one", id=request_id)["terms"]
        return self.call(f"deciding/{export}", seen=terms, **arguments)

    def grant(self, request_id, lines):
        """Returns how many lines of the poem the applicant now holds."""
        return self.decide("grant", request_id, granted=lines, note="")

    def revise(self, poem_id, details, **changes):
        """Returns the poem's new details."""
        return self.call("poems/update", id=poem_id, change={"was": details, "now": details | changes})


def signed_in(name):
    person = Person()
    person.call("account/sign_in", email=f"{name}@example.com", password=PASSWORD)
    return person


def joined(name):
    """This reads their code from the log, so the server needs SMTP=log."""
    person, details = Person(), {"name": name, "email": f"{name}@example.com", "password": PASSWORD}
    person.call("account/join", **details, code=None)
    mail = wait_for_log(rf'to "{name}@example.com".*\n.*mail: +(\S+)')
    person.call("account/join", **details, code=mail[1])
    return person
