#!/usr/bin/env python3
"""Starts the built server on data that earlier versions saved, and restarts it."""
import os
import shutil

from built_server import serving, signed_in

BLANK = "\u2800"


def copy_of(folder):
    """Returns a fresh copy of one of the folders beside this script, for the server to change."""
    shutil.rmtree(folder, ignore_errors=True)
    return shutil.copytree(os.path.join(os.path.dirname(__file__), folder), folder)


def requests(editor):
    """Each request's detail, newest first."""
    return [editor.call("requests/one", id=row["id"]) for row in editor.call("requests/list", poem_id=None)]


def salt_wording(**differences):
    return {"title": "Salt", "collection": "", "poet": "pia", "decider": "The editor"} | differences


def check_old_grant_keeps_its_wording():
    """earlier_data/ is from before letters kept their wording.

    The editor has granted Ann lines 1-4 of Pia's "Salt", from Shore, and Ann has withdrawn a request
    for lines 31-40.
    """
    data, wording = copy_of("earlier_data"), salt_wording(collection="Shore", applicant="Ann", poet="Pia")
    for title, name in [("Brine", "Anne"), ("Salt", "Ann")]:
        with serving(DATA=data) as editor:
            [poem] = editor.call("poems/list")
            editor.revise(poem["id"], poem["details"], title=title, length=30)  # short of the withdrawn lines
            [ann] = [person for person in editor.call("people/list") if person["role"] == "applicant"]
            editor.call("people/rename", id=ann["id"], change={"was": ann["name"], "now": name})

            withdrawn, granted = requests(editor)
            assert withdrawn.get("letter") is None, withdrawn
            today = wording | {"title": title, "applicant": name}
            assert granted["letter"] == {"wording": wording, "today": today}, granted["letter"]


def check_old_request_can_have_a_fee():
    """In data_before_fees/ the editor has granted Bo lines 1-4 of "Salt", and Ann is waiting for 1-20."""
    data = copy_of("data_before_fees")
    with serving(DATA=data) as editor:
        anns, bos = requests(editor)
        assert bos["letter"]["wording"] == salt_wording(applicant="bo"), bos
        assert bos.get("receipt") is None and bos["summary"].get("offer") is None, bos
        assert editor.call("fees/statement")["charges"] == []
        signed_in("pia").call("deciding/offer", seen=anns["terms"], offered="1-16", fee="150", note="")

    with serving(DATA=data) as editor:
        editor.call("offers/record_payment", id=anns["summary"]["id"], amount="150")
        assert [it["summary"]["stage"] for it in requests(editor)] == ["granted_in_part", "granted"]


def check_text_that_is_now_refused(stage):
    """data_before_marks/ has blank text, a poem that's listed twice and a repeated request."""
    with serving(DATA=copy_of("data_before_marks")) as editor:
        check_blank_letter_opens(editor)
        check_waiting_requests_can_be_decided(editor, stage)
        check_poems_can_be_edited(editor)


def check_blank_letter_opens(editor):
    """The oldest request is granted, and both its applicant and its book are blank."""
    *_, granted = requests(editor)
    wording = salt_wording(applicant=BLANK)
    assert granted["letter"] == {"wording": wording, "today": wording}, granted["letter"]
    assert granted["summary"]["publication"] == BLANK, granted


def check_waiting_requests_can_be_decided(editor, stage):
    """Pia has declined Ann's lines 1-20 of "Salt". Ann is waiting for 5-8, twice, and for 21-22."""
    *waiting, refused, _granted = [it["summary"] for it in requests(editor)]
    assert [it["publication"] for it in waiting] == ["Sea Poems ", "Sea Poems", BLANK]
    mark = {"cause": "declined", "request_id": refused["id"]}
    assert [it.get("mark") for it in waiting] == [mark, mark, None], waiting

    for request, lines in zip(waiting, ["5-8", "5-8", "21-22"]):
        if stage == "granted":
            editor.grant(request["id"], lines)
        else:
            editor.decide("decline", request["id"], note="No.")
    assert [it["summary"]["stage"] for it in requests(editor)[:3]] == [stage] * 3


def check_poems_can_be_edited(editor):
    """Besides "Salt", Pia has "Işık", "IŞIK", and a poem whose title and collection are blank."""
    for changes in [{"free_percent": 5}, {"length": 50}, {"is_open": False}]:
        for poem in editor.call("poems/list"):
            editor.revise(poem["id"], poem["details"], **changes)

    saved = [(it["details"]["title"], it["free_lines"], it["details"]["is_open"]) for it in editor.call("poems/list")]
    assert saved == [(title, 2, False) for title in ["Salt", "Işık", "IŞIK", BLANK]], saved


check_old_grant_keeps_its_wording()
check_old_request_can_have_a_fee()
check_text_that_is_now_refused("granted")
check_text_that_is_now_refused("declined")
