#!/usr/bin/env python3
"""Runs a study of 20 sessions, each with 300 people and ten rounds, through the built server.

    stet build && slow/largest_study.py tmp/main [EARLIER_BUILD]

It checks each threshold against a plain model, and that each of a study's calls is quick. Then it
runs one of the sessions again, and takes a whole panel off and puts it back. Given an earlier
build, it has that one save the sessions, which shows that saved data still loads.
"""
import os
import random
import re
import sys
import tempfile
import time
from concurrent.futures import ThreadPoolExecutor

sys.path.append(os.path.join(os.path.dirname(__file__), "../test"))
from built_server import PASSWORD, Client, serving, wait_for

SESSIONS, PEOPLE, MOST_SECONDS = 20, 300, 0.5
LADDER = [1, 2, 4, 8, 12.5, 20, 30, 50, 75, 100]


class Timer(Client):
    def timed(self, name, /, **arguments):
        began = time.monotonic()
        result = self.call(name, **arguments)
        seconds = time.monotonic() - began
        print(f"{name}: {seconds * 1000:.0f} ms")
        assert seconds < MOST_SECONDS
        return result


def name_of(number):
    """It's as long as a name can be, in characters and nearly in bytes."""
    return f"Person {number} ".ljust(100, "\N{DROPLET}")


def invite(admin, number, folder):
    email, person = f"p{number}@example.com", Client(number)
    admin.call("people/invite", name=name_of(number), email=email, role="panelist")
    mail = re.compile(rf"\b{email}.*?/reset#([\w.-]+)", re.S)
    code = wait_for(lambda: mail.search(open(f"{folder}/log").read()))[1]
    person.call("reset/set_password", code=code, password=PASSWORD)
    person.call("account/sign_in", email=email, password=PASSWORD)
    return person


def hold_session(admin, people, day, found):
    """Adds to `found` the round that each finisher was right from, and returns the session's id."""
    id = admin.call("sessions/create", plan=dict(
        title=f"Sitting {day}", day=f"2027-03-{day:02}", proposed=20, ladder=LADDER,
        usual_water=dict(name="Mundaring Weir", solids=200),
        new_source=dict(name="Leederville bore", solids=1000),
    ))
    admin.call("panel/add", id=id, people=list(people))
    seen = lambda: admin.call("sessions/plan_to_edit", id=id)
    admin.call("sessions/open", seen=seen())

    def taste(person, tray):
        draw = random.Random(f"{day} {tray['number']}")
        right_from, has_finished = draw.randint(0, len(LADDER)), draw.random() < 0.95
        for round, odd in enumerate(tray["odd_cups"][:None if has_finished else -1]):
            cup = odd if round >= right_from else "b" if odd == "a" else "a"
            people[person].call("tasting/pick", id=id, round=round, cup=cup, tray=tray["number"])
        if has_finished:
            found[person].append(right_from)

    with ThreadPoolExecutor(16) as pool:
        list(pool.map(taste, people, admin.call("sheet/of", id=id)["trays"]))
    admin.call("sessions/close", seen=seen())
    return id


def expected(rounds):
    middle = sorted(rounds)[len(rounds) // 2]
    return "not_found" if middle == len(LADDER) else {"threshold": LADDER[middle]}


def check_study(admin, sessions, found):
    id = admin.timed("studies/start", session_id=sessions[-1])
    assert len(admin.timed("studies/candidates", id=id)) == SESSIONS - 1
    admin.timed("studies/add_sessions", id=id, session_ids=sessions)
    admin.timed("studies/set_limit", id=id, change=dict(was=25, now=10))
    study = admin.timed("findings/of", id=id)
    assert [sitting["id"] for sitting in study["sittings"]] == sessions
    assert [sitting["number"] for sitting in study["sittings"]] == list(range(1, SESSIONS + 1))
    assert len(study["people"]) == PEOPLE
    assert all(person["outcome"] == expected(found[person["id"]]) for person in study["people"])
    admin.timed("studies/list")
    admin.timed("studies/remove_session", id=id, session_id=sessions[0])
    admin.timed("studies/delete", seen=admin.call("findings/of", id=id)["outline"])


def check_putting_back(admin, closed_id, people):
    id = admin.call("reruns/start", id=closed_id, today="2027-04-01")["id"]
    for tray, person in enumerate(people, 1):
        admin.call("panel/remove", id=id, person=person, tray=tray)
    new_trays = admin.timed("panel/add", id=id, people=people)
    assert new_trays == list(range(PEOPLE + 1, 2 * PEOPLE + 1))
    setup = admin.timed("sheet/of", id=id)["setup"]
    assert (setup["number"], setup["sheet_version"]) == (SESSIONS + 1, 2)
    admin.timed("sessions/list")
    admin.timed("sessions/delete", seen=setup)


def check_reruns(admin, id, people):
    """Runs it again with nobody disabled, then every other person, and then everyone."""
    names = {it["id"]: it["name"] for it in admin.call("people/list")}
    results = admin.call("overview/of", id=id)
    for disabled in [[], people[::2], people]:
        for person in disabled:
            admin.call("people/set_disabled", id=person, is_disabled=True)
        rerun = admin.timed("reruns/start", id=id, today="2027-04-01")
        assert rerun["lost_accounts"] == [names[it] for it in disabled]
        trays = admin.call("sheet/of", id=rerun["id"])["trays"]
        kept = [names[it] for it in people if it not in disabled]
        assert [(it["number"], it["name"]) for it in trays] == list(enumerate(kept, 1))

    # Even the longest reply is kept for a request that's sent again.
    press = lambda: admin.call("reruns/start", "one-press", id=id, today="2027-04-01")
    assert press() == press()
    assert admin.call("overview/of", id=id) == results


with tempfile.TemporaryDirectory() as folder:
    admin = Timer(PEOPLE)
    with serving(sys.argv[-1], folder):
        admin.call("account/sign_in", email="admin@example.com", password=PASSWORD)
        clients = {f"p{i}@example.com": invite(admin, i, folder) for i in range(PEOPLE)}
        listed = admin.call("people/list")
        people = {it["id"]: clients[it["email"]] for it in listed if it["email"] in clients}
        found = {person: [] for person in people}
        sessions = [hold_session(admin, people, day, found) for day in range(1, SESSIONS + 1)]
    with serving(sys.argv[1], folder):
        check_study(admin, sessions, found)
        check_putting_back(admin, sessions[0], list(people))
        check_reruns(admin, sessions[0], list(people))
