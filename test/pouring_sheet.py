#!/usr/bin/env python3
"""Prints a pouring sheet of 60 people and ten rounds from Chromium, and reads each page back.

Then it checks the instruction about the blend's cup, in light, dark and high contrast.
"""
import os
import re
import tempfile
from itertools import product

from built_server import PASSWORD, Client, serving
from chromium import NoChromium, open_tab

PEOPLE = 60
LADDER = [10.5, 20.5, 30.5, 40.5, 50.5, 60.5, 70.5, 80.5, 90.5, 99.5]


def prepare(admin, people, name):
    """Returns the id of a session at version 2, whose title and waters all have this name."""
    water = dict(name=name, solids=200)
    id = admin.call("sessions/create", plan=dict(
        title=name, day="2027-03-01", proposed=20, ladder=LADDER,
        usual_water=water, new_source=water,
    ))
    admin.call("panel/add", id=id, people=people)
    admin.call("sheet/reshuffle", seen=admin.call("sessions/plan_to_edit", id=id))
    return id


def check_paper(tab, trays, number):
    pages = tab.printed_on_a4()
    assert len(pages) > 1 and "1March2027" in pages[0], pages
    for page in pages:
        assert f"Session{number}·Version2" in page, page

    # Each tray is printed once, with all ten of its rounds on one page.
    rows = re.findall(r"(\d+)Taster(\d\d)([ABC]+)", "|".join(pages))
    assert rows == [
        (str(it["number"]), it["name"][-2:], "".join(it["odd_cups"]).upper()) for it in trays
    ], rows


# What can be said of each cup in the first tray's first round, without relying on a color.
CUPS = """[...document.querySelector(".cups").children].map(cup => {
  const style = getComputedStyle(cup)
  const has_ring = parseFloat(style.borderWidth) > 0 && style.borderRadius == "50%"
  return { letter: cup.textContent, circled: cup.checkVisibility() && has_ring }
})"""


def check_instruction(tab, blend_cup):
    """However the sheet is shown, it describes the blend's cup by a shape that only that one has."""
    for media, scheme, forced in product(["screen", "print"], ["light", "dark"], ["none", "active"]):
        tab.send("Emulation.setEmulatedMedia", media=media, features=[
            dict(name="prefers-color-scheme", value=scheme), dict(name="forced-colors", value=forced),
        ])
        instruction = tab.value_of("document.querySelector('.trays hgroup p').textContent")
        word = re.match(r"The (\w+) cup gets that round's blend", instruction)[1]
        described = [cup["letter"] for cup in tab.value_of(CUPS) if cup.get(word)]
        assert described == [blend_cup], (media, scheme, forced, word, described, blend_cup)


def check_sheets(tab):
    admin = Client(0)
    admin.call("account/sign_in", email="admin@example.com", password=PASSWORD)
    for i in range(PEOPLE):
        email = f"p{i}@example.com"
        admin.call("people/invite", name=f"Taster {i:02}", email=email, role="panelist")
    people = [it["id"] for it in admin.call("people/list") if it["is_invited"]]

    # The longest names push the trays off the first page.
    for number, name in enumerate(["Bore blend", "W" * 80], 1):
        id = prepare(admin, people, name)
        tab.visit(admin, f"/sessions/{id}/sheet", ".cups")
        trays = admin.call("sheet/of", id=id)["trays"]
        check_paper(tab, trays, number)
    check_instruction(tab, trays[0]["odd_cups"][0].upper())


try:
    with tempfile.TemporaryDirectory() as folder:
        with serving(os.environ["PROGRAM"], folder), open_tab(folder) as tab:
            check_sheets(tab)
except NoChromium:
    with open(os.environ["SKIP_FILE"], "w") as reason:
        reason.write("Chromium didn't start")
