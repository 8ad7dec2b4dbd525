#!/usr/bin/env python3
"""Prints a pouring sheet of 60 people and ten rounds from Chromium, and reads each page back."""
import os
import re
import shutil
import sys
import tempfile

from built_server import PASSWORD, Client, serving
from chromium import open_tab

PEOPLE = 60
LADDER = [10.5, 20.5, 30.5, 40.5, 50.5, 60.5, 70.5, 80.5, 90.5, 99.5]


def prepare(admin, people, name):
    """Returns the id of a session at version 2, whose title and waters all have this name."""
    water = dict(name=name, solids=200)
    id = admin.call("sessions/create", plan=dict(
        title=name, day="2027-03-01", proposed=20, ladder=LADDER,
        usual_water=water, new_source=water,
    ))
    admin.call("panel/add", id=id, people=people)
    admin.call("sheet/reshuffle", seen=admin.call("sessions/plan_to_edit", id=id))
    return id


def check_paper(tab, trays, number):
    pages = tab.printed_on_a4()
    assert len(pages) > 1 and "1March2027" in pages[0], pages
    for page in pages:
        assert f"Session{number}·Version2" in page, page

    # Each tray is printed once, with all ten of its rounds on one page.
    rows = re.findall(r"(\d+)Taster(\d\d)([ABC]+)", "|".join(pages))
    assert rows == [
        (str(it["number"]), it["name"][-2:], "".join(it["odd_cups"]).upper()) for it in trays
    ], rows


# How each cup of the first tray's first round is drawn. A canvas turns any color into a brightness.
CUPS = """[...document.querySelector(".cups").children].map(cup => {
  const style = getComputedStyle(cup), pen = document.createElement("canvas").getContext("2d")
  for (const behind of [document.documentElement, document.body, cup]) {
    pen.fillStyle = getComputedStyle(behind).backgroundColor
    pen.fillRect(0, 0, 1, 1)
  }
  const [red, green, blue] = pen.getImageData(0, 0, 1, 1).data
  return { letter: cup.textContent, dark: red + green + blue < 384 }
})"""


def check_instruction(tab, blend_cup):
    tab.send("Emulation.setEmulatedMedia", features=[dict(name="prefers-color-scheme", value="dark")])
    instruction = tab.value_of("document.querySelector('.trays hgroup p').textContent")
    word = re.match(r"The (\w+) cup gets that round's blend", instruction)[1]
    described = [cup["letter"] for cup in tab.value_of(CUPS) if cup[word]]
    assert described == [blend_cup], (instruction, described, blend_cup)


if not shutil.which("chromium"):
    with open(os.environ["SKIP_FILE"], "w") as reason:
        reason.write("there's no chromium on the PATH")
    sys.exit()

with tempfile.TemporaryDirectory() as folder:
    with serving(os.environ["PROGRAM"], folder), open_tab(folder) as tab:
        admin = Client(0)
        admin.call("account/sign_in", email="admin@example.com", password=PASSWORD)
        for i in range(PEOPLE):
            email = f"p{i}@example.com"
            admin.call("people/invite", name=f"Taster {i:02}", email=email, role="panelist")
        people = [it["id"] for it in admin.call("people/list") if it["is_invited"]]

        # The longest names push the trays off the first page.
        for number, name in enumerate(["Bore blend", "W" * 80], 1):
            id = prepare(admin, people, name)
            tab.visit(admin, f"/sessions/{id}/sheet", ".cups")
            trays = admin.call("sheet/of", id=id)["trays"]
            check_paper(tab, trays, number)
        check_instruction(tab, trays[0]["odd_cups"][0].upper())
