#!/usr/bin/env python3
"""Checks in Chromium that drawn plays are filed at the same moment, and with no database."""
import json, time
from support.chromium import open_tab

# Each is won by looking down and passing up-right, since the defender is out of the way.
SPELLINGS = [f"own-{column}1dr-H3sr-E6tr-E6" for column in "ABCD"]
SCORE = ["Look down", "Pass up-right"]


def list_plays(tab, count):
    tab.press_buttons("Playbook")
    tab.wait_until(f"document.querySelectorAll('.drawn li').length == {count}")
    return tab.run("[...document.querySelectorAll('.drawn a')].map(it => it.search)")


def score_in_four_tabs_at_once(tab):
    """Frames stand in for the tabs, so that none can hear of another's play before it files its own."""
    tab.visit("/")
    tab.run(f"""for (const spelling of {json.dumps(SPELLINGS)})
      document.body.append(Object.assign(document.createElement("iframe"), {{ src: "/?play=" + spelling }}))""")
    tab.wait_until("Array.from(frames).every(it => it.document.querySelector('#court'))")
    tab.run(f"for (const page of Array.from(frames)) {json.dumps(SCORE)}.forEach(page.pressButton)")
    listed = list_plays(tab, 4)
    assert sorted(listed) == [f"?play={spelling}" for spelling in SPELLINGS], listed
    tab.visit("/")
    assert list_plays(tab, 4) == listed and tab.text(".drawn .stars") == " ".join(["★★★"] * 4)


def play_with_no_database(tab):
    tab.add_to_each_page("indexedDB.open = () => { throw new DOMException('', 'SecurityError') }")
    tab.visit(f"/?play={SPELLINGS[0]}")
    time.sleep(0.5)
    assert tab.text("[role=alert]").strip() == "", tab.text("[role=alert]")
    tab.press_buttons(*SCORE)
    assert list_plays(tab, 1) == [f"?play={SPELLINGS[0]}"]
    tab.wait_until("document.body.innerText.includes(`couldn't be saved`)")


with open_tab() as tab:
    score_in_four_tabs_at_once(tab)
    play_with_no_database(tab)
