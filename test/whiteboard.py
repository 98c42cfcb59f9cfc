#!/usr/bin/env python3
"""Checks in Chromium what a page test of the whiteboard can't.

That's a site in a folder, a clipboard that refuses, other keyboards, announcing, scroll bars and
speed.
"""
import os, time
from support.chromium import open_tab
from support.drawings import HEAVIEST

# The site is served from inside a folder.
os.environ["SITE"], FOLDER = os.path.split(os.path.abspath(os.environ["SITE"]))

CLIPBOARD = """
navigator.clipboard.writeText = text => new Promise((resolve, reject) => {
  window.asked = { text, allow: resolve, refuse: () => reject(new DOMException("", "NotAllowedError")) }
})
document.execCommand = () => false
"""


def open_whiteboard(tab, query):
    tab.visit(f"/{FOLDER}/{query}")
    tab.press_buttons("Playbook", "Draw up a play")


def copy_the_whole_address_or_show_it(tab):
    open_whiteboard(tab, "?from=mail&play=1#top")
    link = f"{tab.origin}/{FOLDER}/?play=own-C3dr-H3sr-C4tr-F5dr-E6tr-E6"
    tab.run(CLIPBOARD)
    tab.press_buttons("Copy this play")
    tab.press_buttons("Copy link")
    assert tab.run("asked.text") == link and "copied" not in tab.text(".advice")
    tab.run("asked.allow()")
    assert tab.text(".advice").startswith("Link copied.")

    tab.press_buttons("Copy link")
    tab.run("asked.refuse()")
    tab.wait_until("document.querySelector('.advice textarea:focus')")
    assert tab.run("getSelection().toString()") == link
    assert "wouldn't copy" in tab.text(".advice [role=status]")

    # The link goes with its drawing, even if the refusal comes late.
    tab.press_buttons("Copy link")
    tab.press_buttons("Clear")
    tab.run("asked.refuse()")
    assert tab.run("document.querySelector('.advice textarea')") is None

    tab.press_buttons("Undo")
    tab.press_buttons("Play it")
    assert tab.run("location.href") == link


def leave_the_game_alone_when_nothing_has_the_focus(tab):
    open_whiteboard(tab, "?play=1")
    tab.run("document.activeElement.blur()")
    for letter in "qoh":
        tab.press(f"Key{letter.upper()}", letter)
    assert tab.text(".clock") == "4 passes left" and tab.text(".coach").startswith("Choose")


def draw_on_a_french_keyboard(tab):
    open_whiteboard(tab, "?play=1")
    tab.press_buttons("Clear")
    for place, typed in [("Digit2", "é"), ("Digit6", "-"), ("Digit7", "è")]:
        tab.press(place, typed)
    chosen = tab.run("document.activeElement.ariaLabel")
    assert chosen == "veteran teammate on E4 with the ball", chosen


def say_the_same_verdict_again(tab):
    """A screen reader speaks when something is added to a status."""
    open_whiteboard(tab, "?play=1")
    tab.press_buttons("Clear")
    tab.run("""window.added = []
      new MutationObserver(changes => added.push(...changes.flatMap(it => [...it.addedNodes])))
        .observe(document.querySelector(".verdict"), { childList: true })""")
    for label in ["Defender", "Defender", "Veteran"]:
        tab.press_buttons(label)
    assert tab.run("added.map(it => it.textContent)") == ["Add a shooter."] * 2


def fit_a_small_window_that_has_scroll_bars(tab):
    tab.resize(375, 553)
    open_whiteboard(tab, "?play=24")
    box = tab.run("document.querySelector('.easel').getBoundingClientRect().toJSON()")
    assert box["right"] <= tab.run("document.documentElement.clientWidth") and box["bottom"] <= 553


def judge_the_heaviest_drawings(tab):
    for spelling, verdict in HEAVIEST.items():
        open_whiteboard(tab, f"?play={spelling}")
        began = time.monotonic()
        tab.press_buttons("Copy this play")
        assert tab.text(".verdict") == verdict, tab.text(".verdict")
        print(f"{spelling} took {time.monotonic() - began:.2f} s")


with open_tab() as tab:
    copy_the_whole_address_or_show_it(tab)
    leave_the_game_alone_when_nothing_has_the_focus(tab)
    draw_on_a_french_keyboard(tab)
    say_the_same_verdict_again(tab)
    fit_a_small_window_that_has_scroll_bars(tab)
    judge_the_heaviest_drawings(tab)
